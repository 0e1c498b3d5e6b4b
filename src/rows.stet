// The routes that read a finished report's rows.
import csv
import error
import json { Json }
import server/compression
import server/http { Request, SignedIn }
import server/sheets
import server/slots
import server/verbs { Verbs }
import ./access
import ./filter { Filter, cursor_scope }
import ./listing { with_listing }
import ./names { Coordinator }
import ./paging { Cursor }
import ./plan { Plan }
import ./product { NearMiss, Term }
import ./ranking { Ranking }
import ./ready { Ready }
import ./state { database }

pub fn add_routes(edit router: http.Router<Text>) {
  router.read("GET /reports/:id/rows", show_page)

  // A stream is stopped if it computes for longer than this without sending, and a narrowed
  // download reads the whole report first. That's in `database.read`, so other requests still get
  // their turns.
  router.with(
    http.Options { cpu: 10s },
    group => group.stream("GET /reports/:id/rows.csv", download),
  )
}

type PageSize = Int where 1 <= it <= 5_000

data Wanted {
  sort: Ranking = :closeness,
  cursor: Text = "",
  limit: PageSize = 100,
  receiver: Text?,
  transmitter: Text?,
}

// An empty name is refused, like any other that isn't in the plan.
Wanted is http.Query { null_is_none = false }

data TermReply { transmitter: Text, coefficient: Int }

data RowReply {
  receiver: Text,
  terms: List<TermReply>,
  order: Int,
  frequency_hz: Int,
  width_hz: Int,
  offset_hz: Int,
  gap_hz: Int,
}

data PageReply { revision: Int, row_count: Int, rows: List<RowReply>, next: Text? }
PageReply is Json { writes_null = true }

fn show_page(caller: Coordinator<Wanted>, request: Request, id: Str) -> PageReply {
  wanted = caller.query
  names = Filter { receiver: wanted.receiver, transmitter: wanted.transmitter }
  with_listing(caller.signed_in, request, id, names, (state, viewer, listing) => {
    scope = cursor_scope(listing.filter, id)
    cursor = error.check_field(
      "cursor",
      Cursor.parse(wanted.cursor, scope, listing.run_sizes),
      "isn't from this report, with this receiver and transmitter",
    )

    page = listing.page(state, viewer, cursor, wanted.sort, wanted.limit)
    PageReply {
      revision: listing.report.revision,
      row_count: listing.run_sizes.sum(),
      rows: page.rows.map(row => row_reply(listing.report.plan, row)),
      next: page.next.map(next => next.to_text(scope)),
    }
  })
}

fn row_reply(plan: Plan, row: NearMiss) -> RowReply {
  RowReply {
    receiver: plan.receivers[row.receiver].name,
    terms: row.terms.map(term => TermReply {
      transmitter: plan.transmitters[term.transmitter].name,
      coefficient: term.coefficient,
    }),
    order: row.order,
    frequency_hz: row.frequency_hz,
    width_hz: row.width_hz,
    offset_hz: row.offset_hz,
    gap_hz: row.gap_hz,
  }
}

data WantedDownload { sort: Ranking = :closeness, receiver: Text?, transmitter: Text? }
WantedDownload is http.Query { null_is_none = false }

const download_batch = 5_000
const downloads_per_owner = 4

const columns: List<Text> = [
  "revision", "receiver", "product", "order", "frequency_hz", "width_hz", "offset_hz", "gap_hz",
]

// A download holds a batch of rows for as long as its client takes, which is far more memory than
// the server's own limit on streams allows for. So a coordinator's downloads take turns.
fn download(caller: Coordinator<WantedDownload>, edit out: http.Stream, request: Request, id: Str) {
  owner = caller.signed_in.id
  sent = slots.run_when_free("downloads of {owner}", () => downloads_per_owner, 10m, () => {
    send_sheet(caller.signed_in, edit out, request, id, caller.query)
  })

  if sent is none {
    fail error.new(429, "Wait for your other downloads to end.", code: "too_many_downloads")
  }
}

// Each batch is a new read, so a slow client holds nothing open in the store. If the report is
// deleted meanwhile, the response breaks off without its end marker.
fn send_sheet(
  caller: SignedIn<Text>,
  edit out: http.Stream,
  request: Request,
  id: Str,
  wanted: WantedDownload,
) {
  names = Filter { receiver: wanted.receiver, transmitter: wanted.transmitter }
  listing = with_listing(caller, request, id, names, (_, _, found) => found)
  report = listing.report
  head = http.bytes(200, sheets.content_type, [])
    .as_attachment("near-misses-{id}-revision-{report.revision}.csv")

  // The names are the caller's own text, so compressing them gives no secret away.
  compression.send_gzipped(request, edit out, head, add => {
    var sheet = csv.Writer.for_people(',', [:general, :words, :words])
    sheet.write_row(columns)
    add("\u{feff}")  // Excel needs this mark to read UTF-8.

    var cursor = Cursor.start(listing.run_sizes)
    loop {
      page = database.read(request, state => {
        viewer = access.viewer_for(caller)
        _ = access.report(state, viewer, id)  // This fails if it has been deleted.
        listing.page(state, viewer, cursor, wanted.sort, download_batch)
      })

      for row in page.rows {
        write_row(edit sheet, report, row)
        if sheet.pending_bytes() >= 1 << 16 { add(sheet.take_text()) }
      }

      cursor = page.next else break
    }

    add(sheet.take_text())
  })
}

fn write_row(edit sheet: csv.Writer, report: Ready, row: NearMiss) {
  sheet.write_cell("{report.revision}")
  sheet.write_cell(report.plan.receivers[row.receiver].name)
  sheet.write_cell(formula(report.plan, row.terms))
  for number in [row.order, row.frequency_hz, row.width_hz, row.offset_hz, row.gap_hz] {
    sheet.write_cell("{number}")
  }

  sheet.end_row()
}

// Writes a product as in "2*A + C - B". What's added comes first, since a spreadsheet would take a
// leading minus for a formula of its own.
fn formula(plan: Plan, terms: [Term]) -> Text {
  var text = ""
  for term in terms.sorted_by(each => each.coefficient < 0) {
    if term.coefficient < 0 { text.add(" - ") } else if not text.is_empty() { text.add(" + ") }
    if term.coefficient.abs() > 1 { text.add("{term.coefficient.abs()}*") }
    add_name(edit text, plan.transmitters[term.transmitter].name)
  }

  text
}

// Puts a name in quotes if part of it could be taken for a sign, a coefficient or such a quote.
fn add_name(edit text: Text, name: Str) {
  has_sign = (name.has('+') or name.has('-')) and name.words().any(word => word is "+" | "-")
  if has_sign or name.has('*') or name.starts_with(`"`) {
    text.add("\"{name.replace(`"`, `""`)}\"")
  } else {
    text.add(name)
  }
}

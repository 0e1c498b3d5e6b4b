// The route that sends all of a report's matching rows as one CSV file.
import error
import server/compression
import server/http { Request, SignedIn }
import server/sheets
import server/slots
import server/verbs { Verbs }
import ./access
import ./filter { Filter }
import ./listing { with_listing }
import ./paging { Cursor }
import ./ranking { Ranking }
import ./requests { Coordinator }
import ./sheet { columns, new_sheet, write_row }
import ./state { database }

pub fn add_routes(edit router: http.Router<Text>) {
  // A stream is stopped if it computes for longer than this without sending, and a narrowed
  // download reads the whole report first. That's in `database.read`, so other requests still get
  // their turns.
  router.with(
    http.Options { cpu: 10s },
    group => group.stream("GET /reports/:id/rows.csv", download),
  )
}

data DownloadQuery { sort: Ranking = :closeness, receiver: Text?, transmitter: Text? }
DownloadQuery is http.Query { null_is_none = false }

const download_batch = 5_000
const downloads_per_owner = 4

// A download holds a batch of rows for as long as its client takes, which is far more memory than
// the server's own limit on streams allows for. So a coordinator's downloads take turns.
fn download(caller: Coordinator<DownloadQuery>, edit out: http.Stream, request: Request, id: Str) {
  owner = caller.signed_in.id
  sent = slots.run_when_free("downloads of {owner}", () => downloads_per_owner, 10m, () => {
    send_sheet(caller.signed_in, edit out, request, id, caller.query)
  })

  if sent is none {
    fail error.new(429, "Wait for your other downloads to end.", code: "too_many_downloads")
  }
}

// Each batch is a new read, so a slow client holds nothing open in the store. If the report is
// deleted meanwhile, the response breaks off without its end marker.
fn send_sheet(
  caller: SignedIn<Text>,
  edit out: http.Stream,
  request: Request,
  id: Str,
  query: DownloadQuery,
) {
  names = Filter { receiver: query.receiver, transmitter: query.transmitter }
  listing = with_listing(caller, request, id, names, (_, _, found) => found)
  report = listing.report
  head = http.bytes(200, sheets.content_type, [])
    .as_attachment("near-misses-{id}-revision-{report.revision}.csv")

  // The names are the caller's own text, so compressing them gives no secret away.
  compression.send_gzipped(request, edit out, head, add => {
    var writer = new_sheet()
    writer.write_row(columns)
    add("\u{feff}")  // Excel needs this mark to read UTF-8.

    var cursor = Cursor.start(listing.run_sizes)
    loop {
      page = database.read(request, state => {
        viewer = access.viewer_for(caller)
        _ = access.report(state, viewer, id)  // This fails if it has been deleted.
        listing.page(state, viewer, cursor, query.sort, download_batch)
      })

      for row in page.rows {
        write_row(edit writer, report, row)
        if writer.pending_bytes() >= 1 << 16 { add(writer.take_text()) }
      }

      cursor = page.next else break
    }

    add(writer.take_text())
  })
}

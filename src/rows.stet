// The routes that read a finished report's rows.
import error
import json { Json }
import server/http { Request, SignedIn }
import server/verbs { Verbs }
import ./access { Viewer }
import ./paging { Cursor, Page }
import ./plan { Plan }
import ./product { NearMiss }
import ./ranking { Ranking }
import ./state { State, chunk_rows, database }

pub fn add_routes(edit router: http.Router<Text>) {
  router.read("GET /reports/:id/rows", show_page)
}

// A finished report, and the plan whose channels its rows refer to.
data Ready { id: Text, revision: Int, plan: Plan, run_sizes: List<Size> }

fn ready_report(state: State, viewer: Viewer, id: Str) -> Ready {
  report = access.report(state, viewer, id)
  run_sizes = match report.outcome {
    some(:ready(sizes)) => sizes
    some(:too_many_rows) => fail error.conflict("The report failed.", code: "report_failed")
    none => fail error.conflict("The report isn't ready yet.", code: "report_pending")
  }

  plan = access.revision(state, viewer, report.plan_id, report.revision)
  Ready { id, revision: report.revision, plan, run_sizes }
}

fn Ready.page(
  self,
  state: State,
  viewer: Viewer,
  cursor: Cursor,
  sort: Ranking,
  limit: Size,
) -> Page {
  cursor.page(@run_sizes, sort, limit, (run, from, to) => {
    var rows = List<NearMiss>()
    while from + rows.size < to {
      at = from + rows.size
      chunk = access.chunk(state, viewer, @id, run, at / chunk_rows)
      rows.extend(chunk.rows[at % chunk_rows..].first_items(to - at))
    }

    rows
  })
}

type PageSize = Int where 1 <= it <= 5_000
data Wanted is http.Query { sort: Ranking = :closeness, cursor: Text = "", limit: PageSize = 100 }

data TermReply { transmitter: Text, coefficient: Int }

data RowReply {
  receiver: Text,
  terms: List<TermReply>,
  order: Int,
  frequency_hz: Int,
  width_hz: Int,
  offset_hz: Int,
  gap_hz: Int,
}

data PageReply { revision: Int, row_count: Int, rows: List<RowReply>, next: Text? }
PageReply is Json { writes_null = true }

fn show_page(caller: SignedIn<Text>, request: Request, id: Str, wanted: Wanted) -> PageReply {
  database.read(request, state => {
    viewer = access.viewer_for(caller)
    report = ready_report(state, viewer, id)
    cursor = error.check_field(
      "cursor",
      Cursor.parse(wanted.cursor, id, report.run_sizes),
      "isn't from this report",
    )

    page = report.page(state, viewer, cursor, wanted.sort, wanted.limit)
    PageReply {
      revision: report.revision,
      row_count: report.run_sizes.sum(),
      rows: page.rows.map(row => row_reply(report.plan, row)),
      next: page.next.map(next => next.to_text(id)),
    }
  })
}

fn row_reply(plan: Plan, row: NearMiss) -> RowReply {
  RowReply {
    receiver: plan.receivers[row.receiver].name,
    terms: row.terms.map(term => TermReply {
      transmitter: plan.transmitters[term.transmitter].name,
      coefficient: term.coefficient,
    }),
    order: row.order,
    frequency_hz: row.frequency_hz,
    width_hz: row.width_hz,
    offset_hz: row.offset_hz,
    gap_hz: row.gap_hz,
  }
}

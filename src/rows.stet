// The route that shows a page of a report's rows as JSON.
import error
import json { Json }
import server/http { Request }
import server/verbs { Verbs }
import ./filter { Filter, cursor_scope }
import ./listing { with_listing }
import ./paging { Cursor }
import ./plan { Plan }
import ./product { NearMiss }
import ./ranking { Ranking }
import ./requests { Coordinator }

pub fn add_routes(edit router: http.Router<Text>) {
  router.read("GET /reports/:id/rows", show_page)
}

type PageSize = Int where 1 <= it <= 5_000

data PageQuery {
  sort: Ranking = :closeness,
  cursor: Text = "",
  limit: PageSize = 100,
  receiver: Text?,
  transmitter: Text?,
}

// An empty name is refused, like any other that isn't in the plan.
PageQuery is http.Query { null_is_none = false }

data TermReply { transmitter: Text, coefficient: Int }

data RowReply {
  receiver: Text,
  terms: List<TermReply>,
  order: Int,
  frequency_hz: Int,
  width_hz: Int,
  offset_hz: Int,
  gap_hz: Int,
}

data PageReply { revision: Int, row_count: Int, rows: List<RowReply>, next: Text? }
PageReply is Json { writes_null = true }

fn show_page(caller: Coordinator<PageQuery>, request: Request, id: Str) -> PageReply {
  query = caller.query
  names = Filter { receiver: query.receiver, transmitter: query.transmitter }
  with_listing(caller.signed_in, request, id, names, (state, viewer, listing) => {
    scope = cursor_scope(listing.filter, id)
    cursor = error.check_field(
      "cursor",
      Cursor.parse(query.cursor, scope, listing.run_sizes),
      "isn't from this report, with this receiver and transmitter",
    )

    page = listing.page(state, viewer, cursor, query.sort, query.limit)
    PageReply {
      revision: listing.report.revision,
      row_count: listing.run_sizes.sum(),
      rows: page.rows.map(row => row_reply(listing.report.plan, row)),
      next: page.next.map(next => next.to_text(scope)),
    }
  })
}

fn row_reply(plan: Plan, row: NearMiss) -> RowReply {
  RowReply {
    receiver: plan.receivers[row.receiver].name,
    terms: row.terms.map(term => TermReply {
      transmitter: plan.transmitters[term.transmitter].name,
      coefficient: term.coefficient,
    }),
    order: row.order,
    frequency_hz: row.frequency_hz,
    width_hz: row.width_hz,
    offset_hz: row.offset_hz,
    gap_hz: row.gap_hz,
  }
}

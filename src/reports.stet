// The routes that ask for a report, say how it's getting on, and delete it.
import error
import json { Json }
import server/http { Accepted, Reply, Request, Response }
import server/private_rows { Private }
import server/verbs { Verbs }
import ./access { Viewer }
import ./computing { max_products, max_rows }
import ./plan { Hertz }
import ./product { Criteria, Order, OrderLimits, are_within, count_products }
import ./requests { Coordinator, NoBody }
import ./runs
import ./state { Report, State, database }

pub fn add_routes(edit router: http.Router<Text>) {
  router.write("POST /plans/:id/reports", create)
  router.read("GET /plans/:id/reports", list)
  router.read("GET /reports/:id", show)
  router.write("DELETE /reports/:id", delete)
}

// Without a revision, it's for the plan's latest.
data NewReport is Json {
  max_order: Order,
  max_order_by_contributors: OrderLimits?,
  margin_hz: Hertz,
  revision: Int?,
}

fn NewReport.to_criteria(self) -> Criteria {
  NewReport { max_order, max_order_by_contributors, margin_hz, revision: _ } = self
  criteria = if are_within(max_order_by_contributors, max_order) {
    some(Criteria { max_order, margin_hz, max_order_by_contributors })
  } else {
    none
  }

  error.check_field("max_order_by_contributors", criteria, "has an order above max_order")
}

type Status = pending | ready | failed

data ReportReply is Json {
  id: Text,
  plan_id: Text,
  revision: Int,
  is_outdated: Bool,  // whether the plan has a later revision
  max_order: Int,
  max_order_by_contributors: OrderLimits?,
  margin_hz: Int,
  requested_at: Moment,
  status: Status,
  row_count: Int?,
  failure: Text?,
}

data ReportList is Json { reports: List<ReportReply> }

fn create(caller: Coordinator, request: Request, id: Str, new: NewReport) -> Response {
  criteria = new.to_criteria()
  database.write(request, caller.signed_in, (state, tx) => {
    viewer = access.writer_for(tx)
    revision = new.revision else access.plan_head(state, viewer, id).revision
    plan = access.revision(state, viewer, id, revision)
    check_size(plan.transmitters.size, criteria)

    report = Report { plan_id: id, revision, criteria, requested_at: tx.now, outcome: none }
    report_id = tx.new_id()
    runs.expect_none(state, viewer, report_id)
    state.reports.insert((viewer.owner(), report_id), Private(viewer.owner(), report))
    computing.schedule(edit tx, report_id, plan, criteria)
    Accepted(reply_for(state, viewer, report_id, report)).respond()
  })
}

fn check_size(transmitters: Size, criteria: Criteria) {
  if count_products(transmitters, criteria) is some(count) and count <= max_products { return }
  fail error.new(
    422,
    "That's over {max_products} products. Choose a lower order, or fewer transmitters.",
    code: "too_many_products",
  )
}

// A coordinator has few enough reports to list at once.
fn list(caller: Coordinator, request: Request, id: Str) -> ReportList {
  database.read(request, state => {
    viewer = access.viewer_for(caller.signed_in)
    _ = access.plan_head(state, viewer, id)  // This fails unless the viewer has such a plan.
    keys = state.reports.all_with_key(it => it.plan, (viewer.owner(), id)).keys()
    reports = keys.map(((_, report_id)) => {
      reply_for(state, viewer, report_id, access.report(state, viewer, report_id))
    })

    ReportList { reports }
  })
}

fn show(caller: Coordinator, request: Request, id: Str) -> ReportReply {
  database.read(request, state => {
    viewer = access.viewer_for(caller.signed_in)
    reply_for(state, viewer, id, access.report(state, viewer, id))
  })
}

fn delete(caller: Coordinator, request: Request, _body: NoBody, id: Str) -> Response {
  database.write(request, caller.signed_in, (state, tx) => {
    viewer = access.writer_for(tx)
    _ = access.report(state, viewer, id)  // This fails unless the viewer has such a report.
    state.delete_report((viewer.owner(), id), tx.now)
    http.empty(204)
  })
}

fn reply_for(state: State, viewer: Viewer, id: Str, report: Report) -> ReportReply {
  pending = ReportReply {
    id,
    plan_id: report.plan_id,
    revision: report.revision,
    is_outdated: report.revision < access.plan_head(state, viewer, report.plan_id).revision,
    max_order: report.criteria.max_order,
    max_order_by_contributors: report.criteria.max_order_by_contributors,
    margin_hz: report.criteria.margin_hz,
    requested_at: report.requested_at,
    status: :pending,
    row_count: none,
    failure: none,
  }

  match report.outcome {
    none => pending
    some(:ready(run_sizes)) => ReportReply { ..pending, status: :ready, row_count: run_sizes.sum() }
    some(:too_many_rows) => ReportReply {
      ..pending,
      status: :failed,
      failure: "There are over {max_rows} near misses. Choose a lower order, or a smaller margin.",
    }
  }
}

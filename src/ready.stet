// Loads a report that's ready, for the routes that read or sum up its rows.
import error
import ./access { Viewer }
import ./paging { has_sizes }
import ./plan { Plan }
import ./product { NearMiss }
import ./saved
import ./state { State }

// A finished report, and the plan whose channels its rows refer to.
pub data Ready { id: Text, revision: Int, plan: Plan, run_sizes: List<Size> }

// Fails with 404 unless the viewer has such a report, and with 409 if it's pending or failed.
pub fn ready_report(state: State, viewer: Viewer, id: Str) -> Ready {
  // Rows are shown with the names from the report's own revision.
  claim if succeeds {
    result.id == id
      and saved.report(state, viewer.owner(), id) is some(report)
      and report.outcome == some(:ready(result.run_sizes))
      and result.revision == report.revision
      and saved.revision(state, viewer.owner(), report.plan_id, report.revision) == result.plan
  }

  report = access.report(state, viewer, id)
  run_sizes = match report.outcome {
    some(:ready(sizes)) => sizes
    some(:too_many_rows) => fail error.conflict("The report failed.", code: "report_failed")
    none => fail error.conflict("The report isn't ready yet.", code: "report_pending")
  }

  plan = access.revision(state, viewer, report.plan_id, report.revision)
  Ready { id, revision: report.revision, plan, run_sizes }
}

pub spec fn Ready.has_runs(self, state: State, viewer: Viewer, ranked: [List<NearMiss>]) -> Bool {
  has_sizes(ranked, @run_sizes)
    and every run in 0..ranked.size { saved.has_run(state, viewer.owner(), @id, run, ranked[run]) }
}

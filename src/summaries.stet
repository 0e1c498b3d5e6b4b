// The route that sums up a finished report.
import json { Json }
import server/http { Request }
import server/verbs { Verbs }
import ./access { Viewer }
import ./passes
import ./product { NearMiss }
import ./ready { Ready, ready_report }
import ./requests { Coordinator }
import ./runs
import ./state { State, chunk_rows, database }
import ./summary { Figures, Summary }

pub fn add_routes(edit router: http.Router<Text>) { router.read("GET /reports/:id/summary", show) }

data Entry {
  name: Text,
  row_count: Int,
  hit_count: Int,
  lowest_order: Int?,
  smallest_gap_hz: Int?,
  clears: List<Text>??,  // left out for a receiver
}

Entry is Json { writes_null = true }

data SummaryReply is Json {
  revision: Int,
  row_count: Int,
  receivers: List<Entry>,
  transmitters: List<Entry>,
}

fn show(caller: Coordinator, request: Request, id: Str) -> SummaryReply {
  passes.in_turn(() => database.read(request, state => {
    viewer = access.viewer_for(caller.signed_in)
    report = ready_report(state, viewer, id)
    reply_for(report, sum_up(state, viewer, report))
  }))
}

spec fn rows_of(ranked: [List<NearMiss>]) -> [NearMiss] { ranked.flat_map(run => run) }

fn sum_up(state: State, viewer: Viewer, report: Ready) -> Summary {
  // Each saved row is added once, and nothing else is.
  claim if succeeds { result.has_channels(report.plan) }
  claim every ranked: List<List<NearMiss>> {
    if succeeds and report.has_runs(state, viewer, ranked) { result.rows == rows_of(ranked) }
  }

  var summary = Summary(report.plan)
  for run, size in report.run_sizes {
    // The summary has just the rows of the earlier runs.
    invariant every ranked: List<List<NearMiss>> {
      if report.has_runs(state, viewer, ranked) { summary.rows == rows_of(ranked[..run]) }
    }

    for position in 0..size.ceil_div(chunk_rows) {
      invariant every ranked: List<List<NearMiss>> {
        if report.has_runs(state, viewer, ranked) {
          summary.rows == rows_of(ranked[..run]) + ranked[run][..min(position * chunk_rows, size)]
        }
      }

      summary.add_all(runs.read_chunk(state, viewer, report.id, run, size, position))
    }
  }

  summary
}

fn reply_for(report: Ready, summary: Summary) -> SummaryReply {
  plan = report.plan
  receivers = List.filled_by(plan.receivers.size, at => {
    entry_for(plan.receivers[at].name, summary.receivers[at])
  })

  transmitters = List.filled_by(plan.transmitters.size, at => {
    clears = summary.clears(at).map(receiver => Text(plan.receivers[receiver].name))
    Entry {
      ..entry_for(plan.transmitters[at].name, summary.transmitters[at]),
      clears: some(clears),
    }
  })

  SummaryReply {
    revision: report.revision,
    row_count: report.run_sizes.sum(),
    receivers: worst_first(receivers),
    transmitters: worst_first(transmitters),
  }
}

fn entry_for(name: Str, figures: Figures) -> Entry {
  Figures { row_count, hit_count, lowest_order, smallest_gap_hz } = figures
  Entry { name, row_count, hit_count, lowest_order, smallest_gap_hz, clears: none }
}

fn worst_first(entries: [Entry]) -> List<Entry> {
  entries.sorted_by(entry => (-entry.hit_count, -entry.row_count, entry.name[..]))
}

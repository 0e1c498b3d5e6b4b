// Narrows a report that's ready, and reads its matching rows a page at a time.
import error
import server/http { Request, SignedIn }
import ./access { Viewer }
import ./definition { matching_rows }
import ./filter { Filter, keeps_order, look_up, narrows }
import ./matches { Matches }
import ./paging { Cursor, Page }
import ./passes
import ./product { NearMiss }
import ./ranking { Ranking, are_ranked, is_split_by_order }
import ./ready { Ready, ready_report }
import ./state { State, database }

// The rows of a report that match a filter. A cursor counts only these.
pub data Listing { report: Ready, filter: Filter, runs: List<Matches>, run_sizes: List<Size> }

// Looks up the caller's report, narrows it, and calls `then` in that same read of the store.
pub fn with_listing<R: Copy + Owned>(
  caller: SignedIn<Text>,
  request: Request,
  id: Str,
  names: Filter<Text>,
  then: fn(State, Viewer, take Listing) -> R fails error.Error,
) -> R {
  passes.in_turn_if(not names.is_empty(), () => database.read(request, state => {
    viewer = access.viewer_for(caller)
    report = ready_report(state, viewer, id)
    filter = look_up(report.plan, names)
    then(state, viewer, Listing.find(state, viewer, report, filter))
  }))
}

pub spec fn Listing.is_from(self, state: State, viewer: Viewer, ranked: [List<NearMiss>]) -> Bool {
  @runs.size == ranked.size and @run_sizes.size == ranked.size and every run in 0..ranked.size {
    @runs[run].are_from(state, viewer, @filter, ranked[run])
      and @run_sizes[run] == matching_rows(@filter, ranked[run]).size
  }
}

fn Listing.find(state: State, viewer: Viewer, take report: Ready, filter: Filter) -> Listing {
  claim every ranked: List<List<NearMiss>> {
    if succeeds and report.has_runs(state, viewer, ranked) {
      result.report == report and result.filter == filter and result.is_from(state, viewer, ranked)
    }
  }

  var runs = List<Matches>()
  for run, size in report.run_sizes {
    invariant runs.size == run
    invariant every ranked: List<List<NearMiss>> {
      if report.has_runs(state, viewer, ranked) {
        every i in 0..run { runs[i].are_from(state, viewer, filter, ranked[i]) }
      }
    }

    runs.push(Matches.find(state, viewer, report.id, run, size, filter))
  }

  Listing { report, filter, run_sizes: runs.map(matches => matches.size()), runs }
}

pub fn Listing.page(
  self,
  state: State,
  viewer: Viewer,
  cursor: Cursor,
  sort: Ranking,
  limit: Size,
) -> Page {
  // If the report's ranked runs were saved, this is the page of their matching rows that's due.
  claim every ranked: List<List<NearMiss>> {
    every narrowed: List<List<NearMiss>> {
      if succeeds
          and cursor.fits(@run_sizes)
          and @is_from(state, viewer, ranked)
          and is_split_by_order(ranked)
          and are_ranked(sort, ranked)
          and narrows(@filter, ranked, narrowed) {
        result.follows(narrowed, cursor, sort) and result.is_filled(@run_sizes, limit)
      }
    }
  } by {
    keeps_order(@filter, ranked, narrowed, sort)
  }

  var windows = List<List<NearMiss>>()
  for run, matches in @runs {
    invariant windows.size == run
    invariant every ranked: List<List<NearMiss>> {
      if cursor.fits(@run_sizes) and @is_from(state, viewer, ranked) {
        every i in 0..run {
          (at, matching) = (cursor.positions[i], matching_rows(@filter, ranked[i]))
          windows[i] == matching[at..min(at + limit, matching.size)]
        }
      }
    }

    (from, to) = cursor.window(@run_sizes, run, limit)
    windows.push(matches.read(state, viewer, from, to))
  }

  cursor.page(@run_sizes, windows, sort, limit)
}

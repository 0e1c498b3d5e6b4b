// Why a cursor reads back, and a merge of each run's window is the right page of the whole report.
part of paging

// A reader who sends back a page's cursor goes on from the same place.
pub proof fn Cursor.reads_back(self, scope: Str, run_sizes: [Size]) {
  require run_sizes.size > 0, @fits(run_sizes)
  claim Cursor.parse(@to_text(scope), scope, run_sizes) == self
}

// Whether `page` takes `taken` rows from each run, starting at `cursor`.
spec fn Page.takes(self, runs: [List<NearMiss>], cursor: Cursor, taken: [Size]) -> Bool {
  cursor.positions.size == runs.size
    and taken.size == runs.size
    and (every row in @rows { 2 <= row.order < runs.size + 2 })
    and every run in 0..runs.size {
      from = cursor.positions[run]
      to = from + taken[run]
      to <= runs[run].size
        and rows_of_run(@rows, run) == runs[run][from..to]
        and if @next is some(next) {
          next.positions.get(run) is some(at) and at == to
        } else {
          to == runs[run].size
        }
    }
}

// A row beyond a window ranks behind the window's own rows. If some of those are left, the merge
// passed them over. If none are, they fill the page.
proof fn Page.is_ahead_of(
  self,
  runs: [List<NearMiss>],
  windows: [List<NearMiss>],
  cursor: Cursor,
  taken: [Size],
  ranking: Ranking,
  limit: Size,
  row: NearMiss,
  left: NearMiss,
) {
  require @takes(runs, cursor, taken), cursor.has_windows(runs, windows, limit)
  require are_ranked(ranking, runs), are_ahead_of_rest(ranking, @rows, windows, taken)
  require @rows.size <= limit, @rows.has(row), times_unread(runs, @next, left) > 0
  claim not ranks_before(ranking, left, row)

  run = left.order - 2
  from = cursor.positions[run]
  to = from + taken[run]
  if taken[run] < windows[run].size { prove windows[run][taken[run]] == runs[run][to] }
}

proof fn Page.is_due(
  self,
  runs: [List<NearMiss>],
  windows: [List<NearMiss>],
  cursor: Cursor,
  taken: [Size],
  ranking: Ranking,
  limit: Size,
) {
  require @takes(runs, cursor, taken), cursor.has_windows(runs, windows, limit)
  require are_ranked(ranking, runs), are_ahead_of_rest(ranking, @rows, windows, taken)
  require @rows.size <= limit, is_ranked(ranking, @rows)
  claim @follows(runs, cursor, ranking)

  prove every row in @rows {
    every left: NearMiss {
      if times_unread(runs, @next, left) > 0 { not ranks_before(ranking, left, row) }
    }
  } by {
    @is_ahead_of(runs, windows, cursor, taken, ranking, limit, row, left)
  }
}

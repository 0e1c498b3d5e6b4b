// The orders in which a report can be read.
//
// A report is kept as one *run* of rows for each product order. The two rankings agree about rows
// of the same order, so a run is sorted once, and either ranking is a merge of the runs.
import ./product { NearMiss, Order, Term, lowest_order }

// Which of a row's gap and order is compared first.
pub type Ranking = closeness | order

// The key ends with the receiver and the terms, which identify a row, so no two rows tie.
pub fn Ranking.precedes(self, a: NearMiss, b: NearMiss) -> Bool {
  (@major_key(a), minor_key(a)) < (@major_key(b), minor_key(b))
}

fn Ranking.major_key(self, row: NearMiss) -> (Int, Int) {
  match self {
    :closeness => (row.gap_hz, row.order)
    :order => (row.order, row.gap_hz)
  }
}

fn minor_key(row: NearMiss) -> (Int, Int, [Term]) {
  (row.offset_hz.abs(), row.receiver, row.terms[..])
}

// Returns the sorted run for each order from 2 to `max_order`.
pub fn into_runs(take rows: List<NearMiss>, max_order: Order) -> List<List<NearMiss>> {
  var runs = List.filled(max_order - lowest_order + 1, List<NearMiss>())
  for row in take rows { runs[row.order - lowest_order].push(row) }
  for edit run in runs { run.sort_with((a, b) => Ranking.closeness.precedes(a, b)) }
  runs
}

// `taken` says how many of the rows came from each run.
pub data Merged { rows: List<NearMiss>, taken: List<Size> }

// Returns the first `limit` rows of the sorted `runs`, in the ranking's order.
pub fn Ranking.merge(self, runs: [List<NearMiss>], limit: Size) -> Merged {
  var rows = List<NearMiss>(), taken = List.filled(runs.size, Size(0))
  while rows.size < limit {
    best = @best_run(runs, taken) else break
    rows.push(runs[best][taken[best]])
    taken[best] += 1
  }

  Merged { rows, taken }
}

// Returns the run whose next row comes first, or none if every run is used up.
fn Ranking.best_run(self, runs: [List<NearMiss>], taken: [Size]) -> Size? {
  var best: Size? = none
  for i, run in runs {
    if taken[i] >= run.size { continue }
    if best is some(other) and not @precedes(run[taken[i]], runs[other][taken[other]]) { continue }
    best = i
  }

  best
}

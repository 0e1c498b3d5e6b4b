// The orders in which a report can be read.
//
// A report is kept as one *run* of rows for each product order. The two rankings agree about rows
// of the same order, so a run is sorted once, and either ranking is a merge of the runs.
part proofs/ranking

import ./definition { is_ranked, ranks_before, times_listed }
import ./product { NearMiss, Order, Term, lowest_order }

// Which of a row's gap and order is compared first.
pub type Ranking = closeness | order

// The key ends with the receiver and the terms, which identify a row, so no two rows tie.
pub fn Ranking.precedes(self, a: NearMiss, b: NearMiss) -> Bool {
  claim result == ranks_before(self, a, b)

  (@major_key(a), minor_key(a)) < (@major_key(b), minor_key(b))
}

fn Ranking.major_key(self, row: NearMiss) -> (Int, Int) {
  match self {
    :closeness => (row.gap_hz, row.order)
    :order => (row.order, row.gap_hz)
  }
}

// The size of any offset fits in an i128, so any two rows can be compared, as the sort's proof
// needs.
fn minor_key(row: NearMiss) -> (i128, Int, [Term]) {
  (i128(row.offset_hz).abs(), row.receiver, row.terms[..])
}

// Whether each run has only rows of its own order.
pub spec fn is_split_by_order(runs: [List<NearMiss>]) -> Bool {
  every i in 0..runs.size {
    every row in runs[i] { row.order == i + lowest_order }
  }
}

pub spec fn are_ranked(ranking: Ranking, runs: [List<NearMiss>]) -> Bool {
  every run in runs { is_ranked(ranking, run) }
}

// Whether none of the rows that come after `taken` should have come before one of `rows`.
pub spec fn are_ahead_of_rest(
  ranking: Ranking,
  rows: [NearMiss],
  runs: [List<NearMiss>],
  taken: [Size],
) -> Bool {
  taken.size == runs.size and every row in rows {
    every i in 0..runs.size {
      every at in taken[i]..runs[i].size { not ranks_before(ranking, runs[i][at], row) }
    }
  }
}

// The rows that belong to one run, in the order that they come.
pub spec fn rows_of_run(rows: [NearMiss], run: Int) -> [NearMiss] {
  rows.filter(row => row.order == run + lowest_order)
}

// Returns the sorted run for each order from 2 to `max_order`.
pub fn into_runs(take rows: List<NearMiss>, max_order: Order) -> List<List<NearMiss>> {
  claim result.size == max_order - 1
  claim every run in 0..result.size {
    every row: NearMiss {
      times_listed(result[run], row)
        == if row.order == run + 2 { times_listed(old rows, row) } else { 0 }
    }
  }

  claim is_split_by_order(result)
  claim every ranking: Ranking { are_ranked(ranking, result) }

  var runs = List.filled(max_order - lowest_order + 1, List<NearMiss>())
  for done, next in take rows {
    invariant every run in 0..runs.size {
      every row: NearMiss {
        times_listed(runs[run], row)
          == if row.order == run + 2 { times_listed((old rows)[..done], row) } else { 0 }
      }
    }

    runs[next.order - lowest_order].push(next)
  }

  for done, edit run in runs {
    invariant every i in 0..done { is_ranked(:closeness, runs[i]) }

    sort_run(edit run)
  }

  runs
}

fn sort_run(edit run: List<NearMiss>) {
  claim is_permutation(run, old run)
  claim is_ranked(:closeness, run)

  run.sort_with((a, b) => Ranking.closeness.precedes(a, b))
}

// `taken` says how many of the rows came from each run.
pub data Merged { rows: List<NearMiss>, taken: List<Size> }

// Returns the first `limit` rows of the sorted `runs`, in the ranking's order.
pub fn Ranking.merge(self, runs: [List<NearMiss>], limit: Size) -> Merged {
  claim result.taken.size == runs.size
    and every i in 0..runs.size { result.taken[i] <= runs[i].size }
  claim result.rows.size == result.taken.sum()
  claim result.rows.size == limit
    or (result.rows.size < limit and every i in 0..runs.size { result.taken[i] == runs[i].size })
  claim if is_split_by_order(runs) {
    every i in 0..runs.size { rows_of_run(result.rows, i) == runs[i][..result.taken[i]] }
  }

  claim if is_split_by_order(runs) {
    every row in result.rows { lowest_order <= row.order < runs.size + lowest_order }
  }

  claim if are_ranked(self, runs) {
    is_ranked(self, result.rows) and are_ahead_of_rest(self, result.rows, runs, result.taken)
  }

  var rows = List<NearMiss>(), taken = List.filled(runs.size, Size(0))
  while rows.size < limit {
    best = @best_run(runs, taken) else break
    rows.push(runs[best][taken[best]])
    taken[best] += 1
  }

  Merged { rows, taken }
}

// Returns the run whose next row comes first, or none if every run is used up.
fn Ranking.best_run(self, runs: [List<NearMiss>], taken: [Size]) -> Size? {
  proved require taken.size == runs.size
  claim if result is some(i) {
    i < runs.size and taken[i] < runs[i].size
  } else {
    every i in 0..runs.size { taken[i] >= runs[i].size }
  }

  claim if result is some(best) {
    every i in 0..runs.size {
      if taken[i] < runs[i].size {
        not ranks_before(self, runs[i][taken[i]], runs[best][taken[best]])
      }
    }
  }

  var best: Size? = none
  for i, run in runs {
    if taken[i] >= run.size { continue }
    if best is some(other) and not @precedes(run[taken[i]], runs[other][taken[other]]) { continue }
    best = i
  }

  best
}

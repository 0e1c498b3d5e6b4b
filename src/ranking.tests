import ./product { Criteria }
import ./samples { SmallOrder, SmallPlan, SmallWidth }
import ./search

fn row(gap_hz: Int, order: Int, offset_hz: Int, receiver: Size, transmitter: Size) -> NearMiss {
  terms: List<Term> = [Term { transmitter, coefficient: order }]
  NearMiss { terms, receiver, order, frequency_hz: 100, width_hz: 0, offset_hz, gap_hz }
}

test "rows go by gap and order, and then by offset, receiver and terms" {
  ties: List<NearMiss> = [
    row(0, 3, 1, 9, 9),
    row(0, 3, -2, 0, 9),
    row(0, 3, 2, 1, 0),
    row(0, 3, -2, 1, 1),
  ]
  far: List<NearMiss> = [row(5, 2, 0, 0, 0)]
  runs = into_runs((far + ties).reversed(), 3)
  expect Ranking.closeness.merge(runs, 10).rows == ties + far
  expect Ranking.order.merge(runs, 10).rows == far + ties
  expect Ranking.order.merge(runs, 3).taken == [1, 2]
}

test "merging the runs is the same as sorting every row" (
  small: SmallPlan,
  max_order: SmallOrder,
  margin_hz: SmallWidth,
) {
  rows = search.near_misses(small.plan(), Criteria { max_order, margin_hz }, 10_000)
  runs = into_runs(rows, max_order)
  expect Ranking.closeness.merge(runs, 10_000).rows
    == rows.sorted_by(r => (r.gap_hz, r.order, r.offset_hz.abs(), r.receiver, r.terms[..]))
  expect Ranking.order.merge(runs, 10_000).rows
    == rows.sorted_by(r => (r.order, r.gap_hz, r.offset_hz.abs(), r.receiver, r.terms[..]))
}

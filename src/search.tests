import ./product { count_products }
import ./samples { SmallCriteria, SmallPlan, plan_of }

test "two microphones mix next to a receiver" {
  plan = plan_of([(500_000, 200), (500_400, 100)], [(500_000, 100)])
  expect near_misses(plan, Criteria { max_order: 3, margin_hz: 99 }, 10) == []
  expect near_misses(plan, Criteria { max_order: 2, margin_hz: 100 }, 10) == []
  expect near_misses(plan, Criteria { max_order: 3, margin_hz: 100 }, 10) == [
    NearMiss {
      terms: [Term { transmitter: 0, coefficient: 2 }, Term { transmitter: 1, coefficient: -1 }],
      receiver: 0,
      order: 3,
      frequency_hz: 499_600,
      width_hz: 500,
      offset_hz: -400,
      gap_hz: 100,
    },
  ]
}

test "a product at 0 Hz is listed once" {
  plan = plan_of([(100, 4), (100, 4)], [(3, 0)])
  found = near_misses(plan, Criteria { max_order: 2, margin_hz: 0 }, 10)
  expect found.size == 1 and found[0].terms.map(term => term.coefficient) == [1, -1]
}

test "the largest numbers don't overflow" {
  top = 3_000_000_000_000
  plan = plan_of([(top, top), (1, top)], [(top, top)])
  found = near_misses(plan, Criteria { max_order: 15, margin_hz: top }, 1_000)
  expect found.any(row => row.width_hz == 15 * top)
}

// Trying each product of order 15 would never end.
test "products that are left out take no time" {
  plan = plan_of(List.filled(1_000, (100, 0)), [(1_500, 0)])
  criteria = Criteria { max_order: 15, margin_hz: 0, max_order_by_contributors: [15] }
  expect near_misses(plan, criteria, 1_000).size == 1_000
}

test "with a wide enough margin, every product is listed" (
  small: SmallPlan,
  chosen: SmallCriteria,
) {
  (plan, criteria) = (small.plan(), Criteria { ..chosen.criteria(), margin_hz: 1_000 })
  found = near_misses(plan, criteria, 10_000)
  products = count_products(plan.transmitters.size, criteria) else panic("it's a small plan")
  expect found.size == products * plan.receivers.size
}

// A slow model, written from SPEC.md. It tries every vector of coefficients, and compares the
// edges of bands. Each row is the coefficients, the receiver, the frequency and the width.
fn model(plan: Plan, criteria: Criteria) -> List<(List<Int>, Int, Int, Int)> {
  var rows = Set<(List<Int>, Int, Int, Int)>()
  base = 2 * criteria.max_order + 1
  for code in 0..base.pow(plan.transmitters.size) {
    var ks =
      List.filled_by(plan.transmitters.size, i => code / base.pow(i) % base - criteria.max_order)
    if not (2 <= ks.sum(k => k.abs()) <= criteria.max_order) { continue }
    if criteria.max_order_by_contributors is some(limits) {
      limit = limits.get(ks.count(k => k != 0) - 1) else continue
      if ks.sum(k => k.abs()) > limit { continue }
    }

    var frequency = 0, width = 0
    for i, channel in plan.transmitters {
      frequency += ks[i] * channel.centre_hz
      width += ks[i].abs() * channel.bandwidth_hz
    }

    negated = ks.map(k => -k)
    if frequency < 0 or (frequency == 0 and negated > ks) { ks = negated }
    low = F64(frequency.abs()) - F64(width) / 2.0 - F64(criteria.margin_hz)
    high = F64(frequency.abs()) + F64(width) / 2.0 + F64(criteria.margin_hz)
    for i, channel in plan.receivers {
      half = F64(channel.bandwidth_hz) / 2.0
      if low <= F64(channel.centre_hz) + half and F64(channel.centre_hz) - half <= high {
        rows.add((ks, i, frequency.abs(), width))
      }
    }
  }

  rows.keys().sorted()
}

test "the search agrees with a slow model" (small: SmallPlan, chosen: SmallCriteria) {
  (plan, criteria) = (small.plan(), chosen.criteria())
  expected = model(plan, criteria)
  found = near_misses(plan, criteria, expected.size).map(row => {
    var ks = List.filled(plan.transmitters.size, 0)
    for term in row.terms { ks[term.transmitter] = term.coefficient }
    (ks, Int(row.receiver), row.frequency_hz, row.width_hz)
  })

  expect found.sorted() == expected
  if expected.size > 0 {
    expect near_misses(plan, criteria, expected.size - 1) fails TooManyRows {}
  }
}

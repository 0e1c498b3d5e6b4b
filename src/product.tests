const desk = Channel { name: "Desk", centre_hz: 1_000, bandwidth_hz: 20 }  // 990 to 1,010 Hz

expect gap_hz(1_000, 40, desk) == 0
expect gap_hz(each(970, 1_030), 40, desk) == 0  // The edges touch.
expect gap_hz(each(969, 1_031), 40, desk) == 1
expect gap_hz(each(969, 1_031), 41, desk) == 1  // half a hertz
expect gap_hz(1_500, 0, desk) == 490

fn count_of(transmitters: Size, max_order: Order, limits: OrderLimits? = none) -> Int? {
  criteria = Criteria { max_order, margin_hz: 0, max_order_by_contributors: limits }
  count_products(transmitters, criteria)
}

expect count_of(1, 3) == 2   // 2A and 3A
expect count_of(2, 2) == 4   // 2A, 2B, A + B and A - B
expect count_of(3, 3) == 28  // 9 of order 2, and 19 of order 3
expect count_of(1_000, 3) == 667_667_000
expect count_of(1_000, 15) is none

expect count_of(40, 5, [5, 5, 3]) == 55_280
expect count_of(720, 5, [5, 5, 4]) == 996_364_320
expect count_of(721, 5, [5, 5, 4]) == 1_000_520_164

// What's left out can't make the count overflow.
expect count_of(1_000, 15, [15]) == 14_000
expect count_of(1_000, 15, List.filled(15, 2)) == 1_000_000

// A slow model, which adds one transmitter at a time. ways[c][n] is how many choices of
// coefficients have c contributors and order n.
fn count_slowly(transmitters: Size, limits: OrderLimits) -> Int {
  var ways = List.filled(16, List.filled(16, 0))
  ways[0][0] = 1
  for _ in 0..transmitters {
    for c in reverse 1..=15 {
      for order in 1..=15 { ways[c][order] += 2 * ways[c - 1][..order].sum() }
    }
  }

  var total = 0
  for i, limit in limits { total += ways[i + 1][2..limit + 1].sum() / 2 }

  total
}

type FewTransmitters = Int where 1 <= it <= 30
type Orders = List<Order> where 1 <= it.size <= 15

test "the count agrees with a slow model" (transmitters: FewTransmitters, orders: Orders) {
  limits: OrderLimits = orders.sorted().reversed()
  expect count_of(transmitters, 15, limits) == count_slowly(transmitters, limits)
  expect count_of(transmitters, orders[0]) == count_slowly(transmitters, List.filled(15, orders[0]))
}

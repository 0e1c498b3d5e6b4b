// Mixing products, and how close they come to a receiver.
import ./definition { is_gap }
import ./plan { Channel, Hertz }

pub const lowest_order = 2
pub const highest_order = 15
pub type Order = Int where lowest_order <= it <= highest_order

// The highest order for a product of one transmitter, then for one of two, and so on. A product may
// have no more contributors than there are limits.
pub type OrderLimits = List<Order>
  where 1 <= it.size <= highest_order and never_rises(it),
    "must have 1 to 15 orders, with none above the one before it"

fn never_rises(orders: [Order]) -> Bool {
  every later in 0..orders.size {
    every earlier in 0..later { orders[later] <= orders[earlier] }
  }
}

pub fn are_within(limits: OrderLimits?, max_order: Order) -> Bool {
  (limits else return true)[0] <= max_order
}

// What a coordinator chooses for one report.
pub data Criteria {
  max_order: Order,
  margin_hz: Hertz,
  max_order_by_contributors: OrderLimits? = none,
} where are_within(max_order_by_contributors, max_order)

// Returns the highest order for a product of this many transmitters, or 0 if there may be none.
pub fn Criteria.max_order_for(self, contributors: Int) -> Int {
  limits = @max_order_by_contributors else return @max_order
  limits.get(contributors - 1) else 0
}

// One contributor to a product: a transmitter's position in the plan, and its k.
pub data Term { transmitter: Size, coefficient: Int }
pub Term is Ordered

// A product that lands near a receiver, which is one row of a report.
pub data NearMiss {
  terms: List<Term>,  // in the order of the plan's transmitters
  receiver: Size,     // its position in the plan
  order: Int,
  frequency_hz: Int,
  width_hz: Int,
  offset_hz: Int,  // from the receiver's centre to the product's
  gap_hz: Int,     // between the two bands
}

// Returns the space between a product's band and a receiver's, or 0 if they touch or overlap. A
// band's edge can fall on half a hertz. That's rounded up, so comparing the gap with a margin in
// whole hertz is still exact.
pub fn gap_hz(frequency_hz: Int, width_hz: Int, receiver: Channel) -> Int {
  claim is_gap(frequency_hz, width_hz, receiver, result)

  reach = (width_hz + receiver.bandwidth_hz).floor_div(2)
  max((frequency_hz - receiver.centre_hz).abs() - reach, 0)
}

// Returns how many products of `transmitters` transmitters the criteria allow, or none if that
// doesn't fit in an Int.
pub fn count_products(transmitters: Size, criteria: Criteria) -> Int? {
  var total = -transmitters  // The loop counts each carrier, whose order is 1.
  for contributors in 1..=transmitters {
    max_order = criteria.max_order_for(contributors)
    if max_order < contributors { break }

    groups = try choose(transmitters, contributors)
    sizes = try choose(max_order, contributors)  // of the coefficients, adding up to at most that
    signs = Int(2).pow(contributors - 1)         // A product and its negative are one.
    total = try total.checked_add(try groups.checked_mul(sizes * signs))
  }

  total
}

// Returns the binomial coefficient, or none if `k` times that doesn't fit in an Int.
fn choose(n: Int, k: Int) -> Int? {
  var ways = 1
  for i in 1..=k { ways = (try ways.checked_mul(n - k + i)) / i }

  ways
}

// Mixing products, and how close they come to a receiver.
import ./definition { is_gap }
import ./plan { Channel, Hertz }

pub const lowest_order = 2
pub const highest_order = 15
pub type Order = Int where lowest_order <= it <= highest_order

// What a coordinator chooses for one report.
pub data Criteria { max_order: Order, margin_hz: Hertz }

// One contributor to a product: a transmitter's position in the plan, and its k.
pub data Term { transmitter: Size, coefficient: Int }
pub Term is Ordered

// A product that lands near a receiver, which is one row of a report.
pub data NearMiss {
  terms: List<Term>,  // in the order of the plan's transmitters
  receiver: Size,     // its position in the plan
  order: Int,
  frequency_hz: Int,
  width_hz: Int,
  offset_hz: Int,  // from the receiver's centre to the product's
  gap_hz: Int,     // between the two bands
}

// Returns the space between a product's band and a receiver's, or 0 if they touch or overlap. A
// band's edge can fall on half a hertz. That's rounded up, so comparing the gap with a margin in
// whole hertz is still exact.
pub fn gap_hz(frequency_hz: Int, width_hz: Int, receiver: Channel) -> Int {
  claim is_gap(frequency_hz, width_hz, receiver, result)

  reach = (width_hz + receiver.bandwidth_hz).floor_div(2)
  max((frequency_hz - receiver.centre_hz).abs() - reach, 0)
}

// Returns how many products of `transmitters` transmitters have an order from 2 to `max_order`, or
// none if that doesn't fit in an Int.
pub fn count_products(transmitters: Size, max_order: Order) -> Int? {
  // ways[n] is how many choices of coefficients have order n, for the transmitters so far.
  var ways = List.filled(max_order + 1, 0)
  ways[0] = 1
  for _ in 0..transmitters {
    for order in reverse 1..=max_order {
      for rest in 0..order {
        // The new transmitter makes up the difference, with either sign.
        ways[order] = try ways[order].checked_add(try ways[rest].checked_mul(2))
      }
    }
  }

  var total = 0
  for count in ways[lowest_order..] {
    total = try total.checked_add(count / 2)  // A product and its negative are one.
  }

  total
}

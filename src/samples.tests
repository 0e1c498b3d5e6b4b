// Plans and rows for tests.
import ./plan { Channel, Channels, Plan }
import ./product { Criteria, NearMiss, Order, OrderLimits, Term }

// Makes a plan from each channel's centre and bandwidth.
pub fn plan_of(transmitters: [(Int, Int)], receivers: [(Int, Int)]) -> Plan {
  Plan { name: "Sample", transmitters: channels(transmitters), receivers: channels(receivers) }
}

fn channels(bands: [(Int, Int)]) -> Channels {
  List.filled_by(bands.size, i => {
    Channel { name: "{i.zero_pad(4)}", centre_hz: bands[i].0, bandwidth_hz: bands[i].1 }
  })
}

// Makes a row near the first receiver, for a test that doesn't look at its numbers.
pub fn row_with(terms: [Term]) -> NearMiss {
  NearMiss { terms, receiver: 0, order: 2, frequency_hz: 0, width_hz: 0, offset_hz: 0, gap_hz: 0 }
}

// These are small, so that ties, touching edges and products at 0 Hz are common.
type SmallCentre = Int where 1 <= it <= 60
pub type SmallWidth = Int where 0 <= it <= 9
pub type SmallOrder = Int where 2 <= it <= 5
type SmallBands = List<(SmallCentre, SmallWidth)> where 1 <= it.size <= 4

pub data SmallPlan { transmitters: SmallBands, receivers: SmallBands }

pub fn SmallPlan.plan(self) -> Plan {
  plan_of(
    @transmitters.map(((centre, width)) => (Int(centre), Int(width))),
    @receivers.map(((centre, width)) => (Int(centre), Int(width))),
  )
}

type SmallOrders = List<SmallOrder> where it.size <= 5

// If `orders` is empty, there's no limit on contributors.
pub data SmallCriteria { max_order: SmallOrder, orders: SmallOrders, margin_hz: SmallWidth }

pub fn SmallCriteria.criteria(self) -> Criteria {
  orders = @orders.map(order => Order(min(order, @max_order))).sorted().reversed()
  Criteria {
    max_order: @max_order,
    margin_hz: @margin_hz,
    max_order_by_contributors: OrderLimits.of(orders),
  }
}

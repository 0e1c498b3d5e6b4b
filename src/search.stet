// Finds a plan's near misses, by trying every product up to the chosen order.
import ./coverage { Band, Coverage }
import ./plan { Channel, Hertz, Plan }
import ./product { Criteria, NearMiss, Term, gap_hz, lowest_order }

pub data TooManyRows {}

// Returns every near miss, in no useful order. Fails if there are more than `max_rows`.
pub fn near_misses(plan: Plan, criteria: Criteria, max_rows: Size) -> List<NearMiss> {
  zones = Coverage(plan.receivers.map(receiver => zone_of(receiver, criteria.margin_hz)))
  search = Search { plan, criteria, max_rows, zones }
  var terms = List<Term>(), found = List<NearMiss>()
  search.visit(edit terms, Totals { order: 0, frequency_hz: 0, width_hz: 0 }, edit found)
  found
}

type Search { plan: Plan, criteria: Criteria, max_rows: Size, zones: Coverage }

// A band in half hertz, so that its edges are whole numbers.
fn band_of(centre_hz: Int, width_hz: Int) -> Band {
  Band { low: 2 * centre_hz - width_hz, high: 2 * centre_hz + width_hz }
}

// A receiver's band, with the margin on each side.
fn zone_of(receiver: Channel, margin_hz: Hertz) -> Band {
  band_of(receiver.centre_hz, receiver.bandwidth_hz + 2 * margin_hz)
}

// The sums over a product's terms, which the search carries along so as not to add them up again.
data Totals { order: Int, frequency_hz: Int, width_hz: Int }

// Adds the near misses of the product `terms`, and of every longer one that begins with it.
fn Search.visit(self, edit terms: List<Term>, totals: Totals, edit found: List<NearMiss>) {
  if totals.order >= lowest_order and is_upright(terms, totals.frequency_hz) {
    @check_receivers(terms, totals, edit found)
  }

  spare = @criteria.max_order - totals.order
  if spare == 0 { return }

  first = if terms.last() is some(last) { last.transmitter + 1 } else { 0 }
  for transmitter in first..@plan.transmitters.size {
    channel = @plan.transmitters[transmitter]
    for coefficient in -spare..spare + 1 {
      if coefficient == 0 { continue }
      longer = Totals {
        order: totals.order + coefficient.abs(),
        frequency_hz: totals.frequency_hz + coefficient * channel.centre_hz,
        width_hz: totals.width_hz + coefficient.abs() * channel.bandwidth_hz,
      }

      terms.push(Term { transmitter, coefficient })
      @visit(edit terms, longer, edit found)
      _ = terms.pop()
    }
  }
}

// A product and its negative are the same signal, and this is true of just one of the two.
fn is_upright(terms: [Term], frequency_hz: Int) -> Bool {
  frequency_hz > 0 or (frequency_hz == 0 and terms[0].coefficient > 0)
}

fn Search.check_receivers(self, terms: [Term], totals: Totals, edit found: List<NearMiss>) {
  Totals { order, frequency_hz, width_hz } = totals
  if not @zones.touches(band_of(frequency_hz, width_hz)) { return }

  for receiver, channel in @plan.receivers {
    gap = gap_hz(frequency_hz, width_hz, channel)
    if gap > @criteria.margin_hz { continue }
    if found.size >= @max_rows { fail TooManyRows {} }
    offset_hz = frequency_hz - channel.centre_hz
    found.push(NearMiss { terms, receiver, order, frequency_hz, width_hz, offset_hz, gap_hz: gap })
  }
}

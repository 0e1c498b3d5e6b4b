// Finds a plan's near misses, by trying every product that the chosen limits allow.
part proofs/search

import ./coverage { Band, Coverage }
import ./definition {
  are_different_near_misses, frequency_of, has_more_near_misses_than, is_allowed, is_near_miss,
  is_product, is_within, order_of, times_listed, width_of,
}
import ./plan { Channel, Hertz, Plan }
import ./product { Criteria, NearMiss, Term, gap_hz, lowest_order }

pub data TooManyRows {}

// Returns every near miss, in no useful order. Fails if there are more than `max_rows`.
pub fn near_misses(plan: Plan, criteria: Criteria, max_rows: Size) -> List<NearMiss> {
  // Each near miss is listed once, and nothing else is.
  claim if succeeds {
    every row: NearMiss {
      times_listed(result, row) == if is_near_miss(plan, criteria, row) { 1 } else { 0 }
    }
  }

  // Whatever counts as a near miss, no row breaks the limits that the coordinator chose.
  claim if succeeds {
    every row in result {
      order_of(row.terms) <= criteria.max_order
        and row.gap_hz <= criteria.margin_hz
        and if criteria.max_order_by_contributors is some(limits) {
          row.terms.size <= limits.size and order_of(row.terms) <= limits[row.terms.size - 1]
        }
    }
  }

  // It fails just when the plan really has too many.
  claim if succeeds {
    result.size <= max_rows
  } else {
    has_more_near_misses_than(plan, criteria, max_rows)
  }

  zones = Coverage(plan.receivers.map(receiver => zone_of(receiver, criteria.margin_hz)))
  search = Search { plan, criteria, max_rows, zones }
  var terms = List<Term>(), found = List<NearMiss>()
  search.visit(edit terms, Totals { order: 0, frequency_hz: 0, width_hz: 0 }, edit found)
  found
}

type Search { plan: Plan, criteria: Criteria, max_rows: Size, zones: Coverage }
  claim every receiver in @plan.receivers {
    @zones.bands.has(zone_of(receiver, @criteria.margin_hz))
  }

// A band in half hertz, so that its edges are whole numbers.
fn band_of(centre_hz: Int, width_hz: Int) -> Band {
  Band { low: 2 * centre_hz - width_hz, high: 2 * centre_hz + width_hz }
}

// A receiver's band, with the margin on each side.
fn zone_of(receiver: Channel, margin_hz: Hertz) -> Band {
  band_of(receiver.centre_hz, receiver.bandwidth_hz + 2 * margin_hz)
}

// The sums over a product's terms, which the search carries along so as not to add them up again.
data Totals { order: Int, frequency_hz: Int, width_hz: Int }

spec fn Search.has_totals(self, terms: [Term], totals: Totals) -> Bool {
  is_product(@plan, terms)
    and totals.order == order_of(terms)
    and 0 <= totals.order <= @criteria.max_order
    and (terms.size == 0 or is_allowed(@criteria, terms))
    and totals.frequency_hz == frequency_of(@plan, terms)
    and totals.width_hz == width_of(@plan, terms)
}

spec fn begins_with(terms: [Term], start: [Term]) -> Bool {
  start.size <= terms.size and terms[..start.size] == start
}

// Whether `terms` is `start`, or goes on from it with a term that's before the given one.
spec fn comes_before(terms: [Term], start: [Term], transmitter: Int, coefficient: Int) -> Bool {
  begins_with(terms, start)
    and (terms.size == start.size
      or terms[start.size].transmitter < transmitter
      or (terms[start.size].transmitter == transmitter
        and terms[start.size].coefficient < coefficient))
}

// 1 if `row` is a near miss in the part of the search that's meant, and otherwise 0.
spec fn Search.due(self, row: NearMiss, is_meant: Bool) -> Int {
  if is_meant and is_near_miss(@plan, @criteria, row) { 1 } else { 0 }
}

// Adds the near misses of the product `terms`, and of every longer one that begins with it.
fn Search.visit(self, edit terms: List<Term>, totals: Totals, edit found: List<NearMiss>) {
  proved require @has_totals(terms, totals)
  claim terminates
  decreases @criteria.max_order - totals.order
  claim if succeeds { terms == old terms }
  claim if succeeds {
    every row: NearMiss {
      times_listed(found, row)
        == times_listed(old found, row) + @due(row, begins_with(row.terms, terms))
    }
  }

  claim if succeeds {
    found.size <= max((old found).size, @max_rows)
  } else {
    found.size > @max_rows
  }

  claim if fails {
    every row: NearMiss {
      times_listed(found, row)
        <= times_listed(old found, row) + @due(row, begins_with(row.terms, old terms))
    }
  }

  if totals.order >= lowest_order and is_upright(terms, totals.frequency_hz) {
    @check_receivers(terms, totals, edit found)
  }

  // The limits never rise, so a product that they leave out has no longer one that they allow.
  spare = @criteria.max_order_for(terms.size + 1) - totals.order
  first = if terms.last() is some(last) { last.transmitter + 1 } else { 0 }
  prove every row: NearMiss {
    if is_near_miss(@plan, @criteria, row)
        and begins_with(row.terms, terms)
        and row.terms.size > terms.size {
      first <= row.terms[terms.size].transmitter < @plan.transmitters.size
        and 1 <= row.terms[terms.size].coefficient.abs() <= spare
    }
  } by {
    @next_term_is_tried(terms, row)
  }

  if spare <= 0 { return }

  for transmitter in first..@plan.transmitters.size {
    invariant terms == old terms
    invariant every row: NearMiss {
      times_listed(found, row)
        == times_listed(old found, row)
          + @due(row, comes_before(row.terms, old terms, transmitter, -spare))
    }

    channel = @plan.transmitters[transmitter]
    for coefficient in -spare..spare + 1 {
      invariant terms == old terms
      invariant every row: NearMiss {
        times_listed(found, row)
          == times_listed(old found, row)
            + @due(row, comes_before(row.terms, old terms, transmitter, coefficient))
      }

      if coefficient == 0 { continue }
      longer = Totals {
        order: totals.order + coefficient.abs(),
        frequency_hz: totals.frequency_hz + coefficient * channel.centre_hz,
        width_hz: totals.width_hz + coefficient.abs() * channel.bandwidth_hz,
      }

      terms.push(Term { transmitter, coefficient })

      // allow(deep-input): each level adds to the order, which is at most 15
      @visit(edit terms, longer, edit found)
      _ = terms.pop()
    }
  }
}

// A product and its negative are the same signal, and this is true of just one of the two.
fn is_upright(terms: [Term], frequency_hz: Int) -> Bool {
  frequency_hz > 0 or (frequency_hz == 0 and terms[0].coefficient > 0)
}

fn Search.check_receivers(self, terms: [Term], totals: Totals, edit found: List<NearMiss>) {
  proved require @has_totals(terms, totals) and totals.order >= 2
  proved require totals.frequency_hz > 0
    or (totals.frequency_hz == 0 and terms.size > 0 and terms[0].coefficient > 0)
  claim if succeeds {
    every row: NearMiss {
      times_listed(found, row) == times_listed(old found, row) + @due(row, row.terms == terms)
    }
  }

  claim if succeeds {
    found.size <= max((old found).size, @max_rows)
  } else {
    found.size > @max_rows
  }

  claim if fails {
    every row: NearMiss {
      times_listed(found, row) <= times_listed(old found, row) + @due(row, row.terms == terms)
    }
  }

  Totals { order, frequency_hz, width_hz } = totals
  if not @zones.touches(band_of(frequency_hz, width_hz)) { return }

  for receiver, channel in @plan.receivers {
    invariant every row: NearMiss {
      times_listed(found, row)
        == times_listed(old found, row) + @due(row, row.terms == terms and row.receiver < receiver)
    }

    gap = gap_hz(frequency_hz, width_hz, channel)
    if gap > @criteria.margin_hz { continue }
    offset_hz = frequency_hz - channel.centre_hz
    found.push(NearMiss { terms, receiver, order, frequency_hz, width_hz, offset_hz, gap_hz: gap })
    if found.size > @max_rows { fail TooManyRows {} }
  }
}

// What a report has to list, in SPEC.md's terms. Only claims use this. It shares no code with the
// search, so that one slip can't change both.
import ./filter { Filter }
import ./plan { Channel, Plan }
import ./product { Criteria, NearMiss, Term }
import ./ranking { Ranking }
import ./summary { Figures }

// A product names some of the plan's transmitters, each once and in order, with a k that isn't 0.
pub spec fn is_product(plan: Plan, terms: [Term]) -> Bool {
  (every term in terms {
    term.transmitter < plan.transmitters.size and term.coefficient != 0
  }) and (every i in 1..terms.size { terms[i - 1].transmitter < terms[i].transmitter })
}

pub spec fn order_of(terms: [Term]) -> Int { terms.sum(term => term.coefficient.abs()) }

pub spec fn frequency_of(plan: Plan, terms: [Term]) -> Int {
  terms.sum(term => term.coefficient * (plan.transmitters.get(term.transmitter)?.centre_hz else 0))
}

pub spec fn width_of(plan: Plan, terms: [Term]) -> Int {
  terms.sum(
    term => term.coefficient.abs() * (plan.transmitters.get(term.transmitter)?.bandwidth_hz else 0)
  )
}

// Whether neither band begins more than `margin` after the other ends. Both sides are doubled, as
// an edge is half a width from its centre.
pub spec fn is_within(frequency: Int, width: Int, receiver: Channel, margin: Int) -> Bool {
  (2 * frequency - width) - (2 * receiver.centre_hz + receiver.bandwidth_hz) <= 2 * margin
    and (2 * receiver.centre_hz - receiver.bandwidth_hz) - (2 * frequency + width) <= 2 * margin
}

// Whether `gap` is the smallest margin that the product is within.
pub spec fn is_gap(frequency: Int, width: Int, receiver: Channel, gap: Int) -> Bool {
  gap >= 0
    and is_within(frequency, width, receiver, gap)
    and (gap == 0 or not is_within(frequency, width, receiver, gap - 1))
}

// Whether the coordinator's limits on order and contributors allow this product.
pub spec fn is_allowed(criteria: Criteria, terms: [Term]) -> Bool {
  order_of(terms) <= criteria.max_order
    and if criteria.max_order_by_contributors is some(limits) {
      1 <= terms.size <= limits.size and order_of(terms) <= limits[terms.size - 1]
    }
}

// Whether `row` belongs in the report, with every one of its numbers right.
pub spec fn is_near_miss(plan: Plan, criteria: Criteria, row: NearMiss) -> Bool {
  is_product(plan, row.terms)
    and row.order == order_of(row.terms)
    and row.frequency_hz == frequency_of(plan, row.terms)
    and row.width_hz == width_of(plan, row.terms)
    and row.order >= 2
    and is_allowed(criteria, row.terms)
    and (row.frequency_hz > 0
      or (row.frequency_hz == 0 and row.terms.size > 0 and row.terms[0].coefficient > 0))
    and plan.receivers.get(row.receiver) is some(receiver)
    and is_within(row.frequency_hz, row.width_hz, receiver, criteria.margin_hz)
    and is_gap(row.frequency_hz, row.width_hz, receiver, row.gap_hz)
    and row.offset_hz == row.frequency_hz - receiver.centre_hz
}

// Whether `row` lands near the filter's receiver, and its transmitter contributes to it.
pub spec fn is_match(filter: Filter, row: NearMiss) -> Bool {
  (filter.receiver is none or filter.receiver == some(row.receiver))
    and if filter.transmitter is some(transmitter) { contributes(transmitter, row) }
}

pub spec fn contributes(transmitter: Int, row: NearMiss) -> Bool {
  any term in row.terms { term.transmitter == transmitter }
}

pub spec fn matching_rows(filter: Filter, rows: [NearMiss]) -> [NearMiss] {
  rows.filter(row => is_match(filter, row))
}

pub spec fn times_listed(rows: [NearMiss], row: NearMiss) -> Int { rows.count(each => each == row) }

// Whether `rows` has only near misses, and none of them twice.
pub spec fn are_different_near_misses(plan: Plan, criteria: Criteria, rows: [NearMiss]) -> Bool {
  every row: NearMiss {
    times_listed(rows, row) <= if is_near_miss(plan, criteria, row) { 1 } else { 0 }
  }
}

pub spec fn has_more_near_misses_than(plan: Plan, criteria: Criteria, count: Int) -> Bool {
  any rows: List<NearMiss> {
    rows.size > count and are_different_near_misses(plan, criteria, rows)
  }
}

// Whether `a` comes before `b` in a report that's read in this ranking.
pub spec fn ranks_before(ranking: Ranking, a: NearMiss, b: NearMiss) -> Bool {
  if a.gap_hz != b.gap_hz and (ranking is :closeness or a.order == b.order) {
    return a.gap_hz < b.gap_hz
  }

  if a.order != b.order { return a.order < b.order }
  if a.offset_hz.abs() != b.offset_hz.abs() { return a.offset_hz.abs() < b.offset_hz.abs() }
  if a.receiver != b.receiver { return a.receiver < b.receiver }
  a.terms < b.terms
}

// Whether no row should have come before one that's above it.
pub spec fn is_ranked(ranking: Ranking, rows: [NearMiss]) -> Bool {
  every later in 0..rows.size {
    every earlier in 0..later { not ranks_before(ranking, rows[later], rows[earlier]) }
  }
}

pub spec fn rows_near(receiver: Int, rows: [NearMiss]) -> [NearMiss] {
  rows.filter(row => row.receiver == receiver)
}

pub spec fn rows_from(transmitter: Int, rows: [NearMiss]) -> [NearMiss] {
  rows.filter(row => contributes(transmitter, row))
}

// Whether these are the figures of a channel that has just these rows.
pub spec fn are_figures_of(figures: Figures, rows: [NearMiss]) -> Bool {
  figures.row_count == rows.size
    and figures.hit_count == rows.count(row => row.gap_hz == 0)
    and is_least(figures.lowest_order, rows.map(row => row.order))
    and is_least(figures.smallest_gap_hz, rows.map(row => row.gap_hz))
}

spec fn is_least(least: Int?, numbers: [Int]) -> Bool {
  found = least else return numbers.size == 0
  numbers.has(found) and every number in numbers { found <= number }
}

// Whether the receiver has rows, and would have none with the transmitter switched off.
pub spec fn is_cleared(receiver: Int, transmitter: Int, rows: [NearMiss]) -> Bool {
  rows_near(receiver, rows).size > 0
    and every row in rows_near(receiver, rows) { contributes(transmitter, row) }
}

// Whether no row names a transmitter twice, as no near miss does.
pub spec fn have_distinct_terms(rows: [NearMiss]) -> Bool {
  every row in rows { row.terms.all_distinct(term => term.transmitter) }
}

pub proof fn near_misses_have_distinct_terms(plan: Plan, criteria: Criteria, rows: [NearMiss]) {
  require every row in rows { is_near_miss(plan, criteria, row) }
  claim have_distinct_terms(rows)
}

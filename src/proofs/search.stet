// Why the search leaves no near miss out.
part of search

// The search's loops reach the next term of any near miss.
proof fn Search.next_term_is_tried(self, start: [Term], row: NearMiss) {
  claim if is_near_miss(@plan, @criteria, row)
      and begins_with(row.terms, start)
      and row.terms.size > start.size {
    next = row.terms[start.size]
    1 <= next.coefficient.abs() <= @criteria.max_order_for(start.size + 1) - order_of(start)
      and next.transmitter < @plan.transmitters.size
      and (start.size == 0 or start[start.size - 1].transmitter < next.transmitter)
  }
}

// Adds up a report's rows for each of its channels.
import ./definition {
  are_figures_of, contributes, have_distinct_terms, is_cleared, rows_from, rows_near,
}
import ./plan { Plan }
import ./product { NearMiss }

// What one channel's rows come to. A hit is a row whose gap is 0.
pub data Figures {
  row_count: Int = 0,
  hit_count: Int = 0,
  lowest_order: Int? = none,
  smallest_gap_hz: Int? = none,
}

// Whether these are the figures `before`, with one more row.
spec fn Figures.adds(self, row: NearMiss, before: Figures) -> Bool {
  @row_count == before.row_count + 1
    and @hit_count == before.hit_count + (if row.gap_hz == 0 { 1 } else { 0 })
    and @lowest_order == some(min(row.order, before.lowest_order else row.order))
    and @smallest_gap_hz == some(min(row.gap_hz, before.smallest_gap_hz else row.gap_hz))
}

fn Figures.add(edit self, row: NearMiss) {
  @row_count += 1
  if row.gap_hz == 0 { @hit_count += 1 }
  @lowest_order = min(row.order, @lowest_order else row.order)
  @smallest_gap_hz = min(row.gap_hz, @smallest_gap_hz else row.gap_hz)
}

// Each list is in the plan's order.
pub type Summary {
  pub readonly receivers: List<Figures>,
  pub readonly transmitters: List<Figures>,
  // For each receiver, the transmitters that contribute to all of its rows, if it has any.
  culprits: List<List<Size>>,
  pub readonly rows: ProofOnly<List<NearMiss>> = proof_only([]),  // those added so far
}
  claim every at in 0..@receivers.size { are_figures_of(@receivers[at], rows_near(at, @rows)) }
  claim if have_distinct_terms(@rows) {
    every at in 0..@transmitters.size { are_figures_of(@transmitters[at], rows_from(at, @rows)) }
  }

  claim @culprits.size == @receivers.size and every at in 0..@culprits.size {
    every transmitter: Size {
      @culprits[at].has(transmitter) == is_cleared(at, transmitter, @rows)
    }
  }

pub spec fn Summary.has_channels(self, plan: Plan) -> Bool {
  @receivers.size == plan.receivers.size and @transmitters.size == plan.transmitters.size
}

pub fn Summary.new(plan: Plan) -> Summary {
  claim result.rows == [] and result.has_channels(plan)

  Summary {
    receivers: List.filled(plan.receivers.size, Figures {}),
    transmitters: List.filled(plan.transmitters.size, Figures {}),
    culprits: List.filled(plan.receivers.size, List<Size>()),
  }
}

pub fn Summary.add_all(edit self, rows: [NearMiss]) {
  claim @rows == old @rows + rows
  claim @receivers.size == (old @receivers).size and @transmitters.size == (old @transmitters).size

  for row in rows { @add(row) }
}

fn Summary.add(edit self, row: NearMiss) {
  claim @rows == old @rows + [row]
  claim @receivers.size == (old @receivers).size and @transmitters.size == (old @transmitters).size

  if @receivers[row.receiver].row_count == 0 {
    @culprits[row.receiver] = row.terms.map(term => term.transmitter)
  } else {
    @culprits[row.receiver].retain(culprit => row.terms.any(term => term.transmitter == culprit))
  }

  @receivers[row.receiver].add(row)
  for done, term in row.terms {
    invariant @transmitters.size == (old @transmitters).size
    invariant if row.terms.all_distinct(each => each.transmitter) {
      every at in 0..@transmitters.size {
        if row.terms[..done].any(earlier => earlier.transmitter == at) {
          @transmitters[at].adds(row, (old @transmitters)[at])
        } else {
          @transmitters[at] == (old @transmitters)[at]
        }
      }
    }

    @transmitters[term.transmitter].add(row)
  }

  @rows = proof_only(@rows + [row])
}

// Returns, in the plan's order, the receivers that have rows, and would have none without this
// transmitter.
pub fn Summary.clears(self, transmitter: Size) -> List<Size> {
  claim every receiver: Size {
    result.has(receiver)
      == (receiver < @receivers.size and is_cleared(receiver, transmitter, @rows))
  }

  claim every i in 1..result.size { result[i - 1] < result[i] }

  var cleared = List<Size>()
  for receiver, culprits in @culprits {
    if culprits.has(transmitter) { cleared.push(receiver) }
  }

  cleared
}

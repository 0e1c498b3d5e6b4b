// Adds up a report's rows for each of its channels.
import ./plan { Plan }
import ./product { NearMiss }

// What one channel's rows come to. A hit is a row whose gap is 0.
pub data Figures {
  row_count: Int = 0,
  hit_count: Int = 0,
  lowest_order: Int? = none,
  smallest_gap_hz: Int? = none,
}

fn Figures.add(edit self, row: NearMiss) {
  @row_count += 1
  if row.gap_hz == 0 { @hit_count += 1 }
  @lowest_order = min(row.order, @lowest_order else row.order)
  @smallest_gap_hz = min(row.gap_hz, @smallest_gap_hz else row.gap_hz)
}

// Each list is in the plan's order.
pub type Summary {
  pub readonly receivers: List<Figures>,
  pub readonly transmitters: List<Figures>,
  // For each receiver, the transmitters that contribute to all of its rows, if it has any.
  culprits: List<List<Size>>,
}

pub fn Summary.new(plan: Plan) -> Summary {
  Summary {
    receivers: List.filled(plan.receivers.size, Figures {}),
    transmitters: List.filled(plan.transmitters.size, Figures {}),
    culprits: List.filled(plan.receivers.size, List<Size>()),
  }
}

pub fn Summary.add(edit self, row: NearMiss) {
  if @receivers[row.receiver].row_count == 0 {
    @culprits[row.receiver] = row.terms.map(term => term.transmitter)
  } else {
    @culprits[row.receiver].retain(culprit => row.terms.any(term => term.transmitter == culprit))
  }

  @receivers[row.receiver].add(row)
  for term in row.terms { @transmitters[term.transmitter].add(row) }
}

// Returns, in the plan's order, the receivers that have rows, and would have none without this
// transmitter.
pub fn Summary.clears(self, transmitter: Size) -> List<Size> {
  var cleared = List<Size>()
  for receiver, culprits in @culprits {
    if culprits.has(transmitter) { cleared.push(receiver) }
  }

  cleared
}

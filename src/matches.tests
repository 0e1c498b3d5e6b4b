import server/saved_state
import ./access
import ./product { Term }

// Each stretch is some rows in a row that are near one receiver, from one transmitter. They can be
// long, so that whole chunks match or don't.
type Position = Int where 0 <= it <= 2
type Length = Int where 1 <= it <= 600
type Stretches = List<(Position, Position, Length)> where it.size <= 5

fn rows_of(stretches: Stretches) -> List<NearMiss> {
  var rows = List<NearMiss>()
  for (receiver, transmitter, length) in stretches {
    for _ in 0..length {
      rows.push(NearMiss {
        terms: [Term { transmitter, coefficient: 2 }],
        receiver,
        order: 2,
        frequency_hz: rows.size,
        width_hz: 0,
        offset_hz: 0,
        gap_hz: 0,
      })
    }
  }

  rows
}

test "any range of the matching rows can be read" (
  stretches: Stretches,
  receiver: Position?,
  transmitter: Position?,
  skipped: u16,
  count: u16,
) {
  rows = rows_of(stretches)
  ann = access.writer_for(saved_state.fake_tx("ann", Moment.epoch()))
  var state = State {}
  runs.save(edit state, ann, "r", 0, 0, rows)

  expected = rows.filter(row => {
    (receiver is none or receiver == some(row.receiver))
      and (transmitter is none or transmitter == some(row.terms[0].transmitter))
  })

  matches = Matches.find(state, ann, "r", 0, rows.size, Filter { receiver, transmitter })
  expect matches.size() == expected.size

  from = Int(skipped) % (expected.size + 1)
  to = from + Int(count) % (expected.size - from + 1)
  expect matches.read(state, ann, from, to) == expected[from..to]
}

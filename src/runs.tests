import sim
import tasks
import server/saved_state

fn rows_of(count: Size) -> List<NearMiss> {
  List.filled_by(count, i => NearMiss {
    terms: [],
    receiver: 0,
    order: 2,
    frequency_hz: i,
    width_hz: 0,
    offset_hz: 0,
    gap_hz: 0,
  })
}

fn ann() -> Viewer {
  access.writer_for(saved_state.fake_tx("ann", Moment.epoch()))
}

// Ann's report "r", with `size` rows in the first of its two runs.
fn with_run(size: Size) -> State {
  var state = State {}
  save(edit state, ann(), "r", 0, 0, rows_of(size))
  state
}

test "runs are whole only at just the sizes that were saved" {
  size = each(0, 1, 499, 500, 501, 1_000)
  state = with_run(size)
  for promised in [0, 1, 2, 499, 500, 501, 999, 1_000, 1_001] {
    expect are_whole(state, ann(), "r", 3, [promised, 0]) == (promised == size)
  }

  expect not are_whole(state, ann(), "r", 3, [size, 1])
  expect not are_whole(state, ann(), "r", 3, [size])
}

test "a run can be saved in batches, and again from the top" {
  var state = with_run(1_000)
  save(edit state, ann(), "r", 0, 2, rows_of(1))
  save(edit state, ann(), "r", 0, 0, rows_of(1_000))
  expect are_whole(state, ann(), "r", 3, [1_001, 0])
}

test "no chunk may leave a gap" {
  (saved_rows, position) = each((0, 1), (499, 1), (500, 2), (501, 0))
  before = with_run(saved_rows)
  sim.allow_panics(1)
  expect tasks.isolated(() => {
    var state = copy before
    save(edit state, ann(), "r", 0, position, rows_of(1))
  }) fails tasks.StopReport { .. }
}

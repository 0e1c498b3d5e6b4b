// Saves a report's runs in chunks, and makes sure that none is missing when it's marked ready.
//
// Reading a whole report in one change would hold up every other writer. So each batch is checked
// as it's saved, and then only the end of each run. saved.stet proves that that's enough.
import server/private_rows { Private }
import ./access { Viewer }
import ./product { NearMiss, Order }
import ./saved
import ./state { Chunk, State, chunk_rows }

// Call this before adding a report.
pub fn expect_none(state: State, viewer: Viewer, id: Str) {
  if state.chunks.count_under((viewer.owner(), id)) > 0 { panic("a new report has no rows") }
}

// Saves `rows` as the chunks of a run from `first_chunk` on. Those before it have to be there.
pub fn save(
  edit state: State,
  viewer: Viewer,
  id: Str,
  run: Size,
  first_chunk: Size,
  rows: [NearMiss],
) {
  claim every at in 0..rows.size {
    saved.row(state, viewer.owner(), id, run, first_chunk * chunk_rows + at) == rows[at]
  }

  if first_chunk > 0 and chunk_size(state, viewer, id, run, first_chunk - 1) != chunk_rows {
    panic("a batch follows a full chunk")
  }

  owner = viewer.owner()
  for i in 0..rows.size.ceil_div(chunk_rows) {
    // No chunk opens a gap, which `State.rules` relies on.
    invariant if saved.has_no_gaps(old state) { saved.has_no_gaps(state) }

    invariant first_chunk + i == 0
      or i * chunk_rows >= rows.size
      or saved.chunk_size(state, owner, id, run, first_chunk + i - 1) == chunk_rows
    invariant every at in 0..min(i * chunk_rows, rows.size) {
      saved.row(state, owner, id, run, first_chunk * chunk_rows + at) == rows[at]
    }

    (position, part) = (first_chunk + i, rows[i * chunk_rows..].first_items(chunk_rows))
    if part.size < chunk_rows and state.chunks.has((owner, id, run, position + 1)) {
      panic("only a run's last chunk is short")
    }

    state.chunks.put((owner, id, run, position), Private(owner, Chunk { rows: part }))
  }
}

// Returns one chunk's rows, from a ready report's run that has `size` of them.
pub fn read_chunk(
  state: State,
  viewer: Viewer,
  id: Str,
  run: Size,
  size: Size,
  position: Size,
) -> List<NearMiss> {
  claim every whole: List<NearMiss> {
    if succeeds and saved.has_run(state, viewer.owner(), id, run, whole) and whole.size == size {
      position * chunk_rows <= size
        and result == whole[position * chunk_rows..min((position + 1) * chunk_rows, size)]
    }
  }

  rows = access.chunk(state, viewer, id, run, position).rows
  if rows.size != min(size - position * chunk_rows, chunk_rows) {
    panic("a finished report's chunks agree with its sizes")
  }

  rows
}

// Whether there's a run for each order, whose last chunk ends with its last row.
pub fn are_whole(
  state: State,
  viewer: Viewer,
  id: Str,
  max_order: Order,
  run_sizes: [Size],
) -> Bool {
  claim if result {
    run_sizes.size == max_order - 1 and saved.has_ends(state, viewer.owner(), id, run_sizes)
  }

  for run, size in run_sizes {
    count = size.ceil_div(chunk_rows)
    if state.chunks.has((viewer.owner(), id, run, count)) { return false }
    if count > 0
        and chunk_size(state, viewer, id, run, count - 1) != size - (count - 1) * chunk_rows {
      return false
    }
  }

  run_sizes.size == max_order - 1
}

// Returns 0 if the chunk isn't there.
fn chunk_size(state: State, viewer: Viewer, id: Str, run: Int, position: Int) -> Int {
  claim result == saved.chunk_size(state, viewer.owner(), id, run, position)

  stored = state.chunks.get((viewer.owner(), id, run, position)) else return 0
  viewer.read(stored)?.rows.size else 0
}

// Finds the rows of a saved run that match a filter.
//
// They're still in ranked order, so they make a run of their own, and are paged like any other. One
// pass counts them, which takes a fraction of a second for a million rows. After that, only the
// chunks that have the rows in question are read.
import ./access { Viewer }
import ./definition { matching_rows }
import ./filter { Filter, keeps }
import ./product { NearMiss }
import ./runs
import ./saved
import ./state { State, chunk_rows }

// `before[i]` of the run's matching rows are in its first i chunks.
pub type Matches { id: Text, run: Size, run_size: Size, filter: Filter, before: List<Size> }
  claim @before.size > 0

// Whether these are the rows of the saved run `whole` that match `filter`.
pub spec fn Matches.are_from(
  self,
  state: State,
  viewer: Viewer,
  filter: Filter,
  whole: [NearMiss],
) -> Bool {
  @filter == filter
    and @run_size == whole.size
    and saved.has_run(state, viewer.owner(), @id, @run, whole)
    and @before.size == whole.size.ceil_div(chunk_rows) + 1
    and every i in 0..@before.size { @before[i] == matching_before(filter, whole, i).size }
}

// The matching rows in the chunks before this one.
spec fn matching_before(filter: Filter, whole: [NearMiss], position: Int) -> [NearMiss] {
  matching_rows(filter, whole[..(position * chunk_rows).clamp(0, whole.size)])
}

// Reads the whole run, unless the filter is empty.
pub fn Matches.find(
  state: State,
  viewer: Viewer,
  id: Str,
  run: Size,
  run_size: Size,
  filter: Filter,
) -> Matches {
  claim every whole: List<NearMiss> {
    if succeeds
        and saved.has_run(state, viewer.owner(), id, run, whole)
        and whole.size == run_size {
      result.are_from(state, viewer, filter, whole)
    }
  }

  var before: List<Size> = [0]
  for position in 0..run_size.ceil_div(chunk_rows) {
    invariant before.size == position + 1
    invariant every whole: List<NearMiss> {
      if saved.has_run(state, viewer.owner(), id, run, whole) and whole.size == run_size {
        every i in 0..before.size { before[i] == matching_before(filter, whole, i).size }
      }
    }

    count = if filter.is_empty() {
      min(run_size - position * chunk_rows, chunk_rows)
    } else {
      runs.read_chunk(state, viewer, id, run, run_size, position).count(row => keeps(filter, row))
    }

    before.push(before[position] + count)
  }

  Matches { id, run, run_size, filter, before }
}

pub fn Matches.size(self) -> Size { @before[@before.size - 1] }

// Returns a range of the matching rows.
pub fn Matches.read(self, state: State, viewer: Viewer, from: Size, to: Size) -> List<NearMiss> {
  claim every whole: List<NearMiss> {
    if succeeds and @are_from(state, viewer, @filter, whole) and from <= to <= @size() {
      result == matching_rows(@filter, whole)[from..to]
    }
  }

  var rows = List<NearMiss>()
  for position in 0..@before.size - 1 {
    invariant every whole: List<NearMiss> {
      if @are_from(state, viewer, @filter, whole) and from <= to {
        done = matching_before(@filter, whole, position)
        rows == done[min(from, done.size)..min(to, done.size)]
      }
    }

    first = @before[position]
    (start, end) = (max(from, first), min(to, @before[position + 1]))
    if start >= end { continue }

    var found = runs.read_chunk(state, viewer, @id, @run, @run_size, position)
    found.retain(row => keeps(@filter, row))
    rows.extend(found[start - first..end - first])
  }

  rows
}

// What's always true of the saved data as a whole. A new server starts out this way, and
// `State.rules` has each change prove that it stays so. Only claims use this.
import server/private_rows { Private }
import ./plan { Plan }
import ./product { NearMiss }
import ./state { Chunk, PlanHead, Report, State, chunk_rows }

// What's in a row, if it belongs to `owner`.
spec fn opened<T: Copy + Owned>(stored: Private<T>?, owner: Str) -> T? {
  (try stored).read(private_rows.read_as(owner))
}

pub spec fn plan_head(state: State, owner: Str, id: Str) -> PlanHead? {
  opened(state.plans.row((owner, id)), owner)
}

pub spec fn report(state: State, owner: Str, id: Str) -> Report? {
  opened(state.reports.row((owner, id)), owner)
}

pub spec fn revision(state: State, owner: Str, plan_id: Str, number: Int) -> Plan? {
  opened(state.revisions.row((owner, plan_id, try Int.of(number))), owner)
}

// Every plan has its latest revision, and is listed with the name that it has there.
pub spec fn has_each_latest(state: State) -> Bool {
  every key: (Text, Text) {
    if plan_head(state, key.0, key.1) is some(head) {
      revision(state, key.0, key.1, head.revision)?.name == head.name
    }
  }
}

// Every report's plan is still there, and so is the revision that it was asked for.
pub spec fn has_each_revision(state: State) -> Bool {
  every key: (Text, Text) {
    if report(state, key.0, key.1) is some(found) {
      state.plans.row((key.0, found.plan_id)) is not none
        and state.revisions.row((key.0, found.plan_id, found.revision)) is not none
    }
  }
}

pub spec fn chunk(state: State, owner: Str, id: Str, run: Int, position: Int) -> Chunk? {
  key = (owner, id, try Int.of(run), try Int.of(position))
  opened(state.chunks.row(key), owner)
}

pub spec fn chunk_size(state: State, owner: Str, id: Str, run: Int, position: Int) -> Int {
  chunk(state, owner, id, run, position)?.rows.size else 0
}

// Whether each chunk of a report but the first in its run follows a full one.
pub spec fn has_no_gaps(state: State) -> Bool {
  every key: (Text, Text, Int, Int) {
    (owner, id, run, position) = key
    if state.reports.row((owner, id)) is not none
        and state.chunks.row(key) is not none
        and position > 0 {
      chunk_size(state, owner, id, run, position - 1) == chunk_rows
    }
  }
}

// Whether each run has a chunk that ends where its size says.
pub spec fn has_ends(state: State, owner: Str, id: Str, run_sizes: [Size]) -> Bool {
  every run, size in run_sizes {
    size == 0
      or chunk_size(state, owner, id, run, (size - 1) / chunk_rows) == (size - 1) % chunk_rows + 1
  }
}

pub spec fn ends_right(state: State, owner: Str, id: Str) -> Bool {
  if report(state, owner, id) is some(found) and found.outcome is some(:ready(run_sizes)) {
    run_sizes.size == found.criteria.max_order - 1 and has_ends(state, owner, id, run_sizes)
  }
}

pub spec fn has_whole_runs(state: State) -> Bool {
  has_no_gaps(state) and every key: (Text, Text) { ends_right(state, key.0, key.1) }
}

pub proof fn new_state_is_valid() {
  claim has_each_latest(State {}) and has_each_revision(State {}) and has_whole_runs(State {})
}

// The row that's saved at this place in one of a report's runs.
pub spec fn row(state: State, owner: Str, id: Str, run: Int, at: Int) -> NearMiss? {
  chunk(state, owner, id, run, at / chunk_rows)?.rows.get(at % chunk_rows)
}

// Whether one of a report's runs is saved with these rows.
pub spec fn has_run(state: State, owner: Str, id: Str, run: Int, rows: [NearMiss]) -> Bool {
  every at in 0..rows.size { row(state, owner, id, run, at) == rows[at] }
}

// A report that's ready has every row that its sizes promise.
pub proof fn no_row_is_missing(state: State, owner: Text, id: Text, run: Size, at: Size) {
  require has_whole_runs(state)
  claim if report(state, owner, id)?.outcome is some(:ready(run_sizes))
      and run < run_sizes.size
      and at < run_sizes[run] {
    row(state, owner, id, run, at) is not none
  }

  if report(state, owner, id)?.outcome is some(:ready(run_sizes))
      and run < run_sizes.size
      and at < run_sizes[run] {
    last = (run_sizes[run] - 1) / chunk_rows
    if at / chunk_rows < last {
      earlier_chunk_is_full(state, owner, id, run, at / chunk_rows, last)
    }
  }
}

proof fn earlier_chunk_is_full(
  state: State,
  owner: Text,
  id: Text,
  run: Size,
  earlier: Size,
  later: Size,
) {
  require has_no_gaps(state), state.reports.row((owner, id)) is not none
  require earlier < later, chunk_size(state, owner, id, run, later) > 0
  claim chunk_size(state, owner, id, run, earlier) == chunk_rows
  decreases later

  if earlier < later - 1 {
    earlier_chunk_is_full(state, owner, id, run, earlier, later - 1)
  }
}

// What's always true of the saved data as a whole. A new server starts out this way, and
// `State.rules` has each change prove that it stays so. Only claims use this.
import server/private_rows { Private }
import ./state { Report, State }

// What's in a row, if it belongs to `owner`.
spec fn opened<T: Copy + Owned>(stored: Private<T>?, owner: Str) -> T? {
  (try stored).read(private_rows.read_as(owner))
}

pub spec fn report(state: State, owner: Str, id: Str) -> Report? {
  opened(state.reports.row((owner, id)), owner)
}

// Every report's plan is still there, and so is the revision that it was asked for.
pub spec fn has_each_revision(state: State) -> Bool {
  every key: (Text, Text) {
    if report(state, key.0, key.1) is some(found) {
      state.plans.row((key.0, found.plan_id)) is not none
        and state.revisions.row((key.0, found.plan_id, found.revision)) is not none
    }
  }
}

pub proof fn new_state_is_valid() { claim has_each_revision(State {}) }

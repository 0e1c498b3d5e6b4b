// Who may do what: a coordinator may do anything with their own plans and reports, and nothing with
// anyone else's. Handlers look inside rows only through these functions.
part proofs/access

import error
import server/http
import server/private_rows { Private, Reader }
import server/saved_state { Tx }
import ./plan { Plan }
import ./state { Chunk, PlanHead, Report, State }

// Who is asking. The field is private, so that handlers can't read a row themselves.
pub check Viewer { reader: Reader }

pub fn viewer_for(caller: http.SignedIn<Text>) -> Viewer {
  claim result.reader.owner == caller.id

  Viewer { reader: private_rows.read_as(caller.id) }
}

// Who a change is for, which a handler can't set. Use this inside a change, so that a proof of the
// rules knows it too.
pub fn writer_for(tx: Tx) -> Viewer {
  claim result.reader.owner == tx.user_id

  Viewer { reader: private_rows.read_as(tx.user_id) }
}

// The coordinator whose rows the viewer works with, which is the first part of each row's key.
pub fn Viewer.owner(self) -> Str { @reader.owner }

// Returns none if the row is someone else's. Lists call this for each row.
pub fn Viewer.read<T: Copy + Owned>(self, stored: Private<T>) -> T? {
  claim (result is not none) == (stored.owner == @reader.owner)

  stored.read(@reader)
}

// Someone else's row gets 404, as if it didn't exist.
fn Viewer.found<T: Copy + Owned>(self, stored: Private<T>?) -> T {
  error.found(@read(error.found(stored)))
}

pub fn plan_head(state: State, viewer: Viewer, plan_id: Str) -> PlanHead {
  viewer.found(state.plans.get((viewer.owner(), plan_id)))
}

pub fn revision(state: State, viewer: Viewer, plan_id: Str, number: Int) -> Plan {
  _ = plan_head(state, viewer, plan_id)  // A deleted plan's revisions may not have been swept yet.
  viewer.found(state.revisions.get((viewer.owner(), plan_id, number)))
}

pub fn report(state: State, viewer: Viewer, report_id: Str) -> Report {
  viewer.found(state.reports.get((viewer.owner(), report_id)))
}

// Call this only for a chunk that a finished report's sizes say is there.
pub fn chunk(state: State, viewer: Viewer, report_id: Str, run: Int, position: Int) -> Chunk {
  stored = state.chunks.get((viewer.owner(), report_id, run, position))
    else panic("a finished report has all of its chunks")
  error.found(viewer.read(stored))
}

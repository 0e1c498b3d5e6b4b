// The routes for a coordinator's plans.
part proofs/plans

import error
import json { Json }
import server/http { Created, Reply, Request, Response }
import server/private_rows { Private }
import server/verbs { Verbs }
import ./access { Viewer }
import ./plan { Channels, Name, Plan, by_name }
import ./requests { Coordinator, NoBody }
import ./saved
import ./state { PlanHead, State, database }

pub fn add_routes(edit router: http.Router<Text>) {
  router.with(http.Options { max_body: 2 << 20 }, group => {
    group.write("POST /plans", create)
    group.write("PUT /plans/:id", revise)
  })

  router.write("DELETE /plans/:id", delete)
  router.write("DELETE /plans/:id/revisions/:revision", take_back)
  router.read("GET /plans", list)
  router.read("GET /plans/:id", show_latest)
  router.read("GET /plans/:id/revisions/:revision", show_revision)
}

data Upload is Json { name: Name, transmitters: Channels, receivers: Channels }

fn Upload.to_plan(self) -> Plan {
  Plan {
    name: @name,
    transmitters: error.check_field("transmitters", by_name(@transmitters), "repeats a name"),
    receivers: error.check_field("receivers", by_name(@receivers), "repeats a name"),
  }
}

data PlanHeadReply is Json { id: Text, name: Text, revision: Int }

data PlanReply is Json {
  id: Text,
  name: Text,
  revision: Int,
  transmitters: Channels,
  receivers: Channels,
}

fn create(caller: Coordinator, request: Request, upload: Upload) -> Response {
  new = upload.to_plan()
  database.write(request, caller.signed_in, (state, tx) => {
    viewer = access.writer_for(tx)
    Created(save_revision(edit state, viewer, tx.new_id(), 1, new)).respond()
  })
}

fn revise(caller: Coordinator, request: Request, id: Str, upload: Upload) -> Response {
  new = upload.to_plan()
  database.write(request, caller.signed_in, (state, tx) => {
    http.json_of(200, add_revision(edit state, access.writer_for(tx), id, new))
  })
}

fn add_revision(edit state: State, viewer: Viewer, id: Str, new: Plan) -> PlanHeadReply {
  latest = access.plan_head(state, viewer, id).revision
  save_revision(edit state, viewer, id, latest + 1, new)
}

fn save_revision(
  edit state: State,
  viewer: Viewer,
  id: Str,
  revision: Int,
  new: Plan,
) -> PlanHeadReply {
  owner = viewer.owner()
  state.revisions.insert((owner, id, revision), Private(owner, new))
  state.plans.put((owner, id), Private(owner, PlanHead { name: new.name, revision }))
  PlanHeadReply { id, name: new.name, revision }
}

fn take_back(
  caller: Coordinator,
  request: Request,
  _body: NoBody,
  id: Str,
  revision: Int,
) -> Response {
  database.write(request, caller.signed_in, (state, tx) => {
    remove_revision(edit state, access.writer_for(tx), id, revision)
    http.empty(204)
  })
}

// The revision isn't left for the sweeper, since its number and its place in the quota are free at
// once.
fn remove_revision(edit state: State, viewer: Viewer, id: Str, revision: Int) {
  claim succeeds
    == (saved.plan_head(old state, viewer.owner(), id)?.revision == revision
      and revision > 1
      and saved.revision(old state, viewer.owner(), id, revision) is not none
      and saved.revision(old state, viewer.owner(), id, revision - 1) is not none
      and (old state).reports.count_by(it => it.revision, (viewer.owner(), id, revision)) == 0)

  claim if fails { identical(state, old state) }
  claim if succeeds {
    saved.plan_head(state, viewer.owner(), id)?.revision == revision - 1
      and saved.revision(state, viewer.owner(), id, revision) is none
  }

  owner = viewer.owner()
  _ = access.revision(state, viewer, id, revision)  // This fails unless the viewer has it.
  if revision != access.plan_head(state, viewer, id).revision {
    fail error.conflict("Only the latest revision can be taken back.", code: "not_latest")
  }

  if revision <= 1 {
    fail error.conflict("That's the plan's only revision. Delete the plan.", code: "only_revision")
  }

  // A report needs its revision's channels, and the next upload would put others in their place.
  if state.reports.count_by(it => it.revision, (owner, id, revision)) > 0 {
    fail error.conflict("Delete the revision's reports first.", code: "has_reports")
  }

  name = access.revision(state, viewer, id, revision - 1).name
  state.revisions.remove((owner, id, revision))
  state.plans.put((owner, id), Private(owner, PlanHead { name, revision: revision - 1 }))
}

fn delete(caller: Coordinator, request: Request, _body: NoBody, id: Str) -> Response {
  database.write(request, caller.signed_in, (state, tx) => {
    viewer = access.writer_for(tx)
    _ = access.plan_head(state, viewer, id)  // This fails unless the viewer has such a plan.
    if state.reports.count_by(it => it.plan, (viewer.owner(), id)) > 0 {
      fail error.conflict("Delete the plan's reports first.", code: "has_reports")
    }

    state.delete_plan((viewer.owner(), id), tx.now)
    http.empty(204)
  })
}

type PageSize = Int where 1 <= it <= 200
data ListQuery is http.Query { cursor: Text = "", limit: PageSize = 50 }

data PlanList { plans: List<PlanHeadReply>, next: Text? }
PlanList is Json { writes_null = true }

fn list(caller: Coordinator<ListQuery>, request: Request) -> PlanList {
  database.read(request, state => {
    viewer = access.viewer_for(caller.signed_in)
    rows = state.plans.all().under(viewer.owner())
    page = rows.page(caller.query.cursor, caller.query.limit, ((_, id), stored) => {
      head = try viewer.read(stored)
      PlanHeadReply { id, name: head.name, revision: head.revision }
    })

    PlanList { plans: page.items, next: page.next }
  })
}

fn show_latest(caller: Coordinator, request: Request, id: Str) -> PlanReply {
  database.read(request, state => {
    viewer = access.viewer_for(caller.signed_in)
    reply_for(state, viewer, id, access.plan_head(state, viewer, id).revision)
  })
}

fn show_revision(caller: Coordinator, request: Request, id: Str, revision: Int) -> PlanReply {
  database.read(request, state => {
    viewer = access.viewer_for(caller.signed_in)
    reply_for(state, viewer, id, revision)
  })
}

fn reply_for(state: State, viewer: Viewer, id: Str, revision: Int) -> PlanReply {
  Plan { name, transmitters, receivers } = access.revision(state, viewer, id, revision)
  PlanReply { id, name, revision, transmitters, receivers }
}

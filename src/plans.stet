// The routes for a coordinator's plans.
import error
import json { Json }
import server/http { Created, Reply, Request, Response, SignedIn }
import server/private_rows { Private }
import server/verbs { Verbs }
import ./access
import ./plan { Channels, Name, Plan, by_name }
import ./state { database }

pub fn add_routes(edit router: http.Router<Text>) {
  router.with(http.Options { max_body: 2 << 20 }, group => group.write("POST /plans", create))
  router.read("GET /plans/:id/revisions/:revision", show_revision)
}

data Upload is Json { name: Name, transmitters: Channels, receivers: Channels }

fn Upload.to_plan(self) -> Plan {
  Plan {
    name: @name,
    transmitters: error.check_field("transmitters", by_name(@transmitters), "repeats a name"),
    receivers: error.check_field("receivers", by_name(@receivers), "repeats a name"),
  }
}

data PlanSummary is Json { id: Text, name: Text, revision: Int }

data PlanReply is Json {
  id: Text,
  name: Text,
  revision: Int,
  transmitters: Channels,
  receivers: Channels,
}

fn create(caller: SignedIn<Text>, request: Request, upload: Upload) -> Response {
  new = upload.to_plan()
  database.write(request, caller, (state, tx) => {
    viewer = access.writer_for(tx)
    id = tx.new_id()
    state.revisions.insert((viewer.owner(), id, 1), Private(tx.user_id, new))
    Created(PlanSummary { id, name: new.name, revision: 1 }).respond()
  })
}

fn show_revision(caller: SignedIn<Text>, request: Request, id: Str, revision: Int) -> PlanReply {
  database.read(request, state => {
    Plan { name, transmitters, receivers } =
      access.revision(state, access.viewer_for(caller), id, revision)
    PlanReply { id, name, revision, transmitters, receivers }
  })
}

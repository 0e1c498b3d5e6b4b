// Proves that taking back an upload leaves every row as it was before it. Nothing calls this.
part of plans

pub fn upload_and_take_back(edit state: State, viewer: Viewer, id: Str, new: Plan) {
  claim if succeeds and saved.has_each_latest(old state) {
    identical(state, State { ..old state, plans: state.plans, revisions: state.revisions })
      and every key: (Text, Text) { identical(state.plans.row(key), (old state).plans.row(key)) }
      and every key: (Text, Text, Int) {
        identical(state.revisions.row(key), (old state).revisions.row(key))
      }
  }

  uploaded = add_revision(edit state, viewer, id, new)
  remove_revision(edit state, viewer, id, uploaded.revision)
}

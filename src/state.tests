// These tests break each rule in `State.rules` on purpose. The routes never do, so nothing else
// would notice if a rule were weakened or removed.
import ./plan { Channel }

// Returns whether the rules let `user_id` make this edit, starting from a State in which Ann has
// the plan "p".
fn is_allowed(user_id: Str, make_edit: fn(edit State)) -> Bool {
  var before = State {}
  add_plan(edit before, "ann", "p")
  var after = copy before, tx = saved_state.fake_tx(user_id, Moment.epoch())
  make_edit(edit after)
  saved_state.run_rules(before, after, edit tx)
  tx.broken_rule is none
}

fn plan_named(name: Str) -> Plan {
  channel = Channel { name: "A", centre_hz: 100, bandwidth_hz: 2 }
  Plan { name, transmitters: [channel], receivers: [channel] }
}

fn add_plan(edit state: State, owner: Str, id: Str) {
  state.revisions.put((owner, id, 1), Private(owner, plan_named("Gala")))
}

test "a coordinator changes only their own plans" {
  expect is_allowed("ann", state => add_plan(edit state, "ann", "q"))
  expect not is_allowed("bo", state => add_plan(edit state, "ann", "q"))
  expect not is_allowed("bo", state => state.revisions.remove(("ann", "p", 1)))
  anns = Private("ann", plan_named("Gala"))
  expect not is_allowed("bo", state => state.revisions.put(("bo", "q", 1), anns))
}

test "a removed member's data is deleted, and nobody else's is" {
  var state = State {}, tx = saved_state.fake_tx("ann", Moment.epoch())
  for owner in ["ann", "bo"] { add_plan(edit state, owner, "p") }
  state.remove_member(edit tx, "ann")
  expect state.revisions.all().keys() == [("bo", "p", 1)]
}

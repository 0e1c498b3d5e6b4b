// These tests break each rule in `State.rules` on purpose. The routes never do, so nothing else
// would notice if a rule were weakened or removed.
import ./plan { Channel }

// Returns whether the rules let `user_id` make this edit, starting from a State in which Ann has
// the plan "p", with the pending report "new" and the finished report "done".
fn is_allowed(user_id: Str, make_edit: fn(edit State)) -> Bool {
  is_allowed_after(_ => {}, user_id, make_edit)
}

// The same, with `set_up` added to the starting State.
fn is_allowed_after(set_up: fn(edit State), user_id: Str, make_edit: fn(edit State)) -> Bool {
  var before = State {}
  put_plan(edit before, "ann", "p")
  put_report(edit before, "ann", "new", pending)
  put_report(edit before, "ann", "done", finished)
  put_chunk(edit before, "ann", "done", 0)
  set_up(edit before)
  var after = copy before, tx = saved_state.fake_tx(user_id, Moment.epoch())
  make_edit(edit after)
  saved_state.run_rules(before, after, edit tx)
  tx.broken_rule is none
}

fn plan_named(name: Str) -> Plan {
  channel = Channel { name: "A", centre_hz: 100, bandwidth_hz: 2 }
  Plan { name, transmitters: [channel], receivers: [channel] }
}

// Adds a plan, or more revisions to one that's there, so that it has `latest` of them.
fn put_plan(edit state: State, owner: Str, id: Str, latest: Int = 1) {
  state.plans.put((owner, id), Private(owner, PlanHead { name: "Gala", revision: latest }))
  for revision in state.revisions.count_under((owner, id)) + 1..=latest {
    state.revisions.put((owner, id, revision), Private(owner, plan_named("Gala")))
  }
}

const pending = Report {
  plan_id: "p",
  revision: 1,
  criteria: Criteria { max_order: 2, margin_hz: 0 },
  requested_at: Moment.epoch(),
  outcome: none,
}

const finished = Report { ..pending, outcome: :ready([0]) }

fn put_report(edit state: State, owner: Str, id: Str, report: Report) {
  state.reports.put((owner, id), Private(owner, report))
}

fn put_chunk(edit state: State, owner: Str, id: Str, position: Int) {
  state.chunks.put((owner, id, 0, position), Private(owner, Chunk { rows: [] }))
}

test "a coordinator changes only their own plans" {
  expect is_allowed("ann", state => put_plan(edit state, "ann", "q"))
  expect not is_allowed("bo", state => put_plan(edit state, "ann", "q"))
  expect not is_allowed("bo", state => state.plans.remove(("ann", "p")))
  expect not is_allowed("bo", state => state.revisions.remove(("ann", "p", 1)))
  anns = Private("ann", plan_named("Gala"))
  expect not is_allowed("bo", state => state.revisions.put(("bo", "q", 1), anns))
}

test "a revision stays as it is until it's taken back or its plan is deleted" {
  encore = Private("ann", plan_named("Encore"))
  expect is_allowed("ann", state => state.revisions.put(("ann", "p", 2), encore))
  expect not is_allowed("ann", state => state.revisions.put(("ann", "p", 1), encore))
  expect not is_allowed("ann", state => state.revisions.remove(("ann", "p", 1)))
}

fn set_latest(edit state: State, revision: Int) {
  state.plans.put(("ann", "p"), Private("ann", PlanHead { name: "Gala", revision }))
}

fn take_back(edit state: State, removed: Int, latest: Int) {
  state.revisions.remove(("ann", "p", removed))
  set_latest(edit state, latest)
}

test "only its owner takes back a revision, and only from the latest to the one before it" {
  (user_id, removed, latest) = (each("ann", "bo", ""), each(1..=3), each(0..=3))
  is_removable = is_allowed_after(
    state => put_plan(edit state, "ann", "p", latest: 3),
    user_id,
    state => take_back(edit state, removed, latest),
  )

  expect is_removable == (user_id == "ann" and removed == 3 and latest == 2)
}

test "a plan's only revision isn't taken back" {
  expect not is_allowed_after(
    state => state.reports.clear(),
    "ann",
    state => take_back(edit state, 1, 0),
  )
}

test "a revision is kept while it has reports" {
  revision = each(2, 3)
  is_removable = is_allowed_after(
    state => {
      put_plan(edit state, "ann", "p", latest: 3)
      put_report(edit state, "ann", "r", Report { ..each(pending, finished), revision })
    },
    "ann",
    state => take_back(edit state, 3, 2),
  )

  expect is_removable == (revision != 3)
}

test "a coordinator has at most 10,000 revisions" {
  expect is_allowed("ann", state => for i in 1..10_000 { put_plan(edit state, "ann", "{i}") })
  expect not is_allowed("ann", state => for i in 1..10_001 { put_plan(edit state, "ann", "{i}") })
}

// `swept` is how many of its revisions have gone, if it's been deleted.
data OtherPlan { owner: Text, revisions: Int, swept: Int? }

fn other_plans() -> List<OtherPlan> {
  fates: List<Int?> = [none, 0, 1, 3]
  ["ann", "ann2"].flat_map(owner => {
    [1, 3].flat_map(revisions => fates.map(swept => OtherPlan { owner, revisions, swept }))
  })
}

// Returns how many revisions Ann can see of it.
fn OtherPlan.add_to(self, edit state: State, id: Str) -> Int {
  put_plan(edit state, @owner, id, latest: @revisions)
  swept = @swept else return if @owner == "ann" { @revisions } else { 0 }
  state.delete_plan((@owner, id), Moment.epoch())
  _ = state.revisions.remove_range(:under((@owner, id)), limit: swept)
  0
}

fn can_upload(before: State, id: Str, revision: Int) -> Bool {
  is_allowed_after(
    state => state = copy before,
    "ann",
    state => put_plan(edit state, "ann", id, latest: revision),
  )
}

// This tries each of the other plans, and then all of them together.
test "an upload is refused just when the plans that I can see have 10,000 revisions" {
  set_time_limit(5m)
  var nearly_full = State {}
  put_plan(edit nearly_full, "ann", "long", latest: 9_990)
  for others in other_plans().map(other => List.filled(1, other)) + [other_plans()] {
    for room in 0..=2 {
      var state = copy nearly_full, latest = 10_000 - room
      for i, other in others { latest -= other.add_to(edit state, "{i}") }
      put_plan(edit state, "ann", "long", latest)
      expect can_upload(state, "new", 1) == (room > 0)
      expect can_upload(state, "long", latest + 1) == (room > 0)
    }
  }
}

test "a coordinator changes only their own reports" {
  expect is_allowed("ann", state => state.reports.remove(("ann", "new")))
  expect not is_allowed("bo", state => state.reports.remove(("ann", "new")))
  expect not is_allowed("bo", state => put_chunk(edit state, "ann", "new", 0))
  expect not is_allowed("bo", state => state.chunks.remove(("ann", "done", 0, 0)))
}

test "a report changes only by getting its outcome" {
  expect is_allowed("ann", state => put_report(edit state, "ann", "new", finished))
  expect not is_allowed("ann", state => put_report(edit state, "ann", "done", pending))
  expect not is_allowed("ann", state => {
    state.revisions.put(("ann", "p", 2), Private("ann", plan_named("Encore")))
    put_report(edit state, "ann", "new", Report { ..pending, revision: 2 })
  })
}

test "a finished report's rows stay as they are" {
  expect is_allowed("ann", state => put_chunk(edit state, "ann", "new", 1))
  expect not is_allowed("ann", state => put_chunk(edit state, "ann", each("done", "gone"), 1))
  expect not is_allowed("ann", state => state.chunks.remove(("ann", "done", 0, 0)))
}

test "a report's plan and revision exist" {
  expect is_allowed("ann", state => put_report(edit state, "ann", "r", pending))
  expect not is_allowed("ann", state => {
    put_report(edit state, "ann", "r", Report { ..pending, revision: 2 })
  })

  expect not is_allowed("ann", state => state.plans.remove(("ann", "p")))
}

test "a coordinator has at most 100 reports" {
  expect is_allowed(
    "ann",
    state => for i in 2..100 { put_report(edit state, "ann", "{i}", pending) },
  )
  expect not is_allowed(
    "ann",
    state => for i in 2..101 { put_report(edit state, "ann", "{i}", pending) },
  )
}

test "a removed member's data is deleted, and nobody else's is" {
  var state = State {}, tx = saved_state.fake_tx("ann", Moment.epoch())
  for owner in ["ann", "bo"] {
    put_plan(edit state, owner, "p")
    put_report(edit state, owner, "r", pending)
  }

  state.remove_member(edit tx, "ann")
  expect state.plans.all().keys() == [("bo", "p")]
  expect state.reports.all().keys() == [("bo", "r")]
  expect state.deleted.all().keys() == [("ann", "p"), ("ann", "r")]
}

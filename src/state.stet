// The stored data, and the rules that it follows. Every key begins with its owner's id, and a
// `Private` row can only be read through access.stet.
import server/private_rows { Private }
import server/saved_state { Tx }
import server/store
import ./plan { Name, Plan }
import ./product { Criteria, NearMiss }
import ./saved

// A plan's latest revision, and its name there.
pub data PlanHead { name: Name, revision: Int }

// `revisions` adds up an owner's plans' revisions, which are numbered from 1 with no holes.
pub data PlanIndexes { revisions: store.Index<Text> }

pub PlanIndexes is store.Indexes<(Text, Text), Private<PlanHead>> {
  fn add_keys(edit self, key: (Text, Text), stored: Private<PlanHead>) {
    head = stored.read_for_index(@revisions)
    @revisions.add_amount(key.0, Size(head.revision))
  }
}

// `outcome` is none until the report has been computed.
pub data Report {
  plan_id: Text,
  revision: Int,
  criteria: Criteria,
  requested_at: Moment,
  outcome: Outcome?,
}

// A report that's ready has the size of each of its runs (see ranking.stet).
pub type Outcome = ready(List<Size>) | too_many_rows

pub data ReportIndexes { plan: store.Index<(Text, Text)>, revision: store.Index<(Text, Text, Int)> }

pub ReportIndexes is store.Indexes<(Text, Text), Private<Report>> {
  fn add_keys(edit self, key: (Text, Text), stored: Private<Report>) {
    report = stored.read_for_index(@plan)
    @plan.add((key.0, report.plan_id))
    @revision.add((key.0, report.plan_id, report.revision))
  }
}

// Each chunk of a run but the last has this many rows. Saved reports depend on it.
pub const chunk_rows = 500
pub data Chunk { rows: List<NearMiss> }

pub data DeletedIndexes { sweep: store.Due }

pub DeletedIndexes is store.Indexes<(Text, Text), Moment> {
  fn add_keys(edit self, _key: (Text, Text), due: Moment) { @sweep.add(due) }
}

pub type State {
  // By owner and plan id.
  pub plans: store.Table<(Text, Text), Private<PlanHead>, store.InMemory, PlanIndexes> =
    store.Table(),
  // By owner, plan id and revision number, which counts from 1.
  pub revisions: store.Table<(Text, Text, Int), Private<Plan>, store.OnDisk> = store.Table(),
  // By owner and report id.
  pub reports: store.Table<(Text, Text), Private<Report>, store.InMemory, ReportIndexes> =
    store.Table(),
  // By owner, report id, run and position in the run.
  pub chunks: store.Table<(Text, Text, Int, Int), Private<Chunk>, store.OnDisk> = store.Table(),
  // The keys of deleted plans and reports whose revisions or chunks are left for sweeping.stet.
  pub deleted: store.Table<(Text, Text), Moment, store.InMemory, DeletedIndexes> = store.Table(),
}

pub State is store.Tables

pub const database = saved_state.Database<State>.new()

pub fn State.delete_plan(edit self, key: (Text, Text), now: Moment) {
  @plans.remove(key)
  @deleted.put(key, now)
}

pub fn State.delete_report(edit self, key: (Text, Text), now: Moment) {
  @reports.remove(key)
  @deleted.put(key, now)
}

// Deletes a removed member's data. The library calls it as that member.
pub fn State.remove_member(edit self, edit tx: Tx, _member_id: Str) {
  claim every key: (Text, Text) {
    if key.0 == tx.user_id {
      @reports.row(key) is none
        and @plans.row(key) is none
        and @reports.count_by(it => it.plan, key) == 0
    }
  }

  // A new table won't compile until it's listed here.
  State { plans: _, revisions: _, reports: _, chunks: _, deleted: _ } = self
  for (key, _) in @reports.remove_range(:under(tx.user_id)) { @deleted.put(key, tx.now) }
  for (key, _) in @plans.remove_range(:under(tx.user_id)) { @deleted.put(key, tx.now) }
}

pub State is saved_state.Stored {
  keeps_members = true
  keeps_jobs = true

  // This runs after every change, whichever route or job made it. If a rule is broken, nothing is
  // saved.
  fn rules(before: State, after: State, edit tx: Tx) {
    // A new table won't compile until it's listed here.
    State { plans, revisions, reports, chunks, deleted: _ } = after

    own_plans = plans.all_changes(before.plans, ((owner, _), _, now) => is_own(tx, owner, now))
    kept_own_plans = tx.keeps_rule("a coordinator changes only their own plans", own_plans)
    proved require kept_own_plans

    // The sweeper acts for nobody. Other rules say when a revision or a chunk may be removed.
    own_revisions = revisions.all_changes(before.revisions, ((owner, _, _), _, now) => {
      now is none or is_own(tx, owner, now)
    })

    kept_own_revisions = tx.keeps_rule("a coordinator adds only their own revisions", own_revisions)
    proved require kept_own_revisions

    // The other rules keep a change to its user's own plans and reports.
    reader = private_rows.read_as(tx.user_id)

    revisions_fixed = revisions.all_changes(before.revisions, ((owner, id, number), was, now) => {
      is_taken_back = number > 1
        and before.plans.get((owner, id))?.read(reader)?.revision == number
        and plans.get((owner, id))?.read(reader)?.revision == number - 1
      was is none or (now is none and (is_taken_back or not plans.has((owner, id))))
    })

    kept_revisions_fixed = tx.keeps_rule(
      "a revision stays as it is until it's taken back or its plan is deleted",
      revisions_fixed,
    )
    proved require kept_revisions_fixed

    // Counting the rows of `revisions` would include a deleted plan's, until they've been swept.
    few_revisions = revisions.all_changes(before.revisions, ((owner, _, _), _, now) => {
      now is none or plans.sum_by(it => it.revisions, owner) <= 10_000
    })

    tx.guard_rule(
      "a coordinator has at most 10,000 revisions",
      few_revisions,
      message: "Your plans have 10,000 revisions in all. Delete a plan or take back an upload.",
    )

    own_reports = reports.all_changes(
      before.reports,
      ((owner, _), _, now) => is_own(tx, owner, now),
    )
      and chunks.all_changes(
        before.chunks,
        ((owner, _, _, _), _, now) => now is none or is_own(tx, owner, now),
      )
    kept_own_reports = tx.keeps_rule("a coordinator changes only their own reports", own_reports)
    proved require kept_own_reports

    reports_fixed = reports.all_changes(before.reports, (_, was, now) => {
      earlier = was?.read(reader) else return true
      later = now?.read(reader) else return true
      earlier.outcome is none and later == Report { ..earlier, outcome: later.outcome }
    })

    kept_reports_fixed =
      tx.keeps_rule("a report changes only by getting its outcome", reports_fixed)
    proved require kept_reports_fixed

    rows_fixed = chunks.all_changes(before.chunks, ((owner, id, _, _), _, now) => {
      report = reports.get((owner, id)) else return now is none
      report.read(reader) is some(pending) and pending.outcome is none
    })

    kept_rows_fixed = tx.keeps_rule("a finished report's rows stay as they are", rows_fixed)
    proved require kept_rows_fixed

    has_revision = reports.all_changes(before.reports, ((owner, _), _, now) => {
      report = now?.read(reader) else return true
      plans.has((owner, report.plan_id)) and revisions.has((owner, report.plan_id, report.revision))
    })

    tx.guard_rule("a report's revision exists", has_revision)

    keeps_plan = plans.all_changes(before.plans, (key, _, now) => {
      now is not none or reports.count_by(it => it.plan, key) == 0
    })

    kept_keeps_plan = tx.keeps_rule("a plan is kept while it has reports", keeps_plan)
    proved require kept_keeps_plan

    // The rule above covers a deleted plan's revisions.
    keeps_revision = revisions.all_changes(before.revisions, (key, _, now) => {
      now is not none
        or not plans.has((key.0, key.1))
        or reports.count_by(it => it.revision, key) == 0
    })

    kept_keeps_revision = tx.keeps_rule("a revision is kept while it has reports", keeps_revision)
    proved require kept_keeps_revision

    tx.guard_rule(
      "a coordinator has at most 100 reports",
      reports.count_under(tx.user_id) <= 100,
      message: "You have 100 reports. Delete one first.",
    )

    // Only tests skip the proofs, since package.stet lets no route do it.
    if not tx.skips_proof {
      proved require if saved.has_each_latest(before) { saved.has_each_latest(after) }

      proved require if saved.has_each_revision(before) {
        has_revision and saved.has_each_revision(after)
      }

      // A report that's ready has all of its rows. This rests on the tests in runs.stet.
      proved require if saved.has_whole_runs(before) { saved.has_whole_runs(after) }
    }
  }
}

// Whether a row is under the key of the user that this change is for, and readable only by them.
fn is_own<T>(tx: Tx, key_owner: Str, row: Private<T>?) -> Bool {
  key_owner == tx.user_id and (row is none or row?.owner == tx.user_id)
}

// The rules that every change to the stored data has to pass. state.tests breaks each on purpose.
part of state

// A coordinator's quotas. The names and messages of their rules spell these numbers out too.
const max_revisions = 10_000
const max_reports = 100

pub State is saved_state.Stored {
  keeps_members = true
  keeps_jobs = true

  // This runs after every change, whichever route or job made it. If a rule is broken, nothing is
  // saved. A rule that has a `proved require` below it is also proved for every route and job.
  fn rules(before: State, after: State, edit tx: Tx) {
    // A new table won't compile until it's listed here.
    State { plans: _, revisions: _, reports: _, chunks: _, deleted: _ } = after

    // This only opens the user's own rows. That's enough, since `own_plans` and `own_reports`
    // refuse any change to someone else's.
    reader = private_rows.read_as(tx.user_id)

    // Plans
    own_plans = tx.keeps_rule(
      "a coordinator changes only their own plans",
      changes_own_plans(before, after, tx),
    )
    proved require own_plans

    plans_kept =
      tx.keeps_rule("a plan is kept while it has reports", keeps_used_plans(before, after))
    proved require plans_kept

    // Revisions
    own_revisions = tx.keeps_rule(
      "a coordinator adds only their own revisions",
      adds_own_revisions(before, after, tx),
    )
    proved require own_revisions

    revisions_fixed = tx.keeps_rule(
      "a revision stays as it is until it's taken back or its plan is deleted",
      are_revisions_fixed(before, after, reader),
    )
    proved require revisions_fixed

    revisions_kept =
      tx.keeps_rule("a revision is kept while it has reports", keeps_used_revisions(before, after))
    proved require revisions_kept

    // Reports
    own_reports = tx.keeps_rule(
      "a coordinator changes only their own reports",
      changes_own_reports(before, after, tx),
    )
    proved require own_reports

    reports_fixed = tx.keeps_rule(
      "a report changes only by getting its outcome",
      are_reports_fixed(before, after, reader),
    )
    proved require reports_fixed

    rows_fixed = tx.keeps_rule(
      "a finished report's rows stay as they are",
      are_rows_fixed(before, after, reader),
    )
    proved require rows_fixed

    // This one's proof needs it to have been true of every report before the change.
    has_revision = reports_have_revisions(before, after, reader)
    tx.guard_rule("a report's revision exists", has_revision)
    proved require if not tx.skips_proof and saved.has_each_revision(before) { has_revision }

    // Quotas aren't proved, since routes leave it to these rules to refuse a request with 409.
    tx.guard_rule(
      "a coordinator has at most 10,000 revisions",
      fits_revision_quota(before, after),
      message: "Your plans have 10,000 revisions in all. Delete a plan or take back an upload.",
    )

    tx.guard_rule(
      "a coordinator has at most 100 reports",
      after.reports.count_under(tx.user_id) <= max_reports,
      message: "You have 100 reports. Delete one first.",
    )

    // What saved.stet says of the data as a whole is proved, and isn't checked as the server runs.
    // Only tests skip the proofs, since package.stet lets no route do it.
    if not tx.skips_proof {
      proved require if saved.has_each_latest(before) { saved.has_each_latest(after) }
      proved require if saved.has_each_revision(before) { saved.has_each_revision(after) }

      // A report that's ready has all of its rows. This rests on the run-time checks in runs.stet.
      proved require if saved.has_whole_runs(before) { saved.has_whole_runs(after) }
    }
  }
}

// Whether a row is under the key of the user that this change is for, and readable only by them.
fn is_own<T>(tx: Tx, key_owner: Str, row: Private<T>?) -> Bool {
  key_owner == tx.user_id and (row is none or row?.owner == tx.user_id)
}

fn changes_own_plans(before: State, after: State, tx: Tx) -> Bool {
  after.plans.all_changes(before.plans, ((owner, _), _, now) => is_own(tx, owner, now))
}

fn keeps_used_plans(before: State, after: State) -> Bool {
  after.plans.all_changes(before.plans, (key, _, now) => {
    now is not none or after.reports.count_by(it => it.plan, key) == 0
  })
}

// The sweeper acts for nobody, so it's left to `are_revisions_fixed` to say when one may be
// removed.
fn adds_own_revisions(before: State, after: State, tx: Tx) -> Bool {
  after.revisions.all_changes(before.revisions, ((owner, _, _), _, now) => {
    now is none or is_own(tx, owner, now)
  })
}

fn are_revisions_fixed(before: State, after: State, reader: Reader) -> Bool {
  after.revisions.all_changes(before.revisions, ((owner, id, number), was, now) => {
    is_taken_back = number > 1
      and before.plans.get((owner, id))?.read(reader)?.revision == number
      and after.plans.get((owner, id))?.read(reader)?.revision == number - 1
    was is none or (now is none and (is_taken_back or not after.plans.has((owner, id))))
  })
}

// `keeps_used_plans` covers a deleted plan's revisions.
fn keeps_used_revisions(before: State, after: State) -> Bool {
  after.revisions.all_changes(before.revisions, (key, _, now) => {
    now is not none
      or not after.plans.has((key.0, key.1))
      or after.reports.count_by(it => it.revision, key) == 0
  })
}

// The sweeper acts for nobody, so it's left to `are_rows_fixed` to say when a chunk may be removed.
// Without `inline`, this isn't proved of the loop in `runs.save`.
inline fn changes_own_reports(before: State, after: State, tx: Tx) -> Bool {
  after.reports.all_changes(before.reports, ((owner, _), _, now) => is_own(tx, owner, now))
    and after.chunks.all_changes(before.chunks, ((owner, _, _, _), _, now) => {
      now is none or is_own(tx, owner, now)
    })
}

fn are_reports_fixed(before: State, after: State, reader: Reader) -> Bool {
  after.reports.all_changes(before.reports, (_, was, now) => {
    earlier = was?.read(reader) else return true
    later = now?.read(reader) else return true
    earlier.outcome is none and later == Report { ..earlier, outcome: later.outcome }
  })
}

fn are_rows_fixed(before: State, after: State, reader: Reader) -> Bool {
  after.chunks.all_changes(before.chunks, ((owner, id, _, _), _, now) => {
    report = after.reports.get((owner, id)) else return now is none
    report.read(reader) is some(pending) and pending.outcome is none
  })
}

fn reports_have_revisions(before: State, after: State, reader: Reader) -> Bool {
  after.reports.all_changes(before.reports, ((owner, _), _, now) => {
    report = now?.read(reader) else return true
    after.plans.has((owner, report.plan_id))
      and after.revisions.has((owner, report.plan_id, report.revision))
  })
}

// Counting the rows of `revisions` would include a deleted plan's, until they've been swept.
fn fits_revision_quota(before: State, after: State) -> Bool {
  after.revisions.all_changes(before.revisions, ((owner, _, _), _, now) => {
    now is none or after.plans.sum_by(it => it.revisions, owner) <= max_revisions
  })
}

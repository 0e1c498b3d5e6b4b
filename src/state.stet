// The stored data, whose rules are in rules.stet. Every key begins with its owner's id, and a
// `Private` row can only be read through access.stet.
part rules

import server/private_rows { Private, Reader }
import server/saved_state { Tx }
import server/store
import ./plan { Name, Plan }
import ./product { Criteria, NearMiss }
import ./saved

// A plan's latest revision, and its name there.
pub data PlanHead { name: Name, revision: Int }

// `revisions` adds up an owner's plans' revisions, which are numbered from 1 with no holes.
pub data PlanIndexes { revisions: store.Index<Text> }

pub PlanIndexes is store.Indexes<(Text, Text), Private<PlanHead>> {
  fn add_keys(edit self, key: (Text, Text), stored: Private<PlanHead>) {
    head = stored.read_for_index(@revisions)
    @revisions.add_amount(key.0, Size(head.revision))
  }
}

// `outcome` is none until the report has been computed.
pub data Report {
  plan_id: Text,
  revision: Int,
  criteria: Criteria,
  requested_at: Moment,
  outcome: Outcome?,
}

// A report that's ready has the size of each of its runs (see ranking.stet).
pub type Outcome = ready(List<Size>) | too_many_rows

pub data ReportIndexes { plan: store.Index<(Text, Text)>, revision: store.Index<(Text, Text, Int)> }

pub ReportIndexes is store.Indexes<(Text, Text), Private<Report>> {
  fn add_keys(edit self, key: (Text, Text), stored: Private<Report>) {
    report = stored.read_for_index(@plan)
    @plan.add((key.0, report.plan_id))
    @revision.add((key.0, report.plan_id, report.revision))
  }
}

// Each chunk of a run but the last has this many rows. Saved reports depend on it.
pub const chunk_rows = 500
pub data Chunk { rows: List<NearMiss> }

pub data DeletedIndexes { sweep: store.Due }

pub DeletedIndexes is store.Indexes<(Text, Text), Moment> {
  fn add_keys(edit self, _key: (Text, Text), due: Moment) { @sweep.add(due) }
}

pub type State {
  // By owner and plan id.
  pub plans: store.Table<(Text, Text), Private<PlanHead>, store.InMemory, PlanIndexes> =
    store.Table(),
  // By owner, plan id and revision number, which counts from 1.
  pub revisions: store.Table<(Text, Text, Int), Private<Plan>, store.OnDisk> = store.Table(),
  // By owner and report id.
  pub reports: store.Table<(Text, Text), Private<Report>, store.InMemory, ReportIndexes> =
    store.Table(),
  // By owner, report id, run and position in the run.
  pub chunks: store.Table<(Text, Text, Int, Int), Private<Chunk>, store.OnDisk> = store.Table(),
  // The keys of deleted plans and reports whose revisions or chunks are left for sweeping.stet.
  pub deleted: store.Table<(Text, Text), Moment, store.InMemory, DeletedIndexes> = store.Table(),
}

pub State is store.Tables

pub const database = saved_state.Database<State>.new()

pub fn State.delete_plan(edit self, key: (Text, Text), now: Moment) {
  @plans.remove(key)
  @deleted.put(key, now)
}

pub fn State.delete_report(edit self, key: (Text, Text), now: Moment) {
  @reports.remove(key)
  @deleted.put(key, now)
}

// Deletes a removed member's data. The library calls it as that member.
pub fn State.remove_member(edit self, edit tx: Tx, _member_id: Str) {
  claim every key: (Text, Text) {
    if key.0 == tx.user_id {
      @reports.row(key) is none
        and @plans.row(key) is none
        and @reports.count_by(it => it.plan, key) == 0
    }
  }

  // A new table won't compile until it's listed here.
  State { plans: _, revisions: _, reports: _, chunks: _, deleted: _ } = self
  for (key, _) in @reports.remove_range(:under(tx.user_id)) { @deleted.put(key, tx.now) }
  for (key, _) in @plans.remove_range(:under(tx.user_id)) { @deleted.put(key, tx.now) }
}

// Computes reports in the background. A job is saved with each new report, so a crash can't lose
// one. The same plan and criteria always give the same chunks, so a try can start from the top.
//
// A job computes a small report itself, and hands a large one to one of a few workers, which bounds
// the cores and the memory in use. A queue only runs so many jobs at once, and those that wait for
// a worker can take every place. So small reports have a queue of their own.
import cores
import error
import json { Json }
import tasks
import server/http
import server/jobs
import server/private_rows { Private }
import server/rules
import server/saved_state { Operator, Tx }
import server/work_queue
import ./access
import ./definition { has_more_near_misses_than, is_near_miss }
import ./paging { Cursor, times_unread }
import ./plan { Plan }
import ./product { Criteria, NearMiss, count_products }
import ./ranking { Ranking, are_ranked, is_split_by_order }
import ./runs
import ./saved
import ./search
import ./state { Outcome, Report, State, chunk_rows, database }

pub const max_products = 1_000_000_000
pub const max_rows = 1_000_000  // which still fits in a spreadsheet

const large_workers = 3
const max_jobs = 64
const max_jobs_per_owner = large_workers - 1  // so that one coordinator can't take every worker
const max_small_rows = 50_000
const chunks_per_change = 20  // Other writers wait for each change.

pub data ReportKey { owner: Text, id: Text }
ReportKey is Json { is_saved = true }

data SavedSmallJobs {}

SavedSmallJobs is jobs.Queue {
  name = "small_reports"
  Value = ReportKey
}

// An older build saved every report's job under this name, so it may have small ones too.
data SavedLargeJobs {}

SavedLargeJobs is jobs.Queue {
  name = "reports"
  Value = ReportKey
}

// A report stays pending until it's finished or deleted, however long the disk is full.
const job_options = jobs.Options {
  give_up: :not_ever,
  max_concurrent: max_jobs,
  max_concurrent_per_owner: max_jobs_per_owner,
  try_timeout: 6h,
}

pub data Work { key: ReportKey, plan: Plan, criteria: Criteria }

// The large reports whose jobs are waiting for a worker. This queue is only in memory, and the jobs
// in `SavedLargeJobs` fill it again after a restart.
pub locked port WorkerQueue = work_queue.Queue<Work, Outcome?>

// Only running jobs add to the queue, so there's always room.
pub fn new_worker_queue() -> work_queue.Queue<Work, Outcome?> {
  work_queue.new(max_jobs, reserve: 0)
}

// Call this in the change that adds the report.
pub fn schedule(edit tx: Tx, report_id: Str, plan: Plan, criteria: Criteria) {
  key = ReportKey { owner: tx.user_id, id: report_id }
  if is_small(plan, criteria) {
    SavedSmallJobs {}.add(edit tx, key.owner, key)
  } else {
    SavedLargeJobs {}.add(edit tx, key.owner, key)
  }
}

pub fn add_workers(edit router: http.Router<Text>) {
  database.background(edit router, operator => run_queue(SavedSmallJobs {}, operator))
  database.background(edit router, operator => run_queue(SavedLargeJobs {}, operator))
  database.background(edit router, operator => {
    tasks.each_index(large_workers, _ => {
      work_queue.worker(WorkerQueue, work => until_deleted(work.key, () => compute(operator, work)))
    })
  })
}

fn run_queue<Q: jobs.Queue of ReportKey>(queue: Q, operator: Operator) {
  queue.run(
    database,
    :exact,
    job => run_job(operator, job.value),
    (state, tx, key, outcome) => finish(edit state, edit tx, operator, key, outcome),
    job_options,
  )
}

// Returns none if the report is no longer pending.
fn run_job(operator: Operator, key: ReportKey) -> Outcome? {
  work = try database.change(rules.no_caller(), (state, tx) => load(state, edit tx, operator, key))
  if is_small(work.plan, work.criteria) { return compute(operator, work) }
  until_deleted(key, () => work_queue.call(WorkerQueue, work))
}

// Cancels `run` and returns none if the report is deleted meanwhile. A search can take a minute,
// and a worker carries on when its job stops waiting, so each of the two has to watch for that.
fn until_deleted(key: ReportKey, run: fn() -> Outcome? fails error.Error) -> Outcome? {
  tasks.cancel_when(run, () => {
    while is_kept(key) and tasks.sleep(250ms) is :woke {}
  }) catch e {
    if is_kept(key) { fail e }
    none
  }
}

fn is_kept(key: ReportKey) -> Bool { database.state().reports.has((key.owner, key.id)) }

// Whether the report would be small even if every product were near every receiver.
fn is_small(plan: Plan, criteria: Criteria) -> Bool {
  count_products(plan.transmitters.size, criteria) is some(products)
    and products <= max_small_rows / plan.receivers.size
}

fn load(state: State, edit tx: Tx, operator: Operator, key: ReportKey) -> Work? {
  // A report is computed from its own revision and settings, whatever has been uploaded since.
  claim if succeeds and result is some(work) {
    work.key == key
      and saved.report(state, key.owner, key.id) is some(report)
      and work.criteria == report.criteria
      and saved.revision(state, key.owner, report.plan_id, report.revision) == work.plan
  }

  report = try resume(state, edit tx, operator, key)
  plan = access.revision(state, access.writer_for(tx), report.plan_id, report.revision)
  Work { key, plan, criteria: report.criteria }
}

// Makes this a change for the report's owner, and returns the report if it's still pending. It may
// have been deleted, or finished by another try.
fn resume(state: State, edit tx: Tx, operator: Operator, key: ReportKey) -> Report? {
  if not state.reports.has((key.owner, key.id)) { return none }
  tx.act_for(operator, key.owner)
  report = access.report(state, access.writer_for(tx), key.id)
  if report.outcome is none { report } else { none }
}

fn ranked_runs(plan: Plan, criteria: Criteria) -> List<List<NearMiss>> {
  // A reader at the start has each near miss to come, once, and nothing else.
  claim every start: Cursor {
    if succeeds and start.positions.size == result.size and start.positions.all(at => at == 0) {
      every row: NearMiss {
        times_unread(result, start, row) == if is_near_miss(plan, criteria, row) { 1 } else { 0 }
      }
    }
  }

  // This is what paging needs of the runs.
  claim if succeeds {
    is_split_by_order(result) and every sort: Ranking { are_ranked(sort, result) }
  }

  claim if fails { has_more_near_misses_than(plan, criteria, 1_000_000) }

  ranking.into_runs(search.near_misses(plan, criteria, max_rows), criteria.max_order)
}

// Finds and saves the report's rows. Returns none if it's no longer pending.
fn compute(operator: Operator, work: Work) -> Outcome? {
  computed = cores.compute(
    () => Frozen.of(ranked_runs(work.plan, work.criteria))
  ) catch search.TooManyRows(_) {
    return :too_many_rows
  }

  ranked = computed else fail error.new(503, "the search was interrupted")
  for run, rows in ranked.value {
    for batch, batch_rows in rows.chunks(chunk_rows * chunks_per_change) {
      is_pending = database.change(rules.no_caller(), (state, tx) => {
        save_rows(
          edit state,
          edit tx,
          operator,
          work.key,
          run,
          batch * chunks_per_change,
          batch_rows,
        )
      })

      if not is_pending { return none }
    }
  }

  :ready(ranked.value.map(rows => Size(rows.size)))
}

// Returns false if the report is no longer pending.
fn save_rows(
  edit state: State,
  edit tx: Tx,
  operator: Operator,
  key: ReportKey,
  run: Size,
  first_chunk: Size,
  rows: [NearMiss],
) -> Bool {
  if resume(state, edit tx, operator, key) is none { return false }
  runs.save(edit state, access.writer_for(tx), key.id, run, first_chunk, rows)
  true
}

fn finish(edit state: State, edit tx: Tx, operator: Operator, key: ReportKey, outcome: Outcome?) {
  ReportKey { owner, id } = key
  var report = resume(state, edit tx, operator, key) else return

  // Returning here would remove the job, and leave the report pending for good.
  if outcome is none {
    panic("a job only stops early if its report is no longer pending")
  }

  if outcome is some(:ready(run_sizes))
      and not runs.are_whole(
        state,
        access.writer_for(tx),
        id,
        report.criteria.max_order,
        run_sizes,
      ) {
    panic("a report's rows are saved before it's marked ready")
  }

  report.outcome = outcome
  state.reports.put((owner, id), Private(owner, report))
}

// Removes a deleted plan's revisions and a deleted report's chunks. There can be too many to remove
// while other writers wait, so it's done in batches, in the background.
import server/http
import server/jobs
import server/saved_state { Tx }
import ./state { State, database }

const batch_size = 20

pub fn add_sweeper(edit router: http.Router<Text>) {
  router.background(() => jobs.when_due(database, s => s.deleted.times(it => it.sweep), sweep))
}

fn sweep(edit state: State, edit tx: Tx, key: (Text, Text)) {
  tx.allow_when_full()

  // A key doesn't say which it belonged to. Whatever it is, nothing that's still in use is removed.
  var removed = 0
  if not state.plans.has(key) {
    removed += state.revisions.remove_range(:under(key), limit: batch_size).size
  }

  if not state.reports.has(key) {
    removed += state.chunks.remove_range(:under(key), limit: batch_size).size
  }

  if removed < batch_size {
    state.deleted.remove(key)
  } else {
    _ = state.deleted.update(key, due => { due += 1ms })
  }
}

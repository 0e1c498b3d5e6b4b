// The stored data, and the rules that it follows. Every key begins with its owner's id, and a
// `Private` row can only be read through access.stet.
import server/private_rows { Private }
import server/saved_state { Tx }
import server/store
import ./plan { Plan }

pub type State {
  // By owner, plan id and revision number, which counts from 1.
  pub revisions: store.Table<(Text, Text, Int), Private<Plan>, store.OnDisk> = store.Table(),
}

pub State is store.Tables

pub const database = saved_state.Database<State>.new()

// Deletes a removed member's data. The library calls it as that member.
pub fn State.remove_member(edit self, edit tx: Tx, _member_id: Str) {
  State { revisions: _ } = self  // A new table won't compile until it's listed here.
  _ = @revisions.remove_range(:under(tx.user_id))
}

pub State is saved_state.Stored {
  keeps_members = true

  // This runs after every change, whichever route or job made it. If a rule is broken, nothing is
  // saved.
  fn rules(before: State, after: State, edit tx: Tx) {
    State { revisions } = after  // A new table won't compile until it's listed here.

    own_revisions = revisions.all_changes(before.revisions, ((owner, _, _), _, now) => {
      owner == tx.user_id and (now is none or now?.owner == owner)
    })

    tx.guard_rule("a coordinator changes only their own revisions", own_revisions)
  }
}

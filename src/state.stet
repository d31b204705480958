// The stored data, and the rules that every change to it follows.
import server/saved_state { Tx }
import server/store
import ./job { Job }
import ./schedule { Schedule }

// Children have role 0.
pub const leader_role = 1

pub data Week { job: Job, schedule: Schedule }

pub type State {
  pub weeks: store.Table<Int, Week> = store.Table(),  // by number, from 1
}

pub State is store.Tables

pub const database = saved_state.Database<State>.new()

pub State is saved_state.Stored {
  keeps_members = true

  // This runs after every change, whichever route or job made it. If a rule is broken, nothing is
  // saved.
  fn rules(before: State, after: State, edit tx: Tx) {
    State { weeks } = after  // A new table won't compile until it's listed here.

    set_by_leader = weeks.all_changes(before.weeks, (_, _, _) => tx.role >= leader_role)
    tx.guard_rule("only a leader sets a week's job and schedule", set_by_leader)
  }
}

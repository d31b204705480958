// The stored data, and the rules that every change to it follows.
import server/saved_state { Tx }
import server/store
import ./job { Job }
import ./schedule { Schedule }

// Children have role 0.
pub const leader_role = 1

pub type Phase = building | attacking | judged

// The phase is saved, and not worked out from the time, so that setting the clock back can't reopen
// building once the machines have been seen. It may be moved on late, so each move that a child
// makes checks the deadline too.
pub data Week { job: Job, schedule: Schedule, phase: Phase = :building }

pub fn Week.is_building(self, now: Moment) -> Bool {
  @phase == :building and now < @schedule.closes_at
}

pub data WeekIndexes { deadline: store.Due }

pub WeekIndexes is store.Indexes<Int, Week> {
  fn add_keys(edit self, _number: Int, week: Week) {
    match week.phase {
      :building => @deadline.add(week.schedule.closes_at)
      :attacking => @deadline.add(week.schedule.judging_at)
      :judged => {}
    }
  }
}

pub type State {
  // by number, from 1
  pub weeks: store.Table<Int, Week, store.InMemory, WeekIndexes> = store.Table(),
}

pub State is store.Tables

pub const database = saved_state.Database<State>.new()

pub State is saved_state.Stored {
  keeps_members = true

  // This runs after every change, whichever route or job made it. If a rule is broken, nothing is
  // saved.
  fn rules(before: State, after: State, edit tx: Tx) {
    State { weeks } = after  // A new table won't compile until it's listed here.

    set_by_leader = weeks.all_changes(before.weeks, (_, old_week, new_week) => {
      is_same_plan = old_week?.job == new_week?.job and old_week?.schedule == new_week?.schedule
      is_same_plan or (tx.role >= leader_role and (old_week?.phase else :building) == :building)
    })

    tx.guard_rule("only a leader plans a week, and only until building closes", set_by_leader)

    in_order = weeks.all_changes(before.weeks, (_, old_week, new_week) => {
      match (old_week?.phase, new_week?.phase) {
        (none, some(:building))
          | (some(:building), some(:attacking))
          | (some(:attacking), some(:judged)) => true
        (old_phase, new_phase) => old_phase == new_phase
      }
    })

    tx.guard_rule("a week goes through its phases in order, and is never removed", in_order)
  }
}

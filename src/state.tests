// These tests break each rule in `State.rules` on purpose. The routes never do, so nothing else
// would notice if a rule were weakened or removed.

const closes_at = Moment.from_seconds(1_000)
const judging_at = Moment.from_seconds(2_000)

fn new_week() -> Week {
  Week { job: Job { tracks: 3, goal: :sort }, schedule: Schedule { closes_at, judging_at } }
}

// Returns whether the rules let `user_id` make this edit at the time `now`.
fn is_allowed(before: State, user_id: Str, now: Moment, make_edit: fn(edit State)) -> Bool {
  role = if user_id == "leader" { leader_role } else { 0 }
  var after = copy before, tx = saved_state.fake_tx(user_id, now, role)
  make_edit(edit after)
  saved_state.run_rules(before, after, edit tx)
  tx.broken_rule is none
}

test "only a leader sets a week" {
  who = each("leader", "ann", "")
  allowed = is_allowed(State {}, who, Moment.epoch(), state => state.weeks.put(1, new_week()))
  expect allowed == (who == "leader")
}

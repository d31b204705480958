// These tests break each rule in `State.rules` on purpose. The routes never do, so nothing else
// would notice if a rule were weakened or removed.
import server/members
import ./ranking { Measure }

const early = Moment.epoch()
const closes_at = Moment.from_seconds(1_000)
const judging_at = Moment.from_seconds(2_000)

fn week_in(phase: Phase) -> Week {
  Week { job: Job { tracks: 3, goal: :sort }, schedule: Schedule { closes_at, judging_at }, phase }
}

fn state_in(phase: Phase) -> State {
  var state = State {}
  state.weeks.put(1, week_in(phase))
  state
}

fn put_machine(edit state: State, builder: Str, right: Int = 2) {
  state.machines.put((1, builder), Private(builder, Machine { gates: [Gate { left: 1, right }] }))
}

// Ann has built a machine, which only compares the first two tracks.
fn with_machine(phase: Phase) -> State {
  var state = state_in(phase)
  put_machine(edit state, "ann")
  state
}

fn tx_for(user_id: Str, now: Moment) -> Tx {
  saved_state.fake_tx(user_id, now, role: if user_id == "leader" { leader_role } else { 0 })
}

fn is_allowed_in(before: State, take tx: Tx, make_edit: fn(edit State)) -> Bool {
  var after = copy before
  make_edit(edit after)
  saved_state.run_rules(before, after, edit tx)
  tx.broken_rule is none
}

// Returns whether the rules let `user_id` make this edit at the time `now`.
fn is_allowed(before: State, user_id: Str, now: Moment, make_edit: fn(edit State)) -> Bool {
  is_allowed_in(before, tx_for(user_id, now), make_edit)
}

// Returns a club with one member, and the id that the library gave them.
fn club_of_one() -> (members.Members, Text) {
  var tx = tx_for("leader", early)
  member = members.add_account(edit tx, "ann", members.no_password(), database)
  (tx.members, member.id)
}

test "only a leader sets a week" {
  who = each("leader", "ann", "")
  allowed = is_allowed(State {}, who, early, state => state.weeks.put(1, week_in(:building)))
  expect allowed == (who == "leader")
}

test "only a leader changes a week's job or its close of building, and only until building closes" {
  (who, phase, now) =
    (each("leader", "ann"), each(Phase.all), each(early, closes_at - 1ms, closes_at))
  var week = week_in(phase)
  week.schedule = Schedule { closes_at: closes_at + each(0s, 1h), judging_at: judging_at + 1h }
  if week.schedule.closes_at == closes_at { week.job = Job { tracks: 2, goal: :sort } }
  allowed = is_allowed(state_in(phase), who, now, state => state.weeks.put(1, week))
  expect allowed == (who == "leader" and phase == :building and now < closes_at)
}

test "only a leader moves the judging, until its time has come, and never into the past" {
  (who, phase) = (each("leader", "ann", ""), each(Phase.all))
  now = each(early, closes_at, closes_at + 1m, judging_at - 1ms, judging_at)
  moved_to = each(closes_at + 1m, judging_at + 1h)
  week = Week { ..week_in(phase), schedule: Schedule { closes_at, judging_at: moved_to } }
  allowed = is_allowed(state_in(phase), who, now, state => state.weeks.put(1, week))
  expect allowed == (who == "leader" and phase != :judged and now < judging_at and now < moved_to)
}

test "a leader can't move the judging and change the phase in one change" {
  (from, to, now) = (each(Phase.all), each(Phase.all), each(closes_at, judging_at))
  week = Week { ..week_in(to), schedule: Schedule { closes_at, judging_at: judging_at + 1h } }
  if from != to {
    expect not is_allowed(state_in(from), "leader", now, state => state.weeks.put(1, week))
  }
}

test "a plan can't put the close of building in the past" {
  (before, now) = (each(State {}, state_in(:building)), closes_at - 1m)
  var week = week_in(:building)
  week.schedule = Schedule { closes_at: now + each(-1ms, 0ms, 1ms), judging_at }
  allowed = is_allowed(before, "leader", now, state => state.weeks.put(1, week))
  expect allowed == (week.schedule.closes_at > now)
}

test "nobody reveals the machines or judges them early" {
  (from, to, deadline) =
    each((Phase.building, Phase.attacking, closes_at), (Phase.attacking, Phase.judged, judging_at))
  (who, now) = (each("leader", "ann", ""), deadline + each(-1ms, 0ms, 1h))
  allowed = is_allowed(state_in(from), who, now, state => state.weeks.put(1, week_in(to)))
  expect allowed == (now >= deadline)
}

test "a leader can't move a deadline and reveal the machines in one change" {
  var week = week_in(:attacking)
  week.schedule = Schedule { closes_at: each(early, closes_at + 1m), judging_at }
  now = each(early, closes_at)
  expect not is_allowed(state_in(:building), "leader", now, state => state.weeks.put(1, week))
}

test "a week never goes back, skips a phase or disappears" {
  (from, to) = (each(Phase.all), each(Phase.all))
  allowed = is_allowed(state_in(from), "", judging_at, state => state.weeks.put(1, week_in(to)))
  expect allowed == (0 <= Int(to) - Int(from) <= 1)
  expect not is_allowed(state_in(from), "leader", early, state => state.weeks.remove(1))
}

test "only its builder changes a member's machine, and only until building closes" {
  (club, ann) = club_of_one()
  (who, phase, now) =
    (each(ann[..], "bo", "leader", ""), each(Phase.all), each(closes_at - 1ms, closes_at))
  var before = state_in(phase), tx = tx_for(who, now)
  put_machine(edit before, ann)
  tx.members = club
  removes = each(false, true)
  allowed = is_allowed_in(before, tx, state => {
    if removes { state.machines.remove((1, ann)) } else { put_machine(edit state, ann, 3) }
  })

  expect allowed == (who == ann and phase == :building and now < closes_at)
}

// Ann isn't a member here.
test "a leader can withdraw a removed child's machine until building closes, but not change it" {
  (who, phase, now) = (each("bo", "leader", ""), each(Phase.all), each(closes_at - 1ms, closes_at))
  expect not is_allowed(with_machine(phase), who, now, state => put_machine(edit state, "ann", 3))
  expect is_allowed(with_machine(phase), who, now, state => state.machines.remove((1, "ann")))
    == (who == "leader" and phase == :building and now < closes_at)
}

test "a leader has no machine" {
  expect not is_allowed(
    state_in(:building),
    "leader",
    early,
    state => put_machine(edit state, "leader"),
  )
}

test "a leader can't remove a machine, even one that's under their own id" {
  (club, leader) = club_of_one()
  var before = state_in(:building), tx = saved_state.fake_tx(leader, early, leader_role)
  put_machine(edit before, leader)
  tx.members = club
  expect not is_allowed_in(before, tx, state => state.machines.remove((1, leader)))
}

test "a machine and its job always fit" {
  before = with_machine(:building)
  expect not is_allowed(before, "ann", early, state => put_machine(edit state, "ann", 4))

  week = Week { ..week_in(:building), job: Job { tracks: 2, goal: :sort } }
  expect not is_allowed(before, "leader", early, state => state.weeks.put(1, week))
}

fn put_defeat(edit state: State, attacker: Str, marbles: [Int], kept_as: [Int], points: Size = 10) {
  defeat = Defeat { marbles: copy marbles, points }
  state.defeats.put((1, "ann", attacker, shape_of(kept_as)), Private(attacker, defeat))
}

test "a child attacks only a rival, for themselves, and only while attacks are open" {
  (who, attacker) = (each("ann", "bo", "leader"), each("ann", "bo", "leader"))
  (phase, now) = (each(Phase.all), each(judging_at - 1ms, judging_at))
  allowed = is_allowed(with_machine(phase), who, now, state => {
    put_defeat(edit state, attacker, [3, 2, 1], [3, 2, 1])
  })

  expect allowed == (who == "bo" and attacker == "bo" and phase == :attacking and now < judging_at)
}

test "a saved attack is a real defeat, and is saved once" {
  var before = with_machine(:attacking)
  put_defeat(edit before, "bo", [3, 2, 1], [3, 2, 1])
  (marbles, kept_as) = each(
    ([2, 1, 3], [2, 1, 3]),  // The machine sorts this.
    ([6, 4, 2], [3, 2, 1]),  // This has been sent.
    ([6, 4, 2], [2, 3, 1]),  // So has this, under another key.
  )

  expect not is_allowed(
    before,
    "bo",
    closes_at,
    state => put_defeat(edit state, "bo", marbles, kept_as, each(1, 10)),
  )
}

test "a child's first defeat of a machine is worth 10, and a later one 1" {
  var before = with_machine(:attacking)
  put_defeat(edit before, "bo", [3, 2, 1], [3, 2, 1])
  (who, points) = (each("bo", "cy"), each(0..12))
  allowed = is_allowed(before, who, closes_at, state => {
    put_defeat(edit state, who, [2, 3, 1], [2, 3, 1], points)
  })

  expect allowed == (points == if who == "cy" { 10 } else { 1 })
}

test "two defeats in one change can't both be the first" {
  expect not is_allowed(with_machine(:attacking), "bo", closes_at, state => {
    put_defeat(edit state, "bo", [3, 2, 1], [3, 2, 1])
    put_defeat(edit state, "bo", [2, 3, 1], [2, 3, 1])
  })
}

test "a child's tenth defeat of a machine is their last" {
  var before = with_machine(:attacking)
  earlier = each(9, 10, 15)
  for i in 0..earlier {
    defeat = Defeat { marbles: [3, 2, 1], points: 1 }
    before.defeats.put((1, "ann", "bo", [u8(i); 10]), Private("bo", defeat))
  }

  allowed = is_allowed(before, "bo", closes_at, state => {
    put_defeat(edit state, "bo", [2, 3, 1], [2, 3, 1], 1)
  })

  expect allowed == (earlier == 9)
}

test "a new defeat can't take a child past 19, whatever the earlier ones paid" {
  var before = with_machine(:attacking)
  earned = each(18, 19)
  put_defeat(edit before, "bo", [3, 2, 1], [3, 2, 1], earned)
  allowed = is_allowed(before, "bo", closes_at, state => {
    put_defeat(edit state, "bo", [2, 3, 1], [2, 3, 1], 1)
  })

  expect allowed == (earned == 18)
}

test "a saved defeat keeps its points" {
  var before = with_machine(:attacking)
  put_defeat(edit before, "bo", [3, 2, 1], [3, 2, 1])
  expect not is_allowed(before, each("bo", "leader", ""), closes_at, state => {
    if each(false, true) {
      state.defeats.remove((1, "ann", "bo", shape_of([3, 2, 1])))
    } else {
      put_defeat(edit state, "bo", [3, 2, 1], [3, 2, 1], each(0, 1, 11))
    }
  })
}

// The true result for the machine that `put_machine` builds.
fn failure() -> Award {
  verdict = Verdict { measure: Measure { size: 1, depth: 1 }, finding: :unsound([1, 9, 1]) }
  Award { verdict, points: 0 }
}

// Returns whether the rules let week 1 end with these results, each under its builder.
fn may_end_with(before: State, results: [(Str, Award)]) -> Bool {
  is_allowed(before, "", judging_at, state => {
    for (builder, award) in results { state.awards.put((1, builder), award) }
    _ = state.weeks.update(1, week => { week.phase = :judged })
  })
}

test "results are saved together with the end of the week" {
  (saves_result, ends_week) = (each(false, true), each(false, true))
  allowed = is_allowed(with_machine(:attacking), "", judging_at, state => {
    if saves_result { state.awards.put((1, "ann"), failure()) }
    if ends_week { state.weeks.put(1, week_in(:judged)) }
  })

  expect allowed == (saves_result == ends_week)
}

test "a child with no machine gets no result" {
  expect not may_end_with(with_machine(:attacking), [("ann", failure()), ("bo", failure())])
}

test "a result has its machine's size and depth" {
  var award = failure()
  award.verdict.measure = Measure { size: each(0..3), depth: each(0..3) }
  expect may_end_with(with_machine(:attacking), [("ann", award)]) == (award == failure())
}

test "a failure comes with an order that shows it" {
  var award = failure()
  award.verdict.finding = :unsound(each<List<Int>>([1, 9, 1], [9, 1, 9], [9, 1], [1, 9, 1, 1], []))
  expect may_end_with(with_machine(:attacking), [("ann", award)]) == (award == failure())
}

test "a result is saved under its own builder" {
  var before = with_machine(:attacking), for_bo = failure()
  put_machine(edit before, "bo", 3)
  for_bo.verdict.finding = :unsound([9, 1, 9])
  expect may_end_with(before, [("ann", failure()), ("bo", for_bo)])
  expect not may_end_with(before, [("ann", for_bo), ("bo", failure())])
}

// Ann's machine is unsound, and the smallest. The other four are sound, and only Bo's and Cy's tie.
fn field_of_five() -> (State, List<(Str, Award)>) {
  var state = with_machine(:attacking), results: List<(Str, Award)> = [("ann", failure())]
  for (builder, size, rank, points) in [
    ("bo", 3, 1, 80),
    ("cy", 3, 1, 80),
    ("di", 4, 3, 60),
    ("ed", 5, 4, 50),
  ] {
    gates = List.filled_by(size, i => Gate { left: 1 + i % 2, right: 2 + i % 2 })
    state.machines.put((1, builder), Private(builder, Machine { gates }))
    verdict = Verdict { measure: Measure { size, depth: size }, finding: :sound(rank) }
    results.push((builder, Award { verdict, points }))
  }

  (state, results)
}

test "each sound machine has just one right rank, and each machine one right amount of points" {
  (before, right) = field_of_five()
  var results = copy right
  edit award = results[each(0..5)].1
  if award.verdict.finding is :sound(_) { award.verdict.finding = :sound(each(0..7)) }
  award.points = each(0, 50, 60, 70, 80)
  expect may_end_with(before, results) == (results == right)
}

test "results are final" {
  var before = with_machine(:judged), also_true = failure()
  before.awards.put((1, "ann"), failure())
  also_true.verdict.finding = :unsound([9, 9, 1])
  expect not is_allowed(
    before,
    "leader",
    judging_at,
    state => state.awards.put((1, "ann"), also_true),
  )
  expect not is_allowed(before, "ann", judging_at, state => state.awards.remove((1, "ann")))
}

fn term_of_weeks(first_week: Int, last_week: Int) -> Term {
  Term { name: "Autumn", first_week, last_week, best: none }
}

test "only a leader sets or changes a term, and nobody removes one" {
  var before = State {}
  before.terms.put(1, term_of_weeks(1, 1))
  (who, number) = (each("leader", "ann", ""), each(1, 2))
  allowed = is_allowed(before, who, early, state => state.terms.put(number, term_of_weeks(2, 3)))
  expect allowed == (who == "leader")
  expect not is_allowed(before, who, early, state => state.terms.remove(1))
}

test "the store finds a clash just when two terms share a week" {
  var state = State {}
  state.terms.put(1, term_of_weeks(3, 5))
  first = each(1..8)
  last = each(first..8)
  expect state.terms.has_conflict(2, term_of_weeks(first, last)) == (first <= 5 and last >= 3)
}

fn final_ladder(points: Size) -> List<Standing> {
  [Standing { child: "ann", score: Score { from_attacks: points, from_machines: 0 } }]
}

test "only a leader ends a term, and only once each of its weeks is there and judged" {
  (who, phase, last_week, number) =
    (each("leader", "ann", ""), each(Phase.all), each(2, 3), each(1, 2))
  var before = state_in(:judged)
  before.weeks.put(2, week_in(phase))
  before.terms.put(1, term_of_weeks(1, last_week))
  allowed =
    is_allowed(before, who, judging_at, state => state.final_ladders.put(number, final_ladder(0)))
  expect allowed == (who == "leader" and phase == :judged and last_week == 2 and number == 1)
}

test "an ended term keeps its weeks and its ladder" {
  var before = state_in(:judged)
  before.terms.put(1, term_of_weeks(1, 1))
  before.final_ladders.put(1, final_ladder(10))
  expect not is_allowed(before, "leader", judging_at, state => match each(0..3) {
    0 => state.terms.put(1, term_of_weeks(1, 2))
    1 => state.final_ladders.put(1, final_ladder(11))
    else => state.final_ladders.remove(1)
  })
}

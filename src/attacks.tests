import random
import tasks
import server/saved_state
import ./access { fake_child }
import ./schedule { Schedule }
import ./state { Machine }

test "a child can defeat one machine ten ways, and a repeat is still told apart after that" {
  var state = State {}, total = 0, rng = random.new(1), marbles: List<Int> = [1, 2, 3, 4, 5, 6, 7]
  target = Target { number: 1, builder: "ann", job: Job { tracks: 7, goal: :sort }, gates: [] }
  while state.defeats.size() < 10 {
    rng.shuffle(edit marbles)
    total += score(edit state, "bo", target, marbles).points
  }

  expect total == 19
  expect score(edit state, "bo", target, marbles).outcome == :repeat
  expect score(edit state, "bo", target, [2, 1, 1, 1, 1, 1, 1]) fails error.Error {
    status: 409,
    ..,
  }

  expect score(edit state, "cy", target, marbles).points == 10
}

// A test's CPU time is a count of calls and loop passes, so it's the same on every machine.
test "other children's hidden defeats don't slow a child's lists down" {
  schedule = Schedule { closes_at: Moment.epoch(), judging_at: Moment.epoch() + 1h }
  var state = State {}
  state.weeks.put(1, Week { job: Job { tracks: 2, goal: :sort }, schedule, phase: :attacking })
  state.machines.put((1, "ann"), Private("ann", Machine { gates: [] }))
  for i in 0..=each(0, 20_000) {
    defeat = Private("child{i}", Defeat { marbles: [2, 1], points: 10 })
    state.defeats.put((1, "ann", "child{i}", shape_of([2, 1])), defeat)
  }

  club = saved_state.fake_tx("", Moment.epoch()).members
  shown = tasks.isolated(limits: tasks.Limits { cpu: :total(1ms) }, () => {
    page_of_defeats(state, club, fake_child("child0"), 1, "ann", Cursor {}).defeats.size
  })

  expect shown == 1

  week = state.weeks.get(1) else panic("the week was put")
  fared = tasks.isolated(limits: tasks.Limits { cpu: :total(1ms) }, () => {
    viewer = fake_child("child0")
    (own_tally(state, viewer, week, 1, "ann").points, example(state, viewer, week, 1, "ann"))
  })

  expect fared == (10, some([2, 1]))
}

import tasks
import server/saved_state
import ./access { fake_child }
import ./job { Job }
import ./schedule { Schedule }
import ./shape { shape_of }
import ./state { Machine }

// A test's CPU time is a count of calls and loop passes, so it's the same on every machine.
test "other children's hidden defeats don't slow a child's lists down" {
  schedule = Schedule { closes_at: Moment.epoch(), judging_at: Moment.epoch() + 1h }
  var state = State {}
  state.weeks.put(1, Week { job: Job { tracks: 2, goal: :sort }, schedule, phase: :attacking })
  state.machines.put((1, "ann"), Private("ann", Machine { gates: [] }))
  for i in 0..=each(0, 20_000) {
    defeat = Private("child{i}", Defeat { marbles: [2, 1], points: 10 })
    state.defeats.put((1, "ann", "child{i}", shape_of([2, 1])), defeat)
  }

  club = saved_state.fake_tx("", Moment.epoch()).members
  shown = tasks.isolated(limits: tasks.Limits { cpu: :total(1ms) }, () => {
    page_of_defeats(state, club, fake_child("child0"), 1, "ann", Cursor {}).defeats.size
  })

  expect shown == 1

  week = state.weeks.get(1) else panic("the week was put")
  fared = tasks.isolated(limits: tasks.Limits { cpu: :total(1ms) }, () => {
    viewer = fake_child("child0")
    (own_tally(state, viewer, week, 1, "ann").points, example(state, viewer, week, 1, "ann"))
  })

  expect fared == (10, some([2, 1]))
}

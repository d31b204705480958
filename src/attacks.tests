import random

test "a child can defeat one machine ten ways, and a repeat is still told apart after that" {
  var state = State {}, total = 0, rng = random.new(1), marbles: List<Int> = [1, 2, 3, 4, 5, 6, 7]
  target = Target { number: 1, builder: "ann", job: Job { tracks: 7, goal: :sort }, gates: [] }
  while state.defeats.size() < 10 {
    rng.shuffle(edit marbles)
    total += score(edit state, "bo", target, marbles).points
  }

  expect total == 19
  expect score(edit state, "bo", target, marbles).outcome == :repeat
  expect score(edit state, "bo", target, [2, 1, 1, 1, 1, 1, 1]) fails error.Error {
    status: 409,
    ..,
  }

  expect score(edit state, "cy", target, marbles).points == 10
}

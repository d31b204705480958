import ./samples { gates_of }

test "sound machines rank by size and then depth, equals tie, and an unsound one takes no place" {
  five_in_three = gates_of([(1, 2), (3, 4), (1, 3), (2, 4), (2, 3)])
  six_in_four = gates_of([(1, 2), (3, 4), (2, 3), (1, 2), (3, 4), (2, 3)])
  six_in_five = gates_of([(1, 2), (2, 3), (3, 4), (1, 2), (2, 3), (1, 2)])
  machines = [six_in_five, five_in_three, gates_of([]), six_in_four, five_in_three]
  findings = judge_all(Job { tracks: 4, goal: :sort }, machines).map(verdict => verdict.finding)
  expect findings == [:sound(4), :sound(1), :unsound([1, 1, 9, 1]), :sound(3), :sound(1)]
}

test "size counts before depth" {
  (small, shallow) = (Measure { size: 29, depth: 8 }, Measure { size: 31, depth: 7 })
  expect rank_among([small, shallow], small) == 1 and rank_among([small, shallow], shallow) == 2
}

expect judge_all(Job { tracks: 2, goal: :sort }, []).is_empty()

test "of two machines of one size, the deeper has to rank second" {
  ranks = (each(1, 2), each(1, 2))
  shallow = Verdict { measure: Measure { size: 6, depth: 4 }, finding: :sound(ranks.0) }
  deep = Verdict { measure: Measure { size: 6, depth: 5 }, finding: :sound(ranks.1) }
  expect has_right_ranks([deep, shallow]) == (ranks == (1, 2))
}

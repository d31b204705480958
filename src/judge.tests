import ./job { Goal }
import ./samples { best_of_ten, drawn_gates, gates_of }

test "the best sorter of ten is sound, and needs every gate" {
  job = Job { tracks: 10, goal: :sort }
  var gates = best_of_ten()
  expect find_failure(job, gates) is none

  _ = gates.remove(each(0..29))
  marbles = find_failure(job, gates) else panic("28 gates can't sort ten marbles")
  expect not machine.run(gates, marbles).is_sorted()
}

test "a machine may be sound for one job and not another" {
  gates = gates_of([(2, 3), (1, 2)])
  expect find_failure(Job { tracks: 3, goal: :lightest(1) }, gates) is none
  expect find_failure(Job { tracks: 3, goal: :heaviest(2) }, gates) is none
  expect find_failure(Job { tracks: 3, goal: :sort }, gates) == some([9, 1, 1])
  expect find_failure(Job { tracks: 3, goal: :heaviest(1) }, gates) == some([9, 1, 1])
}

test "the verdict is the same as from trying every order of four weights" (draws: List<(u8, u8)>) {
  job = Job { tracks: 4, goal: each(Goal.sort, Goal.lightest(1), Goal.heaviest(2)) }
  gates = drawn_gates(draws, 4)
  var can_be_defeated = false
  for n in 0..256 {
    can_be_defeated =
      can_be_defeated or is_defeated_by(job, gates, [n / 64, n / 16 % 4, n / 4 % 4, n % 4])
  }

  expect (find_failure(job, gates) is not none) == can_be_defeated
}

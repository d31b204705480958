import ./samples { best_of_ten, drawn_gates, gates_of }

test "a replay shows each gate, and equal marbles aren't swapped" {
  steps = replay(gates_of([(1, 3), (2, 3), (1, 2)]), [7, 7, 2])
  expect steps.map(step => step.swapped) == [true, false, false]
  expect steps.all(step => step.marbles == [2, 7, 7])
}

test "a gate is said to swap just when the row changes" (draws: List<(u8, u8)>, weights: [u8; 5]) {
  var row = weights.map(weight => Int(weight))
  for step in replay(drawn_gates(draws, 5), copy row) {
    expect step.swapped == (step.marbles != row)
    row = step.marbles
  }
}

test "the best known machine sorts ten marbles" (marbles: [Int; 10]) {
  expect run(best_of_ten(), marbles) == marbles.sorted()
}

test "gates on different tracks share a round" {
  expect depth([]) == 0
  expect depth(gates_of([(1, 3), (2, 4)])) == 1
  expect depth(gates_of([(1, 2), (1, 2), (3, 4), (3, 4)])) == 2
  expect depth(best_of_ten()) == 8
}

test "depth is the longest chain of gates that each share a track with the next" (
  draws: List<(u8, u8)>,
) {
  gates = drawn_gates(draws, 10)
  var chains = List<Int>()  // the longest that ends at each gate
  for at, gate in gates {
    var longest = 0
    for i, earlier in gates[..at] {
      if [earlier.left, earlier.right].any(track => track == gate.left or track == gate.right) {
        longest = max(longest, chains[i])
      }
    }

    chains.push(longest + 1)
  }

  expect depth(gates) == (chains.max() else 0)
}

// Machines for the tests.
import ./machine { Gate }

pub fn gates_of(pairs: [(Int, Int)]) -> List<Gate> {
  pairs.map(((left, right)) => Gate { left, right })
}

// Turns generated numbers into a machine on this many tracks.
pub fn drawn_gates(draws: [(u8, u8)], tracks: Int) -> List<Gate> {
  draws.map(((a, b)) => {
    left = 1 + Int(a) % (tracks - 1)
    Gate { left, right: left + 1 + Int(b) % (tracks - left) }
  })
}

// The smallest sorter of ten tracks, which has 29 gates in 8 rounds.
pub fn best_of_ten() -> List<Gate> {
  gates_of([
    (1, 9),
    (2, 10),
    (3, 8),
    (4, 6),
    (5, 7),
    (1, 3),
    (2, 5),
    (6, 9),
    (8, 10),
    (1, 4),
    (3, 5),
    (6, 8),
    (7, 10),
    (1, 2),
    (4, 7),
    (9, 10),
    (2, 6),
    (3, 4),
    (5, 9),
    (7, 8),
    (2, 3),
    (4, 6),
    (5, 7),
    (8, 9),
    (3, 4),
    (5, 6),
    (7, 8),
    (4, 5),
    (6, 7),
  ])
}

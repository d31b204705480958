// A machine is a fixed list of compare-and-swap gates. Tracks are numbered from 1, on the left, and
// a row of marbles is the list of their weights, one for each track.
import ./job { max_tracks }

pub type Track = Int where 1 <= it <= max_tracks

// Swaps the marbles on its two tracks if the left one is heavier.
pub data Gate { left: Track, right: Track } where left < right

pub fn fits(gates: [Gate], tracks: Int) -> Bool { gates.all(gate => gate.right <= tracks) }

// What a machine means: the weight that comes out on `track` when these marbles go in.
pub spec fn weight_out(gates: [Gate], marbles: [Int], track: Int) -> Int {
  last = gates.last() else return marbles.get(track - 1) else 0
  earlier = gates[..gates.size - 1]
  left = weight_out(earlier, marbles, last.left)
  right = weight_out(earlier, marbles, last.right)
  if track == last.left { return min(left, right) }
  if track == last.right { return max(left, right) }
  weight_out(earlier, marbles, track)
}

pub spec fn comes_out(gates: [Gate], marbles: [Int], row: [Int]) -> Bool {
  row.size == marbles.size
    and every i in 0..row.size { row[i] == weight_out(gates, marbles, i + 1) }
}

// Returns whether the gate swapped its marbles.
fn Gate.pass(self, edit row: List<Int>) -> Bool {
  require @right <= row.size

  must_swap = row[@left - 1] > row[@right - 1]
  if must_swap { row.swap(@left - 1, @right - 1) }
  must_swap
}

// Returns the marbles as they leave the machine.
pub fn run(gates: [Gate], marbles: [Int]) -> List<Int> {
  require fits(gates, marbles.size)
  claim comes_out(gates, marbles, result)
  claim is_permutation(result, marbles)

  var row = copy marbles
  for gate in gates { _ = gate.pass(edit row) }

  row
}

// `marbles` is the row just after the gate.
pub data Step { gate: Gate, swapped: Bool, marbles: List<Int> }

// Returns what happens at each gate.
pub fn replay(gates: [Gate], marbles: [Int]) -> List<Step> {
  require fits(gates, marbles.size)
  claim result.size == gates.size
  claim every i in 0..gates.size {
    result[i].gate == gates[i] and comes_out(gates[..i + 1], marbles, result[i].marbles)
  }

  // No marble is lost or duplicated.
  claim every step in result { is_permutation(step.marbles, marbles) }

  var row = copy marbles, steps = List<Step>()
  for done, gate in gates {
    invariant comes_out(gates[..done], marbles, row) and is_permutation(row, marbles)
    invariant steps.size == done and every i in 0..done {
      steps[i].gate == gates[i] and comes_out(gates[..i + 1], marbles, steps[i].marbles)
    }

    swapped = gate.pass(edit row)
    steps.push(Step { gate, swapped, marbles: row })
  }

  steps
}

// Returns how many rounds the machine takes, if each gate works as soon as both of its marbles have
// arrived.
pub fn depth(gates: [Gate]) -> Int {
  var arrival = [0; max_tracks], rounds = 0
  for gate in gates {
    round = max(arrival[gate.left - 1], arrival[gate.right - 1]) + 1
    arrival[gate.left - 1] = round
    arrival[gate.right - 1] = round
    rounds = max(rounds, round)
  }

  rounds
}

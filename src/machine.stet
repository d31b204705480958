// A machine is a fixed list of compare-and-swap gates. Tracks are numbered from 1, on the left, and
// a row of marbles is the list of their weights, one for each track.
import ./job { max_tracks }

pub type Track = Int where 1 <= it <= max_tracks

// Swaps the marbles on its two tracks if the left one is heavier.
pub data Gate { left: Track, right: Track } where left < right

pub fn fits(gates: [Gate], tracks: Int) -> Bool { gates.all(gate => gate.right <= tracks) }

// What a machine means: the weight that comes out on `track` when these marbles go in.
pub spec fn weight_out(gates: [Gate], marbles: [Int], track: Int) -> Int {
  last = gates.last() else return marbles.get(track - 1) else 0
  earlier = gates[..gates.size - 1]
  left = weight_out(earlier, marbles, last.left)
  right = weight_out(earlier, marbles, last.right)
  if track == last.left { return min(left, right) }
  if track == last.right { return max(left, right) }
  weight_out(earlier, marbles, track)
}

pub spec fn comes_out(gates: [Gate], marbles: [Int], row: [Int]) -> Bool {
  row.size == marbles.size
    and every i in 0..row.size { row[i] == weight_out(gates, marbles, i + 1) }
}

// Returns whether the gate swapped its marbles.
fn Gate.pass(self, edit row: List<Int>) -> Bool {
  require @right <= row.size

  must_swap = row[@left - 1] > row[@right - 1]
  if must_swap { row.swap(@left - 1, @right - 1) }
  must_swap
}

// Returns the marbles as they leave the machine.
pub fn run(gates: [Gate], marbles: [Int]) -> List<Int> {
  require fits(gates, marbles.size)
  claim comes_out(gates, marbles, result)
  claim is_permutation(result, marbles)

  var row = copy marbles
  for gate in gates { _ = gate.pass(edit row) }

  row
}

// `marbles` is the row just after the gate.
pub data Step { gate: Gate, swapped: Bool, marbles: List<Int> }

// The marble that reaches the gate at this position on the left is the heavier of its two.
pub spec fn swaps(gates: [Gate], marbles: [Int], at: Int) -> Bool {
  gate = gates.get(at) else return false
  weight_out(gates[..at], marbles, gate.left) > weight_out(gates[..at], marbles, gate.right)
}

// Returns what happens at each gate.
pub fn replay(gates: [Gate], marbles: [Int]) -> List<Step> {
  require fits(gates, marbles.size)
  claim result.size == gates.size
  claim every i in 0..gates.size {
    result[i].gate == gates[i] and comes_out(gates[..i + 1], marbles, result[i].marbles)
  }

  claim every i in 0..gates.size { result[i].swapped == swaps(gates, marbles, i) }

  // No marble is lost or duplicated.
  claim every step in result { is_permutation(step.marbles, marbles) }

  var row = copy marbles, steps = List<Step>()
  for done, gate in gates {
    invariant comes_out(gates[..done], marbles, row) and is_permutation(row, marbles)
    invariant steps.size == done and every i in 0..done {
      steps[i].gate == gates[i] and comes_out(gates[..i + 1], marbles, steps[i].marbles)
    }

    swapped = gate.pass(edit row)
    steps.push(Step { gate, swapped, marbles: row })
  }

  steps
}

spec fn share_a_track(a: Gate, b: Gate) -> Bool {
  a.left == b.left or a.left == b.right or a.right == b.left or a.right == b.right
}

// Each gate works in a round from 1 to `limit`, and after every earlier gate on either of its
// tracks.
pub spec fn is_timetable(gates: [Gate], rounds: [Int], limit: Int) -> Bool {
  limit >= 0 and rounds.size == gates.size and every j in 0..gates.size {
    1 <= rounds[j] <= limit and every i in 0..j {
      if share_a_track(gates[i], gates[j]) { rounds[i] < rounds[j] }
    }
  }
}

// Returns how many rounds the machine takes, if each gate works as soon as both of its marbles have
// arrived.
pub fn depth(gates: [Gate]) -> Int {
  claim result == fewest_rounds(gates)

  var arrival = [0; max_tracks], rounds = 0
  for done, gate in gates {
    invariant every i in 0..max_tracks { arrival[i] == last_round_on(gates[..done], i + 1) }

    round = max(arrival[gate.left - 1], arrival[gate.right - 1]) + 1
    arrival[gate.left - 1] = round
    arrival[gate.right - 1] = round
    rounds = max(rounds, round)
  }

  rounds
}

// A machine can finish in as many rounds as its depth, and can't in any fewer.
pub proof fn depth_is_the_fewest_rounds(gates: [Gate], rounds: [Int], limit: Int) {
  claim is_timetable(gates, earliest_rounds(gates), fewest_rounds(gates))
  claim if is_timetable(gates, rounds, limit) { fewest_rounds(gates) <= limit }

  earliest_is_a_timetable(gates)
  if is_timetable(gates, rounds, limit) { none_is_earlier(gates, rounds, limit, gates.size) }
}

// ## The earliest timetable

// The round in which the last gate on this track works, or 0 if there's none.
spec fn last_round_on(gates: [Gate], track: Int) -> Int {
  claim 0 <= result <= gates.size

  last = gates.last() else return 0
  earlier = gates[..gates.size - 1]
  if track != last.left and track != last.right { return last_round_on(earlier, track) }
  max(last_round_on(earlier, last.left), last_round_on(earlier, last.right)) + 1
}

spec fn earliest_rounds(gates: [Gate]) -> [Int] {
  claim result.size == gates.size

  last = gates.last() else return []
  earliest_rounds(gates[..gates.size - 1]) + [last_round_on(gates, last.left)]
}

pub spec fn fewest_rounds(gates: [Gate]) -> Int {
  claim 0 <= result <= gates.size

  last = gates.last() else return 0
  max(fewest_rounds(gates[..gates.size - 1]), last_round_on(gates, last.left))
}

proof fn earliest_is_a_timetable(gates: [Gate]) {
  claim is_timetable(gates, earliest_rounds(gates), fewest_rounds(gates))
  claim every i in 0..gates.size {
    earliest_rounds(gates)[i] <= last_round_on(gates, gates[i].left)
      and earliest_rounds(gates)[i] <= last_round_on(gates, gates[i].right)
  }

  if gates.size > 0 { earliest_is_a_timetable(gates[..gates.size - 1]) }
}

proof fn none_is_earlier(gates: [Gate], rounds: [Int], limit: Int, done: Int) {
  require is_timetable(gates, rounds, limit), 0 <= done <= gates.size
  claim fewest_rounds(gates[..done]) <= limit
  claim every j in done..gates.size {
    last_round_on(gates[..done], gates[j].left) < rounds[j]
      and last_round_on(gates[..done], gates[j].right) < rounds[j]
  }

  if done > 0 { none_is_earlier(gates, rounds, limit, done - 1) }
}

// Tests a machine against every pattern of light and heavy marbles.
import ./job { Job }
import ./machine { fits, Gate, weight_out }

const light = 1
const heavy = 9

spec fn is_pattern(marbles: [Int]) -> Bool {
  every weight in marbles { weight == light or weight == heavy }
}

spec fn row_out(gates: [Gate], marbles: [Int]) -> [Int] {
  range_list(0, marbles.size).map(i => weight_out(gates, marbles, i + 1))
}

// The machine does the job for this order of marbles.
pub spec fn handles(job: Job, gates: [Gate], marbles: [Int]) -> Bool {
  job.is_met_by(row_out(gates, marbles))
}

pub fn is_defeated_by(job: Job, gates: [Gate], marbles: [Int]) -> Bool {
  require fits(gates, job.tracks), marbles.size == job.tracks
  claim result == not handles(job, gates, marbles)

  row = machine.run(gates, marbles)
  job.find_mistake(row) is not none
}

// Returns a pattern that defeats the machine, or none if it's sound.
pub fn find_failure(job: Job, gates: [Gate]) -> List<Int>? {
  require fits(gates, job.tracks)

  // Each failure comes with an order that shows it.
  claim if result is some(marbles) {
    marbles.size == job.tracks and is_pattern(marbles) and not handles(job, gates, marbles)
  }

  // Nobody can defeat a sound machine, whatever their marbles weigh.
  claim if result is none {
    every marbles: List<Int> {
      if marbles.size == job.tracks { handles(job, gates, marbles) }
    }
  }

  failure = search(job, gates, [])
  prove if failure is none {
    every marbles: List<Int> {
      if marbles.size == job.tracks { handles(job, gates, marbles) }
    }
  } by {
    patterns_are_enough(job, gates)
  }

  failure
}

spec fn handles_patterns_from(job: Job, gates: [Gate], start: [Int]) -> Bool {
  every marbles: List<Int> {
    if marbles.size == job.tracks and is_pattern(marbles) and begins_with(marbles, start) {
      handles(job, gates, marbles)
    }
  }
}

spec fn begins_with(marbles: [Int], start: [Int]) -> Bool {
  start.size <= marbles.size and every i in 0..start.size { marbles[i] == start[i] }
}

// Tries each pattern that begins with `start`.
// allow(deep-input): each call adds a marble, and there are at most ten
fn search(job: Job, gates: [Gate], start: [Int]) -> List<Int>? {
  proved require fits(gates, job.tracks), start.size <= job.tracks, is_pattern(start)
  claim terminates
  decreases job.tracks - start.size
  claim if result is some(marbles) {
    marbles.size == job.tracks and is_pattern(marbles) and not handles(job, gates, marbles)
  } else {
    handles_patterns_from(job, gates, start)
  }

  if start.size == job.tracks {
    return if is_defeated_by(job, gates, start) { copy start } else { none }
  }

  search(job, gates, start + [light]) else search(job, gates, start + [heavy])
}

// ## The zero-one principle
// If some order leaves a marble on the wrong side of a lighter one, call it and all that weigh as
// much heavy, and the rest light. That pattern goes through the gates the same way, so it fails
// too.

spec fn light_or_heavy(weight: Int, threshold: Int) -> Int {
  if weight >= threshold { heavy } else { light }
}

spec fn pattern_of(marbles: [Int], threshold: Int) -> [Int] {
  marbles.map(weight => light_or_heavy(weight, threshold))
}

proof fn pattern_follows(gates: [Gate], marbles: [Int], threshold: Int, track: Int) {
  require 1 <= track <= marbles.size, every gate in gates { gate.right <= marbles.size }
  claim weight_out(gates, pattern_of(marbles, threshold), track)
    == light_or_heavy(weight_out(gates, marbles, track), threshold)

  if gates.last() is some(last) {
    earlier = gates[..gates.size - 1]
    pattern_follows(earlier, marbles, threshold, last.left)
    pattern_follows(earlier, marbles, threshold, last.right)
    pattern_follows(earlier, marbles, threshold, track)
  }
}

proof fn pair_is_in_order(job: Job, gates: [Gate], marbles: [Int], i: Int, j: Int) {
  require marbles.size == job.tracks, every gate in gates { gate.right <= job.tracks }
  require handles_patterns_from(job, gates, []), 0 <= i < j < job.tracks
  claim if job.orders(i, j) { row_out(gates, marbles)[i] <= row_out(gates, marbles)[j] }

  threshold = weight_out(gates, marbles, i + 1)
  pattern = pattern_of(marbles, threshold)
  pattern_follows(gates, marbles, threshold, i + 1)
  pattern_follows(gates, marbles, threshold, j + 1)  // The same goes for the other track.

  // Track i is heavy in the pattern's row, so track j has to be, and it weighs at least as much.
  prove if job.orders(i, j) { row_out(gates, pattern)[i] <= row_out(gates, pattern)[j] }
}

proof fn order_is_handled(job: Job, gates: [Gate], marbles: [Int]) {
  require marbles.size == job.tracks, every gate in gates { gate.right <= job.tracks }
  require handles_patterns_from(job, gates, [])
  claim handles(job, gates, marbles)

  row = row_out(gates, marbles)
  prove every i in 0..row.size {
    every j in i + 1..row.size {
      if job.orders(i, j) { row[i] <= row[j] }
    }
  } by {
    pair_is_in_order(job, gates, marbles, i, j)
  }
}

proof fn patterns_are_enough(job: Job, gates: [Gate]) {
  require every gate in gates { gate.right <= job.tracks }
  require handles_patterns_from(job, gates, [])
  claim every marbles: List<Int> {
    if marbles.size == job.tracks { handles(job, gates, marbles) }
  } by {
    if marbles.size == job.tracks { order_is_handled(job, gates, marbles) }
  }
}

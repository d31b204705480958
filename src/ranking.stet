// Judges all of a week's machines, and ranks the sound ones.
import ./job { Job }
import ./judge { handles }
import ./machine { fits, Gate }

pub data Measure { size: Int, depth: Int }

// `marbles` is an order that defeats the machine.
pub type Finding = sound(rank: Int) | unsound(marbles: List<Int>)

pub data Verdict { measure: Measure, finding: Finding }

fn Measure.beats(self, other: Measure) -> Bool { (@size, @depth) < (other.size, other.depth) }

// Equal machines share a rank, and the next one skips as many, as in 1, 1, 3.
fn rank_among(sound: [Measure], measure: Measure) -> Int {
  1 + sound.count(other => other.beats(measure))
}

pub spec fn is_true_of(verdict: Verdict, job: Job, gates: [Gate]) -> Bool {
  Measure { size, depth } = verdict.measure
  fits(gates, job.tracks)
    and size == gates.size
    and depth == machine.fewest_rounds(gates)
    and match verdict.finding {
      :sound(_) => every marbles: List<Int> {
        if marbles.size == job.tracks { handles(job, gates, marbles) }
      }
      :unsound(marbles) => marbles.size == job.tracks and not handles(job, gates, marbles)
    }
}

// Tests all of `is_true_of` but that a sound machine is sound, which would take as long as judging
// it again.
pub fn Verdict.suits(self, job: Job, gates: [Gate]) -> Bool {
  fits(gates, job.tracks)
    and @measure == (Measure { size: gates.size, depth: machine.depth(gates) })
    and match @finding {
      :sound(_) => true
      :unsound(marbles) => marbles.size == job.tracks and judge.is_defeated_by(job, gates, marbles)
    }
}

spec fn is_better(a: Measure, b: Measure) -> Bool {
  a.size < b.size or (a.size == b.size and a.depth < b.depth)
}

// A smaller machine ranks ahead, then a shallower one, and equals tie.
spec fn are_ranked_fairly(a: Verdict, b: Verdict) -> Bool {
  :sound(rank) = a.finding else return true
  :sound(other_rank) = b.finding else return true
  (rank < other_rank) == is_better(a.measure, b.measure)
}

spec fn better_than(verdicts: [Verdict], measure: Measure) -> Int {
  verdicts.count(other => other.finding is :sound(_) and is_better(other.measure, measure))
}

// A rank is one more than the number of sound machines that are better.
pub spec fn are_numbered(verdicts: [Verdict]) -> Bool {
  every verdict in verdicts {
    if verdict.finding is :sound(rank) { rank == 1 + better_than(verdicts, verdict.measure) }
  }
}

// Saved ranks are numbered that way, so none of them puts a machine behind a worse one.
pub proof fn numbered_ranks_are_fair(verdicts: [Verdict], a: Verdict, b: Verdict) {
  require are_numbered(verdicts), verdicts.has(a), verdicts.has(b)
  claim are_ranked_fairly(a, b)
}

// Tests `are_numbered`, without the code that gave the ranks.
pub fn has_right_ranks(verdicts: [Verdict]) -> Bool {
  claim result == are_numbered(verdicts)

  verdicts.all(verdict => {
    :sound(rank) = verdict.finding else return true
    Measure { size, depth } = verdict.measure
    better = verdicts.count(other => {
      other.finding is :sound(_) and (other.measure.size, other.measure.depth) < (size, depth)
    })

    rank == 1 + better
  })
}

// Returns a verdict for each machine, in the same order.
pub fn judge_all(job: Job, machines: [List<Gate>]) -> List<Verdict> {
  require machines.all(gates => fits(gates, job.tracks))
  claim result.size == machines.size
  claim every i in 0..machines.size { is_true_of(result[i], job, machines[i]) }
  claim are_numbered(result)
  claim every a in result {
    every b in result { are_ranked_fairly(a, b) }
  }

  var tested = List<Tested>()
  for done, gates in machines {
    invariant every i in 0..done { is_true_of(tested[i].verdict([]), job, machines[i]) }

    measure = Measure { size: gates.size, depth: machine.depth(gates) }
    tested.push(Tested { measure, failure: judge.find_failure(job, gates) })
  }

  rank_all(tested)
}

data Tested { measure: Measure, failure: List<Int>? }

fn Tested.verdict(self, sound: [Measure]) -> Verdict {
  finding: Finding = match @failure {
    none => :sound(rank_among(sound, @measure))
    some(marbles) => :unsound(marbles)
  }

  Verdict { measure: @measure, finding }
}

fn rank_all(tested: [Tested]) -> List<Verdict> {
  claim are_numbered(result)
  claim every a in result {
    every b in result { are_ranked_fairly(a, b) }
  }

  sound = tested.filter(entry => entry.failure is none).map(entry => entry.measure)
  prove every a in sound {
    every b in sound { (rank_among(sound, a) < rank_among(sound, b)) == a.beats(b) }
  }

  tested.map(entry => entry.verdict(sound))
}

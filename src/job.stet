// A week's job: how many tracks there are, and where the marbles have to end up.
import json { Json }

pub const max_tracks = 10

pub type TrackCount = Int where 2 <= it <= max_tracks

// In JSON, a goal is "sort", "middle", {"lightest": 3} or {"heaviest": 3}.
pub type Goal = sort | middle | lightest(Int) | heaviest(Int)

pub data Job { tracks: TrackCount, goal: Goal }
  where goal.suits(tracks), "the goal doesn't suit this number of tracks"

pub Job is Json

// Refuses a goal that has no meaning, or that a machine with no gates would meet.
fn Goal.suits(self, tracks: Int) -> Bool {
  match self {
    :sort => true
    :middle => tracks % 2 == 1
    :lightest(count) | :heaviest(count) => 1 <= count < tracks
  }
}

pub fn Job.instructions(self) -> Text {
  match @goal {
    :sort => "Sort {@tracks} marbles, from the lightest on the left to the heaviest on the right."
    :middle => "Bring the middle weight of {@tracks} marbles to the middle track, with the lighter "
      + "ones on its left and the heavier ones on its right."
    :lightest(count) => "Bring the lightest {count} of {@tracks} marbles to the left, in any order."
    :heaviest(count) =>
      "Bring the heaviest {count} of {@tracks} marbles to the right, in any order."
  }
}

// What each job asks of the row that leaves a machine.
pub spec fn Job.is_met_by(self, row: [Int]) -> Bool {
  match @goal {
    :sort => every i in 0..row.size {
      every j in i..row.size { row[i] <= row[j] }
    }
    :middle => is_split_at(row, row.size / 2) and is_split_at(row, row.size / 2 + 1)
    :lightest(count) => is_split_at(row, count)
    :heaviest(count) => is_split_at(row, row.size - count)
  }
}

// None of the first `count` marbles is heavier than any of the rest.
spec fn is_split_at(row: [Int], count: Int) -> Bool {
  every i in 0..row.size {
    every j in 0..row.size {
      if i < count <= j { row[i] <= row[j] }
    }
  }
}

// Whether the marble at position i, from 0, has to be no heavier than the one at j, on its right.
pub fn Job.orders(self, i: Int, j: Int) -> Bool {
  match @goal {
    :sort => true
    :middle => i <= @tracks / 2 <= j
    :lightest(count) => i < count <= j
    :heaviest(count) => i < @tracks - count <= j
  }
}

// Two tracks whose marbles are the wrong way around: the one on `left` is heavier.
pub data Mistake is Json { left: Int, right: Int }

// Returns none if the row is as the job asks.
pub fn Job.find_mistake(self, row: [Int]) -> Mistake? {
  require row.size == @tracks
  claim (result is none) == @is_met_by(row)
  claim if result is some(mistake) {
    1 <= mistake.left < mistake.right <= row.size and row[mistake.left - 1] > row[mistake.right - 1]
  }

  for i in 0..row.size {
    for j in i + 1..row.size {
      if @orders(i, j) and row[i] > row[j] { return Mistake { left: i + 1, right: j + 1 } }
    }
  }

  none
}

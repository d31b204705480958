// A week's job: how many tracks there are, and where the marbles have to end up.
import json { Json }

pub const max_tracks = 10

pub type TrackCount = Int where 2 <= it <= max_tracks

// In JSON, a goal is "sort", "middle", {"lightest": 3} or {"heaviest": 3}.
pub type Goal = sort | middle | lightest(Int) | heaviest(Int)

pub data Job { tracks: TrackCount, goal: Goal }
  where goal.suits(tracks), "the goal doesn't suit this number of tracks"

pub Job is Json

// Refuses a goal that has no meaning, or that a machine with no gates would meet.
fn Goal.suits(self, tracks: Int) -> Bool {
  match self {
    :sort => true
    :middle => tracks % 2 == 1
    :lightest(count) | :heaviest(count) => 1 <= count < tracks
  }
}

pub fn Job.instructions(self) -> Text {
  match @goal {
    :sort => "Sort {@tracks} marbles, from the lightest on the left to the heaviest on the right."
    :middle => "Bring the middle weight of {@tracks} marbles to the middle track, with the lighter "
      + "ones on its left and the heavier ones on its right."
    :lightest(count) => "Bring the lightest {count} of {@tracks} marbles to the left, in any order."
    :heaviest(count) =>
      "Bring the heaviest {count} of {@tracks} marbles to the right, in any order."
  }
}

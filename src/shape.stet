// What makes two attacks the same. A gate only compares marbles, so 3 1 2 and 30 10 20 take the
// same paths through every machine, and count as one attack.
import ./job { max_tracks }

// For each marble, how many of the others are lighter. Unused tracks are 0.
pub type Shape = [u8; max_tracks]

pub spec fn is_same_order(a: [Int], b: [Int]) -> Bool {
  a.size == b.size and every i in 0..a.size {
    every j in 0..a.size { (a[i] < a[j]) == (b[i] < b[j]) }
  }
}

spec fn lighter_than(marbles: [Int], weight: Int) -> Int { marbles.count(other => other < weight) }

pub fn shape_of(marbles: [Int]) -> Shape {
  require marbles.size <= max_tracks
  claim every i in 0..max_tracks {
    result[i] == if i < marbles.size { lighter_than(marbles, marbles[i]) } else { 0 }
  }

  var shape: Shape = [0; max_tracks]
  for at, weight in marbles { shape[at] = u8(marbles.count(other => other < weight)) }

  shape
}

// Changing the weights can't disguise an attack, and a really new order is never taken for an old
// one.
pub proof fn shape_is_the_order(a: [Int], b: [Int]) {
  require a.size == b.size, a.size <= max_tracks
  claim (shape_of(a) == shape_of(b)) == is_same_order(a, b)
}

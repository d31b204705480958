// What earns points on the ladder.

// `earlier` is how many different orders this child has already defeated this machine with.
pub fn for_defeat(earlier: Int) -> Size {
  if earlier == 0 { 10 } else { 1 }
}

// What earns points on the ladder.
import ./ranking { Finding }

// `earlier` is how many different orders this child has already defeated this machine with.
pub fn for_defeat(earlier: Int) -> Size {
  if earlier == 0 { 10 } else { 1 }
}

pub table for_machine(finding: Finding) -> Size {
  :sound(1)   => 80
  :sound(2)   => 70
  :sound(3)   => 60
  :sound(_)   => 50
  :unsound(_) => 0
}

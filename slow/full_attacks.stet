// 104,790 defeats in one week of the largest club. It can take over a minute, mostly to hash
// passwords.
import /test/support/attacks
import /test/support/club

fn main() { attacks.play(club.max_children, rivals: 21) }

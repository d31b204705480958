// The longest term for the largest club. It can take over a minute, mostly to hash passwords.
import /test/support/club
import /test/support/term

fn main() { term.play(club.max_children) }

// The longest term for the largest club. It can take over a minute, mostly to hash passwords.
import /test/support/term
import /test/support/week

fn main() { term.play(week.max_children) }

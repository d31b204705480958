// A week for the largest club. It can take over a minute, mostly to hash passwords.
import /test/support/club
import /test/support/week

fn main() { week.play(club.max_children) }

// A week for a small club. slow/full_club.stet plays the same week with the largest club.
import ./support/week

fn main() { week.play(children: 12) }

// Enough attacks that a judged week's list of machines is a long read.
// slow/full_attacks.stet plays the same week with the largest club.
import ./support/attacks

fn main() { attacks.play(children: 150, rivals: 21) }

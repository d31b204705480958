// A small club's attacks. slow/full_attacks.stet plays the same week with the largest.
import ./support/attacks

fn main() { attacks.play(children: 6, rivals: 3) }

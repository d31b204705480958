// A term for a small club. slow/full_term.stet plays the same term with the largest club.
import ./support/term

fn main() { term.play(children: 5) }

// Which weeks count for a child, and how children are ordered and placed on a ladder.

pub data Score { from_attacks: Size, from_machines: Size }

pub fn Score.points(self) -> Int { Int(@from_attacks) + @from_machines }

// One row of a ladder. `child` is a member's id, and only a term's rows have `counted_weeks`.
pub data Standing { place: Int = 1, child: Text, score: Score, counted_weeks: List<Int>? = none }

pub data WeekScore { week: Int, score: Score }

spec fn are_rising(weeks: [WeekScore]) -> Bool {
  every j in 0..weeks.size {
    every i in 0..j { weeks[i].week < weeks[j].week }
  }
}

spec fn total_of(weeks: [WeekScore]) -> Int { weeks.sum(it => it.score.points()) }

spec fn chosen(weeks: [WeekScore], numbers: [Int]) -> [WeekScore] {
  weeks.filter(it => numbers.has(it.week))
}

// If the highest weeks come first, no choice adds up to more than as many from the front.
proof fn front_is_highest(ranked: [WeekScore], numbers: [Int]) {
  require every j in 0..ranked.size {
    every i in 0..j { ranked[i].score.points() >= ranked[j].score.points() }
  }

  claim total_of(chosen(ranked, numbers)) <= total_of(ranked[..chosen(ranked, numbers).size])

  if ranked.size > 0 { front_is_highest(ranked[..ranked.size - 1], numbers) }
}

// Returns the `best` highest-scoring weeks, in rising order, without any that scored nothing. Of
// equal weeks the earlier counts.
fn best_weeks(weeks: [WeekScore], best: Size) -> List<WeekScore> {
  claim result.size <= best
  claim every it in result { weeks.has(it) and it.score.points() > 0 }
  claim if are_rising(weeks) { are_rising(result) }

  // No other choice of weeks would give the child more.
  claim every numbers: List<Int> {
    if chosen(weeks, numbers).size <= best { total_of(chosen(weeks, numbers)) <= total_of(result) }
  }

  ranked = weeks.sorted_by(it => (-it.score.points(), it.week))
  front = ranked.first_items(best)
  prove every numbers: List<Int> {
    if chosen(weeks, numbers).size <= best { total_of(chosen(weeks, numbers)) <= total_of(front) }
  } by {
    front_is_highest(ranked, numbers)
    permutation_filter(ranked, weeks, it => numbers.has(it.week))
    permutation_sum(chosen(ranked, numbers), chosen(weeks, numbers), it => it.score.points())
  }

  front.filter(it => it.score.points() > 0).sorted_by(it => it.week)
}

// A child's row of a term's ladder, before it's placed.
pub fn over_weeks(child: Str, weeks: [WeekScore], best: Size) -> Standing {
  claim result.child == child and result.score.points() == total_of(best_weeks(weeks, best))
  claim result.counted_weeks == best_weeks(weeks, best).map(it => it.week)

  counted = best_weeks(weeks, best)
  score = Score {
    from_attacks: counted.sum(it => it.score.from_attacks),
    from_machines: counted.sum(it => it.score.from_machines),
  }

  Standing { child, score, counted_weeks: counted.map(it => it.week) }
}

// Children with equal points share a place, and stay in the order that they joined.
pub fn give_places(edit rows: List<Standing>) {
  claim is_permutation(
    rows.map(it => Standing { ..it, place: 1 }),
    (old rows).map(it => Standing { ..it, place: 1 }),
  )
  claim every i in 1..rows.size { rows[i - 1].score.points() >= rows[i].score.points() }

  // The children above a place are just those who have more points.
  claim every row in rows {
    row.place >= 1 and every i in 0..rows.size {
      (i + 1 < row.place) == (rows[i].score.points() > row.score.points())
    }
  }

  rows.sort_by(row => -row.score.points())
  for at in 0..rows.size {
    is_tied = at > 0 and rows[at].score.points() == rows[at - 1].score.points()
    rows[at].place = if is_tied { rows[at - 1].place } else { at + 1 }
  }
}

// The ids of those in first place, unless nobody scored.
pub fn winners(rows: [Standing]) -> List<Text> {
  rows.filter(row => row.place == 1 and row.score.points() > 0).map(row => row.child)
}

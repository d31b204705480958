// Which weeks count for a child, and how children are ordered and placed on a ladder.

pub data Score { from_attacks: Size, from_machines: Size }

pub fn Score.points(self) -> Int { Int(@from_attacks) + @from_machines }

// One row of a ladder. `child` is a member's id, and only a term's rows have `counted_weeks`.
pub data Standing { place: Int = 1, child: Text, score: Score, counted_weeks: List<Int>? = none }

pub data WeekScore { week: Int, score: Score }

// Returns the `best` highest-scoring weeks, in rising order, without any that scored nothing. Of
// equal weeks the earlier counts.
fn best_weeks(weeks: [WeekScore], best: Size) -> List<WeekScore> {
  ranked = weeks.sorted_by(it => (-it.score.points(), it.week))
  ranked.first_items(best).filter(it => it.score.points() > 0).sorted_by(it => it.week)
}

// A child's row of a term's ladder, before it's placed.
pub fn over_weeks(child: Str, weeks: [WeekScore], best: Size) -> Standing {
  counted = best_weeks(weeks, best)
  score = Score {
    from_attacks: counted.sum(it => it.score.from_attacks),
    from_machines: counted.sum(it => it.score.from_machines),
  }

  Standing { child, score, counted_weeks: counted.map(it => it.week) }
}

// Children with equal points share a place, and stay in the order that they joined.
pub fn give_places(edit rows: List<Standing>) {
  claim is_permutation(
    rows.map(it => Standing { ..it, place: 1 }),
    (old rows).map(it => Standing { ..it, place: 1 }),
  )
  claim every i in 1..rows.size { rows[i - 1].score.points() >= rows[i].score.points() }

  // The children above a place are just those who have more points.
  claim every row in rows {
    row.place >= 1 and every i in 0..rows.size {
      (i + 1 < row.place) == (rows[i].score.points() > row.score.points())
    }
  }

  rows.sort_by(row => -row.score.points())
  for at in 0..rows.size {
    is_tied = at > 0 and rows[at].score.points() == rows[at - 1].score.points()
    rows[at].place = if is_tied { rows[at - 1].place } else { at + 1 }
  }
}

// The ids of those in first place, unless nobody scored.
pub fn winners(rows: [Standing]) -> List<Text> {
  rows.filter(row => row.place == 1 and row.score.points() > 0).map(row => row.child)
}

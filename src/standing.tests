// With so few amounts, weeks often tie or score nothing.
type Amount = Int where 0 <= it <= 2

fn score_of(weeks: [WeekScore]) -> Score {
  Score {
    from_attacks: weeks.sum(it => it.score.from_attacks),
    from_machines: weeks.sum(it => it.score.from_machines),
  }
}

// Tries every choice of at most `best` weeks that scored. Of those with the highest total, the
// earliest is the one whose numbers come first.
fn slow_best(weeks: [WeekScore], best: Int) -> List<WeekScore> {
  var choices: List<List<WeekScore>> = [[]]
  for week in weeks.filter(it => it.score.from_attacks > 0 or it.score.from_machines > 0) {
    choices += choices.filter(choice => choice.size < best).map(choice => choice + [week])
  }

  choices.min_by(choice => (-score_of(choice).points(), choice.map(it => it.week)))
    else panic("no weeks is a choice")
}

test "a child's row is the best of all the choices of weeks" (amounts: [(Amount, Amount); 7]) {
  weeks = List.filled_by(7, i => WeekScore {
    week: 10 + i,
    score: Score { from_attacks: amounts[i].0, from_machines: amounts[i].1 },
  })

  for best in 1..=7 {
    (row, chosen) = (over_weeks("ann", weeks, best), slow_best(weeks, best))
    expect row.score == score_of(chosen) and row.counted_weeks == chosen.map(it => it.week)
  }
}

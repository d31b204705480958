// How children are ordered and placed on a ladder.

pub data Score { from_attacks: Size, from_machines: Size }

pub fn Score.points(self) -> Int { Int(@from_attacks) + @from_machines }

// One row of a ladder. `child` is a member's id.
pub data Standing { place: Int = 1, child: Text, score: Score }

// Children with equal points share a place, and stay in the order that they joined.
pub fn give_places(edit rows: List<Standing>) {
  claim is_permutation(
    rows.map(it => Standing { ..it, place: 1 }),
    (old rows).map(it => Standing { ..it, place: 1 }),
  )
  claim every i in 1..rows.size { rows[i - 1].score.points() >= rows[i].score.points() }

  // The children above a place are just those who have more points.
  claim every row in rows {
    row.place >= 1 and every i in 0..rows.size {
      (i + 1 < row.place) == (rows[i].score.points() > row.score.points())
    }
  }

  rows.sort_by(row => -row.score.points())
  for at in 0..rows.size {
    is_tied = at > 0 and rows[at].score.points() == rows[at - 1].score.points()
    rows[at].place = if is_tied { rows[at - 1].place } else { at + 1 }
  }
}

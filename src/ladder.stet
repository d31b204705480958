// The routes for the ladders: the club's, which adds up every week's points, each week's and each
// term's.
import error
import json { Json }
import server/http { Request, SignedIn }
import server/members { Members }
import server/verbs { Verbs }
import ./accounts
import ./reading
import ./standing { Score, Standing, WeekScore }
import ./state { State }
import ./term { Term }

pub fn add_routes(edit router: http.Router<Text>) {
  router.read("GET /ladder", show)
  router.read("GET /weeks/:number/ladder", show_week)
  router.read("GET /terms/:number/ladder", show_term)
}

// `name` is null for a child who left after the term ended, which takes `writes_null`. That would
// also give every ladder a null `counted_weeks`, where only a term's has the field at all. So it's
// doubly optional: none leaves it out, and `some(none)`, which would be null, is never used.
data Rung {
  place: Int,
  name: Text?,
  points: Int,
  from_attacks: Int,
  from_machines: Int,
  counted_weeks: List<Int>??,
}

Rung is Json { writes_null = true }
data Ladder is Json { ladder: List<Rung> }

fn describe(club: Members, rows: [Standing]) -> Ladder {
  Ladder {
    ladder: rows.map(row => Rung {
      place: row.place,
      name: club.get(row.child)?.name,
      points: row.score.points(),
      from_attacks: row.score.from_attacks,
      from_machines: row.score.from_machines,

      // A plain `some(row.counted_weeks)` would write null on the other ladders.
      counted_weeks: if row.counted_weeks is none { none } else { some(row.counted_weeks) },
    }),
  }
}

// Places every child who's in the club, given the row for each one's id.
fn place_children(club: Members, row_for: fn(Str) -> Standing) -> List<Standing> {
  var rows = accounts.children(club).map(child => row_for(child.id))
  standing.give_places(edit rows)
  rows
}

fn ladder_by(club: Members, score_of: fn(Str) -> Score) -> Ladder {
  describe(club, place_children(club, child => Standing { child, score: score_of(child) }))
}

fn show(_: SignedIn<Text>, request: Request) -> Ladder {
  reading.in_turn(request, (state, club) => ladder_by(club, child => Score {
    from_attacks: state.defeats.sum_by(it => it.points, child),
    from_machines: state.awards.sum_by(it => it.points, child),
  }))
}

fn show_week(_: SignedIn<Text>, request: Request, number: Int) -> Ladder {
  reading.in_turn(request, (state, club) => {
    _ = error.found(state.weeks.get(number))
    ladder_by(club, child => state.score_in(number, child))
  })
}

// The term's ladder as it stands now.
pub fn term_standings(state: State, club: Members, term: Term) -> List<Standing> {
  weeks = term.weeks()
  place_children(club, child => {
    scores = weeks.map(week => WeekScore { week, score: state.score_in(week, child) })
    standing.over_weeks(child, scores, term.best else weeks.size)
  })
}

fn show_term(_: SignedIn<Text>, request: Request, number: Int) -> Ladder {
  reading.in_turn(request, (state, club) => {
    term = error.found(state.terms.get(number))
    describe(club, state.final_ladders.get(number) else term_standings(state, club, term))
  })
}

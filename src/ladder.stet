// The routes for the ladders: the club's, which adds up every week's points, and each week's.
import error
import json { Json }
import server/http { Request, SignedIn }
import server/members { Members }
import server/verbs { Verbs }
import ./accounts
import ./standing { Score, Standing }
import ./state { database }

pub fn add_routes(edit router: http.Router<Text>) {
  router.read("GET /ladder", show)
  router.read("GET /weeks/:number/ladder", show_week)
}

data Rung { place: Int, name: Text?, points: Int, from_attacks: Int, from_machines: Int }
data Ladder is Json { ladder: List<Rung> }

fn describe(club: Members, row: Standing) -> Rung {
  Rung {
    place: row.place,
    name: club.get(row.child)?.name,
    points: row.score.points(),
    from_attacks: row.score.from_attacks,
    from_machines: row.score.from_machines,
  }
}

// Places every child who's in the club, given a score for each one's id.
fn ladder_by(club: Members, score_of: fn(Str) -> Score) -> Ladder {
  var rows =
    accounts.children(club).map(child => Standing { child: child.id, score: score_of(child.id) })
  standing.give_places(edit rows)
  Ladder { ladder: rows.map(row => describe(club, row)) }
}

fn show(_: SignedIn<Text>, request: Request) -> Ladder {
  club = database.members()
  database.read(request, state => ladder_by(club, child => Score {
    from_attacks: state.defeats.sum_by(it => it.points, child),
    from_machines: state.awards.sum_by(it => it.points, child),
  }))
}

fn show_week(_: SignedIn<Text>, request: Request, number: Int) -> Ladder {
  club = database.members()
  database.read(request, state => {
    _ = error.found(state.weeks.get(number))
    ladder_by(club, child => state.score_in(number, child))
  })
}

// The route for the club's ladder, which adds up every week's points.
import json { Json }
import server/http { Request, SignedIn }
import server/verbs { Verbs }
import ./accounts
import ./state { database }

pub fn add_routes(edit router: http.Router<Text>) { router.read("GET /ladder", show) }

data Rung { place: Int, name: Text, points: Int, from_attacks: Int, from_machines: Int }
data Ladder is Json { ladder: List<Rung> }

// Children with equal points share a place, and are listed in the order that they joined.
fn show(_: SignedIn<Text>, request: Request) -> Ladder {
  children = accounts.children(database.members())
  var rungs = database.read(request, state => children.map(child => {
    from_attacks = state.defeats.sum_by(it => it.points, child.id)
    from_machines = state.awards.sum_by(it => it.points, child.id)
    Rung {
      place: 1,
      name: child.name,
      points: from_attacks + from_machines,
      from_attacks,
      from_machines,
    }
  }))

  rungs.sort_by(rung => -rung.points)
  for at in 1..rungs.size {
    is_tied = rungs[at].points == rungs[at - 1].points
    rungs[at].place = if is_tied { rungs[at - 1].place } else { at + 1 }
  }

  Ladder { ladder: rungs }
}

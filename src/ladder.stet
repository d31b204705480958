// The route for the club's ladder, which adds up every week's points.
import json { Json }
import server/http { Request, SignedIn }
import server/verbs { Verbs }
import ./accounts
import ./state { database }

pub fn add_routes(edit router: http.Router<Text>) { router.read("GET /ladder", show) }

data Rung { place: Int, name: Text, points: Int, from_attacks: Int, from_machines: Int }
data Ladder is Json { ladder: List<Rung> }

// Children with equal points share a place, and stay in the order that they joined.
fn give_places(edit rungs: List<Rung>) {
  claim is_permutation(
    rungs.map(it => Rung { ..it, place: 1 }),
    (old rungs).map(it => Rung { ..it, place: 1 }),
  )
  claim every i in 1..rungs.size { rungs[i - 1].points >= rungs[i].points }

  // The children above a place are just those who have more points.
  claim every rung in rungs {
    rung.place >= 1
      and every i in 0..rungs.size { (i + 1 < rung.place) == (rungs[i].points > rung.points) }
  }

  rungs.sort_by(rung => -rung.points)
  for at in 0..rungs.size {
    is_tied = at > 0 and rungs[at].points == rungs[at - 1].points
    rungs[at].place = if is_tied { rungs[at - 1].place } else { at + 1 }
  }
}

fn show(_: SignedIn<Text>, request: Request) -> Ladder {
  children = accounts.children(database.members())
  var rungs = database.read(request, state => children.map(child => {
    from_attacks = state.defeats.sum_by(it => it.points, child.id)
    from_machines = state.awards.sum_by(it => it.points, child.id)
    Rung {
      place: 1,
      name: child.name,
      points: from_attacks + from_machines,
      from_attacks,
      from_machines,
    }
  }))

  give_places(edit rungs)
  Ladder { ladder: rungs }
}

// The route for a week's results.
import error
import json { Json }
import server/http { Request, SignedIn }
import server/verbs { Verbs }
import ./state { Award, database }

pub fn add_routes(edit router: http.Router<Text>) {
  router.read("GET /weeks/:number/results", show)
}

// In both of these, `builder` is none for a child who has left the club.
data Sound { rank: Int, builder: Text?, size: Int, depth: Int, points: Int }
data Unsound { builder: Text?, size: Int, depth: Int, defeated_by: List<Int> }
Sound is Json { writes_null = true }
Unsound is Json { writes_null = true }

data Results is Json { sound: List<Sound> = [], unsound: List<Unsound> = [] }

fn Results.add(edit self, take builder: Text?, award: Award) {
  (size, depth) = (award.verdict.measure.size, award.verdict.measure.depth)
  match award.verdict.finding {
    :sound(rank) => @sound.push(Sound { rank, builder, size, depth, points: award.points })
    :unsound(marbles) => @unsound.push(Unsound { builder, size, depth, defeated_by: marbles })
  }
}

fn show(_: SignedIn<Text>, request: Request, number: Int) -> Results {
  club = database.members()
  database.read(request, state => {
    if error.found(state.weeks.get(number)).phase != :judged {
      fail error.conflict("this week's machines haven't been judged yet", code: "not_judged")
    }

    var results = Results {}
    for row in state.awards.all().under(number) {
      (_, builder) = row.key()
      results.add(club.get(builder)?.name, row.value())
    }

    results.sound.sort_by(entry => entry.rank)
    results
  })
}

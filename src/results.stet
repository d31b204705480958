// The route for a week's results.
import error
import json { Json }
import server/http { Request, SignedIn }
import server/members { Members }
import server/verbs { Verbs }
import ./ranking { Measure, Verdict }
import ./reading
import ./state { Award, State }

pub fn add_routes(edit router: http.Router<Text>) {
  router.read("GET /weeks/:number/results", show)
}

// In both of these, `builder` is none for a child who has left the club.
data Sound { rank: Int, builder: Text?, size: Int, depth: Int, points: Int }
data Unsound { builder: Text?, size: Int, depth: Int, defeated_by: List<Int> }
Sound is Json { writes_null = true }
Unsound is Json { writes_null = true }

data Results is Json { sound: List<Sound> = [], unsound: List<Unsound> = [] }

fn Results.add(edit self, take builder: Text?, award: Award) {
  (size, depth) = (award.verdict.measure.size, award.verdict.measure.depth)
  match award.verdict.finding {
    :sound(rank) => @sound.push(Sound { rank, builder, size, depth, points: award.points })
    :unsound(marbles) => @unsound.push(Unsound { builder, size, depth, defeated_by: marbles })
  }
}

// A saved result, with its builder's name.
data Named { builder: Text?, award: Award }

spec fn Named.as_sound(self) -> Sound? {
  Verdict { measure, finding } = @award.verdict
  :sound(rank) = finding else return none
  Sound { rank, builder: @builder, size: measure.size, depth: measure.depth, points: @award.points }
}

spec fn Named.as_unsound(self) -> Unsound? {
  Verdict { measure, finding } = @award.verdict
  :unsound(defeated_by) = finding else return none
  Unsound { builder: @builder, size: measure.size, depth: measure.depth, defeated_by }
}

fn lay_out(saved: [Named]) -> Results {
  // Each result is shown once, as it was saved, and the sound ones go by rank.
  claim is_permutation(result.sound, saved.filter_map(it => it.as_sound()))
  claim result.unsound == saved.filter_map(it => it.as_unsound())
  claim every i in 1..result.sound.size { result.sound[i - 1].rank <= result.sound[i].rank }

  var results = Results {}
  for named in saved { results.add(named.builder, named.award) }

  results.sound.sort_by(entry => entry.rank)
  results
}

fn saved_for(state: State, club: Members, number: Int) -> List<Named> {
  claim result.size == state.awards.count_in(:under(number))
  claim every id: Text {
    if state.awards.row((number, id)) is some(award) {
      any named in result { named.builder == club.get(id)?.name and named.award == award }
    }
  }

  claim every named in result {
    any id: Text {
      named.builder == club.get(id)?.name and state.awards.row((number, id)) == named.award
    }
  }

  rows = state.awards.all().under(number).to_list()
  rows.map((((_, builder), award)) => Named { builder: club.get(builder)?.name, award })
}

spec fn Sound.verdict(self) -> Verdict {
  Verdict { measure: Measure { size: @size, depth: @depth }, finding: :sound(@rank) }
}

spec fn Unsound.verdict(self) -> Verdict {
  Verdict { measure: Measure { size: @size, depth: @depth }, finding: :unsound(@defeated_by) }
}

// The child who's shown by this name handed in a machine of which this verdict is true.
spec fn is_deserved(
  state: State,
  club: Members,
  number: Int,
  name: Text?,
  verdict: Verdict,
) -> Bool {
  any id: Text {
    name == club.get(id)?.name
      and state.weeks.row(number) is some(week)
      and state.gates_of((number, id)) is some(gates)
      and ranking.is_true_of(verdict, week.job, gates)
  }
}

fn results_of(state: State, club: Members, number: Int) -> Results {
  claim succeeds == (state.weeks.row(number)?.phase == :judged)
  claim if succeeds { result == lay_out(saved_for(state, club, number)) }

  // Nobody is told anything false about a machine. `State.rules` keeps the results true.
  claim if succeeds and state.has_true_results() {
    every entry in result.sound {
      is_deserved(state, club, number, entry.builder, entry.verdict())
    }
  }

  claim if succeeds and state.has_true_results() {
    every entry in result.unsound {
      is_deserved(state, club, number, entry.builder, entry.verdict())
    }
  }

  if error.found(state.weeks.get(number)).phase != :judged {
    fail error.conflict("this week's machines haven't been judged yet", code: "not_judged")
  }

  lay_out(saved_for(state, club, number))
}

fn show(_: SignedIn<Text>, request: Request, number: Int) -> Results {
  reading.in_turn(request, (state, club) => results_of(state, club, number))
}

// The route for sending an awkward marble order through another child's machine, and scoring it.
part attack_secrecy

import error
import json { Json }
import server/http { Request, Response, SignedIn }
import server/private_rows { Private }
import server/saved_state { Tx }
import server/verbs { Verbs }
import ./access { Viewer }
import ./accounts
import ./job { Job }
import ./judge
import ./machine { Gate }
import ./points
import ./replays { Order, Replay }
import ./shape { shape_of }
import ./state { database, Defeat, DefeatKey, State, Week }
import ./weeks

pub fn add_routes(edit router: http.Router<Text>) {
  router.write("POST /weeks/:number/machines/:builder/attacks", attack)
}

// For one child and one machine, so that reshuffling one flaw can't pay more than winning the week.
// An older release allowed a hundred, so the store may hold more than this.
const max_defeats = 10

type Outcome = survived | repeat | defeated
data AttackResult { outcome: Outcome, points: Size }

// The machine that's attacked, and what it has to do.
data Target { number: Int, builder: Text, job: Job, gates: List<Gate> }

// Saves the attack if it's a new defeat. Fails if the attacker has no room for another.
fn score(edit state: State, attacker: Str, target: Target, marbles: [Int]) -> AttackResult {
  require machine.fits(target.gates, target.job.tracks), marbles.size == target.job.tracks

  // An attack earns points just when it defeats the machine and hasn't been sent before. The child
  // is told which it was, and the points that were saved.
  claim if succeeds {
    key = (target.number, target.builder, attacker, shape_of(marbles))
    is_defeat = not judge.handles(target.job, target.gates, marbles)
    if is_defeat and (old state).defeats.row(key) is none {
      result.outcome == :defeated
        and result.points > 0
        and state.defeats.row(key)?.read(private_rows.read_as(attacker))?.points == result.points
    } else {
      result.outcome == (if is_defeat { :repeat } else { :survived })
        and result.points == 0
        and identical(state, old state)
    }
  }

  claim if fails {
    (old state).defeats.count_under((target.number, target.builder, attacker)) >= max_defeats
  }

  if not judge.is_defeated_by(target.job, target.gates, marbles) {
    return AttackResult { outcome: :survived, points: 0 }
  }

  key: DefeatKey = (target.number, target.builder, attacker, shape_of(marbles))
  if state.defeats.has(key) { return AttackResult { outcome: :repeat, points: 0 } }

  earlier = state.defeats.count_under((target.number, target.builder, attacker))
  if earlier >= max_defeats {
    fail error.conflict(
      "you can beat one machine in at most {max_defeats} ways, so try another",
      code: "enough",
    )
  }

  earned = points.for_defeat(earlier)
  state.defeats.insert(key, Private(attacker, Defeat { marbles: copy marbles, points: earned }))
  AttackResult { outcome: :defeated, points: earned }
}

// Returns the week, or fails unless it's between the close of building and the judging.
fn open_for_attacks(state: State, number: Int, now: Moment) -> Week {
  week = error.found(state.weeks.get(number))
  if week.phase == :building {
    fail error.conflict("attacks begin when building closes", code: "still_building")
  }

  weeks.check_is_before_judging(week, now)
  week
}

data AttackResponse is Json { outcome: Outcome, points: Int, replay: Replay }

fn attack(
  caller: SignedIn<Text>,
  request: Request,
  number: Int,
  builder: Str,
  order: Order,
) -> Response {
  database.write(request, access.player(caller), (state, tx) => {
    http.json_of(200, play(edit state, tx, access.viewer_for(caller), number, builder, order))
  })
}

fn play(
  edit state: State,
  tx: Tx,
  viewer: Viewer,
  number: Int,
  builder: Str,
  order: Order,
) -> AttackResponse {
  access.check_is_child(tx)
  Week { job, .. } = open_for_attacks(state, number, tx.now)
  builder_id = accounts.id_of(tx.members, builder)
  access.check_is_rival(tx, builder_id)
  built = access.machine(state, viewer, number, builder_id)
  order.check_suits(job)

  target = Target { number, builder: builder_id, job, gates: built.gates }

  // allow(slow-guard): it reads each gate once, and so does the attack
  scored = score(edit state, tx.user_id, target, order.marbles)
  replay = replays.replay_of(job, target.gates, order.marbles)
  AttackResponse { outcome: scored.outcome, points: scored.points, replay }
}

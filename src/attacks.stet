// The routes for sending awkward marble orders through other children's machines.
import error
import json { Json }
import server/http { Request, Response, SignedIn }
import server/private_rows { Private }
import server/verbs { Verbs }
import ./access
import ./accounts
import ./job { Job }
import ./judge
import ./machine { Gate }
import ./points
import ./replays { Order, Replay }
import ./shape { shape_of }
import ./state { database, Defeat, DefeatKey, State, Week }
import ./weeks { Cursor, page_size }

pub fn add_routes(edit router: http.Router<Text>) {
  router.write("POST /weeks/:number/machines/:builder/attacks", attack)
  router.read("GET /weeks/:number/machines/:builder/defeats", list_defeats)
}

// For one child and one machine. Ten marbles have millions of orders, and each defeat is saved.
const max_defeats = 100

type Outcome = survived | repeat | defeated
data Score { outcome: Outcome, points: Size }

// The machine that's attacked, and what it has to do.
data Target { number: Int, builder: Text, job: Job, gates: List<Gate> }

// Saves the attack if it's a new defeat. Fails if the attacker has no room for another.
fn score(edit state: State, attacker: Str, target: Target, marbles: [Int]) -> Score {
  require machine.fits(target.gates, target.job.tracks), marbles.size == target.job.tracks

  // An attack earns points just when it defeats the machine and hasn't been sent before.
  claim if succeeds {
    key = (target.number, target.builder, attacker, shape_of(marbles))
    is_defeat = not judge.handles(target.job, target.gates, marbles)
    if is_defeat and (old state).defeats.row(key) is none {
      result.points > 0 and state.defeats.row(key) is not none
    } else {
      result.points == 0 and identical(state, old state)
    }
  }

  claim if fails {
    (old state).defeats.count_under((target.number, target.builder, attacker)) >= max_defeats
  }

  if not judge.is_defeated_by(target.job, target.gates, marbles) {
    return Score { outcome: :survived, points: 0 }
  }

  key: DefeatKey = (target.number, target.builder, attacker, shape_of(marbles))
  if state.defeats.has(key) { return Score { outcome: :repeat, points: 0 } }

  earlier = state.defeats.count_under((target.number, target.builder, attacker))
  if earlier >= max_defeats {
    fail error.conflict(
      "you've beaten this machine {max_defeats} ways, so try another",
      code: "enough",
    )
  }

  earned = points.for_defeat(earlier)
  state.defeats.insert(key, Private(attacker, Defeat { marbles: copy marbles, points: earned }))
  Score { outcome: :defeated, points: earned }
}

// Returns the week, or fails unless it's between the close of building and the judging.
fn open_for_attacks(state: State, number: Int, now: Moment) -> Week {
  week = error.found(state.weeks.get(number))
  if week.phase == :building {
    fail error.conflict("attacks begin when building closes", code: "still_building")
  }

  if week.phase == :judged or now >= week.schedule.judging_at {
    fail error.conflict("attacks have ended for this week", code: "attacks_ended")
  }

  week
}

data AttackResponse is Json { outcome: Outcome, points: Int, replay: Replay }

fn attack(
  caller: SignedIn<Text>,
  request: Request,
  number: Int,
  builder: Str,
  order: Order,
) -> Response {
  database.write(request, caller, (state, tx) => {
    access.check_is_child(tx)
    Week { job, .. } = open_for_attacks(state, number, tx.now)
    builder_id = accounts.id_of(tx.members, builder)
    access.check_is_rival(tx, builder_id)
    built = access.machine(state, access.viewer_for(caller), number, builder_id)
    order.check_suits(job)

    target = Target { number, builder: builder_id, job, gates: built.gates }

    // allow(slow-guard): it reads each gate once, and so does the attack
    scored = score(edit state, tx.user_id, target, order.marbles)
    replay = replays.replay_of(job, target.gates, order.marbles)
    http.json_of(200, AttackResponse { outcome: scored.outcome, points: scored.points, replay })
  })
}

// `attacker` is none for a child who has left the club.
data DefeatResponse { attacker: Text?, marbles: List<Int>, points: Int }
data DefeatsResponse { defeats: List<DefeatResponse>, next: Text? }
DefeatResponse is Json { writes_null = true }
DefeatsResponse is Json { writes_null = true }

// Lists the defeats of one machine that the caller may see.
fn list_defeats(
  caller: SignedIn<Text>,
  request: Request,
  number: Int,
  builder: Str,
  cursor: Cursor,
) -> DefeatsResponse {
  club = database.members()
  builder_id = accounts.id_of(club, builder)
  database.read(request, state => {
    (viewer, week) = (access.viewer_for(caller), error.found(state.weeks.get(number)))
    _ = access.machine(state, viewer, number, builder_id)
    rows = state.defeats.all().under((number, builder_id))
    page = rows.page(cursor.from, page_size, (_, stored) => {
      Defeat { marbles, points: earned } = try access.read_defeat(viewer, week, stored)
      DefeatResponse { attacker: club.get(stored.owner)?.name, marbles, points: earned }
    })

    DefeatsResponse { defeats: page.items, next: page.next }
  })
}

// What a member is shown of a machine's saved defeats: the route that lists them, and their summary
// in the list of machines.
import error
import json { Json }
import server/http { Request, SignedIn }
import server/members { Members }
import server/private_rows { Private }
import server/store
import server/verbs { Verbs }
import ./access { Viewer }
import ./accounts
import ./paging { Cursor, page_size }
import ./reading
import ./state { Defeat, DefeatKey, State, Week }

pub fn add_routes(edit router: http.Router<Text>) {
  router.read("GET /weeks/:number/machines/:builder/defeats", list_defeats)
}

// ## The list of defeats

// `attacker` is none for a child who has left the club.
data DefeatResponse { attacker: Text?, marbles: List<Int>, points: Int }
data DefeatsResponse { defeats: List<DefeatResponse>, next: Text? }
DefeatResponse is Json { writes_null = true }
DefeatsResponse is Json { writes_null = true }

fn list_defeats(
  caller: SignedIn<Text>,
  request: Request,
  number: Int,
  builder: Str,
  cursor: Cursor,
) -> DefeatsResponse {
  viewer = access.viewer_for(caller)
  reading.in_turn(request, (state, club) => {
    page_of_defeats(state, club, viewer, number, accounts.id_of(club, builder), cursor)
  })
}

// Lists the defeats of one machine that the viewer may see.
fn page_of_defeats(
  state: State,
  club: Members,
  viewer: Viewer,
  number: Int,
  builder_id: Str,
  cursor: Cursor,
) -> DefeatsResponse {
  // Until the judging, a child is shown only marbles that they sent.
  claim if succeeds and not viewer.is_leader and state.weeks.row(number)?.phase != :judged {
    every shown in result.defeats {
      any key: DefeatKey {
        state.defeats.row(key)?.read(private_rows.read_as(viewer.id))?.marbles == shown.marbles
      }
    }
  }

  week = error.found(state.weeks.get(number))
  _ = access.machine(state, viewer, number, builder_id)
  rows = visible_defeats(state, viewer, week, number, builder_id)
  page = rows.page(cursor.from, page_size, (_, stored) => stored)
  defeats = page.items.map(stored => {
    Defeat { marbles, points: earned } = read_walked(viewer, week, stored)
    DefeatResponse { attacker: club.get(stored.owner)?.name, marbles, points: earned }
  })

  DefeatsResponse { defeats, next: page.next }
}

// ## How a machine has fared, for building.stet's list of machines

pub data Tally { defeats: Int, points: Int }

// The viewer's own defeats of one machine, and what they earned.
pub fn own_tally(state: State, viewer: Viewer, week: Week, number: Int, builder: Str) -> Tally {
  claim result.defeats == state.defeats.count_under((number, builder, viewer.id))

  rows = state.defeats.all().under((number, builder, viewer.id)).values()
  Tally { defeats: rows.size, points: rows.sum(stored => read_walked(viewer, week, stored).points) }
}

// Of the defeats of one machine that the viewer may see, returns the one that's lightest on track
// 1, then on track 2, and so on.
pub fn example(state: State, viewer: Viewer, week: Week, number: Int, builder: Str) -> List<Int>? {
  // It was really sent against this machine in this week. Until the judging, a child sent it
  // themselves.
  claim if result is some(marbles) {
    any key: DefeatKey {
      is_shown(viewer, week, number, builder, key) and marbles_at(state, key) == marbles
    }
  }

  // There's one if the viewer may see any defeat, and none of those is lighter.
  claim every key: DefeatKey {
    if is_shown(viewer, week, number, builder, key) and marbles_at(state, key) is some(other) {
      result is some(marbles) and not other < marbles
    }
  }

  rows = visible_defeats(state, viewer, week, number, builder).values()
  rows.map(stored => read_walked(viewer, week, stored).marbles).min()
}

spec fn is_shown(viewer: Viewer, week: Week, number: Int, builder: Str, key: DefeatKey) -> Bool {
  key.0 == number
    and key.1 == builder
    and (key.2 == viewer.id or viewer.is_leader or week.phase == :judged)
}

spec fn marbles_at(state: State, key: DefeatKey) -> List<Int>? {
  stored = try state.defeats.row(key)
  stored.read(private_rows.read_as(stored.owner))?.marbles
}

// ## The rows that both of those read

fn visible_defeats(
  state: State,
  viewer: Viewer,
  week: Week,
  number: Int,
  builder: Str,
) -> store.Iter<DefeatKey, Private<Defeat>> {
  if viewer.sees_all_defeats(week) {
    state.defeats.all().under((number, builder))
  } else {
    state.defeats.all().under((number, builder, viewer.id))
  }
}

// The time that it took to skip hidden rows would tell how many there are, so no walk has any.
fn read_walked(viewer: Viewer, week: Week, stored: Private<Defeat>) -> Defeat {
  access.read_defeat(viewer, week, stored) else panic("the viewer may see each row that's walked")
}

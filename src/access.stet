// Who may see and do what. Handlers look inside private rows only through these functions.
import error
import server/http
import server/private_rows { Private }
import server/rules
import server/saved_state { Tx }
import ./state { Defeat, leader_role, Machine, State, Week }

// Who is asking.
pub check Viewer { pub readonly id: Text, pub readonly is_leader: Bool }

pub fn viewer_for(caller: http.SignedIn<Text>) -> Viewer {
  claim result.id == caller.id and result.is_leader == (caller.role >= leader_role)

  Viewer { id: caller.id, is_leader: caller.role >= leader_role }
}

// Who a child's write is made for. The library would keep its reply for a day under each new
// idempotency key, which would let one child fill the memory. Their writes are safe to repeat
// anyway.
pub fn player(caller: http.SignedIn<Text>) -> rules.Actor<Text> {
  rules.caller(caller).ignore_idempotency_key()
}

// Fails unless the change is made for a child. Leaders see the machines early, so they don't play.
pub fn check_is_child(tx: Tx) {
  if tx.role >= leader_role { fail error.forbidden("leaders don't play", code: "leader") }
}

pub fn check_is_rival(tx: Tx, builder: Str) {
  if builder == tx.user_id {
    fail error.forbidden("you can replay your own machine, but not attack it", code: "own_machine")
  }
}

pub fn Viewer.may_see_machine(self, state: State, number: Int, builder: Str) -> Bool {
  @is_leader or @id == builder or state.has_closed(number)
}

// Returns none if there's no such machine, or the viewer may not see it.
pub fn read_machine(state: State, viewer: Viewer, number: Int, builder: Str) -> Machine? {
  claim if result is not none and not viewer.is_leader and viewer.id != builder {
    state.weeks.row(number) is some(week) and week.phase != :building
  }

  if not viewer.may_see_machine(state, number, builder) { return none }
  stored = try state.machines.get((number, builder))
  stored.read(private_rows.read_as(builder))
}

// For the judging, which no viewer asks for. Returns none until building has closed.
pub fn read_revealed(state: State, number: Int, builder: Str) -> Machine? {
  claim if result is not none {
    state.weeks.row(number) is some(week) and week.phase != :building
  }

  if not state.has_closed(number) { return none }
  stored = try state.machines.get((number, builder))
  stored.read(private_rows.read_as(builder))
}

// The refusal for a hidden machine doesn't tell whether it has been built.
pub fn machine(state: State, viewer: Viewer, number: Int, builder: Str) -> Machine {
  if not viewer.may_see_machine(state, number, builder) {
    fail error.forbidden("other machines are hidden until building closes", code: "hidden")
  }

  error.found(read_machine(state, viewer, number, builder))
}

// Until the judging, an attack is shown only to its sender and to leaders. Anyone else could copy
// it for points, or pass it to a friend.
pub fn Viewer.sees_all_defeats(self, week: Week) -> Bool { @is_leader or week.phase == :judged }

// Returns none if the viewer may not see it.
pub fn read_defeat(viewer: Viewer, week: Week, stored: Private<Defeat>) -> Defeat? {
  claim (result is not none)
    == (stored.owner == viewer.id or viewer.is_leader or week.phase == :judged)

  owner = if viewer.sees_all_defeats(week) { stored.owner } else { viewer.id }
  stored.read(private_rows.read_as(owner))
}

// Logging in and out, and the routes by which a leader keeps the club's list of children. Nobody
// joins by themselves, since a child with two accounts could attack their own machine.
import error
import json { Json }
import server/account
import server/http { Anyone, Created, NoLimit, Reply, Request, Response, SignedIn, Staff }
import server/members { Members }
import server/verbs { Verbs }
import ./state { database, leader_role }

pub fn add_routes(edit router: http.Router<Text>) {
  router.write("POST /logout", log_out)
  router.read("GET /children", list)
  router.write("DELETE /children/:name", remove)

  // These hash a password, so they get a longer time limit.
  router.with(members.slow, group => {
    group.write("POST /login", log_in)
    group.write("POST /children", enroll)
    group.write("PUT /children/:name/password", reset_password)
    group.write("PUT /my-password", change_own_password)
  })
}

// server/members limits the guesses itself.
fn log_in(_: Anyone<NoLimit>, request: Request) -> Response {
  members.log_in_by_name(request, database)
}

fn log_out(caller: SignedIn<Text>, request: Request) -> Response {
  members.log_out(request, caller, database)
}

data PasswordChange is Json { old_password: account.Password, password: account.Password }

// This ends all of the leader's sessions, and replies as a login does, with a new token.
fn change_own_password(leader: Staff<Text>, request: Request, change: PasswordChange) -> Response {
  caller = http.caller_of_staff(leader)
  members.new_password(
    request,
    caller,
    change.old_password,
    change.password,
    database,
    (_, member) => { member.to_response() },
  )
}

// Fails with 404 if nobody has that name. `by_name` would miss a name with an @ in it, in case a
// stranger had signed up with that address, but here a leader gives out every name.
pub fn id_of(club: Members, name: Str) -> Text { error.found(club.any_by_name(name)).id }

pub fn children(club: Members) -> List<members.Member> {
  club.list().items.filter(member => member.role < leader_role)
}

data ChildrenResponse is Json { children: List<Text> }

fn list(_: Staff<Text>) -> ChildrenResponse {
  ChildrenResponse { children: children(database.members()).map(child => child.name) }
}

data NewChild is Json { name: Text, password: Text }
data ChildResponse is Json { name: Text }

fn enroll(leader: Staff<Text>, request: Request, new: NewChild) -> Response {
  password = members.hash_password(new.password, database)
  database.write(request, leader, (_, tx) => {
    child = members.add_account(edit tx, new.name, password, database)
    Created(ChildResponse { name: child.name }).respond()
  })
}

data NewPassword is Json { password: Text }

// This also logs the child out everywhere.
fn reset_password(leader: Staff<Text>, request: Request, name: Str, new: NewPassword) -> Response {
  password = members.hash_password(new.password, database)
  database.write(request, leader, (_, tx) => {
    id = id_of(tx.members, name)
    members.set_password(edit tx, id, password, members.as_staff(leader), database)
    http.empty(204)
  })
}

fn remove(leader: Staff<Text>, request: Request, name: Str) -> Response {
  database.write(request, leader, (state, tx) => {
    id = id_of(tx.members, name)
    members.remove_account(edit tx, id, members.as_staff(leader), database)
    state.remove_member(tx, id)
    http.empty(204)
  })
}

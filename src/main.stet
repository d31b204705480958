// Marble Sorter Showdown: a coding club's ladder of compare-and-swap machines.
//
// What must never happen, and what stops it (`State.rules` is in rules.stet):
// - A machine that can be defeated is called sound, or one fails with no order to show it. The
//   claims in judge.stet and ranking.stet, then `State.rules` for what's saved, and the claims in
//   results.stet for what's shown.
// - A replay loses or duplicates a marble. The claims in machine.stet and replays.stet.
// - An attack scores twice, or without being a real defeat. A defeat's key is its shape
//   (shape.stet), and `State.rules` lets that row be saved once.
// - A child sees another's machine early. The claims in access.stet, and those below.
// - A child learns another's marbles early. The same, and the claims in defeats.stet and
//   attack_secrecy.stet. Any module can read the shape in a defeat's key, so main.tests also
//   compares every route in two worlds.
// - The list of machines disagrees with a machine's defeats, or shows an example that isn't one.
//   Both read the same saved rows, which `State.rules` keeps real. The claims in defeats.stet, and
//   scenes/defeats.tests compares the two lists.
// - A machine changes after building closes, or a result changes at all. `State.rules`.
// - Building or attacks reopen, as when the judging is moved. `State.rules`.
// - A week moves on before its deadline, or anything earns the wrong points. `State.rules`.
// - A sound machine ranks behind a worse one. `State.rules`, and the claims in ranking.stet and on
//   `machine.depth`.
// - One child fills the store. The limits on gates and defeats, and `access.player`.
// - A request removes a leader, or changes another's password. Routes have only `members.as_staff`,
//   which the library refuses for a peer, and the claims on `add_routes` keep them to it.
// - A week is in two terms. The unique index of `State.terms`, and a proof in `State.rules`.
// - A term gives a child less than their best weeks would. The claims in standing.stet.
// - A child's weekly ladders don't add up to their all-time points. Both are totals of the same
//   saved rows, which the store's indexes keep, and scenes/results.tests compares them.
// - A term's weeks or ladder change after it has ended. Its ladder is saved with ids and no names,
//   and `State.rules` keeps that row and the term as they are.
// - /healthz hides failing saves, or fails for a member's refused request. Only a trial save in
//   health.stet sets its answer, and scenes/health.tests tries each kind of save with each fault.
// - Some of a full club that looks at once get nothing, or another's reply. Long reads take turns
//   in reading.stet, by the claim below, and share nothing. test/support/attacks.stet compares
//   them.

import cores
import error
import logging
import semaphore
import settings
import system
import server/auth
import server/config
import server/http
import server/members
import server/private_rows
import server/rules
import server/saved_state
import ./access
import ./accounts
import ./attacks
import ./building
import ./clockwork
import ./defeats
import ./health
import ./ladder
import ./reading
import ./replays
import ./results
import ./state { database, leader_role }
import ./terms
import ./weeks

// Only these can look inside a private row, and each in access.stet has a claim about who may.
claim never uses private_rows.read_as except [
  access.read_defeat,
  access.read_machine,
  access.read_revealed,
  state.State.rules,
]

// This needs no Reader, so it's kept to the indexes that add up each child's points.
claim never uses private_rows.Private.read_for_index except [state.DefeatIndexes.add_keys]

// A long read that didn't wait its turn could be refused when the whole club looks at once.
claim never uses saved_state.Database.read except [reading.in_turn]

// The whole club is judged in one change, and fits on one ladder.
const max_members = 500

fn add_routes(edit router: http.Router<Text>) {
  // The first would let a request remove any leader or set their password, and the other two would
  // let a leader remove themselves.
  claim never uses members.allowed_by_app
  claim never uses members.as_self
  claim never uses members.delete_account

  accounts.add_routes(edit router)
  weeks.add_routes(edit router)
  building.add_routes(edit router)
  replays.add_routes(edit router)
  attacks.add_routes(edit router)
  defeats.add_routes(edit router)
  results.add_routes(edit router)
  terms.add_routes(edit router)
  ladder.add_routes(edit router)
  health.add_routes(edit router)
  clockwork.add_jobs(edit router)
}

fn sign_in(request: http.SignInRequest) -> auth.SignIn<Text> {
  members.identify_caller(request, database.members())
}

fn refuse(request: http.Request, failure: error.Error) -> http.Response {
  health.note_failure(request, failure)
  http.coded_errors(request, failure)
}

// Logs one line, so that a slip in the name can't pass for a removal. No row of the State is a
// leader's.
fn remove_leader(name: Str) {
  leader = database.members().any_by_name(name)
    else return logging.warn("REMOVE_LEADER={name} is nobody's name, so nobody was removed")

  if leader.role < leader_role {
    return logging.warn("REMOVE_LEADER={name} is a child's name, so nobody was removed")
  }

  database.change(rules.no_caller(), (_, tx) => {
    tx.allow_when_full()
    members.remove_account(edit tx, leader.id, members.allowed_by_app(), database)
  })

  logging.info("REMOVE_LEADER={name} named a leader, who was removed")
}

// HOSTS lists the names that the server answers to, and DATA is the folder for its data.
// LEADER_NAME and LEADER_PASSWORD add a leader, the first time that each name is given, and
// REMOVE_LEADER removes one.
fn main() {
  system.private_file_modes()  // so that this machine's other users can't read what it saves
  host = settings.host("HOST") else "127.0.0.1"
  port = settings.port("PORT") else 8080
  former_leader = settings.text("REMOVE_LEADER")

  http_config = http.Config { max_body: 65_536, staff_role: leader_role }

  // Check the settings first, since opening the data may upgrade it, and that can't be undone.
  http_config.validate(host)
  options = saved_state.Options { members: members.Options { max_members } }
  with health.Health = health.LastTrial {},
      Log = health.LogWatcher {},
      saved_state.Store = database.open(options) {
    members.add_admin_from_env("LEADER_NAME", "LEADER_PASSWORD", database, leader_role)

    // This comes second, so that a name that's in both settings is never left a leader.
    if former_leader is some(name) { remove_leader(name) }

    // Up to four cores serve requests. They share what's provided above, and each has its own
    // copy of anything that's created inside this call.
    cores.each(config.core_count(port), _ => {
      // allow(per-core-state): each core's reads take turns among themselves
      with reading.Turns = semaphore.Semaphore(reading.turns_per_core) {
        http.serve(host, port, http_config, sign_in, refuse, add_routes, store: database.upkeep())
      }
    })
  }
}

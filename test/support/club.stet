// What the scripts share: running the built server, and acting as its club's members.
//
// The program's path is in PROGRAM, a free port in PORT, and its address in URL.
import exec
import json { Json }
import settings
import tasks
import web

pub const max_children = 499
pub const max_gates = 200

// ## The server

// Starts the server with Lee as its leader, and waits until it says that it's ready.
pub fn start() -> exec.Child {
  program = settings.program("PROGRAM") else panic("PROGRAM isn't set")
  options = exec.Start {
    output: :pipe,
    error: :inherit,
    overrides: exec.any_environment(),
    env: [
      exec.Variable { name: "LEADER_NAME", value: "lee" },
      exec.Variable { name: "LEADER_PASSWORD", value: "lee password" },
    ],
  }

  :started(server) = exec.start(program, options) else panic("the server didn't start")
  if Exec.stream(server, :output)?.next() is none { panic("the server didn't start") }
  server
}

pub fn stop(server: exec.Child) {
  if exec.stop(server, :term, 10s) is not :exited(0) { panic("the server didn't stop cleanly") }
}

// Whatever the server shows after this was really on the disk.
pub fn kill_and_restart(edit server: exec.Child) {
  _ = exec.stop(server, :kill, 0s)
  server = start()
}

// ## Members

pub fn credentials(name: Str) -> Text {
  json.object().put("name", name).put("password", "{name} password").finish()
}

data Session is Json { token: Text }

pub fn log_in(name: Str) -> web.Client {
  url = settings.url("URL") else panic("URL isn't set")
  var client = web.Client { site: web.site(url) }
  token = client.post_json<Session>("/login", credentials(name)).token
  client.auth = web.bearer_from_secret(token, url)
  client
}

// Enrolls a child, and logs them in.
pub fn enroll(leader: web.Client, name: Str) -> web.Client {
  _ = leader.post("/children", :json(credentials(name)))
  log_in(name)
}

pub fn remove(leader: web.Client, name: Str) {
  _ = leader.request("/children/{name}", web.Request { method: "DELETE" })
}

pub fn put(client: web.Client, path: Url, body: Str) {
  _ = client.request(path, web.Request { method: "PUT", body: :json(body) })
}

// ## Weeks

// A plan to sort marbles, in a week whose phases last this long from now.
pub fn plan(building: Duration, attacking: Duration, tracks: Int = 10) -> Text {
  json
    .object()
    .object("job", json.object().put("tracks", tracks).put("goal", "sort"))
    .put("closes_at", Clock.now() + building)
    .put("judging_at", Clock.now() + building + attacking)
    .finish()
}

pub fn judge_soon(leader: web.Client, week: Int = 1) {
  put(leader, "/weeks/{week}/judging", json.object().put("judging_at", Clock.now() + 3s).finish())
}

data Week is Json { phase: Text }

pub fn wait_for(client: web.Client, phase: Str, week: Int = 1) {
  for _ in 0..600 {
    if client.get_json<Week>("/weeks/{week}").phase == phase { return }
    _ = tasks.sleep(100ms)
  }

  panic("the week didn't move on")
}

// ## Machines, attacks and ladders

// A bubble sort of ten tracks that goes on long after it's done. The broken one never touches the
// last track.
pub fn largest_design(is_broken: Bool) -> Text {
  gates = List.filled_by(max_gates, i => {
    left = 1 + i % if is_broken { 8 } else { 9 }
    (left, left + 1)
  })

  json.object().put("gates", gates).finish()
}

// This doesn't parse the reply, which would slow down a script that sends many.
pub fn attack(child: web.Client, builder: Str, marbles: [Int], week: Int = 1) -> List<u8> {
  order = json.object().put("marbles", marbles).finish()
  child.post("/weeks/{week}/machines/{builder}/attacks", :json(order)).body
}

data Attack is Json { outcome: Text, points: Int }

// Sends an attack in week 1, which has to earn just these points.
pub fn defeat(child: web.Client, builder: Str, marbles: [Int], points: Int) {
  reply = json.decode<Attack>(attack(child, builder, marbles))
  if reply != (Attack { outcome: "defeated", points }) { panic("the attack didn't score") }
}

// `name` is none for a child who left after the term ended.
pub data Rung { name: Text?, points: Int, from_attacks: Int }
data Ladder is Json { ladder: List<Rung> }

pub fn ladder_of(client: web.Client, path: Url = "/ladder") -> List<Rung> {
  client.get_json<Ladder>(path).ladder
}

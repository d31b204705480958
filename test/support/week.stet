// Plays one week on the built server with the largest machines: ten tracks, and as many gates as
// are allowed. All but one are sound, which makes the judging as long as it can be.
//
// The program's path is in PROGRAM, a free port in PORT, and its address in URL.
import exec
import json { Json }
import settings
import tasks
import web

pub const max_children = 499
const max_gates = 200

data Session is Json { token: Text }
data Week is Json { phase: Text }
data Listing { size: Int }
data Machines is Json { machines: List<Listing> }
data Attack is Json { points: Int }
data Entry { rank: Int? }
data Results is Json { sound: List<Entry>, unsound: List<Entry> }
data Rung { name: Text, points: Int }
data Ladder is Json { ladder: List<Rung> }

// Starts the server, and waits until it says that it's ready.
pub fn start() -> exec.Child {
  program = settings.program("PROGRAM") else panic("PROGRAM isn't set")
  options = exec.Start {
    output: :pipe,
    error: :inherit,
    overrides: exec.any_environment(),
    env: [
      exec.Variable { name: "LEADER_NAME", value: "lee" },
      exec.Variable { name: "LEADER_PASSWORD", value: "lee password" },
    ],
  }

  :started(server) = exec.start(program, options) else panic("the server didn't start")
  if Exec.stream(server, :output)?.next() is none { panic("the server didn't start") }
  server
}

pub fn credentials(name: Str) -> Text {
  json.object().put("name", name).put("password", "{name} password").finish()
}

pub fn log_in(name: Str) -> web.Client {
  url = settings.url("URL") else panic("URL isn't set")
  var client = web.Client { site: web.site(url) }
  token = client.post_json<Session>("/login", credentials(name)).token
  client.auth = web.bearer_from_secret(token, url)
  client
}

pub fn put(client: web.Client, path: Url, body: Str) {
  _ = client.request(path, web.Request { method: "PUT", body: :json(body) })
}

pub fn plan(building: Duration, attacking: Duration) -> Text {
  json
    .object()
    .object("job", json.object().put("tracks", 10).put("goal", "sort"))
    .put("closes_at", Clock.now() + building)
    .put("judging_at", Clock.now() + building + attacking)
    .finish()
}

// A bubble sort that goes on long after it's done. The broken one never touches the last track.
pub fn design(is_broken: Bool) -> Text {
  gates = List.filled_by(max_gates, i => {
    left = 1 + i % if is_broken { 8 } else { 9 }
    (left, left + 1)
  })

  json.object().put("gates", gates).finish()
}

pub fn wait_for(client: web.Client, phase: Str, number: Int = 1) {
  for _ in 0..600 {
    if client.get_json<Week>("/weeks/{number}").phase == phase { return }
    _ = tasks.sleep(100ms)
  }

  panic("the week didn't move on")
}

pub fn play(children: Int) {
  var server = start()
  lee = log_in("lee")
  _ = lee.post("/weeks", :json(plan(1h, 1h)))
  for i in 0..children {
    _ = lee.post("/children", :json(credentials("child{i}")))
    put(log_in("child{i}"), "/weeks/1/my-machine", design(is_broken: i == 0))
  }

  if children == max_children {
    extra = lee.send("/children", web.Request { method: "POST", body: :json(credentials("extra")) })
    if extra.status() != 507 { panic("a full club didn't refuse another child") }
  }

  attacker = log_in("child1")
  put(lee, "/weeks/1", plan(2s, 8s))
  wait_for(lee, "attacking")
  reversed = `{"marbles":[10,9,8,7,6,5,4,3,2,1]}`
  if attacker.post_json<Attack>("/weeks/1/machines/child0/attacks", reversed).points != 10 {
    panic("the attack didn't score")
  }

  if attacker.get_json<Machines>("/weeks/1/machines").machines.count(it => it.size == max_gates)
      != children {
    panic("a machine is missing")
  }

  // Everything is really on the disk.
  _ = exec.stop(server, :kill, 0s)
  server = start()
  wait_for(lee, "judged")
  results = lee.get_json<Results>("/weeks/1/results")
  if results.sound.count(entry => entry.rank == 1) != children - 1 or results.unsound.size != 1 {
    panic("the results are wrong")
  }

  if lee.get_json<Ladder>("/ladder").ladder[0] != (Rung { name: "child1", points: 90 }) {
    panic("the ladder is wrong")
  }

  if exec.stop(server, :term, 10s) is not :exited(0) { panic("the server didn't stop cleanly") }
}

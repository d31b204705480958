// Makes and restores a backup of the built server by README.md's own commands. Its settings are
// those of support/week.stet.
import exec
import json { Json }
import tasks
import web
import ./support/week { credentials, log_in, put, start, wait_for }

const readme: Str = embed "../README.md"

data Attack is Json { outcome: Text, points: Int }
data Rung { name: Text, points: Int }
data Ladder is Json { ladder: List<Rung> }

// Stops the server, runs the commands under this heading, and starts it again.
fn follow_steps(edit server: exec.Child, heading: Str) {
  rest = readme.cut_text("### {heading}\n").1 else panic("README.md has no such heading")
  commands = rest.cut_text("\n#").0.lines().filter(line => line.starts_with("       ")).join("\n")

  if exec.stop(server, :term, 10s) is not :exited(0) { panic("the server didn't stop cleanly") }
  run = exec.run(exec.any_shell("sh", commands), exec.Start { error: :inherit })
  if run.status is not :exited(0) { panic("README.md's commands failed") }
  server = start()
}

fn sort_three(building: Duration) -> Text {
  week.plan(building, 1h).replace(`"tracks":10`, `"tracks":3`)
}

fn defeat_ann(child: web.Client, marbles: [Int], points: Int) {
  order = json.object().put("marbles", marbles).finish()
  reply = child.post_json<Attack>("/weeks/1/machines/ann/attacks", order)
  if reply != (Attack { outcome: "defeated", points }) { panic("the attack didn't score") }
}

fn ladder_of(client: web.Client) -> List<Text> {
  client.get_json<Ladder>("/ladder").ladder.map(rung => "{rung.name} {rung.points}")
}

fn main() {
  var server = start()
  lee = log_in("lee")
  for name in ["ann", "bo"] { _ = lee.post("/children", :json(credentials(name))) }
  (ann, bo) = (log_in("ann"), log_in("bo"))
  _ = lee.post("/weeks", :json(sort_three(1h)))
  put(ann, "/weeks/1/my-machine", `{"gates":[]}`)
  put(lee, "/weeks/1", sort_three(2s))
  wait_for(lee, "attacking")
  defeat_ann(bo, [3, 2, 1], points: 10)
  _ = lee.post("/weeks", :json(sort_three(15s)))
  follow_steps(edit server, "Making a backup")

  put(lee, "/weeks/2", sort_three(1h))
  defeat_ann(bo, [2, 1, 3], points: 1)
  _ = lee.request("/children/ann", web.Request { method: "DELETE" })
  put(lee, "/children/bo/password", `{"password":"a new password"}`)
  if ladder_of(lee) != ["bo 11"] { panic("the ladder is wrong before the restore") }
  _ = tasks.sleep(15s)
  follow_steps(edit server, "Restoring a backup")

  // Ann is back with her session, Bo has his old password, and week 2's old deadline has passed.
  if ladder_of(ann) != ["bo 10", "ann 0"] { panic("the ladder is wrong after the restore") }
  defeat_ann(log_in("bo"), [2, 1, 3], points: 1)
  wait_for(lee, "attacking", 2)
  if exec.stop(server, :term, 10s) is not :exited(0) { panic("the server didn't stop cleanly") }
}

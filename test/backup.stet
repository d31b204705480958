// Makes and restores a backup of the built server by README.md's own commands.
import exec
import tasks
import web
import ./support/club {
  defeat, enroll, ladder_of, log_in, plan, put, remove, start, stop, wait_for,
}

const readme: Str = embed "../README.md"

// Stops the server, runs the commands under this heading, and starts it again.
fn follow_steps(edit server: exec.Child, heading: Str) {
  rest = readme.cut_text("### {heading}\n").1 else panic("README.md has no such heading")
  commands = rest.cut_text("\n#").0.lines().filter(line => line.starts_with("       ")).join("\n")

  stop(server)
  run = exec.run(exec.any_shell("sh", commands), exec.Start { error: :inherit })
  if run.status is not :exited(0) { panic("README.md's commands failed") }
  server = start()
}

fn sort_three(building: Duration) -> Text { plan(building, 1h, tracks: 3) }

fn standings(client: web.Client) -> List<Text> {
  ladder_of(client).map(rung => "{rung.name else panic("a child has no name")} {rung.points}")
}

fn main() {
  var server = start()
  lee = log_in("lee")
  (ann, bo) = (enroll(lee, "ann"), enroll(lee, "bo"))
  _ = lee.post("/weeks", :json(sort_three(1h)))
  put(ann, "/weeks/1/my-machine", `{"gates":[]}`)
  put(lee, "/weeks/1", sort_three(2s))
  wait_for(lee, "attacking")
  defeat(bo, "ann", [3, 2, 1], points: 10)
  _ = lee.post("/weeks", :json(sort_three(15s)))
  follow_steps(edit server, "Making a backup")

  put(lee, "/weeks/2", sort_three(1h))
  defeat(bo, "ann", [2, 1, 3], points: 1)
  remove(lee, "ann")
  put(lee, "/children/bo/password", `{"password":"a new password"}`)
  if standings(lee) != ["bo 11"] { panic("the ladder is wrong before the restore") }
  _ = tasks.sleep(15s)
  follow_steps(edit server, "Restoring a backup")

  // Ann is back with her session, Bo has his old password, and week 2's old deadline has passed.
  if standings(ann) != ["bo 10", "ann 0"] { panic("the ladder is wrong after the restore") }
  defeat(log_in("bo"), "ann", [2, 1, 3], points: 1)
  wait_for(lee, "attacking", 2)
  stop(server)
}

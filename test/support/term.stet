// Plays the longest term on the built server. Every child builds a machine each week, and defeats
// another four times, so 499 children make 103,792 defeats.
import json { Json }
import tasks
import web
import ./club {
  attack, enroll, judge_soon, kill_and_restart, ladder_of, log_in, plan, put, remove, start, stop,
  wait_for,
}

const weeks = 52
const defeats_per_week = 4

data Term is Json { winners: List<Text> }

// The first two children's machines have no gates, and the others' are the same bubble sort.
fn design(child: Int) -> Text {
  gates = List.filled_by(if child < 2 { 0 } else { 81 }, i => (1 + i % 9, 2 + i % 9))
  json.object().put("gates", gates).finish()
}

fn play_weeks(lee: web.Client, children: [web.Client]) {
  for number in 1..=weeks {
    _ = lee.post("/weeks", :json(plan(1h, 1h)))
    _ = tasks.map_index(children.size, max_tasks: 32, i => {
      put(children[i], "/weeks/{number}/my-machine", design(i))
    })
  }

  for number in 1..=weeks { put(lee, "/weeks/{number}", plan(3s, 1h)) }
  for number in 1..=weeks {
    wait_for(lee, "attacking", number)
    _ = tasks.map_index(children.size, max_tasks: 32, i => {
      builder = if i == 0 { "child1" } else { "child0" }
      for heavy in 0..defeats_per_week {
        marbles = List.filled_by(10, track => if track == heavy { 9 } else { 1 })
        _ = attack(children[i], builder, marbles, week: number)
      }
    })

    judge_soon(lee, number)
  }

  for number in 1..=weeks { wait_for(lee, "judged", number) }
}

// Each week is worth 13 from attacks, and 80 more for a sound machine.
fn check_ladder(client: web.Client, path: Url, children: Int, counted: Int) {
  began = Clock.monotonic()
  ladder = ladder_of(client, path)
  took = Clock.monotonic() - began
  Console.print("{Str(path)}: {took}")
  if took >= 1s { panic("a ladder took over a second") }

  expected = List.filled_by(children, i => counted * if i < children - 2 { 93 } else { 13 })
  if ladder.map(rung => rung.points) != expected { panic("a ladder is wrong") }
}

pub fn play(children: Int) {
  var server = start()
  lee = log_in("lee")
  clients = List.filled_by(children, i => enroll(lee, "child{i}"))
  play_weeks(lee, clients)
  _ = lee.post("/terms", :json(`{"name":"The year","first_week":1,"last_week":52,"best":51}`))
  check_ladder(clients[0], "/ladder", children, counted: weeks)
  check_ladder(clients[0], "/weeks/52/ladder", children, counted: 1)
  check_ladder(clients[0], "/terms/1/ladder", children, counted: 51)

  began = Clock.monotonic()
  winners = lee.post_json<Term>("/terms/1/end", "\{\}").winners
  Console.print("the ending: {Clock.monotonic() - began}")
  if winners.size != children - 2 { panic("the winners are wrong") }

  // The fixed ladder is really on the disk, with the row of the child who has left.
  remove(lee, "child0")
  kill_and_restart(edit server)
  check_ladder(lee, "/terms/1/ladder", children, counted: 51)
  stop(server)
}

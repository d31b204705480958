// Plays a week of heavy attacks on the built server, and times its lists, alone and with the whole
// club looking at once. Every machine is as large as is allowed, and each child defeats the next
// `rivals` of them ten ways.
import json { Json }
import tasks
import web
import ./club {
  attack, enroll, judge_soon, kill_and_restart, ladder_of, largest_design, log_in, max_children,
  plan, put, start, stop, wait_for,
}

data Listing { my_defeats: Int, my_points: Int, example: List<Int>? }
data Machines is Json { machines: List<Listing> }

// The machines never touch the last track, so each of these defeats them. The ways from 0 to 9
// are different attacks, and each is lighter than the one before.
fn marbles_for(child: Int, way: Int) -> List<Int> {
  List.filled_by(10, track => {
    if track == 0 { return 1000 - child }
    if way == 9 and track == 1 { return 0 }
    if track == 9 or track <= way { 1 } else { 2 }
  })
}

fn timed_list(client: web.Client, label: Str) -> List<Listing> {
  began = Clock.monotonic()
  machines = client.get_json<Machines>("/weeks/1/machines").machines
  took = Clock.monotonic() - began
  Console.print("{label}: {took}")
  if took >= 1s { panic("the list took over a second") }
  machines
}

// A full club's worth of requests is sent at one instant, so in a smaller club each member sends
// several. Each has to get in time just what that member gets alone.
fn look_at_once(members: [web.Client], path: Url) {
  began = Clock.monotonic()
  replies = tasks.map_index(max_children + 1, max_tasks: tasks.unlimited, i => {
    members[i % members.size].get(path).body
  })

  took = Clock.monotonic() - began
  Console.print("{Str(path)}, for everyone at once: {took}")
  if took >= 10s { panic("the club waited over 10 seconds") }

  alone = members.map(member => member.get(path).body)
  for i, reply in replies {
    if reply != alone[i % members.size] { panic("a member didn't get their usual reply") }
  }
}

fn look_at_every_list(members: [web.Client]) {
  look_at_once(members, "/weeks")
  look_at_once(members, "/terms")
  look_at_once(members, "/weeks/1/machines")
  look_at_once(members, "/weeks/1/machines/child0/defeats")
  for path in ladders { look_at_once(members, path) }
}

const ladders: List<Url> = ["/ladder", "/weeks/1/ladder", "/terms/1/ladder"]

// A child's list until the judging, which shows only their own defeats.
fn own_list(child: Int, children: Int, rivals: Int) -> List<Listing> {
  List.filled_by(children, builder => {
    if 1 <= (builder - child).floor_mod(children) <= rivals {
      Listing { my_defeats: 10, my_points: 19, example: marbles_for(child, way: 9) }
    } else {
      Listing { my_defeats: 0, my_points: 0, example: none }
    }
  })
}

pub fn play(children: Int, rivals: Int) {
  var server = start()
  lee = log_in("lee")
  _ = lee.post("/weeks", :json(plan(1h, 1h)))
  _ = lee.post("/terms", :json(`{"name":"Autumn","first_week":1,"last_week":1}`))
  var clients = List.filled_by(children, i => {
    client = enroll(lee, "child{i}")
    put(client, "/weeks/1/my-machine", largest_design(is_broken: true))
    client
  })

  clients.push(log_in("lee"))
  put(lee, "/weeks/1", plan(2s, 1h))
  wait_for(lee, "attacking")
  _ = tasks.map_index(children, max_tasks: 32, i => {
    for rival in i + 1..=i + rivals {
      for way in 0..10 {
        _ = attack(clients[i], "child{rival % children}", marbles_for(i, way))
      }
    }
  })

  // The last of a machine's attackers to have joined sent the lightest order.
  everyones = List.filled_by(children, i => {
    some(marbles_for(if i < rivals { children - 1 } else { i - 1 }, way: 9))
  })

  own = own_list(0, children, rivals)
  if timed_list(clients[0], "a child's list") != own { panic("a child's list is wrong") }
  if timed_list(lee, "a leader's list").map(it => it.example) != everyones {
    panic("a leader's list is wrong")
  }

  look_at_every_list(clients)
  for i in 0..children {
    if clients[i].get_json<Machines>("/weeks/1/machines").machines
        != own_list(i, children, rivals) {
      panic("a child's list is wrong")
    }
  }

  judge_soon(lee)
  wait_for(lee, "judged")
  kill_and_restart(edit server)
  judged = List.filled_by(children, i => Listing { ..own[i], example: everyones[i] })
  if timed_list(clients[0], "a child's list, once judged") != judged {
    panic("a judged list is wrong")
  }

  look_at_every_list(clients)
  look_at_once(clients, "/weeks/1/results")
  for path in ladders {
    if ladder_of(lee, path).map(rung => rung.from_attacks) != List.filled(children, rivals * 19) {
      panic("a ladder is wrong")
    }
  }

  stop(server)
}

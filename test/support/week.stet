// Plays one week on the built server with the largest machines: ten tracks, and as many gates as
// are allowed. All but one are sound, which makes the judging as long as it can be.
import json { Json }
import web
import ./club {
  Rung, credentials, defeat, enroll, kill_and_restart, ladder_of, largest_design, log_in,
  max_children, max_gates, plan, put, start, stop, wait_for,
}

data Listing { size: Int }
data Machines is Json { machines: List<Listing> }
data Entry { rank: Int? }
data Results is Json { sound: List<Entry>, unsound: List<Entry> }

pub fn play(children: Int) {
  var server = start()
  lee = log_in("lee")
  _ = lee.post("/weeks", :json(plan(1h, 1h)))
  for i in 0..children {
    put(enroll(lee, "child{i}"), "/weeks/1/my-machine", largest_design(is_broken: i == 0))
  }

  if children == max_children {
    extra = lee.send("/children", web.Request { method: "POST", body: :json(credentials("extra")) })
    if extra.status() != 507 { panic("a full club didn't refuse another child") }
  }

  attacker = log_in("child1")
  put(lee, "/weeks/1", plan(2s, 8s))
  wait_for(lee, "attacking")
  defeat(attacker, "child0", [10, 9, 8, 7, 6, 5, 4, 3, 2, 1], points: 10)
  if attacker.get_json<Machines>("/weeks/1/machines").machines.count(it => it.size == max_gates)
      != children {
    panic("a machine is missing")
  }

  kill_and_restart(edit server)
  wait_for(lee, "judged")
  results = lee.get_json<Results>("/weeks/1/results")
  if results.sound.count(entry => entry.rank == 1) != children - 1 or results.unsound.size != 1 {
    panic("the results are wrong")
  }

  if ladder_of(lee)[0] != (Rung { name: "child1", points: 90, from_attacks: 10 }) {
    panic("the ladder is wrong")
  }

  stop(server)
}

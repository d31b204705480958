// Scenes about /healthz, with each kind of save and each fault.
import io
import json
import tasks
import server/scenarios {
  TestClient, anonymous, becomes_true, checkpoint, consistently, day, kill, set_disk_fault, start,
  stored_rows, wait,
}
import ./helpers {
  attack, close_building, credentials, hand_in, is_logged_in, ladder_of, move_judging, no_gates,
  scored, sort_three, sound, start_week, term_body, try_log_in, with_server,
}

with scenarios

fn health_status() -> Int { anonymous().get("/healthz").status() }

// Returns Lee, Ann and Bo. Week 1's attacks are open, and Ann's machine has no gates.
fn start_attacks() -> (TestClient, TestClient, TestClient) {
  (lee, ann, bo) = start_week()
  hand_in(ann, 1, no_gates)
  close_building(lee)
  (lee, ann, bo)
}

fn move_folder(from: Path, to: Path) {
  scenarios.main_host().run_function(() => { expect io.rename(from, to) succeeds })
}

test "/healthz gets 503 while the data folder is away, and 200 once it's back" {
  with_server(() => {
    (_, _, bo) = start_attacks()
    expect health_status() == 200
    move_folder("data", "away")
    wait(1s)
    expect attack(bo, "ann", [3, 2, 1]).status() == 503
    for pause in [5s, 20s] {
      wait(pause)
      expect health_status() == 503
    }

    expect ladder_of(bo) == ["1 ann 0 0 0", "1 bo 0 0 0"]
    move_folder("away", "data")
    wait(15s)
    expect health_status() == 200
    expect scored(attack(bo, "ann", [3, 2, 1])) == "defeated 10"

    kill()
    start([])
    expect ladder_of(bo) == ["1 bo 10 10 0", "2 ann 0 0 0"]
  })
}

type Fault = folder_moved | disk_full | syncs_fail

fn set_fault(fault: Fault, is_on: Bool) {
  match fault {
    :folder_moved => if is_on { move_folder("data", "away") } else { move_folder("away", "data") }
    :disk_full => set_disk_fault(if is_on { :full } else { :ok })
    :syncs_fail => set_disk_fault(if is_on { :error } else { :ok })
  }
}

// Who has something to save. The account library saves a login, and every minute which sessions
// it has seen. Clockwork saves at a deadline.
type Saver = child | leader | login | sessions | deadline

test "whichever save fails for whichever fault, /healthz gets 503 until it's mended" {
  set_time_limit(120s)
  (fault, saver) = (each(Fault.all), each(Saver.all))
  with_server(() => {
    (lee, _, bo) = start_attacks()
    if saver == :deadline { expect move_judging(lee, 2s).status() == 200 }
    set_fault(fault, is_on: true)
    wait(2s)
    match saver {
      :child => expect attack(bo, "ann", [3, 2, 1]).status() >= 500
      :leader => expect lee.post("/terms", term_body(1, 1)).status() >= 500
      :login => expect try_log_in("bo", "bo password").status() >= 500
      :sessions => {
        since = checkpoint()
        expect is_logged_in(bo) and becomes_true(2m, () => since.was_logged("session: saving"))
      }
      :deadline => expect lee.get("/weeks/1").text_at("phase") == "attacking"
    }

    wait(5s)
    expect consistently(40s, () => health_status() == 503)

    // Neither of these has anything to save, so they don't show that the fault is over.
    _ = attack(bo, "ann", [1, 2, 3])
    expect bo.get("/ladder").status() == 200
    expect consistently(5s, () => health_status() == 503)

    set_fault(fault, is_on: false)
    wait(15s)
    expect health_status() == 200
    expect try_log_in("ann", "ann password").status() == 200
  })
}

test "/healthz gets 503 while there's room for small saves, but not for the one that failed" {
  with_server(() => {
    (lee, ann, _) = start_week()
    largest = json.object().put("gates", List.filled(200, (1, 2))).finish()
    scenarios.main_host().edit_disk(disk => { disk.free_bytes = 300 })
    expect ann.put("/weeks/1/my-machine", largest).status() == 507
    wait(4s)
    expect move_judging(lee, day * 9).status() == 200
    wait(1s)
    expect consistently(20s, () => health_status() == 503)
  })
}

test "/healthz gets 503 if a server that started on a full disk can't save" {
  with_server(() => {
    (_, _, bo) = start_attacks()
    kill()
    set_disk_fault(:full)
    start([])
    expect attack(bo, "ann", [3, 2, 1]).status() == 507
    expect becomes_true(5s, () => health_status() == 503)
    set_disk_fault(:ok)
    expect becomes_true(15s, () => health_status() == 200)
  })
}

test "/healthz notices a second fault, and its checks leave no row behind" {
  with_server(() => {
    (_, _, bo) = start_attacks()
    before = stored_rows()
    for _ in 0..2 {
      set_disk_fault(:full)
      replies = tasks.map_index(2, i => attack(bo, "ann", [3 - i, 2 + i, 1]))
      expect replies.all(reply => reply.status() == 507)
      expect becomes_true(5s, () => health_status() == 503)
      set_disk_fault(:ok)
      expect becomes_true(15s, () => health_status() == 200)
    }

    expect stored_rows() == before
  })
}

test "no other refusal affects /healthz" {
  with_server(() => {
    (lee, ann, bo) = start_attacks()
    expect attack(bo, "ann", [2, 1]).status() == 400 and health_status() == 200
    expect ann.put("/weeks/1/my-machine", sound).status() == 409 and health_status() == 200
    expect bo.post("/weeks", sort_three).status() == 403 and health_status() == 200
    expect try_log_in("bo", "not his password").status() == 401 and health_status() == 200
    expect consistently(6s, () => health_status() == 200)

    for i in 0..497 {
      expect lee.post("/children", credentials("child{i}")).status() == 201
    }

    expect lee.post("/children", credentials("cy")).status() == 507
    expect consistently(6s, () => health_status() == 200)
  })
}

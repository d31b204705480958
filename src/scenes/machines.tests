// Scenes about building a machine, and replaying marbles through one.
import server/scenarios { becomes_true, day, move_clock, power_loss, set_disk_fault, start }
import ./helpers {
  close_building, hand_in, longer_with_wide_gate, no_gates, order, plan, sound, start_week,
  with_server,
}

with scenarios

// ## Building

test "a machine is hidden from other children until building closes, and is then fixed" {
  with_server(() => {
    (lee, ann, bo) = start_week()
    expect ann.get("/weeks/1/machines/ann").body == `{"size":2,"depth":2,"gates":[[1,2],[2,3]]}`
    expect ann.get("/weeks/1/machines").body
      == `{"machines":[{"builder":"ann","size":2,"depth":2,"my_defeats":0,"my_points":0,"example":null}]}`
    expect ann.get("/weeks/1/machines/bo").text_at("error") == "hidden"
    expect lee.get("/weeks/1/machines").int_at("machines.size") == 2
    expect lee.put("/weeks/1/my-machine", sound).status() == 403
    expect lee.put("/weeks/1", plan(tracks: 2)).text_at("error") == "has_machines"
    expect lee.put("/weeks/1", plan(closes_at: "2027-03-03T08:00:00Z")).status() == 200

    close_building(ann)
    expect ann.get("/weeks/1/machines/bo").json_at("gates") == "[[1,2],[2,3],[1,2]]"
    expect ann.put("/weeks/1/my-machine", sound).text_at("error") == "building_closed"
    expect bo.delete("/weeks/1/my-machine").text_at("error") == "building_closed"
  })
}

test "a machine can be replaced or withdrawn, and one with a bad gate is refused" {
  with_server(() => {
    (_, ann, _) = start_week()
    for gate in ["[0,1]", "[2,2]", "[2,1]", "[3,4]", "[1,2,3]", "[1,2],".repeat(200) + "[1,2]"] {
      expect ann.put("/weeks/1/my-machine", "\{\"gates\":[{gate}]\}").status() == 400
    }

    expect ann.put("/weeks/2/my-machine", sound).status() == 404
    expect ann.put("/weeks/1/my-machine", no_gates).int_at("depth") == 0
    expect ann.delete("/weeks/1/my-machine").status() == 204
    expect ann.delete("/weeks/1/my-machine").status() == 404
    expect ann.get("/weeks/1/machines/ann").status() == 404
  })
}

test "a removed child's machine is withdrawn while building is open" {
  with_server(() => {
    (lee, ann, _) = start_week()
    expect ann.delete("/weeks/1/my-machine").status() == 204
    expect lee.delete("/children/bo").status() == 204
    expect lee.put("/weeks/1", plan(tracks: 2)).status() == 200
  })
}

test "a child who's removed while building is open takes no rank, even if the server then stops" {
  with_server(() => {
    (lee, ann, _) = start_week()
    hand_in(ann, 1, longer_with_wide_gate)

    // On a slow disk, whatever is left until after the reply isn't saved before the power fails.
    set_disk_fault(:slow(1s))
    expect lee.delete("/children/bo").status() == 204
    power_loss()
    set_disk_fault(:ok)
    move_clock(day * 8)
    start([])

    expect becomes_true(10s, () => ann.get("/weeks/1/results").status() == 200)
    expect ann.get("/weeks/1/results").json_at("sound")
      == `[{"rank":1,"builder":"ann","size":4,"depth":4,"points":80}]`
  })
}

// ## Replays

test "a child can replay their own machine, gate by gate, but not a hidden one" {
  with_server(() => {
    (_, ann, bo) = start_week()
    replay = ann.post("/weeks/1/machines/ann/replay", order([30, 20, 10]))
    expect replay.json_at("steps.0") == `{"gate":[1,2],"swapped":true,"marbles":[20,30,10]}`
    expect replay.json_at("end") == "[20,10,30]"
    expect replay.json_at("mistake") == `{"left":1,"right":2}`
    expect bo.post("/weeks/1/machines/bo/replay", order([3, 2, 1])).json_at("mistake") == "null"
    expect bo.post("/weeks/1/machines/ann/replay", order([3, 2, 1])).status() == 403

    for marbles in [order([]), order([1, 2]), order([1, 2, 3, 4]), order([1, -2, 3])] {
      expect ann.post("/weeks/1/machines/ann/replay", marbles).status() == 400
    }
  })
}

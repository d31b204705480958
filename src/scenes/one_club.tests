// Scenes that follow one club through a week whose job is to bring the lightest of three marbles to
// the left, and on to the end of its term.
import server/scenarios { TestClient }
import ./helpers {
  attack, close_building, conflict_in, defeats_of_ann, end_term, enroll, hand_in, log_in, plan,
  reach_weekend, scored, set_week, term_body, with_server,
}

with scenarios

// Returns Lee, Ann with an unsound machine, Bo with a sound one, and Cy with none.
fn build_machines() -> (TestClient, TestClient, TestClient, TestClient) {
  lee = log_in("lee")
  (ann, bo, cy) = (enroll(lee, "ann"), enroll(lee, "bo"), enroll(lee, "cy"))
  set_week(lee, plan(tracks: 3, goal: `{"lightest":1}`))
  hand_in(ann, 1, `{"gates":[[1,2]]}`)
  hand_in(bo, 1, `{"gates":[[2,3],[1,2]]}`)
  (lee, ann, bo, cy)
}

// Goes on until the week is judged, with one defeat of Ann's machine by Cy. Returns Lee and Bo.
fn play_week() -> (TestClient, TestClient) {
  (lee, _, bo, cy) = build_machines()
  close_building(lee)
  expect scored(attack(cy, "ann", [2, 3, 1])) == "defeated 10"
  reach_weekend(lee)
  (lee, bo)
}

test "an attack is refused for its time, then its sender, then its target and then its marbles" {
  too_few = [2, 1]
  with_server(() => {
    (lee, ann, bo, _) = build_machines()
    expect conflict_in(attack(ann, "ann", too_few)) == "still_building"

    close_building(lee)
    (by_leader, on_own) = (attack(lee, "nobody", too_few), attack(ann, "ann", too_few))
    expect by_leader.status() == 403 and by_leader.text_at("error") == "leader"
    expect on_own.status() == 403 and on_own.text_at("error") == "own_machine"
    expect attack(bo, "cy", too_few).status() == 404
    expect attack(bo, "ann", too_few).status() == 400
  })
}

test "attacks and the judging ask only that the lightest marble ends on the left" {
  with_server(() => {
    (lee, ann, _, cy) = build_machines()
    close_building(lee)
    in_vain = attack(ann, "bo", [3, 2, 1])
    expect scored(in_vain) == "survived 0"
    expect in_vain.json_at("replay.end") == "[1,3,2]"
    expect in_vain.json_at("replay.mistake") == "null"

    defeat = attack(cy, "ann", [2, 3, 1])
    expect scored(defeat) == "defeated 10"
    expect defeat.json_at("replay.mistake") == `{"left":1,"right":3}`

    reach_weekend(lee)
    results = cy.get("/weeks/1/results")
    expect results.json_at("sound") == `[{"rank":1,"builder":"bo","size":2,"depth":2,"points":80}]`
    expect results.json_at("unsound")
      == `[{"builder":"ann","size":1,"depth":1,"defeated_by":[9,9,1]}]`
  })
}

test "a removed child's defeat and result stay, without their name" {
  with_server(() => {
    (lee, bo) = play_week()
    expect lee.delete("/children/cy").status() == 204
    expect bo.get(defeats_of_ann).json_at("defeats")
      == `[{"attacker":null,"marbles":[2,3,1],"points":10}]`

    expect lee.delete("/children/ann").status() == 204
    expect bo.get(defeats_of_ann).status() == 404
    expect bo.get("/weeks/1/results").json_at("unsound")
      == `[{"builder":null,"size":1,"depth":1,"defeated_by":[9,9,1]}]`
  })
}

test "a change to an ended term is refused for its body, then for the ending, before any overlap" {
  with_server(() => {
    (lee, _) = play_week()
    expect lee.post("/terms", term_body(1, 1)).int_at("term") == 1
    expect lee.post("/terms", term_body(2, 3)).int_at("term") == 2
    expect end_term(lee, 1).status() == 200
    expect conflict_in(lee.put("/terms/1", term_body(1, 2))) == "term_ended"
    expect lee.put("/terms/1", term_body(1, 2, name: "\t")).status() == 400
  })
}

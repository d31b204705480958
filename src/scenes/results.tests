// Scenes about the judging, and the ladders for all time and for each week.
import json
import server/scenarios { becomes_true, day, kill, move_clock, start }
import ./helpers {
  all_time, attack, broken, close_building, defeat_many, enroll, hand_in, ladder_of, log_in, longer,
  longer_with_wide_gate, no_gates, order, plan, play_three_weeks, reach_weekend, resume_old_week,
  scored, set_week, short_plan, skip_to, sound, start_week, with_old_data, with_server,
}

with scenarios

// ## The weekend

test "sound machines are ranked, and each failure comes with an order that shows it" {
  with_server(() => {
    (lee, ann, _) = start_week()
    hand_in(enroll(lee, "cy"), 1, sound)
    hand_in(enroll(lee, "di"), 1, longer_with_wide_gate)
    close_building(ann)
    expect ann.get("/weeks/1/results").text_at("error") == "not_judged"

    reach_weekend(ann)
    results = ann.get("/weeks/1/results")
    expect results.json_at("sound.0") == `{"rank":1,"builder":"bo","size":3,"depth":3,"points":80}`
    expect results.json_at("sound.1") == `{"rank":1,"builder":"cy","size":3,"depth":3,"points":80}`
    expect results.json_at("sound.2") == `{"rank":3,"builder":"di","size":4,"depth":4,"points":60}`
    expect results.json_at("unsound")
      == `[{"builder":"ann","size":2,"depth":2,"defeated_by":[9,9,1]}]`
    expect ann.post("/weeks/1/machines/ann/replay", order([9, 9, 1])).json_at("end") == "[9,1,9]"
  })
}

test "a child who leaves after building closes keeps their place, without their name" {
  with_server(() => {
    (lee, ann, _) = start_week()
    close_building(ann)
    expect lee.delete("/children/bo").status() == 204
    _ = enroll(lee, "bo")  // another child of the same name
    reach_weekend(ann)
    expect ann.get("/weeks/1/results").json_at("sound.0.builder") == "null"
    expect ann.get("/weeks/1/machines/bo").status() == 404
  })
}

test "a server that was down all week judges as soon as it's back" {
  with_server(() => {
    (_, ann, _) = start_week()
    kill()
    move_clock(day * 8)
    start([])
    expect becomes_true(10s, () => ann.get("/weeks/1/results").status() == 200)
  })
}

// ## The ladder

test "the ladder adds up attacks and machines over the weeks, and ties share a place" {
  with_server(() => {
    (lee, ann, bo) = start_week()
    cy = enroll(lee, "cy")
    close_building(ann)
    for attacker in [bo, cy, cy] { _ = attack(attacker, "ann", [3, 2, 1]) }
    expect ladder_of(ann) == ["1 bo 10 10 0", "1 cy 10 10 0", "3 ann 0 0 0"]

    reach_weekend(ann)
    set_week(lee, plan(closes_at: "2027-03-08T09:00:00Z"))
    for builder in [ann, cy] { hand_in(builder, 2, broken) }
    skip_to("attacking", day * 2, ann, week: 2)
    for builder in ["ann", "cy"] { _ = attack(bo, builder, [3, 2, 1], week: 2) }

    expect lee.delete("/children/ann").status() == 204
    kill()
    start([])
    expect ladder_of(bo) == ["1 bo 110 30 80", "2 cy 10 10 0"]
    expect bo.get("/ladder").json_at("ladder.0")
      == `{"place":1,"name":"bo","points":110,"from_attacks":30,"from_machines":80}`
  })
}

// ## A week's ladder

test "a week's ladder has only that week's points" {
  with_server(() => {
    (lee, ann, _, _) = play_three_weeks()
    expect ladder_of(ann, "/weeks/1/ladder") == ["1 bo 81 11 70", "2 ann 80 0 80", "3 cy 0 0 0"]
    expect ladder_of(ann, "/weeks/2/ladder") == ["1 bo 80 0 80", "2 cy 10 10 0", "3 ann 0 0 0"]
    expect ladder_of(lee, "/weeks/3/ladder") == ["1 ann 80 0 80", "1 cy 80 0 80", "3 bo 60 0 60"]
    expect ladder_of(ann) == all_time
    expect ann.get("/weeks/1/ladder").json_at("ladder.0")
      == `{"place":1,"name":"bo","points":81,"from_attacks":11,"from_machines":70}`
    for week in [9, 0, -1] { expect ann.get("/weeks/{week}/ladder").status() == 404 }
  })
}

test "a week's ladder has the points that an older release saved, in full" {
  with_old_data(() => {
    expect ladder_of(log_in("lee"), "/weeks/1/ladder")
      == ["1 cy 109 109 0", "2 ann 108 108 0", "3 bo 24 24 0", "4 di 0 0 0"]
  })
}

test "a child's weekly ladders add up to their all-time points" {
  with_old_data(() => {
    (lee, ann, bo, cy, di) = resume_old_week()
    defeat_many(di, "bo", 3)
    set_week(lee, short_plan())
    for (child, design) in [(ann, no_gates), (bo, longer), (di, sound)] {
      hand_in(child, 2, design)
    }

    skip_to("attacking", 1h, lee, week: 2)
    for child in [cy, di] {
      expect scored(attack(child, "ann", [3, 2, 1], week: 2)) == "defeated 10"
    }

    skip_to("judged", 1h, lee, week: 2)

    var totals = Map<Text, Int>()
    for (path, sign) in [("/weeks/1/ladder", 1), ("/weeks/2/ladder", 1), ("/ladder", -1)] {
      for row in json.parse(lee.get(path).body).at("ladder").items() {
        for field in ["points", "from_attacks", "from_machines"] {
          totals.get_or_insert("{row.at("name").text()} {field}", 0) += sign * row.at(field).int()
        }
      }
    }

    expect totals.values() == List.filled(12, 0)
  })
}

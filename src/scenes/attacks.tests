// Scenes about sending attacks, and what they earn.
import tasks
import server/scenarios { count_writes_containing, day }
import ./helpers {
  attack, close_building, conflict_in, defeat_many, defeats_of_ann, defeats_on, enroll, hand_in,
  ladder_of, log_in, no_gates, pages_of, plan, reach_weekend, resume_old_week, scored, sent_by,
  set_week, skip_to, start_week, unsorted, welcome_back, with_old_data, with_server,
}

with scenarios

test "a new defeat earns points, and the same attack again earns nothing" {
  with_server(() => {
    (lee, ann, bo) = start_week()
    cy = enroll(lee, "cy")
    close_building(bo)
    expect scored(attack(bo, "ann", [1, 3, 2])) == "survived 0"
    expect scored(attack(bo, "ann", [3, 2, 1])) == "defeated 10"
    expect scored(attack(bo, "ann", [3, 2, 1])) == "repeat 0"
    expect scored(attack(bo, "ANN", [500, 70, 0])) == "repeat 0"
    expect scored(attack(bo, "ann", [2, 3, 1])) == "defeated 1"
    expect scored(attack(cy, "ann", [3, 2, 1])) == "defeated 10"
    expect scored(attack(ann, "bo", [3, 2, 1])) == "survived 0"
    expect attack(bo, "ann", [3, 2, 1]).json_at("replay.end") == "[2,1,3]"
  })
}

test "a child can defeat one machine in ten ways, for 19 points" {
  orders: List<List<Int>> = [
    [1, 2, 4, 3],
    [1, 3, 2, 4],
    [1, 3, 4, 2],
    [1, 4, 2, 3],
    [1, 4, 3, 2],
    [2, 1, 3, 4],
    [2, 1, 4, 3],
    [2, 3, 1, 4],
    [2, 3, 4, 1],
    [2, 4, 1, 3],
  ]

  with_server(() => {
    lee = log_in("lee")
    (ann, bo, cy) = (enroll(lee, "ann"), enroll(lee, "bo"), enroll(lee, "cy"))
    set_week(lee, plan(tracks: 4))
    hand_in(ann, 1, no_gates)
    close_building(lee)
    for i, marbles in orders {
      expect scored(attack(bo, "ann", marbles)) == if i == 0 { "defeated 10" } else { "defeated 1" }
    }

    eleventh = attack(bo, "ann", [4, 3, 2, 1])
    expect conflict_in(eleventh) == "enough"
    expect eleventh.text_at("message").contains(" 10 ways")
    expect bo.get(defeats_of_ann).int_at("defeats.size") == 10

    expect scored(attack(bo, "ann", [10, 20, 40, 30])) == "repeat 0"
    expect scored(attack(bo, "ann", [1, 2, 3, 4])) == "survived 0"
    expect scored(attack(cy, "ann", [4, 3, 2, 1])) == "defeated 10"
    expect ladder_of(bo) == ["1 bo 19 19 0", "2 cy 10 10 0", "3 ann 0 0 0"]
  })
}

test "defeats past ten that an older release saved all stay, but get no more" {
  with_old_data(() => {
    (_, _, bo, _, _) = resume_old_week()
    ladder: List<Text> = ["1 cy 109 109 0", "2 ann 108 108 0", "3 bo 24 24 0", "4 di 0 0 0"]
    expect defeats_on(pages_of(bo, defeats_of_ann)) == sent_by("bo", 15).sorted()
    expect ladder_of(bo) == ladder

    expect conflict_in(attack(bo, "ann", unsorted(15))) == "enough"
    expect scored(attack(bo, "ann", unsorted(14))) == "repeat 0"

    skip_to("judged", day * 6, bo)
    expect bo.get("/weeks/1/results").int_at("unsound.size") == 2
    expect ladder_of(bo) == ladder
  })
}

test "when several new orders are sent at once, only one is the tenth" {
  with_old_data(() => {
    di = welcome_back(log_in("lee"), "di")
    defeat_many(di, "ann", 9)
    replies = simulate(only: [], () => tasks.map_index(3, i => attack(di, "ann", unsorted(9 + i))))
    expect replies.map(reply => reply.status()).sorted() == [200, 409, 409]
    expect ladder_of(di).has("4 di 19 19 0")
  })
}

test "an attack needs a rival's machine, the right marbles and the right time" {
  with_server(() => {
    (lee, ann, bo) = start_week()
    _ = enroll(lee, "cy")
    expect attack(bo, "ann", [3, 2, 1]).text_at("error") == "still_building"

    close_building(bo)
    expect attack(ann, "ann", [3, 2, 1]).text_at("error") == "own_machine"
    expect attack(lee, "ann", [3, 2, 1]).text_at("error") == "leader"
    expect attack(bo, "cy", [3, 2, 1]).status() == 404
    expect attack(bo, "nobody", [3, 2, 1]).status() == 404
    expect attack(bo, "ann", [2, 1]).status() == 400

    reach_weekend(bo)
    expect attack(bo, "ann", [3, 2, 1]).text_at("error") == "attacks_ended"
  })
}

test "when the same attack is sent several times at once, only one scores" {
  with_server(() => {
    (_, _, bo) = start_week()
    close_building(bo)
    replies = simulate(only: [], () => tasks.map_index(3, i => attack(bo, "ann", [3 + i, 2, 1])))
    expect replies.map(reply => scored(reply)).sorted() == ["defeated 10", "repeat 0", "repeat 0"]
  })
}

test "an attack that fails isn't saved, even if it has an idempotency key" {
  with_server(() => {
    (_, ann, _) = start_week()
    close_building(ann)
    keyed = ann.with_header("idempotency-key", "a new key")
    expect scored(attack(keyed, "bo", [3, 2, 987_654_321])) == "survived 0"
    expect count_writes_containing("987654321") == 0
  })
}

test "an attack can't be copied, since other children only see it after the judging" {
  with_server(() => {
    (lee, ann, bo) = start_week()
    close_building(bo)
    _ = attack(bo, "ann", [30, 20, 10])
    (path, found) =
      ("/weeks/1/machines/ann/defeats", `[{"attacker":"bo","marbles":[30,20,10],"points":10}]`)
    expect bo.get(path).json_at("defeats") == found and lee.get(path).json_at("defeats") == found
    expect ann.get(path).body == `{"defeats":[],"next":null}`

    reach_weekend(ann)
    expect ann.get(path).json_at("defeats") == found
  })
}

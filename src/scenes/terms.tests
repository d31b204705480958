// Scenes about setting a term, its ladder, and ending it.
import tasks
import server/scenarios { Reply, day, power_loss, start }
import ./helpers {
  all_time, attack, conflict_in, end_term, enroll, hand_in, judging_body, ladder_of, log_in,
  no_gates, pages_of, play_three_weeks, scored, set_week, short_plan, skip_to, sort_three,
  term_body, with_old_data, with_server,
}

with scenarios

// ## Setting a term

test "a leader sets a term and replaces all of it, and it survives a crash" {
  with_server(() => {
    lee = log_in("lee")
    ann = enroll(lee, "ann")
    made = lee.post("/terms", term_body(1, 3, best: 2))
    expect made.status() == 201
    expect made.body
      == `{"term":1,"name":"Autumn","first_week":1,"last_week":3,"best":2,"ended":false,"winners":[]}`

    changed = lee.put("/terms/1", term_body(2, 9, name: "Spring"))
    expect changed.status() == 200
    expect changed.body
      == `{"term":1,"name":"Spring","first_week":2,"last_week":9,"best":null,"ended":false,"winners":[]}`
    expect lee.delete("/terms/1").status() == 405
    expect ann.get("/terms/2").status() == 404
    expect lee.put("/terms/2", term_body(20, 21)).status() == 404

    power_loss()
    start([])
    expect ann.get("/terms/1").body == changed.body
    expect conflict_in(lee.post("/terms", term_body(9, 9))) == "overlaps"
    expect lee.post("/terms", term_body(1, 1, name: "Spring")).int_at("term") == 2
  })
}

test "a term that's invalid, shares a week or comes from a child is refused" {
  with_server(() => {
    (lee, ann, _, _) = play_three_weeks()
    expect lee.post("/terms", term_body(1, 2)).status() == 201
    before = ann.get("/terms").body
    expect conflict_in(lee.post("/terms", term_body(2, 5))) == "overlaps"
    for term in [
      term_body(5, 4),
      term_body(0, 0),
      term_body(3, 55),
      term_body(100_001, 100_001),
      term_body(3, Int.max_value()),
      term_body(3, Int.min_value(), best: 1),
      term_body(Int.min_value(), Int.max_value()),
      term_body(3, 5, best: 4),
      term_body(3, 5, best: 0),
      term_body(3, 5, best: Int.max_value()),
      term_body(3, 5, name: ""),
      term_body(3, 5, name: "   "),
      term_body(3, 5, name: "x".repeat(61)),
      `{"name":"Autumn","first_week":3}`,
    ] {
      expect lee.post("/terms", term).status() == 400
      expect lee.put("/terms/1", term).status() == 400
    }

    expect ann.post("/terms", term_body(3, 5)).status() == 403
    expect ann.put("/terms/1", term_body(3, 5)).status() == 403
    expect ann.get("/terms").body == before

    expect lee.post("/terms", term_body(3, 54)).int_at("term") == 2
    expect ann.get("/terms").int_at("terms.0.term") == 2
    expect conflict_in(lee.put("/terms/1", term_body(1, 3))) == "overlaps"
    expect ann.get("/terms/1").int_at("last_week") == 2
  })
}

test "a week shows the term that it's in now, wherever it's shown" {
  with_server(() => {
    (lee, ann, _, _) = play_three_weeks()
    for term in [term_body(1, 2), term_body(3, 54)] {
      expect lee.post("/terms", term).status() == 201
    }

    expect ann.get("/weeks/2").int_at("term") == 1 and ann.get("/weeks/3").int_at("term") == 2

    expect lee.put("/terms/1", term_body(1, 1)).status() == 200
    expect ann.get("/weeks/2").json_at("term") == "null"
    listed = ann.get("/weeks")
    expect List.filled_by(3, i => listed.json_at("weeks.{i}.term")) == ["2", "null", "1"]

    expect lee.post("/weeks", sort_three).int_at("term") == 2
    expect lee.put("/weeks/4", sort_three).int_at("term") == 2
    expect lee.put("/weeks/4/judging", judging_body(Clock.now() + day * 3)).int_at("term") == 2
  })
}

test "a term may be at each of its limits, and its best may be sent as null" {
  with_server(() => {
    lee = log_in("lee")
    name = " " + "é".repeat(59)
    expect lee.post("/terms", term_body(100_000, 100_051, best: 52, name: name)).text_at("name")
      == name
    expect lee.post("/terms", `{"name":"x","first_week":1,"last_week":1,"best":null}`).status()
      == 201
  })
}

test "of several terms that claim one week at once, only one gets it" {
  with_server(() => {
    lee = log_in("lee")
    expect lee.post("/terms", term_body(1, 1)).status() == 201
    replies = simulate(only: [], () => tasks.map_index(3, i => {
      if i == 0 {
        lee.put("/terms/1", term_body(1, 5))
      } else {
        lee.post("/terms", term_body(5, 5 + i))
      }
    }))

    refused = replies.filter(reply => reply.status() >= 300)
    expect refused.map(reply => conflict_in(reply)) == ["overlaps", "overlaps"]
  })
}

test "the pages of terms have each term once, with the newest first" {
  (count, sizes) = each<(Int, List<Int>)>((0, [0]), (100, [100]), (101, [100, 1]))
  with_server(() => {
    lee = log_in("lee")
    for i in 0..count {
      expect lee.post("/terms", term_body(500 - i, 500 - i)).status() == 201
    }

    pages = pages_of(lee, "/terms").map(page => {
      List.filled_by(page.int_at("terms.size"), i => page.int_at("terms.{i}.term"))
    })

    expect pages.map(page => Int(page.size)) == sizes
    expect pages.flat_map(page => page) == List.filled_by(count, i => count - i)
  })
}

// ## A term's ladder

test "a term's ladder counts each child's best weeks, and the earlier of equal ones" {
  with_server(() => {
    (lee, ann, _, _) = play_three_weeks()
    expect ann.get("/terms/1/ladder").status() == 404
    expect lee.post("/terms", term_body(1, 3, best: 2)).status() == 201
    expect ladder_of(ann, "/terms/1/ladder")
      == ["1 bo 161 11 150 [1,2]", "2 ann 160 0 160 [1,3]", "3 cy 90 10 80 [2,3]"]
    expect ann.get("/terms/1/ladder").json_at("ladder.2")
      == `{"place":3,"name":"cy","points":90,"from_attacks":10,"from_machines":80,"counted_weeks":[2,3]}`

    expect lee.put("/terms/1", term_body(1, 3, best: 1)).status() == 200
    expect ladder_of(ann, "/terms/1/ladder")
      == ["1 bo 81 11 70 [1]", "2 ann 80 0 80 [1]", "2 cy 80 0 80 [3]"]

    expect lee.put("/terms/1", term_body(1, 3)).status() == 200
    expect ladder_of(ann, "/terms/1/ladder")
      == ["1 bo 221 11 210 [1,2,3]", "2 ann 160 0 160 [1,3]", "3 cy 90 10 80 [2,3]"]

    expect lee.post("/terms", term_body(4, 55)).status() == 201
    expect ladder_of(ann, "/terms/2/ladder") == ["1 ann 0 0 0 []", "1 bo 0 0 0 []", "1 cy 0 0 0 []"]
    expect ladder_of(ann) == all_time
  })
}

test "a term's ladder has the points that an older release saved, in full" {
  with_old_data(() => {
    lee = log_in("lee")
    expect lee.get("/terms").body == `{"terms":[],"next":null}`
    expect lee.get("/weeks/1").json_at("term") == "null"
    expect lee.post("/terms", term_body(1, 1)).status() == 201
    expect ladder_of(lee, "/terms/1/ladder")
      == ["1 cy 109 109 0 [1]", "2 ann 108 108 0 [1]", "3 bo 24 24 0 [1]", "4 di 0 0 0 []"]
  })
}

// ## Ending a term

// The winners in a reply that shows an ended term.
fn winners_in(reply: Reply) -> Text {
  expect reply.status() == 200 and reply.json_at("ended") == "true"
  reply.json_at("winners")
}

test "a term's ladder follows its weeks as they're played, and it ends only once they're judged" {
  with_server(() => {
    (lee, ann, bo, cy) = play_three_weeks()
    expect lee.post("/terms", term_body(3, 4)).status() == 201
    expect conflict_in(end_term(lee, 1)) == "not_judged"

    set_week(lee, short_plan())
    expect ann.get("/weeks/4").int_at("term") == 1
    no_points: List<Text> = ["1 ann 0 0 0", "1 bo 0 0 0", "1 cy 0 0 0"]
    expect ladder_of(ann, "/weeks/4/ladder") == no_points
    hand_in(bo, 4, no_gates)
    expect ladder_of(ann, "/weeks/4/ladder") == no_points

    skip_to("attacking", 1h, lee, week: 4)
    expect scored(attack(cy, "bo", [3, 2, 1], week: 4)) == "defeated 10"
    expect ladder_of(ann, "/weeks/4/ladder")[0] == "1 cy 10 10 0"
    expect ladder_of(ann, "/terms/1/ladder")[0] == "1 cy 90 10 80 [3,4]"
    expect conflict_in(end_term(lee, 1)) == "not_judged"

    skip_to("judged", 1h, lee, week: 4)
    expect end_term(cy, 1).status() == 403 and end_term(lee, 2).status() == 404
    open = ann.get("/terms/1")
    expect open.json_at("ended") == "false" and open.json_at("winners") == "[]"
    standing = ann.get("/terms/1/ladder").body
    expect winners_in(end_term(lee, 1)) == `["cy"]`
    expect ann.get("/terms/1/ladder").body == standing
  })
}

test "an ended term's ladder is fixed, except that a removed child's name is erased" {
  with_server(() => {
    (lee, _, bo, _) = play_three_weeks()
    expect lee.post("/terms", term_body(3, 3)).status() == 201
    expect winners_in(end_term(lee, 1)) == `["ann","cy"]`
    expect ladder_of(bo) == all_time

    expect lee.delete("/children/ann").status() == 204
    for name in ["ann", "di"] { _ = enroll(lee, name) }
    power_loss()
    start([])
    expect conflict_in(lee.put("/terms/1", term_body(3, 3))) == "term_ended"
    expect conflict_in(end_term(lee, 1)) == "term_ended"
    expect conflict_in(lee.post("/terms", term_body(3, 4))) == "overlaps"

    expect ladder_of(bo, "/terms/1/ladder")
      == ["1 null 80 0 80 [3]", "1 cy 80 0 80 [3]", "3 bo 60 0 60 [3]"]
    expect winners_in(bo.get("/terms/1")) == `[null,"cy"]`
    expect bo.get("/terms").json_at("terms.0") == bo.get("/terms/1").body
    expect ladder_of(bo, "/weeks/3/ladder")
      == ["1 cy 80 0 80", "2 bo 60 0 60", "3 ann 0 0 0", "3 di 0 0 0"]
  })
}

test "a child who's removed before a term ends isn't on its ladder, and nobody wins with 0" {
  with_server(() => {
    (lee, ann, _, _) = play_three_weeks()
    expect lee.post("/terms", term_body(1, 2)).status() == 201
    expect lee.delete("/children/bo").status() == 204
    expect winners_in(end_term(lee, 1)) == `["ann"]`
    expect ladder_of(ann, "/terms/1/ladder") == ["1 ann 80 0 80 [1]", "2 cy 10 10 0 [2]"]

    expect lee.post("/terms", term_body(4, 4)).status() == 201
    set_week(lee, short_plan())
    for phase in ["attacking", "judged"] { skip_to(phase, 1h, lee, week: 4) }
    expect winners_in(end_term(lee, 2)) == "[]"
    expect ladder_of(ann, "/terms/2/ladder") == ["1 ann 0 0 0 []", "1 cy 0 0 0 []"]
  })
}

// Cy joined last, so her id is the one that a counter might give out again.
test "an ending that's sent again with its idempotency key doesn't name a removed winner" {
  with_server(() => {
    (lee, _, _, _) = play_three_weeks()
    for week in [3, 2] {
      expect lee.post("/terms", term_body(week, week)).status() == 201
    }

    keyed = lee.with_header("idempotency-key", "a new key")
    for _ in 0..2 { expect winners_in(end_term(keyed, 1)) == `["ann","cy"]` }
    expect conflict_in(end_term(keyed, 2)) == "key_reused"

    expect lee.delete("/children/cy").status() == 204
    start([])
    _ = enroll(lee, "cy")
    expect winners_in(end_term(keyed, 1)) == `["ann",null]`
  })
}

test "a term that's ended, changed and loses its winner all at once ends as it stood" {
  with_server(() => {
    (lee, ann, _, _) = play_three_weeks()
    expect lee.post("/terms", term_body(1, 1)).status() == 201
    replies = simulate(only: [], () => tasks.map_index(4, i => match i {
      0 => lee.put("/terms/1", term_body(2, 2))
      1 => lee.delete("/children/bo")
      else => end_term(lee, 1)
    }))

    expect replies[2..].map(reply => reply.status()).sorted() == [200, 409]
    rows = ladder_of(ann, "/terms/1/ladder")
    expected: List<Text> = match (replies[0].status(), rows.size) {
      (200, 2) => ["1 cy 10 10 0 [2]", "2 ann 0 0 0 []"]
      (200, 3) => ["1 null 80 0 80 [2]", "2 cy 10 10 0 [2]", "3 ann 0 0 0 []"]
      (409, 2) => ["1 ann 80 0 80 [1]", "2 cy 0 0 0 []"]
      (409, 3) => ["1 null 81 11 70 [1]", "2 ann 80 0 80 [1]", "3 cy 0 0 0 []"]
      else => panic("no order of the requests gives this")
    }

    expect rows == expected
  })
}

test "whatever fails as a term ends, an ending that was acknowledged holds" {
  with_server(() => {
    (lee, ann, _, _) = play_three_weeks()
    expect lee.post("/terms", term_body(1, 3, best: 2)).status() == 201
    standing = ann.get("/terms/1/ladder").body
    reply = simulate(() => end_term(lee, 1))
    retry = end_term(lee, 1)
    if reply.end is :status(200) { expect conflict_in(retry) == "term_ended" }

    _ = enroll(lee, "di")
    expect winners_in(ann.get("/terms/1")) == `["bo"]`
    expect ann.get("/terms/1/ladder").body == standing
  })
}

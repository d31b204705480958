// Scenes about setting a week, its deadlines, and the list of weeks.
import tasks
import time
import server/scenarios {
  Reply, anonymous, becomes_true, checkpoint, day, kill, move_clock, set_disk_fault, start, wait,
}
import ./helpers {
  attack, close_building, conflict_in, friday, judging_body, log_in, move_judging, pages_of, plan,
  scored, set_week, skip_to, sort_three, sound, start_week, wednesday, with_server,
}

with scenarios

// ## Setting a week

test "a leader sets a job, which is judged on the weekend and survives a crash" {
  with_server(() => {
    lee = log_in("lee")
    week = lee.post("/weeks", sort_three)
    expect week.status() == 201 and week.int_at("week") == 1
    expect week.text_at("judging_at") == "2027-03-06T12:00:00.000Z"
    expect anonymous().post("/weeks", sort_three).status() == 401

    kill()
    start([])
    expect lee.post("/weeks", sort_three).int_at("week") == 2
  })
}

test "a week's instructions put its job into words" {
  (body, instructions) = each<(Text, Text)>(
    (
      plan(tracks: 3, goal: `"sort"`),
      "Sort 3 marbles, from the lightest on the left to the heaviest on the right.",
    ),
    (
      plan(tracks: 4, goal: `{"lightest":2}`),
      "Bring the lightest 2 of 4 marbles to the left, in any order.",
    ),
    (
      plan(tracks: 4, goal: `{"heaviest":3}`),
      "Bring the heaviest 3 of 4 marbles to the right, in any order.",
    ),
    (
      plan(tracks: 5, goal: `"middle"`),
      "Bring the middle weight of 5 marbles to the middle track, with the lighter ones on its left "
        + "and the heavier ones on its right.",
    ),
  )

  with_server(() => {
    lee = log_in("lee")
    set_week(lee, body)
    expect lee.get("/weeks/1").text_at("instructions") == instructions
  })
}

test "a plan that's sent again with its idempotency key sets just one week" {
  with_server(() => {
    keyed = log_in("lee").with_header("idempotency-key", "a new key")
    for _ in 0..2 { expect keyed.post("/weeks", sort_three).int_at("week") == 1 }
  })
}

test "a week with an impossible job or schedule is refused" {
  with_server(() => {
    lee = log_in("lee")
    for impossible in [
      plan(tracks: 11),
      plan(goal: `{"lightest":3}`),
      plan(closes_at: "2026-03-03T09:00:00Z"),
      plan(closes_at: "9999-12-31T09:00:00Z"),
      plan(closes_at: wednesday, judging_at: wednesday),
    ] {
      expect lee.post("/weeks", impossible).status() == 400
    }
  })
}

test "a leader can change a week until building closes" {
  with_server(() => {
    lee = log_in("lee")
    set_week(lee, sort_three)
    set_week(lee, sort_three)
    expect lee.put("/weeks/1", plan(goal: `"middle"`)).status() == 200
    expect lee.put("/weeks/3", sort_three).status() == 404
    expect lee.get("/weeks").text_at("weeks.1.job.goal") == "middle"

    close_building(lee)
    later = plan(closes_at: friday)
    expect lee.put("/weeks/1", later).text_at("error") == "building_closed"

    move_clock(day * -2)
    expect lee.put("/weeks/1", later).text_at("error") == "building_closed"
  })
}

// A change's time is in whole milliseconds, but a deadline needn't be.
test "a week moves on at each deadline, and not before" {
  fraction = each("", ".0005")
  with_server(() => {
    lee = log_in("lee")
    (nine, ten) = ("2027-03-03T09:00:00{fraction}Z", "2027-03-03T10:00:00{fraction}Z")
    week = lee.post("/weeks", plan(closes_at: nine, judging_at: ten))
    for (field, from, to) in [
      ("closes_at", "building", "attacking"),
      ("judging_at", "attacking", "judged"),
    ] {
      deadline = time.parse(week.text_at(field)) else panic("a deadline is a time")
      move_clock(deadline - Clock.now() - 5s)
      wait(4900ms)
      expect lee.get("/weeks/1").text_at("phase") == from
      wait(200ms)
      expect lee.get("/weeks/1").text_at("phase") == to
    }
  })
}

// ## Moving the judging

test "a judging that's a year away can be brought forward, and then never moved again" {
  with_server(() => {
    (lee, _, bo) = start_week()
    expect lee.put("/weeks/1", plan(judging_at: "2028-03-06T12:00:00Z")).status() == 200
    close_building(bo)
    before = lee.get("/weeks/1")
    moved = move_judging(lee, 3s)
    expect moved.status() == 200 and moved.text_at("phase") == "attacking"
    expect moved.is_time_near("judging_at", 3s) and moved.body == lee.get("/weeks/1").body
    expect moved.body
      == before.body.replace(before.text_at("judging_at"), moved.text_at("judging_at"))
    expect scored(attack(bo, "ann", [3, 2, 1])) == "defeated 10"

    wait(5s)
    results = bo.get("/weeks/1/results")
    expect results.status() == 200
    expect conflict_in(attack(bo, "ann", [2, 3, 1])) == "attacks_ended"
    expect conflict_in(move_judging(lee, 1h)) == "attacks_ended"

    move_clock(-1h)
    expect conflict_in(move_judging(lee, day)) == "attacks_ended"
    expect conflict_in(attack(bo, "ann", [2, 3, 1])) == "attacks_ended"
    expect bo.get("/weeks/1/results").body == results.body
  })
}

test "a judging that's put off waits for its new time, even after a restart" {
  restarts = each(false, true)
  with_server(() => {
    (lee, _, bo) = start_week()
    close_building(bo)
    for from_now in [3s, 1h] { expect move_judging(lee, from_now).status() == 200 }
    if restarts {
      kill()
      start([])
    }

    wait(5s)
    expect scored(attack(bo, "ann", [3, 2, 1])) == "defeated 10"
    expect conflict_in(bo.get("/weeks/1/results")) == "not_judged"
    expect conflict_in(bo.put("/weeks/1/my-machine", sound)) == "building_closed"
    skip_to("judged", 1h, bo)
  })
}

test "only a leader moves the judging, and only to a time that's to come and after building closes" {
  with_server(() => {
    (lee, ann, _) = start_week()
    closes_at = Clock.now() + 1h
    week = lee.put("/weeks/1", plan(closes_at: "{closes_at}"))
    expect lee.put("/weeks/1/judging", judging_body(closes_at)).status() == 400
    for from_now in [30m, day * -1] { expect move_judging(lee, from_now).status() == 400 }
    for body in ["\{\}", `{"judging_at":null}`, `{"judging_at":"soon"}`, sort_three] {
      expect lee.put("/weeks/1/judging", body).status() == 400
    }

    expect move_judging(ann, 2h).status() == 403
    expect lee.put("/weeks/99/judging", judging_body(closes_at + 1h)).status() == 404
    expect lee.get("/weeks/1").body == week.body

    moved = move_judging(lee, 2h)
    expect moved.status() == 200 and moved.text_at("phase") == "building"

    skip_to("attacking", 90m, lee)
    expect move_judging(lee, -1m).status() == 400
    skip_to("judged", 30m, lee)
  })
}

// On a slow disk, the move is still being saved when the old time comes, or the judging is when the
// move arrives.
test "a move at the last moment either puts the judging off or is refused" {
  (delay, is_in_time) = each((2500ms, true), (3500ms, false))
  with_server(() => {
    (lee, _, bo) = start_week()
    close_building(bo)
    expect move_judging(lee, 3s).status() == 200
    since = checkpoint()
    set_disk_fault(:slow(2s))
    wait(delay)
    expect bo.get("/weeks/1/results").text_at("error") == "not_judged"
    moved = move_judging(lee, 1h)
    expect if is_in_time { moved.status() == 200 } else { conflict_in(moved) == "attacks_ended" }

    wait(10s)
    expect bo.get("/weeks/1").text_at("phase") == if is_in_time { "attacking" } else { "judged" }
    expect not since.was_logged("isn't due")
  })
}

test "whatever fails as the judging is put off, a move that was acknowledged holds" {
  with_server(() => {
    (lee, _, bo) = start_week()
    close_building(bo)
    soon = move_judging(lee, 1s).text_at("judging_at")
    (moved, _) =
      simulate(() => tasks.all(() => move_judging(lee, day), () => attack(bo, "ann", [3, 2, 1])))
    wait(5s)
    is_put_off = bo.get("/weeks/1").text_at("judging_at") != soon
    if moved.end is :status(200) { expect is_put_off }
    expect becomes_true(
      2m,
      () => bo.get("/weeks/1").text_at("phase") == if is_put_off { "attacking" } else { "judged" },
    )
  })
}

// ## Pages of weeks

fn weeks_on(page: Reply) -> List<Int> {
  List.filled_by(page.int_at("weeks.size"), i => page.int_at("weeks.{i}.week"))
}

test "the pages of weeks have each week once, with the newest first" {
  (count, sizes) = each<(Int, List<Int>)>((0, [0]), (100, [100]), (201, [100, 100, 1]))
  with_server(() => {
    lee = log_in("lee")
    for _ in 0..count { set_week(lee, sort_three) }
    pages = pages_of(lee, "/weeks").map(page => weeks_on(page))
    expect pages.map(page => Int(page.size)) == sizes
    expect pages.flat_map(page => page) == List.filled_by(count, i => count - i)
  })
}

test "a page's cursor outlasts a new week and a restart, and a bad one gets the first page" {
  with_server(() => {
    lee = log_in("lee")
    for _ in 0..102 { set_week(lee, sort_three) }
    next = lee.get("/weeks").text_at("next")
    set_week(lee, sort_three)
    kill()
    start([])
    expect weeks_on(lee.get("/weeks?from={next}")) == [2, 1]
    expect lee.get("/weeks?from=nonsense").body == lee.get("/weeks").body
  })
}

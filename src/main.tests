// Scenes that span the routes. Those about one subject are in scenes/.
import tasks
import server/access_test { Customer }
import server/request_search
import server/two_worlds
import server/scenarios {
  TestClient, anonymous, as_user, becomes_true, day, kill, move_clock, power_loss, set_disk_fault,
  start, stored_rows, wait,
}
import ./scenes/helpers {
  add_leader, attack, broken, change_password, close_building, defeat_many, defeats_of_ann,
  defeats_of_bo, end_term, enroll, friday, hand_in, judging_body, ladder_of, log_in, order, plan,
  resume_old_week, scored, set_week, short_plan, sort_three, sound, start_week, term_body,
  with_old_data, with_server,
}

with scenarios

// ## Faults

// This runs many times, each with a different crash, power loss or disk fault.
test "whatever fails, an acknowledged attack is kept and a retry doesn't score twice" {
  with_server(() => {
    (_, _, bo) = start_week()
    close_building(bo)
    replies = simulate(() => tasks.map_index(2, i => attack(bo, "ann", [3 - i, 2 + i, 1])))
    for i, reply in replies {
      retry = attack(bo, "ann", [3 - i, 2 + i, 1])
      if reply.end is :status(200) { expect scored(retry) == "repeat 0" }
    }

    expect ladder_of(bo) == ["1 bo 11 11 0", "2 ann 0 0 0"]
  })
}

test "whatever fails on the weekend, each machine is judged once" {
  with_server(() => {
    (_, ann, _) = start_week()
    close_building(ann)
    simulate(() => {
      move_clock(day * 4)
      wait(3s)
    })

    expect becomes_true(2m, () => ann.get("/weeks/1/results").status() == 200)
    expect ladder_of(ann) == ["1 bo 80 0 80", "2 ann 0 0 0"]
  })
}

// Each write takes a second here, so the server is stopped before, during and after each of them.
test "whenever a removal is cut short, a child and their unfinished machines go or stay together" {
  (delay, loses_power) = (each(0ms, 500ms, 1500ms, 2500ms, 3500ms), each(false, true))
  with_server(() => {
    (lee, ann, bo) = start_week()
    set_week(lee, sort_three)
    hand_in(bo, 2, sound)

    set_disk_fault(:slow(1s), optional: true)  // With no delay, nothing reaches the disk.
    (reply, _) = tasks.all(
      () => lee.delete("/children/bo"),
      () => {
        wait(delay)
        if loses_power { power_loss() } else { kill() }
      },
    )

    set_disk_fault(:ok)
    move_clock(day * 8)
    start([])
    has_left = lee.get("/children").body == `{"children":["ann"]}`
    if reply.end is :status(204) { expect has_left }
    for week in [1, 2] {
      expect becomes_true(10s, () => ann.get("/weeks/{week}/results").status() == 200)
      expect ann.get("/weeks/{week}/results").int_at("sound.size") == if has_left { 0 } else { 1 }
    }
  })
}

// ## What a child can make the server store

type Move = build | withdraw | replay | attack_in_vain | defeat | log_in_and_out

// Bo builds in week 2, and attacks in week 1.
fn make_move(bo: TestClient, move: Move, key: Str) {
  keyed = bo.with_header("idempotency-key", key)
  match move {
    :build => expect keyed.put("/weeks/2/my-machine", sound).status() == 200
    :withdraw => expect keyed.delete("/weeks/2/my-machine").status() is 204 | 404
    :replay => expect keyed.post("/weeks/1/machines/ann/replay", order([3, 2, 1])).status() == 200
    :attack_in_vain => expect scored(attack(keyed, "ann", [1, 2, 3])) == "survived 0"
    :defeat => expect attack(keyed, "ann", [3, 2, 1]).status() == 200
    :log_in_and_out => {
      stranger = anonymous().with_header("idempotency-key", key)
      session = stranger.post("/login", "name=bo&password=bo+password", :form)
      leaving = as_user("bo").with_login(session).with_header("idempotency-key", key)
      expect leaving.post("/logout", "").status() == 204
    }
  }
}

// This counts the library's tables too.
test "whatever a child sends, the store gains only their machine and their defeats" {
  moves = [each(Move.all), each(Move.all)]
  with_server(() => {
    (lee, _, bo) = start_week()
    close_building(bo)
    set_week(lee, plan(closes_at: friday))
    before = stored_rows().size
    for i, move in moves { make_move(bo, move, "key number {i}") }

    machines = bo.get("/weeks/2/machines").int_at("machines.size")
    defeats = bo.get(defeats_of_ann).int_at("defeats.size")
    expect stored_rows().size == before + machines + defeats
  })
}

// ## Every route, and requests that nobody thought of

// Sets a week and changes it, has each builder hand in a broken machine, and returns its path.
fn week_with_machines(lee: TestClient, builders: [TestClient], body: Str) -> Text {
  week = lee.post("/weeks", body).int_at("week")
  expect lee.put("/weeks/{week}", body).status() == 200
  for builder in builders { hand_in(builder, week, broken) }
  "/weeks/{week}"
}

// Two children, with a week in each phase. A spare leader changes their password, since that would
// end the sessions that Lee began in an earlier set-up.
fn set_up_club(name: Str) -> Customer {
  password = "{name}3 password"
  spare = as_user("{name}3").with_login(change_password(add_leader("{name}3"), password, password))
  lee = log_in("lee")
  (child, rival) = (enroll(lee, name), enroll(lee, "{name}2"))
  _ = week_with_machines(lee, [child, rival], short_plan(2s, 1s))
  attacking = week_with_machines(lee, [child, rival], short_plan(2s, day))
  _ = week_with_machines(lee, [child, rival], short_plan(day, day))
  wait(5s)
  expect lee.put("{attacking}/judging", judging_body(Clock.now() + day)).status() == 200
  expect rival.post("{attacking}/machines/{name}/attacks", order([3, 2, 1])).status() == 200
  expect rival.post("{attacking}/machines/{name}/replay", order([3, 2, 1])).status() == 200
  number = lee.get("/weeks").int_at("weeks.0.week")
  term = "/terms/{lee.post("/terms", term_body(number - 1, number)).int_at("term")}"
  expect lee.put(term, term_body(number - 1, number, best: 1)).status() == 200
  judged = lee.post("/terms", term_body(number - 2, number - 2)).int_at("term")
  expect end_term(lee, judged).status() == 200
  Customer {
    people: [child, rival],
    staff: [lee, spare],
    staff_only: [
      "/children/*",
      "POST /weeks",
      "PUT /weeks/:number",
      "PUT /weeks/:number/judging",
      "PUT /my-password",
      "POST /terms",
      "PUT /terms/:number",
      "POST /terms/:number/end",
    ],
  }
}

// The club shares its weeks and its ladder. The next test covers what's hidden in them.
test "strangers are kept out, and children can't use a leader's routes" {
  set_time_limit(5m)
  access_test.run(with_server, set_up_club, [:shared("/*")])
}

test "no route tells a child what another has built, or whether they have" {
  two_worlds.run(with_server, worlds => {
    (lee, _, bo) = start_week()
    cy = enroll(lee, "cy")
    _ = worlds.secretly(
      owner: cy,
      outsiders: [bo, anonymous()],
      () => cy.put("/weeks/1/my-machine", sound),
    )
    _ = attack(bo, "cy", [3, 2, 1])
    worlds.also_get(["/weeks/1/machines/cy", "/weeks/1/machines/cy/defeats"])
  })
}

// The ladder shows Di's points, so her secret attack earns 1 in both worlds. Her orders are the
// first and the last that the store could keep, on either side of the cursor.
test "no reply tells a child which marbles another sent, or at whose machine" {
  set_time_limit(5m)
  other_target = each("bo", "ann")
  two_worlds.run(with_old_data, worlds => {
    (lee, ann, bo, cy, di) = resume_old_week()
    defeat_many(di, "bo", 2)
    defeat_many(di, "ann", 1)
    among_dis = lee.get(defeats_of_bo).text_at("next")
    (first, last) = ([1, 1, 1, 2, 1], [5, 4, 3, 2, 1])
    _ = worlds.secretly_either(
      owner: di,
      outsiders: [ann, bo, cy, anonymous()],
      () => attack(di, "bo", first),
      () => attack(di, other_target, last),
    )

    // Cy's page of Ann's machine is full, and she fills her quota of Bo's. Then everyone guesses
    // Di's marbles.
    defeat_many(cy, "bo", 10)
    for marbles in [first, last] {
      expect attack(cy, "bo", marbles).text_at("error") == "enough"
      for child in [ann, bo, cy] {
        for builder in ["ann", "bo"] {
          _ = child.post("/weeks/1/machines/{builder}/replay", order(marbles))
          _ = attack(child, builder, marbles)
        }
      }
    }

    for (outsider, status) in [(ann, 409), (bo, 409), (cy, 409), (anonymous(), 401)] {
      expect outsider.put("/weeks/1/my-machine", sound).status() == status
      expect outsider.delete("/weeks/1/my-machine").status() == status
    }

    worlds.also_get([defeats_of_bo, "{defeats_of_bo}?from={among_dis}", defeats_of_ann])
  })
}

test "no sequence of requests breaks a rule or gets a 500" (seed: request_search.Seed) {
  set_time_limit(120s)
  request_search.run(with_server, seed, set_up_club)
}

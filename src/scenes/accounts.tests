// Scenes about enrolling children, logging in, and adding and removing leaders.
import json
import tasks
import server/scenarios {
  anonymous, as_user, checkpoint, count_writes_containing, kill, power_loss, start, wait,
}
import ./helpers {
  add_leader, attack, broken, change_password, close_building, credentials, enroll, hand_in,
  is_logged_in, log_in, order, scored, sort_three, start_week, try_log_in, with_server,
}

with scenarios

// ## Children

test "only a leader enrolls children, and each name is taken once" {
  with_server(() => {
    lee = log_in("lee")
    ann = enroll(lee, "ann")
    expect ann.post("/children", `{"name":"twin","password":"twin password"}`).status() == 403
    expect ann.post("/weeks", sort_three).status() == 403
    expect lee.post("/children", `{"name":"ANN","password":"ann password"}`).status() == 409
    expect lee.post("/children", `{"name":"a/b","password":"ann password"}`).status() == 400
    expect lee.get("/children").body == `{"children":["ann"]}`
  })
}

test "a new password or a removal logs a child out" {
  with_server(() => {
    lee = log_in("lee")
    (ann, bo) = (enroll(lee, "ann"), enroll(lee, "bo"))
    expect lee.put("/children/ann/password", `{"password":"a new password"}`).status() == 204
    expect ann.post("/logout", "").status() == 401
    expect anonymous().post("/login", "name=ann&password=a+new+password", :form).status() == 200

    expect lee.delete("/children/bo").status() == 204
    expect bo.post("/logout", "").status() == 401
    expect lee.delete("/children/bo").status() == 404
    expect lee.delete("/children/lee").status() == 403
  })
}

test "logging out ends just that session, even after a restart" {
  with_server(() => {
    first = enroll(log_in("lee"), "ann")
    second = log_in("ann")
    expect first.post("/logout", "").status() == 204
    expect not is_logged_in(first) and is_logged_in(second)

    kill()
    start([])
    expect not is_logged_in(first) and is_logged_in(second)
  })
}

// The library counts wrong guesses by name and address, and a new password doesn't clear the count.
test "with a new password, a child can log in within half a minute of a classmate's last guess" {
  with_server(() => {
    lee = log_in("lee")
    _ = enroll(lee, "ann")
    for i in 0..35 { expect try_log_in("ann", "guess {i}").status() == 401 }
    _ = tasks.all(
      () => tasks.map_index(2, i => try_log_in("ann", "one more guess {i}")),
      () => {
        wait(1s)
        expect lee.put("/children/ann/password", `{"password":"a new password"}`).status() == 204
        expect try_log_in("ann", "a new password").status() == 429
      },
    )

    stopped_at = Clock.now()
    expect try_log_in("ann", "a new password").status() == 200
    expect Clock.now() - stopped_at < 31s
  })
}

test "a child whose name looks like an email address is treated like any other" {
  name = each("ann@school.example", "m@x")
  with_server(() => {
    (lee, _, bo) = start_week()
    child = enroll(lee, name)
    hand_in(child, 1, broken)
    expect child.post("/weeks/1/machines/{name}/replay", order([3, 2, 1])).status() == 200

    close_building(bo)
    expect bo.get("/weeks/1/machines/{name}").int_at("size") == 2
    expect scored(attack(bo, name, [3, 2, 1])) == "defeated 10"
    expect bo.get("/weeks/1/machines/{name}/defeats").int_at("defeats.size") == 1

    expect lee.put("/children/{name}/password", `{"password":"a new password"}`).status() == 204
    expect lee.delete("/children/{name}").status() == 204
  })
}

// ## Leaders

test "a leader's new password ends all their sessions and nobody else's, and outlasts a restart" {
  with_server(() => {
    max = add_leader("max")
    (lee, also_lee) = (add_leader("lee"), log_in("lee"))
    ann = enroll(lee, "ann")
    since = checkpoint()
    changed = change_password(lee, "lee password", "purple marbles")
    expect changed.status() == 200
    renewed = as_user("lee").with_login(changed)
    for _ in 0..2 {
      expect not is_logged_in(lee) and not is_logged_in(also_lee)
      expect renewed.get("/children").status() == 200 and is_logged_in(max) and is_logged_in(ann)
      expect try_log_in("lee", "lee password").status() == 401
      expect try_log_in("lee", "purple marbles").status() == 200
      expect try_log_in("max", "max password").status() == 200
      power_loss()
      start([])
    }

    expect since.places_reached("purple marbles") == []
    expect count_writes_containing("purple marbles") == 0
  })
}

test "a change of password that's refused changes nothing" {
  with_server(() => {
    lee = log_in("lee")
    ann = enroll(lee, "ann")
    for guess in ["not his password", "ann password", ""] {
      wrong = change_password(lee, guess, "a new password")
      expect wrong.status() == 403 and wrong.text_at("error") == "bad_password"
    }

    for weak in ["x", "", "password", "y".repeat(4097)] {
      password = json.object().put("password", weak).finish()
      expect lee.put("/children/ann/password", password).status() == 400
      expect change_password(lee, "lee password", weak).status() == 400
    }

    expect lee.put("/my-password", `{"password":"a new password"}`).status() == 400
    expect change_password(ann, "ann password", "a new password").status() == 403
    for (name, client) in [("lee", lee), ("ann", ann)] {
      expect is_logged_in(client) and try_log_in(name, "{name} password").status() == 200
    }
  })
}

test "of two changes of password at once, one wins, and no login with the old one outlasts it" {
  with_server(() => {
    sessions = [log_in("lee"), log_in("lee")]
    (changes, login) = simulate(
      only: [],
      () => tasks.all(
        () => tasks.map_index(
          2,
          i => change_password(sessions[i], "lee password", "new password {i}"),
        ),
        () => try_log_in("lee", "lee password"),
      ),
    )

    expect changes.count(reply => reply.status() == 200) == 1
    for i, reply in changes {
      has_won = reply.status() == 200
      expect try_log_in("lee", "new password {i}").status() == if has_won { 200 } else { 401 }
      expect not is_logged_in(sessions[i])
      if has_won { expect is_logged_in(as_user("lee").with_login(reply)) }
    }

    if login.status() == 200 { expect not is_logged_in(as_user("lee").with_login(login)) }
  })
}

test "guessing can keep a leader from logging in, but there are three ways round it" {
  (school, home) = ("203.0.113.5", "198.51.100.7")
  with_server(() => {
    start(["STET_BEHIND_PROXY=http", "HOSTS=127.0.0.1"])  // so that callers can have addresses
    (lee, _) = (log_in("lee"), add_leader("kim"))
    stops_at = Clock.now() + 5m
    _ = tasks.all(
      () => tasks.map_index(3, _ => {
        while Clock.now() < stops_at {
          _ = try_log_in("lee", "guess {Clock.now()}", from: school)
          wait(1s)
        }
      }),
      () => {
        wait(4m)
        expect try_log_in("lee", "lee password", from: school).status() == 429
        expect lee.with_header("x-forwarded-for", school).get("/children").status() == 200
        expect try_log_in("lee", "lee password", from: home).status() == 200
        expect try_log_in("kim", "kim password", from: school).status() == 200
        expect Clock.now() < stops_at
      },
    )
  })
}

test "a start with REMOVE_LEADER takes away that leader's access, and nothing else" {
  with_server(() => {
    (lee, max) = (log_in("lee"), add_leader("max"))
    week = max.post("/weeks", sort_three)
    ann = enroll(max, "ann")
    for removed in ["max", "max", "ann", "nobody", "", "x".repeat(100_000)] {
      start(["REMOVE_LEADER={removed}", "LEADER_NAME=max"])
      expect not is_logged_in(max) and try_log_in("max", "max password").status() == 401
      expect lee.get("/children").body == `{"children":["ann"]}`
      expect ann.get("/weeks/1").body == week.body
      power_loss()
    }
  })
}

// Restarts the server with this value, and returns the log's lines about the setting.
fn start_removing(name: Str) -> List<Text> {
  since = checkpoint()
  start(["REMOVE_LEADER={name}"])
  since.log_lines().filter(line => line.contains("REMOVE_LEADER"))
}

test "each start logs one line that says what REMOVE_LEADER did, unless it's empty" {
  names = ["lee", "LEE", "ann", "le", "lee,max", "lee ", " ", "le\nle", ""]
  starts = [each(names), each(names)]
  with_server(() => {
    lee = log_in("lee")
    ann = enroll(lee, "ann")
    since = checkpoint()
    start([])
    expect not since.was_logged("REMOVE_LEADER")
    for name in starts {
      was_in = is_logged_in(lee)
      lines = start_removing(name)
      is_removed = was_in and not is_logged_in(lee)
      expect is_removed == (was_in and name is "lee" | "LEE" | "lee ") and is_logged_in(ann)

      expected: LogLine = if is_removed {
        "info: REMOVE_LEADER={name} named a leader, who was removed"
      } else if name == "ann" {
        "warn: REMOVE_LEADER={name} is a child's name, so nobody was removed"
      } else {
        "warn: REMOVE_LEADER={name} is nobody's name, so nobody was removed"
      }

      expect lines.join("\n") == if name == "" { "" } else { Str(expected) }
    }
  })
}

test "a removed leader stays out however their name is spelled, and a child may then have it" {
  (name, spelling) = each(("max", "MAX"), ("Max@club.example", "max@CLUB.example"))
  with_server(() => {
    (lee, leader) = (log_in("lee"), add_leader(name))
    start(["REMOVE_LEADER={spelling}"])
    expect not is_logged_in(leader)
    start(["REMOVE_LEADER=", "LEADER_NAME={spelling}"])
    expect try_log_in(name, "{name} password").status() == 401

    child = enroll(lee, name)
    start(["REMOVE_LEADER={name}", "LEADER_NAME={name}"])
    expect child.get("/children").status() == 403
  })
}

test "the last leader can be removed, and only a new name adds another" {
  with_server(() => {
    lee = log_in("lee")
    for _ in 0..2 {
      start(["REMOVE_LEADER=lee"])
      expect not is_logged_in(lee) and try_log_in("lee", "lee password").status() == 401
    }

    expect add_leader("max").get("/children").status() == 200
    start(["REMOVE_LEADER=", "LEADER_NAME=lee", "LEADER_PASSWORD=lee password"])
    expect try_log_in("lee", "lee password").status() == 401
  })
}

test "a new name that's in both settings isn't left a leader" {
  with_server(() => {
    start(["REMOVE_LEADER=max", "LEADER_NAME=max", "LEADER_PASSWORD=max password"])
    expect try_log_in("max", "max password").status() == 401
  })
}

test "a child's name in LEADER_NAME logs a warning, adds nobody, and is used up" {
  settings: List<Text> = ["LEADER_NAME=ann", "LEADER_PASSWORD=a leader's password"]
  with_server(() => {
    lee = log_in("lee")
    ann = enroll(lee, "ann")
    since = checkpoint()
    start(settings)
    expect since.was_logged("WARNING: no working admin has the admin's name")
    expect ann.get("/children").status() == 403
    expect try_log_in("ann", "a leader's password").status() == 401

    expect lee.delete("/children/ann").status() == 204
    start(settings)
    expect try_log_in("ann", "a leader's password").status() == 401
  })
}

test "LEADER_NAME adds a leader even to a full club" {
  with_server(() => {
    lee = log_in("lee")
    names = List.filled_by(499, i => "child{i}")
    for name in names {
      expect lee.post("/children", credentials(name)).status() == 201
    }

    kim = add_leader("kim")
    expect kim.get("/children").json_at("children") == json.encode(names)
    expect kim.post("/children", credentials("ann")).status() == 507
  })
}

test "a removed leader's place in a full club is free" {
  with_server(() => {
    lee = log_in("lee")
    _ = add_leader("max")
    for i in 0..498 {
      expect lee.post("/children", credentials("child{i}")).status() == 201
    }

    expect lee.post("/children", credentials("ann")).status() == 507
    start(["REMOVE_LEADER=max"])
    expect lee.post("/children", credentials("ann")).status() == 201
    expect lee.post("/children", credentials("bo")).status() == 507
  })
}

test "whatever fails during a start that removes a leader, they're never served again" {
  with_server(() => {
    (lee, max) = (log_in("lee"), add_leader("max"))
    kill()
    reply = simulate(() => {
      start(["REMOVE_LEADER=max"])
      max.get("/children")
    })

    expect reply.end is not :status(200)
    expect not is_logged_in(max) and is_logged_in(lee)
  })
}

test "no request removes a leader, or changes another leader's password" {
  with_server(() => {
    (lee, max) = (log_in("lee"), add_leader("max"))
    for name in ["lee", "max"] {
      expect lee.delete("/children/{name}").status() == 403
      expect lee.put("/children/{name}/password", `{"password":"a new password"}`).status() == 403
    }

    expect lee.post("/children", `{"name":"max","password":"a new password"}`).status() == 409
    expect change_password(lee, "max password", "a new password").status() == 403
    expect is_logged_in(lee) and is_logged_in(max)
    expect try_log_in("max", "max password").status() == 200
  })
}

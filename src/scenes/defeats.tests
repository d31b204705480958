// Scenes about what members are shown of the saved defeats.
import json
import tasks
import server/scenarios { TestClient, day, kill, start }
import ./helpers {
  attack, broken, close_building, defeat_many, defeats_of_ann, defeats_on, enroll, hand_in, log_in,
  no_gates, order, pages_of, resume_old_week, scored, sent_by, set_week, short_plan, skip_to, sound,
  start_week, with_old_data, with_server,
}

with scenarios

// ## Pages of defeats

test "the pages of defeats have each one that the caller may see, once" {
  with_old_data(() => {
    (lee, ann, _, cy, di) = resume_old_week()
    defeat_many(di, "ann", 6)
    defeat_many(di, "bo", 1)
    var everyones = sent_by("bo", 15) + sent_by("cy", 100) + sent_by("di", 6)
    for i in 0..8 {
      defeat_many(enroll(lee, "child{i}"), "ann", 10)
      everyones += sent_by("child{i}", 10)
    }

    everyones.sort()
    pages = pages_of(lee, defeats_of_ann)
    expect pages.map(page => page.int_at("defeats.size")) == [100, 100, 1]
    expect defeats_on(pages) == everyones

    // Hidden defeats take no room on a page, and don't make another seem to follow.
    for (child, own) in [
      (ann, sent_by("ann", 0)),
      (cy, sent_by("cy", 100)),
      (di, sent_by("di", 6)),
    ] {
      own_pages = pages_of(child, defeats_of_ann)
      expect own_pages.size == 1 and defeats_on(own_pages) == own.sorted()
    }

    // A leader's cursor is in the middle of Cy's defeats, and opens none of them to Di.
    borrowed = di.get("{defeats_of_ann}?from={pages[0].text_at("next")}")
    expect defeats_on([borrowed]) == sent_by("di", 6).sorted()

    skip_to("judged", day * 6, ann)
    expect defeats_on(pages_of(ann, defeats_of_ann)) == everyones
  })
}

// ## How each machine has fared

// Each entry of the week's list of machines, without its size and depth.
fn machines_of(client: TestClient, week: Int = 1) -> List<Text> {
  json.parse(client.get("/weeks/{week}/machines").body).at("machines").items().map(entry => {
    (defeats, points) = (entry.at("my_defeats").int(), entry.at("my_points").int())
    "{entry.at("builder").text()} {defeats} {points} {entry.at("example").json()}"
  })
}

test "the list of machines shows how each has fared, from building until after the judging" {
  with_server(() => {
    lee = log_in("lee")
    (ann, bo, cy) = (enroll(lee, "ann"), enroll(lee, "bo"), enroll(lee, "cy"))
    set_week(lee, short_plan())
    for (child, design) in [(ann, no_gates), (bo, sound), (cy, broken)] {
      hand_in(child, 1, design)
    }

    expect machines_of(ann) == ["ann 0 0 null"]
    expect machines_of(lee) == ["ann 0 0 null", "bo 0 0 null", "cy 0 0 null"]

    skip_to("attacking", 1h, lee)
    expect scored(attack(bo, "ann", [30, 20, 10])) == "defeated 10"
    expect scored(attack(bo, "ann", [9, 10, 8])) == "defeated 1"
    expect scored(attack(bo, "ann", [3, 2, 1])) == "repeat 0"
    expect scored(attack(bo, "ann", [1, 2, 3])) == "survived 0"
    expect machines_of(bo) == ["ann 2 11 [9,10,8]", "bo 0 0 null", "cy 0 0 null"]

    expect scored(attack(cy, "ann", [9, 2, 5])) == "defeated 10"
    expect scored(attack(ann, "cy", [2, 3, 1])) == "defeated 10"
    expect machines_of(lee) == ["ann 0 0 [9,2,5]", "bo 0 0 null", "cy 0 0 [2,3,1]"]
    replay = lee.post("/weeks/1/machines/cy/replay", order([2, 3, 1]))
    expect replay.json_at("end") == "[2,1,3]" and replay.json_at("mistake") != "null"

    // Until the judging, a child's example can only be an order of their own.
    expect machines_of(bo) == ["ann 2 11 [9,10,8]", "bo 0 0 null", "cy 0 0 null"]
    expect machines_of(ann) == ["ann 0 0 null", "bo 0 0 null", "cy 1 10 [2,3,1]"]

    skip_to("judged", 1h, lee)
    kill()
    start([])
    expect machines_of(bo) == ["ann 2 11 [9,2,5]", "bo 0 0 null", "cy 0 0 [2,3,1]"]
    expect machines_of(ann) == ["ann 0 0 [9,2,5]", "bo 0 0 null", "cy 1 10 [2,3,1]"]

    expect lee.delete("/children/cy").status() == 204
    expect machines_of(enroll(lee, "cy")) == ["ann 0 0 [9,2,5]", "bo 0 0 null"]

    set_week(lee, short_plan())
    hand_in(ann, 2, no_gates)
    skip_to("attacking", 1h, lee, week: 2)
    skip_to("judged", 1h, lee, week: 2)
    expect bo.get("/weeks/2/results").text_at("unsound.0.builder") == "ann"
    expect machines_of(bo, week: 2) == ["ann 0 0 null"]
    expect bo.get("/weeks/9/machines").status() == 404
  })
}

test "the list of machines counts the defeats that an older release saved, in full" {
  with_old_data(() => {
    (_, ann, bo, cy, _) = resume_old_week()
    expect machines_of(bo) == ["ann 15 24 [1,2,4,3,5]", "bo 0 0 null"]
    expect machines_of(cy) == ["ann 100 109 [1,2,3,5,4]", "bo 0 0 null"]
    expect machines_of(ann) == ["ann 0 0 null", "bo 99 108 [1,2,3,5,4]"]
  })
}

// A plain model of `machines_of` for one machine of week 1, from the caller's list of its defeats.
fn entry_from_defeats(client: TestClient, name: Str, builder: Str) -> Text {
  var defeats = 0, points = 0, orders = List<List<Int>>()
  for page in pages_of(client, "/weeks/1/machines/{builder}/defeats") {
    for row in json.parse(page.body).at("defeats").items() {
      orders.push(row.at("marbles").decode<List<Int>>())
      if row.at("attacker").opt_text() == name {
        defeats += 1
        points += row.at("points").int()
      }
    }
  }

  for track in reverse 0..5 { orders.sort_by(marbles => marbles[track]) }
  lightest = orders.first() else return "{builder} {defeats} {points} null"
  replay = client.post("/weeks/1/machines/{builder}/replay", order(lightest))
  expect replay.json_at("mistake") != "null"
  "{builder} {defeats} {points} {json.encode(lightest)}"
}

test "each caller's list of machines agrees with their lists of defeats" {
  is_judged = each(false, true)
  with_old_data(() => {
    (lee, ann, bo, cy, di) = resume_old_week()
    ed = enroll(lee, "ed")
    expect scored(attack(ed, "ann", [0, 0, 0, Int.max_value(), 0])) == "defeated 10"
    expect scored(attack(ed, "bo", [0, 0, 0, 1, 0])) == "defeated 10"
    expect lee.delete("/children/ed").status() == 204
    expect scored(attack(di, "ann", [0, 0, 0, 100, 7])) == "defeated 10"
    expect scored(attack(di, "ann", [0, 0, 0, 20, 0])) == "defeated 1"
    defeat_many(cy, "bo", 10)
    expect attack(cy, "bo", [0, 0, 0, 1, 0]).text_at("error") == "enough"
    if is_judged { skip_to("judged", day * 6, lee) }

    callers = [("lee", lee), ("ann", ann), ("bo", bo), ("cy", cy), ("di", di)]
    for (name, client) in callers[..] + [("ed", enroll(lee, "ed"))] {
      expect machines_of(client) == ["ann", "bo"].map(it => entry_from_defeats(client, name, it))
    }
  })
}

test "a list that's read during attacks has all of each defeat or none of it" {
  with_server(() => {
    (lee, _, bo) = start_week()
    cy = enroll(lee, "cy")
    close_building(bo)
    (bos, cys, during) = simulate(
      only: [],
      () => tasks.all(
        () => attack(bo, "ann", [3, 2, 1]),
        () => attack(cy, "ann", [2, 3, 1]),
        () => machines_of(bo)[0],
      ),
    )

    expect scored(bos) == "defeated 10" and scored(cys) == "defeated 10"
    expect during == "ann 0 0 null" or during == "ann 1 10 [3,2,1]"
    expect machines_of(bo)[0] == "ann 1 10 [3,2,1]" and machines_of(lee)[0] == "ann 0 0 [2,3,1]"
  })
}

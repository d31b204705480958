// The helpers that several files of scenes share. A scene runs the real server on a simulated
// network, disk and clock, and begins on Monday 2027-03-01, just after 09:00 UTC.
import json
import server/scenarios {
  Reply, TestClient, anonymous, as_user, becomes_true, day, move_clock, start,
}
import ../main

// ## The server

const first_leader: List<Text> = ["LEADER_NAME=lee", "LEADER_PASSWORD=lee password"]

pub fn with_server(scene: fn()) { scenarios.run(main.main, settings: first_leader, scene) }

// ## Accounts

pub fn credentials(name: Str) -> Text {
  json.object().put("name", name).put("password", "{name} password").finish()
}

// The server heeds the address `from` only if it's behind a proxy.
pub fn try_log_in(name: Str, password: Str, from: Str? = none) -> Reply {
  var stranger = anonymous()
  if from is some(address) { stranger = stranger.with_header("x-forwarded-for", address) }
  stranger.post("/login", json.object().put("name", name).put("password", password).finish())
}

pub fn log_in(name: Str) -> TestClient {
  as_user(name)
    .with_login(anonymous().post("/login", "name={name}&password={name}+password", :form))
}

pub fn is_logged_in(client: TestClient) -> Bool {
  status = client.get("/weeks").status()
  expect status is 200 | 401
  status == 200
}

pub fn enroll(leader: TestClient, name: Str) -> TestClient {
  expect leader.post("/children", credentials(name)).status() == 201
  log_in(name)
}

// Restarts the server with this leader in its settings.
pub fn add_leader(name: Str) -> TestClient {
  start(["LEADER_NAME={name}", "LEADER_PASSWORD={name} password"])
  log_in(name)
}

pub fn change_password(client: TestClient, from: Str, to: Str) -> Reply {
  client.put("/my-password", json.object().put("old_password", from).put("password", to).finish())
}

// ## Weeks

pub const wednesday = "2027-03-03T09:00:00Z"
pub const friday = "2027-03-05T09:00:00Z"

// A week's plan. `goal` is JSON and the times are text, so that each is sent just as it's written.
pub fn plan(
  tracks: Int = 3,
  goal: Str = `"sort"`,
  closes_at: Str = wednesday,
  judging_at: Str? = none,
) -> Text {
  job = json.object().put("tracks", tracks).raw("goal", goal)
  body = json.object().object("job", job).put("closes_at", closes_at)
  if judging_at is some(at) { body.put("judging_at", at).finish() } else { body.finish() }
}

pub const sort_three = plan()

// A plan to sort three tracks, in a week whose phases last this long from now.
pub fn short_plan(building: Duration = 1h, attacking: Duration = 1h) -> Text {
  closes_at = Clock.now() + building
  plan(closes_at: "{closes_at}", judging_at: "{closes_at + attacking}")
}

pub fn set_week(leader: TestClient, body: Str) {
  expect leader.post("/weeks", body).status() == 201
}

pub fn judging_body(moment: Moment) -> Text { json.object().put("judging_at", moment).finish() }

pub fn move_judging(client: TestClient, from_now: Duration) -> Reply {
  client.put("/weeks/1/judging", judging_body(Clock.now() + from_now))
}

// Moves the clock on, and waits for the week to reach this phase.
pub fn skip_to(phase: Str, by: Duration, client: TestClient, week: Int = 1) {
  move_clock(by)
  expect becomes_true(10s, () => client.get("/weeks/{week}").text_at("phase") == phase)
}

// These two are for a week 1 that was set with `sort_three`, and are called in this order.
pub fn close_building(client: TestClient) { skip_to("attacking", day * 2, client) }
pub fn reach_weekend(client: TestClient) { skip_to("judged", day * 4, client) }

// ## Machines and attacks

// Machines for `sort_three`. The first three are sound, and the last two aren't.
pub const sound = `{"gates":[[1,2],[2,3],[1,2]]}`
pub const longer = `{"gates":[[1,2],[2,3],[1,2],[1,2]]}`
pub const longer_with_wide_gate = `{"gates":[[1,3],[1,2],[2,3],[1,2]]}`
pub const broken = `{"gates":[[1,2],[2,3]]}`  // It fails whenever the lightest starts on the right.
pub const no_gates = `{"gates":[]}`

pub fn hand_in(child: TestClient, week: Int, design: Str) {
  expect child.put("/weeks/{week}/my-machine", design).status() == 200
}

pub fn order(marbles: [Int]) -> Text { json.object().put("marbles", marbles).finish() }

pub fn attack(client: TestClient, builder: Str, marbles: [Int], week: Int = 1) -> Reply {
  client.post("/weeks/{week}/machines/{builder}/attacks", order(marbles))
}

pub const defeats_of_ann = "/weeks/1/machines/ann/defeats"
pub const defeats_of_bo = "/weeks/1/machines/bo/defeats"

// ## Terms

pub fn term_body(first: Int, last: Int, best: Int? = none, name: Str = "Autumn") -> Text {
  term = json.object().put("name", name).put("first_week", first).put("last_week", last)
  if best is some(count) { term.put("best", count).finish() } else { term.finish() }
}

pub fn end_term(client: TestClient, number: Int) -> Reply { client.post("/terms/{number}/end", "") }

// ## Reading replies

// An attack's outcome and points, as in "defeated 10".
pub fn scored(reply: Reply) -> Text { "{reply.text_at("outcome")} {reply.int_at("points")}" }

// The code of a refusal, which has to be a 409.
pub fn conflict_in(reply: Reply) -> Text {
  expect reply.status() == 409
  reply.text_at("error")
}

// Follows `next` to the end of the list at `path`, and returns each page.
pub fn pages_of(client: TestClient, path: Str) -> List<Reply> {
  var pages = List<Reply>(), from = ""
  for _ in 0..5 {
    page = client.get("{path}?from={from}")
    pages.push(page)
    if page.json_at("next") == "null" { return pages }
    from = page.text_at("next")
  }

  panic("the pages don't end")
}

// Each row of these pages of defeats, as JSON, in sorted order.
pub fn defeats_on(pages: [Reply]) -> List<Text> {
  pages
    .flat_map(page => List.filled_by(page.int_at("defeats.size"), i => page.json_at("defeats.{i}")))
    .sorted()
}

// Each row is a child's place, name, points, points from attacks and points from machines. A term's
// rows end with their counted weeks.
pub fn ladder_of(client: TestClient, path: Str = "/ladder") -> List<Text> {
  rows = json.parse(client.get(path).body).at("ladder").items()
  rows.map(row => row.entries().map(field => field.value.json().replace(`"`, "")).join(" "))
}

// ## Clubs to start from

// Sets week 1's job, and returns the leader, Ann with a broken machine, and Bo with a sound one.
pub fn start_week() -> (TestClient, TestClient, TestClient) {
  lee = log_in("lee")
  (ann, bo) = (enroll(lee, "ann"), enroll(lee, "bo"))
  set_week(lee, sort_three)
  hand_in(ann, 1, broken)
  hand_in(bo, 1, sound)
  (lee, ann, bo)
}

// Plays and judges three weeks, and returns the leader, Ann, Bo and Cy.
pub fn play_three_weeks() -> (TestClient, TestClient, TestClient, TestClient) {
  lee = log_in("lee")
  (ann, bo, cy) = (enroll(lee, "ann"), enroll(lee, "bo"), enroll(lee, "cy"))
  for _ in 0..3 { set_week(lee, short_plan()) }
  for (child, design) in [(ann, sound), (bo, longer), (cy, no_gates)] { hand_in(child, 1, design) }
  for (child, design) in [(ann, no_gates), (bo, longer)] { hand_in(child, 2, design) }
  for (child, design) in [(ann, sound), (bo, longer), (cy, sound)] { hand_in(child, 3, design) }

  skip_to("attacking", 1h, lee, week: 3)
  expect scored(attack(bo, "cy", [3, 2, 1])) == "defeated 10"
  expect scored(attack(bo, "cy", [2, 1, 3])) == "defeated 1"
  expect scored(attack(cy, "ann", [3, 2, 1], week: 2)) == "defeated 10"
  skip_to("judged", 1h, lee, week: 3)
  (lee, ann, bo, cy)
}

// The all-time ladder after those weeks.
pub const all_time: List<Text> = ["1 bo 221 11 210", "2 ann 160 0 160", "3 cy 90 10 80"]

// ## The data of an older release

// test/old_data was saved by the release that let a child defeat one machine a hundred ways. Week 1
// sorts five tracks, and its attacks are open until the weekend. Ann's and Bo's machines have no
// gates. As if by `defeat_many`, Bo has beaten Ann's 15 ways and Cy 100, and Ann has beaten
// Bo's 99.
const old_header: [u8] = embed "../../test/old_data/state.0"
const old_journal: [u8] = embed "../../test/old_data/state.1"
const old_end: [u8] = embed "../../test/old_data/state.end"

pub fn with_old_data(scene: fn()) {
  scenarios.run(
    main.main,
    settings: first_leader,
    files: [
      ("data/state.0", old_header),
      ("data/state.1", old_journal),
      ("data/state.end", old_end),
    ],
    scene,
  )
}

// For a child in the old data, since a scene can't check a real password's hash.
pub fn welcome_back(leader: TestClient, name: Str) -> TestClient {
  password = json.object().put("password", "{name} password").finish()
  expect leader.put("/children/{name}/password", password).status() == 204
  log_in(name)
}

// Returns the leader, and then the old data's Ann, Bo, Cy and Di, whose defeats are stored in that
// order, and before any newcomer's.
pub fn resume_old_week() -> (TestClient, TestClient, TestClient, TestClient, TestClient) {
  lee = log_in("lee")
  (ann, bo) = (welcome_back(lee, "ann"), welcome_back(lee, "bo"))
  (lee, ann, bo, welcome_back(lee, "cy"), welcome_back(lee, "di"))
}

// Each number from 0 to 118 gives a different order of five marbles, and none is sorted.
pub fn unsorted(number: Int) -> List<Int> {
  var marbles = List<Int>(), rest = number + 1
  for weight in 1..=5 {
    marbles.insert(marbles.size - rest % weight, weight)
    rest /= weight
  }

  marbles
}

// Defeats a machine of the old week with the first `count` of those orders.
pub fn defeat_many(client: TestClient, builder: Str, count: Int) {
  for i in 0..count {
    expect attack(client, builder, unsorted(i)).text_at("outcome") == "defeated"
  }
}

// What `defeats_on` should find after `defeat_many`.
pub fn sent_by(name: Str, count: Int) -> List<Text> {
  List.filled_by(count, i => {
    points = if i == 0 { 10 } else { 1 }
    json.object().put("attacker", name).put("marbles", unsorted(i)).put("points", points).finish()
  })
}

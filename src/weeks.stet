// The routes by which a leader sets each week's job, and children read it.
import error
import json { Json }
import server/http { Created, Reply, Request, Response, SignedIn, Staff }
import server/verbs { Verbs }
import ./job { Job }
import ./paging { Cursor, page_size }
import ./reading
import ./schedule { Schedule }
import ./state { database, Phase, State, Week }

pub fn add_routes(edit router: http.Router<Text>) {
  router.read("GET /weeks", list)
  router.read("GET /weeks/:number", show)
  router.write("POST /weeks", create)
  router.write("PUT /weeks/:number", replan)
  router.write("PUT /weeks/:number/judging", move_judging)
}

data WeekResponse {
  week: Int,
  term: Int?,
  phase: Phase,
  job: Job,
  instructions: Text,
  closes_at: Moment,
  judging_at: Moment,
}

WeekResponse is Json { writes_null = true }

fn describe(state: State, number: Int, week: Week) -> WeekResponse {
  WeekResponse {
    week: number,
    term: state.term_of(number),
    phase: week.phase,
    job: week.job,
    instructions: week.job.instructions(),
    closes_at: week.schedule.closes_at,
    judging_at: week.schedule.judging_at,
  }
}

data WeeksResponse { weeks: List<WeekResponse>, next: Text? }
WeeksResponse is Json { writes_null = true }

// The newest week comes first.
fn list(_: SignedIn<Text>, request: Request, cursor: Cursor) -> WeeksResponse {
  reading.in_turn(request, (state, _) => {
    weeks = state.weeks.all().reversed()
    page = weeks.page(cursor.from, page_size, (number, week) => describe(state, number, week))
    WeeksResponse { weeks: page.items, next: page.next }
  })
}

fn show(_: SignedIn<Text>, number: Int) -> WeekResponse {
  state = database.state()
  describe(state, number, error.found(state.weeks.get(number)))
}

data Plan is Json { job: Job, closes_at: Moment, judging_at: Moment? }

fn Plan.to_week(self, now: Moment) -> Week {
  error.check(now < @closes_at, "closes_at has to be in the future")
  judging_at = @judging_at
    else schedule.weekend_after(@closes_at)
    else fail error.bad_request("closes_at is too far in the future")
  error.check(@closes_at < judging_at, "judging_at has to be after closes_at")
  Week { job: @job, schedule: Schedule { closes_at: @closes_at, judging_at } }
}

fn create(leader: Staff<Text>, request: Request, plan: Plan) -> Response {
  database.write(request, leader, (state, tx) => {
    number = state.weeks.size() + 1  // No week is ever removed.
    week = plan.to_week(tx.now)
    state.weeks.insert(number, week)
    Created(describe(state, number, week)).respond()
  })
}

fn replan(leader: Staff<Text>, request: Request, number: Int, plan: Plan) -> Response {
  database.write(request, leader, (state, tx) => {
    current = open_for_building(state, number, tx.now)
    week = plan.to_week(tx.now)
    if week.job != current.job and state.machines.count_under(number) > 0 {
      fail error.conflict("the job can't change once a machine is built", code: "has_machines")
    }

    state.weeks.put(number, week)
    http.json_of(200, describe(state, number, week))
  })
}

data NewJudging is Json { judging_at: Moment }

// The week's deadline is an index of its row, so clockwork follows the new time by itself.
fn move_judging(leader: Staff<Text>, request: Request, number: Int, new: NewJudging) -> Response {
  database.write(request, leader, (state, tx) => {
    var week = error.found(state.weeks.get(number))
    check_is_before_judging(week, tx.now)
    error.check(tx.now < new.judging_at, "judging_at has to be in the future")
    error.check(week.schedule.closes_at < new.judging_at, "judging_at has to be after closes_at")
    week.schedule.judging_at = new.judging_at
    state.weeks.put(number, week)
    http.json_of(200, describe(state, number, week))
  })
}

// Fails once the week's judging time has come, even if its results aren't out yet.
pub fn check_is_before_judging(week: Week, now: Moment) {
  if week.phase == :judged or now >= week.schedule.judging_at {
    fail error.conflict("attacks have ended for this week", code: "attacks_ended")
  }
}

// Returns the week, or fails if building has closed.
pub fn open_for_building(state: State, number: Int, now: Moment) -> Week {
  week = error.found(state.weeks.get(number))
  if not week.is_building(now) {
    fail error.conflict("building has closed for this week", code: "building_closed")
  }

  week
}

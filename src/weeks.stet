// The routes by which a leader sets each week's job.
import error
import json { Json }
import server/http { Created, Reply, Request, Response, Staff }
import server/verbs { Verbs }
import ./job { Job }
import ./schedule { Schedule }
import ./state { database, Week }

pub fn add_routes(edit router: http.Router<Text>) { router.write("POST /weeks", create) }

data WeekResponse is Json {
  week: Int,
  job: Job,
  instructions: Text,
  closes_at: Moment,
  judging_at: Moment,
}

fn describe(number: Int, week: Week) -> WeekResponse {
  WeekResponse {
    week: number,
    job: week.job,
    instructions: week.job.instructions(),
    closes_at: week.schedule.closes_at,
    judging_at: week.schedule.judging_at,
  }
}

data Plan is Json { job: Job, closes_at: Moment, judging_at: Moment? }

fn Plan.to_week(self, now: Moment) -> Week {
  error.check(now < @closes_at, "closes_at has to be in the future")
  judging_at = @judging_at
    else schedule.weekend_after(@closes_at)
    else fail error.bad_request("closes_at is too far in the future")
  error.check(@closes_at < judging_at, "judging_at has to be after closes_at")
  Week { job: @job, schedule: Schedule { closes_at: @closes_at, judging_at } }
}

fn create(leader: Staff<Text>, request: Request, plan: Plan) -> Response {
  database.write(request, leader, (state, tx) => {
    number = state.weeks.size() + 1  // No week is ever removed.
    week = plan.to_week(tx.now)
    state.weeks.insert(number, week)
    Created(describe(number, week)).respond()
  })
}

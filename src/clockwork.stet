// What the service does by itself as each week's deadlines pass.
import server/http
import server/jobs
import server/saved_state { Tx }
import ./access
import ./job { Job }
import ./points
import ./ranking
import ./state { Award, database, State }

pub fn add_jobs(edit router: http.Router<Text>) {
  router.background(() => jobs.when_due(database, s => s.weeks.times(it => it.deadline), advance))
}

// Moves a week on to its next phase. After a panic nothing is saved, and the week is tried again.
fn advance(edit state: State, edit tx: Tx, number: Int) {
  var week = state.weeks.get(number) else panic("a week that's due is there")
  match week.phase {
    :building => {
      if tx.now < week.schedule.closes_at { panic("a week isn't due until building closes") }
      week.phase = :attacking
    }
    :attacking => {
      if tx.now < week.schedule.judging_at { panic("a week isn't due again until the judging") }
      judge_week(edit state, number, week.job)
      week.phase = :judged
    }
    :judged => panic("a week that's been judged is never due")
  }

  state.weeks.put(number, week)
}

fn judge_week(edit state: State, number: Int, job: Job) {
  keys = state.machines.all().under(number).keys()
  machines = keys.map(((_, builder)) => {
    (access.read_revealed(state, number, builder) else panic("building has closed")).gates
  })

  for at, verdict in ranking.judge_all(job, machines) {
    invariant every i in 0..at { state.awards.row(keys[i]) is not none }

    state.awards.insert(keys[at], Award { verdict, points: points.for_machine(verdict.finding) })
  }
}

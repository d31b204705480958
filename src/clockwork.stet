// What the service does by itself as each week's deadlines pass.
import server/http
import server/jobs
import server/saved_state { Tx }
import ./access
import ./job { Job }
import ./points
import ./ranking
import ./state { Award, database, State }

pub fn add_jobs(edit router: http.Router<Text>) {
  router.background(() => jobs.when_due(database, s => s.weeks.times(it => it.deadline), advance))
}

// Moves a week on to its next phase. After a panic nothing is saved, and the week is tried again.
fn advance(edit state: State, edit tx: Tx, number: Int) {
  var week = state.weeks.get(number) else panic("a week that's due is there")
  match week.phase {
    :building => {
      if tx.now < week.schedule.closes_at { panic("a week isn't due until building closes") }
      week.phase = :attacking
    }
    :attacking => {
      if tx.now < week.schedule.judging_at { panic("a week isn't due again until the judging") }
      judge_week(edit state, number, week.job)
      week.phase = :judged
    }
    :judged => panic("a week that's been judged is never due")
  }

  state.weeks.put(number, week)
}

fn judge_week(edit state: State, number: Int, job: Job) {
  claim identical(state, State { ..old state, awards: state.awards })
  claim ranking.are_numbered(state.verdicts_in(number))
  claim every key: (Int, Text) {
    if key.0 == number and state.machines.row(key) is not none {
      (old state).awards.row(key) is none
        and state.awards.row(key) is some(award)
        and state.gates_of(key) is some(gates)
        and ranking.is_true_of(award.verdict, job, gates)
        and award.points == points.for_machine(award.verdict.finding)
    } else {
      identical(state.awards.row(key), (old state).awards.row(key))
    }
  }

  keys = state.machines.all().under(number).keys()
  machines = keys.map(((_, builder)) => {
    (access.read_revealed(state, number, builder) else panic("building has closed")).gates
  })

  verdicts = ranking.judge_all(job, machines)
  prove every i in 0..keys.size { keys[i].0 == number }
  prove every i in 0..keys.size {
    state.gates_of(keys[i]) is some(gates) and identical(gates, machines[i])
  }

  for at, verdict in verdicts {
    invariant every i in 0..at { (old state).awards.row(keys[i]) is none }
    invariant every i in 0..at {
      state.awards.row(keys[i]) is some(award)
        and identical(award.verdict, verdicts[i])
        and award.points == points.for_machine(award.verdict.finding)
    }

    invariant every key: (Int, Text) {
      keys[..at].has(key) or identical(state.awards.row(key), (old state).awards.row(key))
    }

    state.awards.insert(keys[at], Award { verdict, points: points.for_machine(verdict.finding) })
  }

  prove state.verdicts_in(number).size == verdicts.size
  prove identical(state.verdicts_in(number), verdicts)
}

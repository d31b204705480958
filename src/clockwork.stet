// What the service does by itself as each week's deadlines pass.
import server/http
import server/jobs
import server/saved_state { Tx }
import ./state { database, State }

pub fn add_jobs(edit router: http.Router<Text>) {
  router.background(() => jobs.when_due(database, s => s.weeks.times(it => it.deadline), advance))
}

// Moves a week on to its next phase.
fn advance(edit state: State, edit _tx: Tx, number: Int) {
  var week = state.weeks.get(number) else panic("a week that's due is there")
  match week.phase {
    :building => week.phase = :attacking
    :attacking => week.phase = :judged
    :judged => panic("a week that's been judged is never due")
  }

  state.weeks.put(number, week)
}

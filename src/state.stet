// The stored data. The rules that every change to it follows are in rules.stet.
part rules

import server/private_rows { Private }
import server/saved_state { Tx }
import server/store
import ./job { Job }
import ./judge
import ./machine { fits, Gate }
import ./ranking { Verdict }
import ./schedule { Schedule }
import ./shape { Shape, shape_of }
import ./standing { Score, Standing }
import ./term { Term }

// Children have role 0.
pub const leader_role = 1

pub type Phase = building | attacking | judged

// The phase is saved, and not worked out from the time, so that setting the clock back can't reopen
// building once the machines have been seen. It may be moved on late, so each move that a child
// makes checks the deadline too.
pub data Week { job: Job, schedule: Schedule, phase: Phase = :building }

pub fn Week.is_building(self, now: Moment) -> Bool {
  @phase == :building and now < @schedule.closes_at
}

pub data WeekIndexes { deadline: store.Due }

pub WeekIndexes is store.Indexes<Int, Week> {
  fn add_keys(edit self, _number: Int, week: Week) {
    match week.phase {
      :building => @deadline.add(week.schedule.closes_at)
      :attacking => @deadline.add(week.schedule.judging_at)
      :judged => {}
    }
  }
}

pub data Machine { gates: List<Gate> }

// An attack that worked. Those that didn't aren't saved.
pub data Defeat { marbles: List<Int>, points: Size }

// The week, the builder, the attacker and the shape of the order, so an attack has only one row.
pub type DefeatKey = (Int, Text, Text, Shape)

// The points that each attacker has earned, in all and in each week.
pub data DefeatIndexes { points: store.Index<Text>, weekly_points: store.Index<(Int, Text)> }

pub DefeatIndexes is store.Indexes<DefeatKey, Private<Defeat>> {
  fn add_keys(edit self, key: DefeatKey, stored: Private<Defeat>) {
    earned = stored.read_for_index(@points).points
    @points.add_amount(stored.owner, earned)
    @weekly_points.add_amount((key.0, stored.owner), earned)
  }
}

// How a machine did on the weekend.
pub data Award { verdict: Verdict, points: Size }

// The points that each builder has earned.
pub data AwardIndexes { points: store.Index<Text> }

pub AwardIndexes is store.Indexes<(Int, Text), Award> {
  fn add_keys(edit self, key: (Int, Text), award: Award) { @points.add_amount(key.1, award.points) }
}

// The store refuses any change that would leave a week in two terms.
pub data TermIndexes { week: store.Index<Int> }

pub TermIndexes is store.Indexes<Int, Term> {
  fn add_keys(edit self, _number: Int, term: Term) {
    claim every week: Int {
      @week.has(week) == ((old @week).has(week) or term.has_week(week))
    }

    for week in term.first_week..=term.last_week { @week.add_unique(week) }
  }
}

pub type State {
  // By number, from 1.
  pub weeks: store.Table<Int, Week, store.InMemory, WeekIndexes> = store.Table(),

  // By week and builder. The trial save in health.stet also adds rows under week 0, and removes
  // them in the same change, so keep that week unused and the builder's text unlimited.
  pub machines: store.Table<(Int, Text), Private<Machine>> = store.Table(),

  pub defeats: store.Table<DefeatKey, Private<Defeat>, store.InMemory, DefeatIndexes> =
    store.Table(),

  // By week and builder.
  pub awards: store.Table<(Int, Text), Award, store.InMemory, AwardIndexes> = store.Table(),

  // By number, from 1.
  pub terms: store.Table<Int, Term, store.InMemory, TermIndexes> = store.Table(),

  // By term. A term has ended once its ladder is saved here.
  pub final_ladders: store.Table<Int, List<Standing>> = store.Table(),
}

pub State is store.Tables

pub const database = saved_state.Database<State>.new()

// Whether building has closed for good in this week.
pub fn State.has_closed(self, number: Int) -> Bool {
  @weeks.get(number) is some(week) and week.phase != :building
}

// The verdict on each of this week's machines that has one.
pub fn State.verdicts_in(self, number: Int) -> List<Verdict> {
  @machines.all().under(number).keys().filter_map(key => @awards.get(key)?.verdict)
}

// The number of the term that this week is in.
pub fn State.term_of(self, week: Int) -> Int? {
  claim every number: Int { (result == number) == @is_in_term(week, number) }

  @terms.find(it => it.week, week)?.0
}

pub spec fn State.is_in_term(self, week: Int, number: Int) -> Bool {
  @terms.row(number) is some(term) and term.has_week(week)
}

pub fn State.score_in(self, week: Int, child: Str) -> Score {
  Score {
    from_attacks: @defeats.sum_by(it => it.weekly_points, (week, child)),
    from_machines: @awards.get((week, child))?.points else 0,
  }
}

pub spec fn State.gates_of(self, key: (Int, Text)) -> List<Gate>? {
  stored = try @machines.row(key)
  stored.read(private_rows.read_as(key.1))?.gates
}

// Withdraws a removed child's machines from the weeks that are still being built. Call it in the
// change that removes them, since building may have closed by the next. The rest of their rows hold
// no name, and stay so that nobody else's rank or points change.
pub fn State.remove_member(edit self, tx: Tx, id: Str) {
  require tx.members.get(id) is none

  // A new table won't compile until it's listed here.
  State { weeks: _, machines: _, defeats: _, awards: _, terms: _, final_ladders: _ } = self
  for number in @weeks.all().keys() {
    if @weeks.get(number) is some(week) and week.is_building(tx.now) {
      @machines.remove((number, id))
    }
  }
}

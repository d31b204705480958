// The stored data, and the rules that every change to it follows.
import server/private_rows { Private }
import server/saved_state { Tx }
import server/store
import ./job { Job }
import ./judge
import ./machine { fits, Gate }
import ./ranking { Verdict }
import ./schedule { Schedule }
import ./shape { Shape, shape_of }
import ./standing { Score, Standing }
import ./term { Term }

// Children have role 0.
pub const leader_role = 1

pub type Phase = building | attacking | judged

// The phase is saved, and not worked out from the time, so that setting the clock back can't reopen
// building once the machines have been seen. It may be moved on late, so each move that a child
// makes checks the deadline too.
pub data Week { job: Job, schedule: Schedule, phase: Phase = :building }

pub fn Week.is_building(self, now: Moment) -> Bool {
  @phase == :building and now < @schedule.closes_at
}

// Whether `new` is this week with only its judging moved, from one time that's yet to come to
// another.
fn Week.may_move_judging_to(self, new: Week, now: Moment) -> Bool {
  (new.job, new.phase, new.schedule.closes_at) == (@job, @phase, @schedule.closes_at)
    and @phase != :judged
    and now < @schedule.judging_at
    and now < new.schedule.judging_at
}

pub data WeekIndexes { deadline: store.Due }

pub WeekIndexes is store.Indexes<Int, Week> {
  fn add_keys(edit self, _number: Int, week: Week) {
    match week.phase {
      :building => @deadline.add(week.schedule.closes_at)
      :attacking => @deadline.add(week.schedule.judging_at)
      :judged => {}
    }
  }
}

pub data Machine { gates: List<Gate> }

// An attack that worked. Those that didn't aren't saved.
pub data Defeat { marbles: List<Int>, points: Size }

// The week, the builder, the attacker and the shape of the order, so an attack has only one row.
pub type DefeatKey = (Int, Text, Text, Shape)

// The points that each attacker has earned, in all and in each week.
pub data DefeatIndexes { points: store.Index<Text>, weekly_points: store.Index<(Int, Text)> }

pub DefeatIndexes is store.Indexes<DefeatKey, Private<Defeat>> {
  fn add_keys(edit self, key: DefeatKey, stored: Private<Defeat>) {
    earned = stored.read_for_index(@points).points
    @points.add_amount(stored.owner, earned)
    @weekly_points.add_amount((key.0, stored.owner), earned)
  }
}

// How a machine did on the weekend.
pub data Award { verdict: Verdict, points: Size }

// The points that each builder has earned.
pub data AwardIndexes { points: store.Index<Text> }

pub AwardIndexes is store.Indexes<(Int, Text), Award> {
  fn add_keys(edit self, key: (Int, Text), award: Award) { @points.add_amount(key.1, award.points) }
}

// The store refuses any change that would leave a week in two terms.
pub data TermIndexes { week: store.Index<Int> }

pub TermIndexes is store.Indexes<Int, Term> {
  fn add_keys(edit self, _number: Int, term: Term) {
    claim every week: Int {
      @week.has(week) == ((old @week).has(week) or term.has_week(week))
    }

    for week in term.first_week..=term.last_week { @week.add_unique(week) }
  }
}

pub type State {
  // By number, from 1.
  pub weeks: store.Table<Int, Week, store.InMemory, WeekIndexes> = store.Table(),

  // By week and builder.
  pub machines: store.Table<(Int, Text), Private<Machine>> = store.Table(),

  pub defeats: store.Table<DefeatKey, Private<Defeat>, store.InMemory, DefeatIndexes> =
    store.Table(),

  // By week and builder.
  pub awards: store.Table<(Int, Text), Award, store.InMemory, AwardIndexes> = store.Table(),

  // By number, from 1.
  pub terms: store.Table<Int, Term, store.InMemory, TermIndexes> = store.Table(),

  // By term. A term has ended once its ladder is saved here.
  pub final_ladders: store.Table<Int, List<Standing>> = store.Table(),
}

pub State is store.Tables

pub const database = saved_state.Database<State>.new()

// Whether building has closed for good in this week.
pub fn State.has_closed(self, number: Int) -> Bool {
  @weeks.get(number) is some(week) and week.phase != :building
}

// The verdict on each of this week's machines that has one.
pub fn State.verdicts_in(self, number: Int) -> List<Verdict> {
  @machines.all().under(number).keys().filter_map(key => @awards.get(key)?.verdict)
}

// The number of the term that this week is in.
pub fn State.term_of(self, week: Int) -> Int? {
  claim every number: Int { (result == number) == @is_in_term(week, number) }

  @terms.find(it => it.week, week)?.0
}

pub spec fn State.is_in_term(self, week: Int, number: Int) -> Bool {
  @terms.row(number) is some(term) and term.has_week(week)
}

pub fn State.score_in(self, week: Int, child: Str) -> Score {
  Score {
    from_attacks: @defeats.sum_by(it => it.weekly_points, (week, child)),
    from_machines: @awards.get((week, child))?.points else 0,
  }
}

pub spec fn State.gates_of(self, key: (Int, Text)) -> List<Gate>? {
  stored = try @machines.row(key)
  stored.read(private_rows.read_as(key.1))?.gates
}

// Each result is in a judged week, and is the truth about the machine that its builder handed in.
pub spec fn State.has_true_results(self) -> Bool {
  every key: (Int, Text) {
    if @awards.row(key) is some(award) {
      @weeks.row(key.0) is some(week)
        and week.phase == :judged
        and @gates_of(key) is some(gates)
        and ranking.is_true_of(award.verdict, week.job, gates)
    }
  }
}

spec fn State.has_separate_terms(self) -> Bool {
  every a: Int {
    every b: Int {
      if a != b and @terms.row(a) is some(one) and @terms.row(b) is some(other) {
        one.last_week < other.first_week or other.last_week < one.first_week
      }
    }
  }
}

pub proof fn new_state_has_separate_terms() { claim State {}.has_separate_terms() }

pub proof fn new_state_has_true_results() { claim State {}.has_true_results() }

// Withdraws a removed child's machines from the weeks that are still being built. Call it in the
// change that removes them, since building may have closed by the next. The rest of their rows hold
// no name, and stay so that nobody else's rank or points change.
pub fn State.remove_member(edit self, tx: Tx, id: Str) {
  require tx.members.get(id) is none

  // A new table won't compile until it's listed here.
  State { weeks: _, machines: _, defeats: _, awards: _, terms: _, final_ladders: _ } = self
  for number in @weeks.all().keys() {
    if @weeks.get(number) is some(week) and week.is_building(tx.now) {
      @machines.remove((number, id))
    }
  }
}

pub State is saved_state.Stored {
  keeps_members = true

  // This runs after every change, whichever route or job made it. If a rule is broken, nothing is
  // saved.
  fn rules(before: State, after: State, edit tx: Tx) {
    // A new table won't compile until it's listed here.
    State { weeks, machines, defeats, awards, terms, final_ladders } = after

    set_by_leader = weeks.all_changes(before.weeks, (_, old_week, new_week) => {
      is_same_plan = old_week?.job == new_week?.job and old_week?.schedule == new_week?.schedule
      is_still_building =
        (old_week?.is_building(tx.now) else true) and (new_week?.is_building(tx.now) else false)
      moves_judging =
        old_week is some(from) and new_week is some(to) and from.may_move_judging_to(to, tx.now)
      is_same_plan or (tx.role >= leader_role and (is_still_building or moves_judging))
    })

    kept_set_by_leader = tx.keeps_rule(
      "only a leader plans a week, and once building closes can only move a judging that's to come",
      set_by_leader,
    )
    proved require kept_set_by_leader

    // The phase may be moved on late, so until then it's the deadline that keeps children out.
    stays_closed = weeks.all_changes(before.weeks, (_, old_week, new_week) => {
      was = old_week?.schedule else return true
      (tx.now < was.closes_at or new_week?.schedule.closes_at == was.closes_at)
        and (tx.now < was.judging_at or new_week?.schedule.judging_at == was.judging_at)
    })

    kept_stays_closed = tx.keeps_rule("a deadline that has come never moves", stays_closed)
    proved require kept_stays_closed

    in_order = weeks.all_changes(before.weeks, (_, old_week, new_week) => {
      match (old_week?.phase, new_week?.phase) {
        (none, some(:building))
          | (some(:building), some(:attacking))
          | (some(:attacking), some(:judged)) => true
        (old_phase, new_phase) => old_phase == new_phase
      }
    })

    kept_in_order =
      tx.keeps_rule("a week goes through its phases in order, and is never removed", in_order)
    proved require kept_in_order

    on_time = weeks.all_changes(before.weeks, (_, old_week, new_week) => {
      week = old_week else return true
      new_week?.phase == week.phase or match week.phase {
        :building => tx.now >= week.schedule.closes_at
        :attacking | :judged => tx.now >= week.schedule.judging_at
      }
    })

    kept_on_time = tx.keeps_rule("a week never leaves a phase before its deadline", on_time)
    proved require kept_on_time

    same_job = weeks.all_changes(before.weeks, (number, old_week, new_week) => {
      old_week is none or old_week?.job == new_week?.job or machines.count_under(number) == 0
    })

    kept_same_job = tx.keeps_rule("a job doesn't change under its machines", same_job)
    proved require kept_same_job

    built_in_time = machines.all_changes(before.machines, ((number, builder), _, row) => {
      is_own = builder == tx.user_id and tx.role < leader_role
      goes_with_builder = tx.role >= leader_role and row is none and tx.members.get(builder) is none
      (is_own or goes_with_builder)
        and before.weeks.get(number) is some(week)
        and week.phase == :building
        and tx.now < week.schedule.closes_at
    })

    kept_built_in_time = tx.keeps_rule(
      "a machine changes only by its builder or as they're removed, until building closes",
      built_in_time,
    )
    proved require kept_built_in_time

    well_built = machines.all_changes(before.machines, ((number, builder), _, new_machine) => {
      stored = new_machine else return true
      stored.read(private_rows.read_as(builder)) is some(built)
        and weeks.get(number) is some(week)
        and fits(built.gates, week.job.tracks)
    })

    kept_well_built =
      tx.keeps_rule("a machine is its builder's, and fits its week's tracks", well_built)
    proved require kept_well_built

    scored_once = defeats.all_old_rows(before.defeats, _ => false)
    kept_scored_once =
      tx.keeps_rule("an attack that has scored is never scored again, or lost", scored_once)
    proved require kept_scored_once

    sent_in_time = defeats.all_changes(before.defeats, ((number, builder, attacker, _), _, _) => {
      attacker == tx.user_id
        and attacker != builder
        and tx.role < leader_role
        and before.weeks.get(number) is some(week)
        and week.phase == :attacking
        and tx.now < week.schedule.judging_at
    })

    kept_sent_in_time =
      tx.keeps_rule("a child attacks only a rival, and only while attacks are open", sent_in_time)
    proved require kept_sent_in_time

    is_real = defeats.all_changes(before.defeats, ((number, builder, attacker, shape), _, row) => {
      defeat = row?.read(private_rows.read_as(attacker)) else return false
      stored = machines.get((number, builder)) else return false
      built = stored.read(private_rows.read_as(builder)) else return false
      weeks.get(number) is some(week)
        and defeat.marbles.size == week.job.tracks
        and shape == shape_of(defeat.marbles)
        and judge.is_defeated_by(week.job, built.gates, defeat.marbles)
    })

    kept_is_real =
      tx.keeps_rule("a saved attack defeats its machine, and is kept under its shape", is_real)
    proved require kept_is_real

    // The amounts are written out, so that a slip in points.stet can't change the rule with it. Two
    // defeats that were saved together could each pass for the first, so they come one at a time.
    fairly_paid = defeats.all_changes(before.defeats, ((number, builder, attacker, _), _, row) => {
      defeat = row?.read(private_rows.read_as(attacker)) else return false
      earlier = before.defeats.count_under((number, builder, attacker))
      defeat.points == (if earlier == 0 { 10 } else { 1 })
        and earlier < 10
        and defeats.count_under((number, builder, attacker)) == earlier + 1
    })

    kept_fairly_paid =
      tx.keeps_rule("a child's first defeat of a machine earns 10, and 9 more earn 1", fairly_paid)
    proved require kept_fairly_paid

    // The rule above counts the earlier defeats, and this one adds up what they really paid.
    within_cap = defeats.all_changes(before.defeats, ((number, builder, attacker, _), _, _) => {
      rows = defeats.all().under((number, builder, attacker)).values()
      rows.sum(stored => stored.read(private_rows.read_as(attacker))?.points else 0) <= 19
    })

    tx.guard_rule("no new defeat takes a child past 19 points from one machine", within_cap)

    are_final = awards.all_changes(before.awards, ((number, _), old_award, _) => {
      old_award is none
        and before.weeks.get(number)?.phase == :attacking
        and weeks.get(number)?.phase == :judged
    })

    kept_are_final =
      tx.keeps_rule("results are saved only as their week is judged, and are final", are_final)
    proved require kept_are_final

    has_machine = awards.all_changes(before.awards, (key, _, _) => machines.has(key))
    kept_has_machine = tx.keeps_rule("each result has a machine", has_machine)
    proved require kept_has_machine

    well_judged = awards.all_changes(before.awards, ((number, builder), _, new_award) => {
      award = new_award else return false
      stored = machines.get((number, builder)) else return false
      built = stored.read(private_rows.read_as(builder)) else return false
      weeks.get(number) is some(week) and award.verdict.suits(week.job, built.gates)
    })

    kept_well_judged = tx.keeps_rule(
      "a result has its machine's size and depth, and a failure has an order that shows it",
      well_judged,
    )
    proved require kept_well_judged

    all_judged = weeks.all_changes(before.weeks, (number, _, new_week) => {
      new_week?.phase != :judged or machines.all().under(number).keys().all(key => awards.has(key))
    })

    kept_all_judged = tx.keeps_rule("each machine of a judged week has a result", all_judged)
    proved require kept_all_judged

    fairly_ranked = weeks.all_changes(before.weeks, (number, _, new_week) => {
      new_week?.phase != :judged or ranking.has_right_ranks(after.verdicts_in(number))
    })

    kept_fairly_ranked =
      tx.keeps_rule("a rank counts the week's better sound machines", fairly_ranked)
    proved require kept_fairly_ranked

    paid_by_rank = awards.all_changes(before.awards, (_, _, new_award) => {
      award = new_award else return false
      award.points == match award.verdict.finding {
        :sound(rank) => if 1 <= rank <= 3 { 90 - 10 * rank } else { 50 }
        :unsound(_) => 0
      }
    })

    kept_paid_by_rank = tx.keeps_rule(
      "a sound machine earns 80, 70, 60 or 50 by its rank, and no other earns any",
      paid_by_rank,
    )
    proved require kept_paid_by_rank

    led = terms.all_changes(before.terms, (_, _, new_term) => {
      tx.role >= leader_role and new_term is not none
    })

    kept_led = tx.keeps_rule("only a leader sets a term, and none is removed", led)
    proved require kept_led

    ended_in_time = final_ladders.all_changes(before.final_ladders, (number, _, _) => {
      term = terms.get(number) else return false
      tx.role >= leader_role
        and every week in term.first_week..=term.last_week { weeks.get(week)?.phase == :judged }
    })

    kept_ended_in_time =
      tx.keeps_rule("only a leader ends a term, once all of its weeks are judged", ended_in_time)
    proved require kept_ended_in_time

    stays_ended = final_ladders.all_old_rows(before.final_ladders, _ => false)
      and terms.all_changes(before.terms, (number, old_term, _) => {
        old_term is none or not final_ladders.has(number)
      })

    kept_stays_ended = tx.keeps_rule("an ended term and its ladder never change", stays_ended)
    proved require kept_stays_ended

    // This is proved and never run. A change gets about a second, and the largest club's judging
    // would take half of that if it were done twice.
    if not tx.skips_proof {
      proved require if before.has_true_results() { after.has_true_results() }

      // At run time, it's the unique index that sees to this.
      proved require if before.has_separate_terms() { after.has_separate_terms() }
    }
  }
}

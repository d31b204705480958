// The rules that every change to the stored data follows, with a function for each subject.
part of state

pub State is saved_state.Stored {
  keeps_members = true

  // This runs after every change, whichever route or job made it. If a rule is broken, nothing is
  // saved.
  fn rules(before: State, after: State, edit tx: Tx) {
    // A new table won't compile until it's listed here.
    State { weeks: _, machines: _, defeats: _, awards: _, terms: _, final_ladders: _ } = after

    week_rules(before, after, edit tx)
    machine_rules(before, after, edit tx)
    defeat_rules(before, after, edit tx)
    result_rules(before, after, edit tx)
    term_rules(before, after, edit tx)

    // These two, about results and terms, are proved and never run. Keep them here: it takes a
    // `proved require` in this function to pass those of the five above on to the routes.
    if not tx.skips_proof {
      // A change gets about a second, and the largest club's judging would take half of that if it
      // were done twice.
      proved require if before.has_true_results() { after.has_true_results() }

      // At run time, it's the unique index that sees to this.
      proved require if before.has_separate_terms() { after.has_separate_terms() }
    }
  }
}

// ## Weeks

fn week_rules(before: State, after: State, edit tx: Tx) {
  State { weeks, machines, .. } = after

  planned_by_leader = weeks.all_changes(before.weeks, (_, old_week, new_week) => {
    is_same_plan = old_week?.job == new_week?.job and old_week?.schedule == new_week?.schedule
    is_still_building =
      (old_week?.is_building(tx.now) else true) and (new_week?.is_building(tx.now) else false)
    moves_judging =
      old_week is some(from) and new_week is some(to) and from.may_move_judging_to(to, tx.now)
    is_same_plan or (tx.role >= leader_role and (is_still_building or moves_judging))
  })

  kept_planned_by_leader = tx.keeps_rule(
    "only a leader plans a week, and once building closes can only move a judging that's to come",
    planned_by_leader,
  )
  proved require kept_planned_by_leader

  // The phase may be moved on late, so until then it's the deadline that keeps children out.
  deadline_stays = weeks.all_changes(before.weeks, (_, old_week, new_week) => {
    was = old_week?.schedule else return true
    (tx.now < was.closes_at or new_week?.schedule.closes_at == was.closes_at)
      and (tx.now < was.judging_at or new_week?.schedule.judging_at == was.judging_at)
  })

  kept_deadline_stays = tx.keeps_rule("a deadline that has come never moves", deadline_stays)
  proved require kept_deadline_stays

  phases_in_order = weeks.all_changes(before.weeks, (_, old_week, new_week) => {
    match (old_week?.phase, new_week?.phase) {
      (none, some(:building))
        | (some(:building), some(:attacking))
        | (some(:attacking), some(:judged)) => true
      (old_phase, new_phase) => old_phase == new_phase
    }
  })

  kept_phases_in_order =
    tx.keeps_rule("a week goes through its phases in order, and is never removed", phases_in_order)
  proved require kept_phases_in_order

  waits_for_deadline = weeks.all_changes(before.weeks, (_, old_week, new_week) => {
    week = old_week else return true
    new_week?.phase == week.phase or match week.phase {
      :building => tx.now >= week.schedule.closes_at
      :attacking | :judged => tx.now >= week.schedule.judging_at
    }
  })

  kept_waits_for_deadline =
    tx.keeps_rule("a week never leaves a phase before its deadline", waits_for_deadline)
  proved require kept_waits_for_deadline

  job_stays = weeks.all_changes(before.weeks, (number, old_week, new_week) => {
    old_week is none or old_week?.job == new_week?.job or machines.count_under(number) == 0
  })

  kept_job_stays = tx.keeps_rule("a job doesn't change under its machines", job_stays)
  proved require kept_job_stays
}

// Whether `new` is this week with only its judging moved, from one time that's yet to come to
// another.
fn Week.may_move_judging_to(self, new: Week, now: Moment) -> Bool {
  (new.job, new.phase, new.schedule.closes_at) == (@job, @phase, @schedule.closes_at)
    and @phase != :judged
    and now < @schedule.judging_at
    and now < new.schedule.judging_at
}

// ## Machines

fn machine_rules(before: State, after: State, edit tx: Tx) {
  State { weeks, machines, .. } = after

  built_in_time = machines.all_changes(before.machines, ((number, builder), _, row) => {
    is_own = builder == tx.user_id and tx.role < leader_role
    goes_with_builder = tx.role >= leader_role and row is none and tx.members.get(builder) is none
    (is_own or goes_with_builder)
      and before.weeks.get(number) is some(week)
      and week.phase == :building
      and tx.now < week.schedule.closes_at
  })

  kept_built_in_time = tx.keeps_rule(
    "a machine changes only by its builder or as they're removed, until building closes",
    built_in_time,
  )
  proved require kept_built_in_time

  fits_its_week = machines.all_changes(before.machines, ((number, builder), _, new_machine) => {
    stored = new_machine else return true
    stored.read(private_rows.read_as(builder)) is some(built)
      and weeks.get(number) is some(week)
      and fits(built.gates, week.job.tracks)
  })

  kept_fits_its_week =
    tx.keeps_rule("a machine is its builder's, and fits its week's tracks", fits_its_week)
  proved require kept_fits_its_week
}

// ## Defeats

fn defeat_rules(before: State, after: State, edit tx: Tx) {
  State { weeks, machines, defeats, .. } = after

  scored_once = defeats.all_old_rows(before.defeats, _ => false)
  kept_scored_once =
    tx.keeps_rule("an attack that has scored is never scored again, or lost", scored_once)
  proved require kept_scored_once

  sent_in_time = defeats.all_changes(before.defeats, ((number, builder, attacker, _), _, _) => {
    attacker == tx.user_id
      and attacker != builder
      and tx.role < leader_role
      and before.weeks.get(number) is some(week)
      and week.phase == :attacking
      and tx.now < week.schedule.judging_at
  })

  kept_sent_in_time =
    tx.keeps_rule("a child attacks only a rival, and only while attacks are open", sent_in_time)
  proved require kept_sent_in_time

  defeats_machine = defeats.all_changes(
    before.defeats,
    ((number, builder, attacker, shape), _, row) => {
      defeat = row?.read(private_rows.read_as(attacker)) else return false
      stored = machines.get((number, builder)) else return false
      built = stored.read(private_rows.read_as(builder)) else return false
      weeks.get(number) is some(week)
        and defeat.marbles.size == week.job.tracks
        and shape == shape_of(defeat.marbles)
        and judge.is_defeated_by(week.job, built.gates, defeat.marbles)
    },
  )

  kept_defeats_machine = tx.keeps_rule(
    "a saved attack defeats its machine, and is kept under its shape",
    defeats_machine,
  )
  proved require kept_defeats_machine

  // The amounts are written out, so that a slip in points.stet can't change the rule with it. Two
  // defeats that were saved together could each pass for the first, so they come one at a time.
  fairly_paid = defeats.all_changes(before.defeats, ((number, builder, attacker, _), _, row) => {
    defeat = row?.read(private_rows.read_as(attacker)) else return false
    earlier = before.defeats.count_under((number, builder, attacker))
    defeat.points == (if earlier == 0 { 10 } else { 1 })
      and earlier < 10
      and defeats.count_under((number, builder, attacker)) == earlier + 1
  })

  kept_fairly_paid =
    tx.keeps_rule("a child's first defeat of a machine earns 10, and 9 more earn 1", fairly_paid)
  proved require kept_fairly_paid

  // The rule above counts the earlier defeats, and this one adds up what they really paid.
  within_cap = defeats.all_changes(before.defeats, ((number, builder, attacker, _), _, _) => {
    rows = defeats.all().under((number, builder, attacker)).values()
    rows.sum(stored => stored.read(private_rows.read_as(attacker))?.points else 0) <= 19
  })

  tx.guard_rule("no new defeat takes a child past 19 points from one machine", within_cap)
}

// ## Results

fn result_rules(before: State, after: State, edit tx: Tx) {
  State { weeks, machines, awards, .. } = after

  saved_at_judging = awards.all_changes(before.awards, ((number, _), old_award, _) => {
    old_award is none
      and before.weeks.get(number)?.phase == :attacking
      and weeks.get(number)?.phase == :judged
  })

  kept_saved_at_judging =
    tx.keeps_rule("results are saved only as their week is judged, and are final", saved_at_judging)
  proved require kept_saved_at_judging

  has_machine = awards.all_changes(before.awards, (key, _, _) => machines.has(key))
  kept_has_machine = tx.keeps_rule("each result has a machine", has_machine)
  proved require kept_has_machine

  suits_machine = awards.all_changes(before.awards, ((number, builder), _, new_award) => {
    award = new_award else return false
    stored = machines.get((number, builder)) else return false
    built = stored.read(private_rows.read_as(builder)) else return false
    weeks.get(number) is some(week) and award.verdict.suits(week.job, built.gates)
  })

  kept_suits_machine = tx.keeps_rule(
    "a result has its machine's size and depth, and a failure has an order that shows it",
    suits_machine,
  )
  proved require kept_suits_machine

  has_every_result = weeks.all_changes(before.weeks, (number, _, new_week) => {
    new_week?.phase != :judged or machines.all().under(number).keys().all(key => awards.has(key))
  })

  kept_has_every_result =
    tx.keeps_rule("each machine of a judged week has a result", has_every_result)
  proved require kept_has_every_result

  fairly_ranked = weeks.all_changes(before.weeks, (number, _, new_week) => {
    new_week?.phase != :judged or ranking.has_right_ranks(after.verdicts_in(number))
  })

  kept_fairly_ranked =
    tx.keeps_rule("a rank counts the week's better sound machines", fairly_ranked)
  proved require kept_fairly_ranked

  paid_by_rank = awards.all_changes(before.awards, (_, _, new_award) => {
    award = new_award else return false
    award.points == match award.verdict.finding {
      :sound(rank) => if 1 <= rank <= 3 { 90 - 10 * rank } else { 50 }
      :unsound(_) => 0
    }
  })

  kept_paid_by_rank = tx.keeps_rule(
    "a sound machine earns 80, 70, 60 or 50 by its rank, and no other earns any",
    paid_by_rank,
  )
  proved require kept_paid_by_rank
}

// Each result is in a judged week, and is the truth about the machine that its builder handed in.
pub spec fn State.has_true_results(self) -> Bool {
  every key: (Int, Text) {
    if @awards.row(key) is some(award) {
      @weeks.row(key.0) is some(week)
        and week.phase == :judged
        and @gates_of(key) is some(gates)
        and ranking.is_true_of(award.verdict, week.job, gates)
    }
  }
}

pub proof fn new_state_has_true_results() { claim State {}.has_true_results() }

// ## Terms

fn term_rules(before: State, after: State, edit tx: Tx) {
  State { weeks, terms, final_ladders, .. } = after

  set_by_leader = terms.all_changes(before.terms, (_, _, new_term) => {
    tx.role >= leader_role and new_term is not none
  })

  kept_set_by_leader =
    tx.keeps_rule("only a leader sets a term, and none is removed", set_by_leader)
  proved require kept_set_by_leader

  ended_once_judged = final_ladders.all_changes(before.final_ladders, (number, _, _) => {
    term = terms.get(number) else return false
    tx.role >= leader_role
      and every week in term.first_week..=term.last_week { weeks.get(week)?.phase == :judged }
  })

  kept_ended_once_judged =
    tx.keeps_rule("only a leader ends a term, once all of its weeks are judged", ended_once_judged)
  proved require kept_ended_once_judged

  stays_ended = final_ladders.all_old_rows(before.final_ladders, _ => false)
    and terms.all_changes(before.terms, (number, old_term, _) => {
      old_term is none or not final_ladders.has(number)
    })

  kept_stays_ended = tx.keeps_rule("an ended term and its ladder never change", stays_ended)
  proved require kept_stays_ended
}

spec fn State.has_separate_terms(self) -> Bool {
  every a: Int {
    every b: Int {
      if a != b and @terms.row(a) is some(one) and @terms.row(b) is some(other) {
        one.last_week < other.first_week or other.last_week < one.first_week
      }
    }
  }
}

pub proof fn new_state_has_separate_terms() { claim State {}.has_separate_terms() }

// The laws behind README.md's promise that no answer rests on a guess. Each compares a call whose
// lookups have unknown days with the same call on any outcome of those days.
//
// An importer's proofs may call these, so their parameters can't be renamed or moved. `payer` is
// the lookup that's called `is_banking_day` everywhere else, and `office` is `can_send`.

part of notice_period

// A deadline is the same in every outcome.
pub proof fn no_deadline_is_a_guess(
  due: Date,
  period: Period,
  lookup: readonly fn(Date) -> Bool?,
  outcome: readonly fn(Date) -> Bool?,
) {
  require fills_in(outcome, lookup)
  claim if deadline(due, period, lookup) returns answer { deadline(due, period, outcome) == answer }

  if deadline(due, period, lookup) returns answer {
    send_by = answer.send_by.day_number()
    debit = answer.debit.day_number()
    known_days_count_the_same(send_by, debit, lookup, outcome)
    known_days_count_the_same(send_by + 1, debit, lookup, outcome)
    prove moves_to(due.day_number(), debit, outcome)
    prove is_in_time(send_by, debit, period, outcome)
    prove not is_in_time(send_by + 1, debit, period, outcome)
    prove has_deadline(due, period, outcome)
  }
}

// A checked plan is the same in every outcome, and so is how late it is.
pub proof fn no_lateness_is_a_guess(
  plan: Plan,
  period: Period,
  lookup: readonly fn(Date) -> Bool?,
  outcome: readonly fn(Date) -> Bool?,
) {
  require fills_in(outcome, lookup)
  claim if check_plan(plan, period, lookup) returns answer {
    check_plan(plan, period, outcome) == answer
  }

  no_deadline_is_a_guess(plan.due, period, lookup, outcome)
  if check_plan(plan, period, lookup) returns answer {
    send_on = plan.send_on.day_number()
    known_days_count_the_same(answer.deadline.send_by.day_number(), send_on + 1, lookup, outcome)

    debit = answer.deadline.debit.day_number()
    known_days_still_count(send_on, debit, lookup, outcome)
    if knows_between(send_on, debit, lookup) {
      known_days_count_the_same(send_on, debit, lookup, outcome)
    }
  }
}

// A list of deadlines, or of checked plans, is the same in every outcome.
pub proof fn no_list_holds_a_guess(
  schedule: [Date],
  plans: [Plan],
  period: Period,
  lookup: readonly fn(Date) -> Bool?,
  outcome: readonly fn(Date) -> Bool?,
) {
  require fills_in(outcome, lookup)
  claim if deadlines(schedule, period, lookup) returns answers {
    deadlines(schedule, period, outcome) == answers
  }

  claim if check_plans(plans, period, lookup) returns answers {
    check_plans(plans, period, outcome) == answers
  }

  prove every due in schedule {
    if deadline(due, period, lookup) returns answer { deadline(due, period, outcome) == answer }
  } by {
    no_deadline_is_a_guess(due, period, lookup, outcome)
  }

  prove every plan in plans {
    if check_plan(plan, period, lookup) returns answer {
      check_plan(plan, period, outcome) == answer
    }
  } by {
    no_lateness_is_a_guess(plan, period, lookup, outcome)
  }
}

// A collection is the same in every outcome of both lookups.
pub proof fn no_collection_is_a_guess(
  due: Date,
  period: Period,
  start: Date,
  payer: readonly fn(Date) -> Bool?,
  office: readonly fn(Date) -> Bool?,
  payer_outcome: readonly fn(Date) -> Bool?,
  office_outcome: readonly fn(Date) -> Bool?,
) {
  require settles(payer_outcome, payer), settles(office_outcome, office)
  claim if collection(due, period, payer, start, office) returns answer {
    collection(due, period, payer_outcome, start, office_outcome) == answer
  }

  if collection(due, period, payer, start, office) returns answer {
    (debit, send_on) = (answer.debit.day_number(), answer.send_on.day_number())
    known_days_still_count(send_on, debit, payer, payer_outcome)
    the_best_is_still_best(
      debit,
      send_on,
      due.day_number(),
      period,
      payer,
      start.day_number(),
      office,
      payer_outcome,
      office_outcome,
    )
    the_delay_is_the_same(answer.delay, due.day_number(), debit, payer, payer_outcome)
    the_right_collection_is_found(answer, due, period, payer_outcome, start, office_outcome)
  }
}

// A list of collections is the same in every outcome of both lookups.
pub proof fn no_schedule_of_collections_holds_a_guess(
  schedule: [Date],
  period: Period,
  start: Date,
  payer: readonly fn(Date) -> Bool?,
  office: readonly fn(Date) -> Bool?,
  payer_outcome: readonly fn(Date) -> Bool?,
  office_outcome: readonly fn(Date) -> Bool?,
) {
  require settles(payer_outcome, payer), settles(office_outcome, office)
  claim if collections(schedule, period, payer, start, office) returns answers {
    collections(schedule, period, payer_outcome, start, office_outcome) == answers
  }

  prove every due in schedule {
    if collection(due, period, payer, start, office) returns answer {
      collection(due, period, payer_outcome, start, office_outcome) == answer
    }
  } by {
    no_collection_is_a_guess(due, period, start, payer, office, payer_outcome, office_outcome)
  }
}

// If a call says that no debit is served, then none is in any outcome.
pub proof fn no_debit_is_refused_on_a_guess(
  due: Date,
  period: Period,
  start: Date,
  payer: readonly fn(Date) -> Bool?,
  office: readonly fn(Date) -> Bool?,
  payer_outcome: readonly fn(Date) -> Bool?,
  office_outcome: readonly fn(Date) -> Bool?,
) {
  require settles(payer_outcome, payer), settles(office_outcome, office)
  claim if collection(due, period, payer, start, office) fails :no_debit_served(_) {
    collection(due, period, payer_outcome, start, office_outcome) fails :no_debit_served(_)
  }

  if collection(due, period, payer, start, office) fails :no_debit_served(_) {
    (due_day, from) = (due.day_number(), start.day_number())
    still_none_is_served(
      due_day,
      last_day + 1,
      period,
      payer,
      from,
      office,
      payer_outcome,
      office_outcome,
    )
  }
}

// An aim day, with its spare days and its collection, is the same in every outcome of both lookups.
pub proof fn no_aim_day_is_a_guess(
  due: Date,
  period: Period,
  start: Date,
  wanted: Int,
  payer: readonly fn(Date) -> Bool?,
  office: readonly fn(Date) -> Bool?,
  payer_outcome: readonly fn(Date) -> Bool?,
  office_outcome: readonly fn(Date) -> Bool?,
) {
  require settles(payer_outcome, payer), settles(office_outcome, office)
  claim if aimed_collection(due, period, payer, start, office, wanted) returns answer {
    aimed_collection(due, period, payer_outcome, start, office_outcome, wanted) == answer
  }

  no_collection_is_a_guess(due, period, start, payer, office, payer_outcome, office_outcome)
  if aimed_collection(due, period, payer, start, office, wanted) returns answer {
    (found, from) = (answer.collection, start.day_number())
    (day, got) = (answer.aim_on.day_number(), answer.spare_days)
    the_aim_is_still_right(
      day, got, found, wanted, payer, from, office, payer_outcome, office_outcome,
    )
    if aimed_collection(due, period, payer_outcome, start, office_outcome, wanted) returns other {
      (other_day, other_got) = (other.aim_on.day_number(), other.spare_days)
      no_aim_is_earlier(
        day, got, other_day, other_got, found, wanted, payer_outcome, from, office_outcome,
      )
      no_aim_is_earlier(
        other_day, other_got, day, got, found, wanted, payer_outcome, from, office_outcome,
      )
    }
  }
}

// A list of aim days is the same in every outcome of both lookups.
pub proof fn no_schedule_of_aim_days_holds_a_guess(
  schedule: [Date],
  period: Period,
  start: Date,
  wanted: Int,
  payer: readonly fn(Date) -> Bool?,
  office: readonly fn(Date) -> Bool?,
  payer_outcome: readonly fn(Date) -> Bool?,
  office_outcome: readonly fn(Date) -> Bool?,
) {
  require settles(payer_outcome, payer), settles(office_outcome, office)
  claim if aimed_collections(schedule, period, payer, start, office, wanted) returns answers {
    aimed_collections(schedule, period, payer_outcome, start, office_outcome, wanted) == answers
  }

  prove every due in schedule {
    if aimed_collection(due, period, payer, start, office, wanted) returns answer {
      aimed_collection(due, period, payer_outcome, start, office_outcome, wanted) == answer
    }
  } by {
    no_aim_day_is_a_guess(due, period, start, wanted, payer, office, payer_outcome, office_outcome)
  }
}

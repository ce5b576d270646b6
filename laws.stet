// Laws that compare two calls: one with a `lookup` that has unknown days, and one with any
// `outcome` of those days.

part of notice_period

// Whether `outcome` agrees with `lookup` on every day that `lookup` knows.
spec fn fills_in(outcome: readonly fn(Date) -> Bool?, lookup: readonly fn(Date) -> Bool?) -> Bool {
  every day: Date { lookup(day) is none or outcome(day) == lookup(day) }
}

proof fn known_days_count_the_same(
  after: Int,
  before: Int,
  lookup: readonly fn(Date) -> Bool?,
  outcome: readonly fn(Date) -> Bool?,
) {
  require fills_in(outcome, lookup), knows_between(after, before, lookup)
  claim between(after, before, outcome) == between(after, before, lookup)
  claim knows_between(after, before, outcome)

  count_same(
    range_list(after + 1, before),
    day => is_banking(day, outcome),
    day => is_banking(day, lookup),
  )
}

proof fn known_days_still_count(
  after: Int,
  before: Int,
  lookup: readonly fn(Date) -> Bool?,
  outcome: readonly fn(Date) -> Bool?,
) {
  require fills_in(outcome, lookup)
  claim between(after, before, outcome) >= between(after, before, lookup)
}

proof fn closed_days_stay_closed(
  after: Int,
  before: Int,
  lookup: readonly fn(Date) -> Bool?,
  outcome: readonly fn(Date) -> Bool?,
) {
  require fills_in(outcome, lookup)
  claim most_between(after, before, outcome) <= most_between(after, before, lookup)
}

proof fn unknown_days_can_only_add(after: Int, before: Int, lookup: readonly fn(Date) -> Bool?) {
  claim between(after, before, lookup) <= most_between(after, before, lookup)
}

proof fn known_days_leave_no_doubt(after: Int, before: Int, lookup: readonly fn(Date) -> Bool?) {
  claim if knows_between(after, before, lookup) {
    between(after, before, lookup) == most_between(after, before, lookup)
  }

  if knows_between(after, before, lookup) {
    count_same(
      range_list(after + 1, before),
      day => is_banking(day, lookup),
      day => not is_closed(day, lookup),
    )
  }
}

pub proof fn no_deadline_is_a_guess(
  due: Date,
  period: Period,
  lookup: readonly fn(Date) -> Bool?,
  outcome: readonly fn(Date) -> Bool?,
) {
  require fills_in(outcome, lookup)
  claim if deadline(due, period, lookup) returns answer { deadline(due, period, outcome) == answer }

  if deadline(due, period, lookup) returns answer {
    send_by = answer.send_by.day_number()
    debit = answer.debit.day_number()
    known_days_count_the_same(send_by, debit, lookup, outcome)
    known_days_count_the_same(send_by + 1, debit, lookup, outcome)
    prove moves_to(due.day_number(), debit, outcome)
    prove is_in_time(send_by, debit, period, outcome)
    prove not is_in_time(send_by + 1, debit, period, outcome)
    prove has_deadline(due, period, outcome)
  }
}

pub proof fn no_lateness_is_a_guess(
  plan: Plan,
  period: Period,
  lookup: readonly fn(Date) -> Bool?,
  outcome: readonly fn(Date) -> Bool?,
) {
  require fills_in(outcome, lookup)
  claim if check_plan(plan, period, lookup) returns answer {
    check_plan(plan, period, outcome) == answer
  }

  no_deadline_is_a_guess(plan.due, period, lookup, outcome)
  if check_plan(plan, period, lookup) returns answer {
    send_on = plan.send_on.day_number()
    known_days_count_the_same(answer.deadline.send_by.day_number(), send_on + 1, lookup, outcome)

    debit = answer.deadline.debit.day_number()
    known_days_still_count(send_on, debit, lookup, outcome)
    if knows_between(send_on, debit, lookup) {
      known_days_count_the_same(send_on, debit, lookup, outcome)
    }
  }
}

pub proof fn no_list_holds_a_guess(
  schedule: [Date],
  plans: [Plan],
  period: Period,
  lookup: readonly fn(Date) -> Bool?,
  outcome: readonly fn(Date) -> Bool?,
) {
  require fills_in(outcome, lookup)
  claim if deadlines(schedule, period, lookup) returns answers {
    deadlines(schedule, period, outcome) == answers
  }

  claim if check_plans(plans, period, lookup) returns answers {
    check_plans(plans, period, outcome) == answers
  }

  prove every due in schedule {
    if deadline(due, period, lookup) returns answer { deadline(due, period, outcome) == answer }
  } by {
    no_deadline_is_a_guess(due, period, lookup, outcome)
  }

  prove every plan in plans {
    if check_plan(plan, period, lookup) returns answer {
      check_plan(plan, period, outcome) == answer
    }
  } by {
    no_lateness_is_a_guess(plan, period, lookup, outcome)
  }
}

// Whether the deadline rests on what kind of day `day` is.
spec fn needs(answer: Deadline, day: Date) -> Bool {
  answer.send_by < day <= answer.debit or answer.due <= day <= answer.debit
}

pub proof fn a_deadline_fails_only_for_a_needed_day(
  due: Date,
  period: Period,
  lookup: readonly fn(Date) -> Bool?,
  outcome: readonly fn(Date) -> Bool?,
) {
  require fills_in(outcome, lookup)
  claim if deadline(due, period, lookup) fails :unknown_day(_, day) {
    if deadline(due, period, outcome) returns answer { needs(answer, day) }
  }

  if deadline(due, period, lookup) fails :unknown_day(_, day) {
    if deadline(due, period, outcome) returns answer {
      if knows_between(day.day_number(), answer.debit.day_number(), lookup) {
        known_days_count_the_same(day.day_number(), answer.debit.day_number(), lookup, outcome)
      }
    }
  }
}

pub proof fn a_plan_fails_only_for_a_needed_day(
  plan: Plan,
  period: Period,
  lookup: readonly fn(Date) -> Bool?,
  outcome: readonly fn(Date) -> Bool?,
) {
  require fills_in(outcome, lookup)
  claim if check_plan(plan, period, lookup) fails :unknown_day(_, day) {
    if check_plan(plan, period, outcome) returns answer {
      needs(answer.deadline, day)
        or answer.deadline.send_by < day <= plan.send_on
        or (not is_in_force(period, plan.send_on.day_number())
          and plan.send_on < day < answer.deadline.debit)
    }
  }

  a_deadline_fails_only_for_a_needed_day(plan.due, period, lookup, outcome)
}

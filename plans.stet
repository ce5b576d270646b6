// Checks the days on which a collector means to send notices, and says how late each is.

part of notice_period

// The day on which the caller means to send the notice for a due date.
pub data Plan { due: Date, send_on: Date }

pub type CheckedPlan {
  pub readonly deadline: Deadline,
  pub readonly send_on: Date,
  pub readonly banking_days_owed: Size,  // To a notice that's sent on that day.

  // The banking days after the deadline, up to and including `send_on`. Before a shortened period's
  // agreement, it's those that the notice lacks of the standard. It's 0 for a plan that's in time.
  pub readonly banking_days_late: Size,
}
  // Whatever makes a CheckedPlan, it isn't late by more days than have passed since its deadline,
  // or than the standard if it's from before the agreement.
  claim @banking_days_late
    <= if is_in_force(@deadline.period, @send_on.day_number()) {
      max(0, @send_on.day_number() - @deadline.send_by.day_number())
    } else {
      standard_banking_days
    }

  // Nor is it owed less than the period, or than the standard without an agreement by its day.
  claim @banking_days_owed >= @deadline.period.banking_days
  claim @banking_days_owed >= standard_banking_days
    or (@deadline.period.agreement is some(agreement) and agreement.date <= @send_on)

pub fn CheckedPlan.is_late(self) -> Bool { @banking_days_late > 0 }

// Whether the plan has a deadline, and no unknown day could change how late it is.
pub spec fn has_answer(
  plan: Plan,
  period: Period,
  is_banking_day: readonly fn(Date) -> Bool?,
) -> Bool {
  (due, send_on) = (plan.due.day_number(), plan.send_on.day_number())
  has_deadline(plan.due, period, is_banking_day)
    and if is_in_force(period, send_on) {
      knows_between(due - 1, send_on + 1, is_banking_day)
    } else {
      any debit in first_day..=last_day {
        moves_to(due, debit, is_banking_day)
          and (gives_notice(send_on, debit, period, is_banking_day)
            or knows_between(send_on, debit, is_banking_day))
      }
    }
}

// Whether `problem` says why this plan has no answer. A problem with its deadline comes first.
pub spec fn is_plan_reason(
  problem: NoDeadline,
  plan: Plan,
  period: Period,
  is_banking_day: readonly fn(Date) -> Bool?,
) -> Bool {
  if not has_deadline(plan.due, period, is_banking_day) {
    return is_reason(problem, plan.due, period, is_banking_day)
  }

  (due, send_on) = (plan.due.day_number(), plan.send_on.day_number())
  problem is :unknown_day(named, day)
    and named == plan.due
    and not is_known(day.day_number(), is_banking_day)
    and if is_in_force(period, send_on) {
      plan.due < day <= plan.send_on and knows_between(due - 1, day.day_number(), is_banking_day)
    } else {
      any debit in first_day..=last_day {
        moves_to(due, debit, is_banking_day)
          and send_on < day.day_number() < debit
          and knows_between(day.day_number(), debit, is_banking_day)
          and not gives_notice(send_on, debit, period, is_banking_day)
      }
    }
}

// Whether `answer` is the right one for this plan.
pub spec fn is_checked(
  answer: CheckedPlan,
  plan: Plan,
  period: Period,
  is_banking_day: readonly fn(Date) -> Bool?,
) -> Bool {
  send_on = plan.send_on.day_number()
  send_by = answer.deadline.send_by.day_number()
  debit = answer.deadline.debit.day_number()
  answer.send_on == plan.send_on
    and is_deadline(answer.deadline, plan.due, period, is_banking_day)
    and knows_between(send_by, send_on + 1, is_banking_day)
    and answer.banking_days_owed == days_owed(period, send_on)
    and answer.is_late() == not gives_notice(send_on, debit, period, is_banking_day)
    and answer.banking_days_late
      == if is_in_force(period, send_on) {
        open_between(send_by, send_on + 1, is_banking_day)
      } else {
        max(0, standard_banking_days - open_between(send_on, debit, is_banking_day))
      }
}

// Says whether one planned send date is late, and by how much.
pub fn check_plan(
  plan: Plan,
  period: Period,
  is_banking_day: readonly fn(Date) -> Bool?,
) -> CheckedPlan fails NoDeadline {
  claim succeeds == has_answer(plan, period, is_banking_day)
  claim if fails problem { is_plan_reason(problem, plan, period, is_banking_day) }
  claim if succeeds { is_checked(result, plan, period, is_banking_day) }

  // A plan passes exactly when a notice on its day would give the payer what's owed on that day.
  claim if succeeds {
    (day, debit) = (plan.send_on.day_number(), result.deadline.debit.day_number())
    result.is_late() == not gives_notice(day, debit, period, is_banking_day)
  }

  // A notice that's sent on the day of the debit, or after it, never passes.
  claim if succeeds and plan.send_on >= result.deadline.debit { result.is_late() }

  // Before then, a plan is late by just as many banking days as the payer would lose.
  claim if succeeds and result.is_late() and plan.send_on < result.deadline.debit {
    notice =
      open_between(plan.send_on.day_number(), result.deadline.debit.day_number(), is_banking_day)
    notice + result.banking_days_late == result.banking_days_owed
  }

  found = deadline(plan.due, period, is_banking_day)
  send_by = found.send_by.day_number()
  send_on = plan.send_on.day_number()
  owed = period.owed_on(send_on)
  banking_days_late = {
    if owed > period.banking_days {
      // It's before the agreement, so the deadline doesn't apply.
      banking_days.shortfall(send_on, found.debit.day_number(), owed, is_banking_day)
    } else if send_on <= send_by {
      0
    } else {
      // The day after the deadline was just found to be a banking day. It isn't asked about again,
      // so that a lookup which has changed since then can't let a late plan pass.
      1 + banking_days.count_through(send_by + 1, send_on, is_banking_day)
    }
  } catch UnknownDay { day } {
    fail :unknown_day(plan.due, Date.from_day_number(day))
  }

  CheckedPlan { deadline: found, send_on: plan.send_on, banking_days_owed: owed, banking_days_late }
}

// Checks each plan, and returns them all in the same order, whether or not they're late.
pub fn check_plans(
  plans: [Plan],
  period: Period,
  is_banking_day: readonly fn(Date) -> Bool?,
) -> List<CheckedPlan> fails NoDeadline {
  claim succeeds == every plan in plans { has_answer(plan, period, is_banking_day) }
  claim if succeeds {
    result.size == plans.size
      and every at, plan in plans { is_checked(result[at], plan, period, is_banking_day) }
  }

  // A failure is about the first plan that has no answer.
  claim if fails problem {
    any at, plan in plans {
      not has_answer(plan, period, is_banking_day)
        and is_plan_reason(problem, plan, period, is_banking_day)
        and every earlier in plans[..at] { has_answer(earlier, period, is_banking_day) }
    }
  }

  plans.map(plan => check_plan(plan, period, is_banking_day))
}

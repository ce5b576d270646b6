// Computes the latest day on which a collection notice may go out, counting banking days before
// each due date.
//
// The caller supplies the payer's calendar as `is_banking_day`, which answers true, false, or none
// for a day that it doesn't know. One that returns a plain Bool will do too. It may be asked about
// a date more than once, and has to give the same answer each time.

pub module

must be proved
must not panic
must terminate

part collections, aims, laws, collection_laws, aim_laws, doubt_laws, aim_doubt_laws

import time { Date, DayNumber }
import unicode
import ./banking_days {
  UnknownDay, between, first_day, is_banking, is_closed, is_known, knows_between, last_day, look_up,
  most_between,
}

// This is fixed here, since a caller who could choose the standard could make any period meet it.
pub const standard_banking_days = 10

// The agreement that allows a shortened period.
pub type Agreement { pub readonly name: Text, pub readonly date: Date }
  claim not is_unnamed(@name)
  claim @name.chars.any(c => unicode.is_letter(c) or unicode.is_digit(c))

// How many banking days of notice a payer is owed. Don't give this a format, such as JSON, or an
// importer could read in a shortened one without the opt-out.
pub type Period { pub readonly banking_days: Size, pub readonly agreement: Agreement? = none }
  claim @banking_days >= standard_banking_days or @agreement is not none

pub type InvalidPeriod = out_of_range(Int) | shorter_than_standard(Size) | unnamed_agreement

InvalidPeriod is Shown {
  fn text(self) -> Text {
    match self {
      :out_of_range(days) => "a notice period can't be {days} banking days"
      :shorter_than_standard(days) =>
        "a notice period of {days} is below the standard {standard_banking_days} banking days"
      :unnamed_agreement => "a shortened notice period needs the name of its agreement"
    }
  }
}

pub fn Period.standard() -> Period {
  claim result.banking_days == standard_banking_days and result.agreement is none

  Period { banking_days: standard_banking_days }
}

// Makes a period that's at least as long as the standard one.
pub fn Period.of(days: Int) -> Period fails InvalidPeriod {
  claim succeeds == (standard_banking_days <= days <= 1 << 56)
  claim if not 0 <= days <= 1 << 56 { fails :out_of_range(days) }
  claim if 0 <= days < standard_banking_days { fails :shorter_than_standard(days) }
  claim if succeeds { result.banking_days == days and result.agreement is none }

  count = Size.of(days) else fail :out_of_range(days)
  if count < standard_banking_days { fail :shorter_than_standard(count) }
  Period { banking_days: count }
}

// Makes a period that may be shorter than the standard one, as the named agreement allows. The
// agreement stays on every result, even if the period turns out not to be shorter. If it is
// shorter, a due date fails when its send day is before the agreement's date.
pub restricted fn shortened_period(days: Int, agreement_name: Str, agreement_date: Date) -> Period
    fails InvalidPeriod {
  weakens "Payers get less notice than the standard, on your word that the agreement allows it."

  claim succeeds == (0 <= days <= 1 << 56 and not is_unnamed(agreement_name))
  claim if fails {
    if 0 <= days <= 1 << 56 { fails :unnamed_agreement } else { fails :out_of_range(days) }
  }

  claim if succeeds {
    result.banking_days == days
      and result.agreement is some(agreement)
      and agreement.name == agreement_name
      and agreement.date == agreement_date
  }

  count = Size.of(days) else fail :out_of_range(days)
  if is_unnamed(agreement_name) { fail :unnamed_agreement }
  Period {
    banking_days: count,
    agreement: Agreement { name: agreement_name, date: agreement_date },
  }
}

// A name with no visible letter or digit, such as the "-" that an export writes for an empty field,
// wouldn't lead anyone to the agreement.
fn is_unnamed(name: Str) -> Bool {
  claim if name.is_empty() { result }
  claim if name.chars.all(c => c.is_space() or unicode.is_default_ignorable(c)) { result }

  // Without this, the other claims would hold if every name were refused.
  claim if name.chars.any(c => c is '0'..='9' | 'A'..='Z' | 'a'..='z') { not result }

  not name.chars.any(c => (unicode.is_letter(c) or unicode.is_digit(c)) and not is_invisible(c))
}

// Some letters leave no mark, such as the Hangul fillers. Unicode doesn't say so of the two
// Egyptian blanks, so they're listed here.
fn is_invisible(letter: Char) -> Bool {
  unicode.is_default_ignorable(letter)
    or unicode.char_width(letter) == 0
    or letter is '\u{13441}' | '\u{13442}'
}

// The last day on which the notice for one due date may go out.
pub type Deadline {
  pub readonly due: Date,       // As the caller gave it.
  pub readonly debit: Date,     // The due date, or the next banking day if it isn't one.
  pub readonly send_by: Date,   // This needn't be a banking day.
  pub readonly period: Period,  // If it's shortened, this holds the agreement.
}
  // Whatever makes a Deadline, the money is never taken early, and the period fits before it.
  claim @due <= @debit
  claim @debit.day_number() - @send_by.day_number() > @period.banking_days

  // Nor does anyone get less than the standard period under an agreement dated after the send day.
  claim @period.banking_days >= standard_banking_days
    or (@period.agreement is some(agreement) and agreement.date <= @send_by)

// Why a due date or a plan has no answer. Each case starts with the due date as the caller gave it.
pub type NoDeadline =
  // The calendar has too few banking days, in the years 0 to 9999.
  | no_debit_day(Date)
  | no_send_day(Date)
  // The answer needs a day that the lookup doesn't know, and this is the first that was met.
  | unknown_day(due: Date, day: Date)
  // The period is below the standard, and its agreement is dated after the send day.
  | agreement_too_late(due: Date, send_by: Date, agreement_name: Text, agreement_date: Date)

NoDeadline is Shown {
  fn text(self) -> Text {
    match self {
      :no_debit_day(due) => "the calendar has no banking day on or after {due}"
      :no_send_day(due) => "the calendar has too few banking days before {due}"
      :unknown_day(due, day) => "the due date {due} needs {day}, which the calendar doesn't know"
      :agreement_too_late(due, send_by, name, date) =>
        "the notice for {due} must go out by {send_by}, but the agreement {name} is dated {date}"
    }
  }
}

// Whether `debit` is the first banking day on or after `due`.
pub spec fn moves_to(due: Int, debit: Int, is_banking_day: readonly fn(Date) -> Bool?) -> Bool {
  due <= debit
    and is_banking(debit, is_banking_day)
    and every skipped in due..debit { is_closed(skipped, is_banking_day) }
}

// Whether a notice that's sent on `day` is known to give the payer the whole period.
pub spec fn is_in_time(
  day: Int,
  debit: Int,
  period: Period,
  is_banking_day: readonly fn(Date) -> Bool?,
) -> Bool {
  day < debit and between(day, debit, is_banking_day) >= period.banking_days
}

// Whether the period may be used on `day`. One below the standard needs its agreement by then.
pub spec fn is_in_force(period: Period, day: Int) -> Bool {
  period.banking_days >= standard_banking_days
    or (period.agreement is some(agreement) and agreement.date.day_number() <= day)
}

// The banking days that a notice is owed if it's sent on `day`.
pub spec fn days_owed(period: Period, day: Int) -> Int {
  if is_in_force(period, day) { period.banking_days } else { standard_banking_days }
}

// Whether a notice that's sent on `day` is known to give the payer the days that are owed.
pub spec fn gives_notice(
  day: Int,
  debit: Int,
  period: Period,
  is_banking_day: readonly fn(Date) -> Bool?,
) -> Bool {
  day < debit and between(day, debit, is_banking_day) >= days_owed(period, day)
}

// The banking days that a notice is owed if it's sent on `day`. A later day is never owed more.
fn Period.owed_on(self, day: DayNumber) -> Size {
  claim result == days_owed(self, day)

  if @agreement is some(agreement) and agreement.date.day_number() > day {
    return max(@banking_days, standard_banking_days)
  }

  @banking_days
}

// Whether some date is in time for this due date, with the period in force, and with no unknown
// day between it and the debit.
pub spec fn has_deadline(
  due: Date,
  period: Period,
  is_banking_day: readonly fn(Date) -> Bool?,
) -> Bool {
  any debit in first_day..=last_day {
    moves_to(due.day_number(), debit, is_banking_day) and any day in first_day..debit {
      is_in_time(day, debit, period, is_banking_day)
        and is_in_force(period, day)
        and knows_between(day, debit, is_banking_day)
    }
  }
}

// Whether a notice is in time on each day up to `send_by`, and on no other, whatever the unknown
// days are.
pub spec fn is_send_day(
  send_by: Int,
  debit: Int,
  period: Period,
  is_banking_day: readonly fn(Date) -> Bool?,
) -> Bool {
  knows_between(send_by, debit, is_banking_day) and every day in first_day..=last_day {
    is_in_time(day, debit, period, is_banking_day) == (day <= send_by)
  }
}

// Whether the search for a deadline gets as far as `day` without meeting an unknown one, going
// forward from the due date to the debit, and then back until the period is complete.
pub spec fn search_reaches(
  day: Int,
  due: Int,
  period: Period,
  is_banking_day: readonly fn(Date) -> Bool?,
) -> Bool {
  going_forward = due <= day and every skipped in due..day { is_closed(skipped, is_banking_day) }
  going_back = any debit in first_day..=last_day {
    moves_to(due, debit, is_banking_day)
      and first_day < day < debit
      and knows_between(day, debit, is_banking_day)
      and not is_in_time(day, debit, period, is_banking_day)
  }

  going_forward or going_back
}

// Whether `problem` says why this due date has no deadline, and names it as the caller gave it.
pub spec fn is_reason(
  problem: NoDeadline,
  due: Date,
  period: Period,
  is_banking_day: readonly fn(Date) -> Bool?,
) -> Bool {
  match problem {
    :no_debit_day(named) => named == due
      and every day in due.day_number()..=last_day { is_closed(day, is_banking_day) }
    :no_send_day(named) => named == due and any debit in first_day..=last_day {
      moves_to(due.day_number(), debit, is_banking_day)
        and knows_between(first_day, debit, is_banking_day)
        and not is_in_time(first_day, debit, period, is_banking_day)
    }
    :unknown_day(named, day) => named == due
      and not is_known(day.day_number(), is_banking_day)
      and search_reaches(day.day_number(), due.day_number(), period, is_banking_day)
    :agreement_too_late(named, send_by, name, date) => named == due
      and period.banking_days < standard_banking_days
      and period.agreement is some(agreement)
      and agreement.name == name
      and agreement.date == date
      and send_by < date
      and any debit in first_day..=last_day {
        moves_to(due.day_number(), debit, is_banking_day)
          and is_send_day(send_by.day_number(), debit, period, is_banking_day)
      }
  }
}

// Whether `answer` is the right one for this due date.
pub spec fn is_deadline(
  answer: Deadline,
  due: Date,
  period: Period,
  is_banking_day: readonly fn(Date) -> Bool?,
) -> Bool {
  debit = answer.debit.day_number()
  answer.due == due
    and answer.period == period
    and moves_to(due.day_number(), debit, is_banking_day)
    and is_send_day(answer.send_by.day_number(), debit, period, is_banking_day)
}

// Returns the deadline for one due date.
pub fn deadline(due: Date, period: Period, is_banking_day: readonly fn(Date) -> Bool?) -> Deadline
    fails NoDeadline {
  claim succeeds == has_deadline(due, period, is_banking_day)
  claim if fails problem { is_reason(problem, due, period, is_banking_day) }
  claim if succeeds { is_deadline(result, due, period, is_banking_day) }

  claim if succeeds {
    between(result.send_by.day_number(), result.debit.day_number(), is_banking_day)
      == period.banking_days
  }

  // The day after the deadline is the first of the period, or the debit if the period is zero.
  claim if succeeds { is_banking(result.send_by.day_number() + 1, is_banking_day) }

  // A payer always hears before the money is taken.
  claim if succeeds { result.send_by < result.debit and result.due <= result.debit }

  (debit, send_by) = {
    next = banking_days.on_or_after(due.day_number(), is_banking_day)
      else fail NoDeadline.no_debit_day(due)
    latest = banking_days.latest_with_notice(next, period.banking_days, is_banking_day)
      else fail NoDeadline.no_send_day(due)
    (Date.from_day_number(next), Date.from_day_number(latest))
  } catch UnknownDay { day } {
    fail :unknown_day(due, Date.from_day_number(day))
  }

  if period.banking_days < standard_banking_days
      and period.agreement is some(agreement)
      and agreement.date > send_by {
    fail :agreement_too_late(due, send_by, agreement.name, agreement.date)
  }

  Deadline { due, debit, send_by, period }
}

// Returns a deadline for each due date, in the same order. The dates needn't be sorted or distinct.
pub fn deadlines(
  schedule: [Date],
  period: Period,
  is_banking_day: readonly fn(Date) -> Bool?,
) -> List<Deadline> fails NoDeadline {
  claim succeeds == every due in schedule { has_deadline(due, period, is_banking_day) }
  claim if succeeds {
    result.size == schedule.size
      and every at, due in schedule { is_deadline(result[at], due, period, is_banking_day) }
  }

  // A failure is about the first due date that has no deadline.
  claim if fails problem {
    any at, due in schedule {
      not has_deadline(due, period, is_banking_day)
        and is_reason(problem, due, period, is_banking_day)
        and every earlier in schedule[..at] { has_deadline(earlier, period, is_banking_day) }
    }
  }

  schedule.map(due => deadline(due, period, is_banking_day))
}

// The day on which the caller means to send the notice for a due date.
pub data Plan { due: Date, send_on: Date }

pub type CheckedPlan {
  pub readonly deadline: Deadline,
  pub readonly send_on: Date,
  pub readonly banking_days_owed: Size,  // To a notice that's sent on that day.

  // The banking days after the deadline, up to and including `send_on`. Before a shortened period's
  // agreement, it's those that the notice lacks of the standard. It's 0 for a plan that's in time.
  pub readonly banking_days_late: Size,
}
  // Whatever makes a CheckedPlan, it isn't late by more days than have passed since its deadline,
  // or than the standard if it's from before the agreement.
  claim @banking_days_late
    <= if is_in_force(@deadline.period, @send_on.day_number()) {
      max(0, @send_on.day_number() - @deadline.send_by.day_number())
    } else {
      standard_banking_days
    }

  // Nor is it owed less than the period, or than the standard without an agreement by its day.
  claim @banking_days_owed >= @deadline.period.banking_days
  claim @banking_days_owed >= standard_banking_days
    or (@deadline.period.agreement is some(agreement) and agreement.date <= @send_on)

pub fn CheckedPlan.is_late(self) -> Bool { @banking_days_late > 0 }

// Whether the plan has a deadline, and no unknown day could change how late it is.
pub spec fn has_answer(
  plan: Plan,
  period: Period,
  is_banking_day: readonly fn(Date) -> Bool?,
) -> Bool {
  (due, send_on) = (plan.due.day_number(), plan.send_on.day_number())
  has_deadline(plan.due, period, is_banking_day)
    and if is_in_force(period, send_on) {
      knows_between(due - 1, send_on + 1, is_banking_day)
    } else {
      any debit in first_day..=last_day {
        moves_to(due, debit, is_banking_day)
          and (gives_notice(send_on, debit, period, is_banking_day)
            or knows_between(send_on, debit, is_banking_day))
      }
    }
}

// Whether `problem` says why this plan has no answer. A problem with its deadline comes first.
pub spec fn is_plan_reason(
  problem: NoDeadline,
  plan: Plan,
  period: Period,
  is_banking_day: readonly fn(Date) -> Bool?,
) -> Bool {
  if not has_deadline(plan.due, period, is_banking_day) {
    return is_reason(problem, plan.due, period, is_banking_day)
  }

  (due, send_on) = (plan.due.day_number(), plan.send_on.day_number())
  problem is :unknown_day(named, day)
    and named == plan.due
    and not is_known(day.day_number(), is_banking_day)
    and if is_in_force(period, send_on) {
      plan.due < day <= plan.send_on and knows_between(due - 1, day.day_number(), is_banking_day)
    } else {
      any debit in first_day..=last_day {
        moves_to(due, debit, is_banking_day)
          and send_on < day.day_number() < debit
          and knows_between(day.day_number(), debit, is_banking_day)
          and not gives_notice(send_on, debit, period, is_banking_day)
      }
    }
}

// Whether `answer` is the right one for this plan.
pub spec fn is_checked(
  answer: CheckedPlan,
  plan: Plan,
  period: Period,
  is_banking_day: readonly fn(Date) -> Bool?,
) -> Bool {
  send_on = plan.send_on.day_number()
  send_by = answer.deadline.send_by.day_number()
  debit = answer.deadline.debit.day_number()
  answer.send_on == plan.send_on
    and is_deadline(answer.deadline, plan.due, period, is_banking_day)
    and knows_between(send_by, send_on + 1, is_banking_day)
    and answer.banking_days_owed == days_owed(period, send_on)
    and answer.is_late() == not gives_notice(send_on, debit, period, is_banking_day)
    and answer.banking_days_late
      == if is_in_force(period, send_on) {
        between(send_by, send_on + 1, is_banking_day)
      } else {
        max(0, standard_banking_days - between(send_on, debit, is_banking_day))
      }
}

// Says whether one planned send date is late, and by how much.
pub fn check_plan(
  plan: Plan,
  period: Period,
  is_banking_day: readonly fn(Date) -> Bool?,
) -> CheckedPlan fails NoDeadline {
  claim succeeds == has_answer(plan, period, is_banking_day)
  claim if fails problem { is_plan_reason(problem, plan, period, is_banking_day) }
  claim if succeeds { is_checked(result, plan, period, is_banking_day) }

  // A plan passes exactly when a notice on its day would give the payer what's owed on that day.
  claim if succeeds {
    (day, debit) = (plan.send_on.day_number(), result.deadline.debit.day_number())
    result.is_late() == not gives_notice(day, debit, period, is_banking_day)
  }

  // A notice that's sent on the day of the debit, or after it, never passes.
  claim if succeeds and plan.send_on >= result.deadline.debit { result.is_late() }

  // Before then, a plan is late by just as many banking days as the payer would lose.
  claim if succeeds and result.is_late() and plan.send_on < result.deadline.debit {
    notice = between(plan.send_on.day_number(), result.deadline.debit.day_number(), is_banking_day)
    notice + result.banking_days_late == result.banking_days_owed
  }

  found = deadline(plan.due, period, is_banking_day)
  send_by = found.send_by.day_number()
  send_on = plan.send_on.day_number()
  owed = period.owed_on(send_on)
  banking_days_late = {
    if owed > period.banking_days {
      // It's before the agreement, so the deadline doesn't apply.
      banking_days.shortfall(send_on, found.debit.day_number(), owed, is_banking_day)
    } else if send_on <= send_by {
      0
    } else {
      // The day after the deadline was just found to be a banking day. It isn't asked about again,
      // so that a lookup which has changed since then can't let a late plan pass.
      1 + banking_days.count_through(send_by + 1, send_on, is_banking_day)
    }
  } catch UnknownDay { day } {
    fail :unknown_day(plan.due, Date.from_day_number(day))
  }

  CheckedPlan { deadline: found, send_on: plan.send_on, banking_days_owed: owed, banking_days_late }
}

// Checks each plan, and returns them all in the same order, whether or not they're late.
pub fn check_plans(
  plans: [Plan],
  period: Period,
  is_banking_day: readonly fn(Date) -> Bool?,
) -> List<CheckedPlan> fails NoDeadline {
  claim succeeds == every plan in plans { has_answer(plan, period, is_banking_day) }
  claim if succeeds {
    result.size == plans.size
      and every at, plan in plans { is_checked(result[at], plan, period, is_banking_day) }
  }

  // A failure is about the first plan that has no answer.
  claim if fails problem {
    any at, plan in plans {
      not has_answer(plan, period, is_banking_day)
        and is_plan_reason(problem, plan, period, is_banking_day)
        and every earlier in plans[..at] { has_answer(earlier, period, is_banking_day) }
    }
  }

  plans.map(plan => check_plan(plan, period, is_banking_day))
}

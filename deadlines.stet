// Works out the latest day on which a notice may go out, from the payer's calendar alone.

part of notice_period

// The last day on which the notice for one due date may go out.
pub type Deadline {
  pub readonly due: Date,       // As the caller gave it.
  pub readonly debit: Date,     // The due date, or the next banking day if it isn't one.
  pub readonly send_by: Date,   // This needn't be a banking day.
  pub readonly period: Period,  // If it's shortened, this holds the agreement.
}
  // Whatever makes a Deadline, the money is never taken early, and the period fits before it.
  claim @due <= @debit
  claim @debit.day_number() - @send_by.day_number() > @period.banking_days

  // Nor does anyone get less than the standard period under an agreement dated after the send day.
  claim @period.banking_days >= standard_banking_days
    or (@period.agreement is some(agreement) and agreement.date <= @send_by)

// Why a due date or a plan has no answer. Each case starts with the due date as the caller gave it.
pub type NoDeadline =
  // The calendar has too few banking days, in the years 0 to 9999.
  | no_debit_day(Date)
  | no_send_day(Date)
  // The answer needs a day that the lookup doesn't know, and this is the first that was met.
  | unknown_day(due: Date, day: Date)
  // The period is below the standard, and its agreement is dated after the send day.
  | agreement_too_late(due: Date, send_by: Date, agreement_name: Text, agreement_date: Date)

NoDeadline is Shown {
  fn text(self) -> Text {
    match self {
      :no_debit_day(due) => "the calendar has no banking day on or after {due}"
      :no_send_day(due) => "the calendar has too few banking days before {due}"
      :unknown_day(due, day) => "the due date {due} needs {day}, which the calendar doesn't know"
      :agreement_too_late(due, send_by, name, date) =>
        "the notice for {due} must go out by {send_by}, but the agreement {name} is dated {date}"
    }
  }
}

// Whether `debit` is the first banking day on or after `due`.
pub spec fn moves_to(due: Int, debit: Int, is_banking_day: readonly fn(Date) -> Bool?) -> Bool {
  due <= debit
    and is_open(debit, is_banking_day)
    and every skipped in due..debit { is_closed(skipped, is_banking_day) }
}

// Whether a notice that's sent on `day` is known to give the payer the whole period.
pub spec fn is_in_time(
  day: Int,
  debit: Int,
  period: Period,
  is_banking_day: readonly fn(Date) -> Bool?,
) -> Bool {
  day < debit and open_between(day, debit, is_banking_day) >= period.banking_days
}

// Whether some date is in time for this due date, with the period in force, and with no unknown
// day between it and the debit.
pub spec fn has_deadline(
  due: Date,
  period: Period,
  is_banking_day: readonly fn(Date) -> Bool?,
) -> Bool {
  any debit in first_day..=last_day {
    moves_to(due.day_number(), debit, is_banking_day) and any day in first_day..debit {
      is_in_time(day, debit, period, is_banking_day)
        and is_in_force(period, day)
        and knows_between(day, debit, is_banking_day)
    }
  }
}

// Whether a notice is in time on each day up to `send_by`, and on no other, whatever the unknown
// days are.
pub spec fn is_send_day(
  send_by: Int,
  debit: Int,
  period: Period,
  is_banking_day: readonly fn(Date) -> Bool?,
) -> Bool {
  knows_between(send_by, debit, is_banking_day) and every day in first_day..=last_day {
    is_in_time(day, debit, period, is_banking_day) == (day <= send_by)
  }
}

// Whether the search for a deadline gets as far as `day` without meeting an unknown one, going
// forward from the due date to the debit, and then back until the period is complete.
pub spec fn search_reaches(
  day: Int,
  due: Int,
  period: Period,
  is_banking_day: readonly fn(Date) -> Bool?,
) -> Bool {
  going_forward = due <= day and every skipped in due..day { is_closed(skipped, is_banking_day) }
  going_back = any debit in first_day..=last_day {
    moves_to(due, debit, is_banking_day)
      and first_day < day < debit
      and knows_between(day, debit, is_banking_day)
      and not is_in_time(day, debit, period, is_banking_day)
  }

  going_forward or going_back
}

// Whether `problem` says why this due date has no deadline, and names it as the caller gave it.
pub spec fn is_reason(
  problem: NoDeadline,
  due: Date,
  period: Period,
  is_banking_day: readonly fn(Date) -> Bool?,
) -> Bool {
  match problem {
    :no_debit_day(named) => named == due
      and every day in due.day_number()..=last_day { is_closed(day, is_banking_day) }
    :no_send_day(named) => named == due and any debit in first_day..=last_day {
      moves_to(due.day_number(), debit, is_banking_day)
        and knows_between(first_day, debit, is_banking_day)
        and not is_in_time(first_day, debit, period, is_banking_day)
    }
    :unknown_day(named, day) => named == due
      and not is_known(day.day_number(), is_banking_day)
      and search_reaches(day.day_number(), due.day_number(), period, is_banking_day)
    :agreement_too_late(named, send_by, name, date) => named == due
      and period.banking_days < standard_banking_days
      and period.agreement is some(agreement)
      and agreement.name == name
      and agreement.date == date
      and send_by < date
      and any debit in first_day..=last_day {
        moves_to(due.day_number(), debit, is_banking_day)
          and is_send_day(send_by.day_number(), debit, period, is_banking_day)
      }
  }
}

// Whether `answer` is the right one for this due date.
pub spec fn is_deadline(
  answer: Deadline,
  due: Date,
  period: Period,
  is_banking_day: readonly fn(Date) -> Bool?,
) -> Bool {
  debit = answer.debit.day_number()
  answer.due == due
    and answer.period == period
    and moves_to(due.day_number(), debit, is_banking_day)
    and is_send_day(answer.send_by.day_number(), debit, period, is_banking_day)
}

// Returns the deadline for one due date.
pub fn deadline(due: Date, period: Period, is_banking_day: readonly fn(Date) -> Bool?) -> Deadline
    fails NoDeadline {
  claim succeeds == has_deadline(due, period, is_banking_day)
  claim if fails problem { is_reason(problem, due, period, is_banking_day) }
  claim if succeeds { is_deadline(result, due, period, is_banking_day) }

  claim if succeeds {
    open_between(result.send_by.day_number(), result.debit.day_number(), is_banking_day)
      == period.banking_days
  }

  // The day after the deadline is the first of the period, or the debit if the period is zero.
  claim if succeeds { is_open(result.send_by.day_number() + 1, is_banking_day) }

  // A payer always hears before the money is taken.
  claim if succeeds { result.send_by < result.debit and result.due <= result.debit }

  (debit, send_by) = {
    next = banking_days.on_or_after(due.day_number(), is_banking_day)
      else fail NoDeadline.no_debit_day(due)
    latest = banking_days.latest_with_notice(next, period.banking_days, is_banking_day)
      else fail NoDeadline.no_send_day(due)
    (Date.from_day_number(next), Date.from_day_number(latest))
  } catch UnknownDay { day } {
    fail :unknown_day(due, Date.from_day_number(day))
  }

  if period.banking_days < standard_banking_days
      and period.agreement is some(agreement)
      and agreement.date > send_by {
    fail :agreement_too_late(due, send_by, agreement.name, agreement.date)
  }

  Deadline { due, debit, send_by, period }
}

// Returns a deadline for each due date, in the same order. The dates needn't be sorted or distinct.
pub fn deadlines(
  schedule: [Date],
  period: Period,
  is_banking_day: readonly fn(Date) -> Bool?,
) -> List<Deadline> fails NoDeadline {
  claim succeeds == every due in schedule { has_deadline(due, period, is_banking_day) }
  claim if succeeds {
    result.size == schedule.size
      and every at, due in schedule { is_deadline(result[at], due, period, is_banking_day) }
  }

  // A failure is about the first due date that has no deadline.
  claim if fails problem {
    any at, due in schedule {
      not has_deadline(due, period, is_banking_day)
        and is_reason(problem, due, period, is_banking_day)
        and every earlier in schedule[..at] { has_deadline(earlier, period, is_banking_day) }
    }
  }

  schedule.map(due => deadline(due, period, is_banking_day))
}

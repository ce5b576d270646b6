// Runs a million due dates, and the longest period and delay that there are dates for.

import notice_period { Period, Plan }
import time { Date }
import ./common { first, is_weekday, last, verify }

fn main() {
  schedule = List.filled_by(1_000_000, day => Date.from_day_number(day))
  deadlines = notice_period.deadlines(schedule, Period.standard(), is_weekday)
  verify(deadlines.size == schedule.size, "a large schedule")

  // With no holidays, ten banking days are two weeks, and the send day is the day before those.
  verify(deadlines.all(one => time.days_between(one.send_by, one.debit) == 15), "its deadlines")

  plans = deadlines.map(one => Plan { due: one.due, send_on: one.debit })
  checked = notice_period.check_plans(plans, Period.standard(), is_weekday)
  verify(checked.count(one => one.banking_days_late == 11) == plans.size, "its plans")

  span = time.days_between(first, last)
  longest =
    notice_period.check_plan(Plan { due: last, send_on: last }, Period.of(span - 1), _ => true)
  verify(
    longest.deadline.send_by == first and longest.banking_days_late == span,
    "the longest period",
  )

  unagreed =
    notice_period.shortened_period(3, "Mandate 4471", Date { year: 9999, month: 12, day: 27 })
  early = Plan { due: last, send_on: Date { year: 9999, month: 12, day: 23 } }
  flagged = notice_period.check_plans(List.filled(1_000_000, early), unagreed, is_weekday)
  verify(flagged.all(one => one.banking_days_late == 5), "a million plans before the agreement")

  // The payer has no banking day before the agreement, so every day back to the plan's is counted.
  earliest = notice_period.check_plan(Plan { due: last, send_on: first }, unagreed, day => {
    time.days_between(day, last) <= 3
  })

  verify(earliest.banking_days_late == 7, "the earliest plan")

  // The only unknown day is the very last that this plan needs.
  latest = Plan { due: Date { year: 0, month: 2, day: 1 }, send_on: last }
  _ = notice_period.check_plan(latest, Period.standard(), day => {
    if day == last { none } else { is_weekday(day) }
  }) catch problem {
    verify(problem == :unknown_day(latest.due, last), "the last unknown day")
    return
  }

  panic("a plan that needs an unknown day got an answer")
}

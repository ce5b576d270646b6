// Runs a million collections, and the longest searches that there are dates for.

import notice_period { Period }
import time { Date }
import ./common { first, is_weekday, last, verify }

fn is_never_served(due: Date, period: Period, can_send: readonly fn(Date) -> Bool) -> Bool {
  _ = notice_period.collection(due, period, is_weekday, first, can_send) catch problem {
    return problem == :no_debit_served(due)
  }

  false
}

fn main() {
  standard = Period.standard()
  schedule = List.filled_by(1_000_000, day => Date.from_day_number(day))
  kept = notice_period.collections(schedule, standard, is_weekday, first, is_weekday)
  verify(kept.count(one => not one.is_postponed()) == schedule.size, "a large schedule")

  // Every notice was missed, and each debit waits for the same one.
  monday = Date { year: 2027, month: 1, day: 4 }
  due_today = List.filled(1_000_000, monday)
  missed = notice_period.collections(due_today, standard, is_weekday, monday, is_weekday)
  verify(missed.count(one => one.delay == 11) == due_today.size, "a large missed schedule")

  span = time.days_between(first, last)
  longest = notice_period.collection(first, Period.of(span - 1), _ => true, first, _ => true)
  verify(longest.debit == last and longest.delay == span, "the longest period")

  // The office sends just once, and the agreement never comes into force.
  unagreed = notice_period.shortened_period(0, "Mandate 4471", last)
  once = Date { year: 9999, month: 12, day: 20 }
  latest = notice_period.collection(first, unagreed, _ => true, first, day => day == once)
  verify(latest.debit == last and latest.send_on == once, "the longest wait for the office")

  // The payer's calendar knows no day before the due date, and none of them could count.
  reopened = notice_period.collection(
    monday,
    standard,
    day => {
      if day < monday { none } else { is_weekday(day) }
    },
    first,
    day => day >= monday,
  )

  verify(reopened.send_on == monday and reopened.delay == 11, "the longest run of unknown days")

  for due in [first, monday, last] {
    verify(is_never_served(due, standard, _ => false), "an office that never sends")
    verify(is_never_served(due, Period.of(1_000_000), _ => false), "that, with a long period")
    verify(is_never_served(due, Period.of(1 << 56), is_weekday), "a period longer than history")
  }
}

// Works out when a payer's monthly notices have to go out, and checks planned dates against that.

import notice_period { Period, Plan }
import time { Date }

// England's bank holidays from February to July 2027.
const holidays = [date("2027-03-26"), date("2027-03-29"), date("2027-05-03"), date("2027-05-31")]

// Beyond its list of holidays, the lookup says that it doesn't know.
fn is_banking_day(day: Date) -> Bool? {
  if day.year != 2027 or not 2 <= day.month <= 7 { return none }
  day.weekday() <= 5 and not holidays.has(day)
}

fn date(text: Str) -> Date { Date.parse(text) else panic("not a date: {text}") }

fn print_deadlines(schedule: [Date], period: Period) {
  for deadline in notice_period.deadlines(schedule, period, is_banking_day) {
    var line = "  due {deadline.due}, debited {deadline.debit}, send by {deadline.send_by}"
    if deadline.period.agreement is some(agreement) {
      line.add(" under {agreement.name} of {agreement.date}")
    }

    Console.print(line)
  }
}

fn main() {
  schedule = [date("2027-02-26"), date("2027-03-26"), date("2027-04-26")]
  Console.print("With the standard period:")
  print_deadlines(schedule, Period.standard())

  Console.print("With three banking days:")
  print_deadlines(schedule, notice_period.shortened_period(3, "Mandate 4471", date("2026-11-02")))

  Console.print("Planned dates, with the standard period:")
  plans = [
    Plan { due: date("2027-02-26"), send_on: date("2027-02-11") },
    Plan { due: date("2027-03-26"), send_on: date("2027-03-15") },
  ]

  for checked in notice_period.check_plans(plans, Period.standard(), is_banking_day) {
    late_by = checked.banking_days_late.with_noun("banking day", "banking days")
    verdict = if checked.is_late() { "late by {late_by}" } else { "in time" }
    Console.print("  due {checked.deadline.due}, sent {checked.send_on}: {verdict}")
  }
}

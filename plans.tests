// Plans under an agreement that may not have been made yet on the planned day.

import ./calendars { agreed, date, england_2027, in_2027, is_sunday_to_thursday }
import ./notice_period { CheckedPlan, Period, Plan, check_plan, check_plans }

// For a payer in England.
fn checked(due: Str, send_on: Str, period: Period) -> CheckedPlan {
  check_plan(Plan { due: in_2027(due), send_on: date(send_on) }, period, england_2027)
}

test "a plan from before the agreement is late by what it lacks of the standard" {
  days = ["01-14", "01-15", "01-21", "01-22", "01-25", "01-26"].map(in_2027)
  plans = ([date("2026-06-01")] + days).map(send_on => Plan { due: in_2027("01-29"), send_on })
  answers = check_plans(plans, agreed(3, "2027-01-22"), england_2027)
  expect answers.map(answer => answer.banking_days_late) == [0, 0, 1, 5, 0, 0, 1]
  expect answers.map(answer => answer.banking_days_owed) == [10, 10, 10, 10, 3, 3, 3]
  for answer in answers {
    expect answer.is_late() == (answer.banking_days_late > 0)
    expect answer.deadline.send_by == in_2027("01-25")
    expect answer.deadline.period.agreement?.name == "Mandate 4471"
  }
}

test "an agreement counts from its own date, even on a Saturday" {
  expect checked("01-27", "2027-01-22", agreed(2, "2027-01-23")).banking_days_late == 8
  expect not checked("01-27", "2027-01-23", agreed(2, "2027-01-23")).is_late()
  expect checked("01-29", "2027-01-20", agreed(3, "2027-01-25")).banking_days_late == 4
}

test "an agreement's date doesn't matter to a plan if the period isn't below the standard" {
  expect not checked("01-29", "2027-01-14", agreed(10, "2099-01-01")).is_late()
  expect checked("01-29", "2027-01-14", agreed(12, "2099-01-01")).banking_days_late == 2
  expect checked("01-29", "2027-01-14", agreed(12, "2099-01-01")).banking_days_owed == 12
}

test "a plan from before the agreement fails for the latest unknown day that could count" {
  period = agreed(3, "2027-01-05")
  expect checked("01-11", "2026-12-31", period).banking_days_late == 4
  expect checked("01-11", each("2026-12-30", "0000-01-01"), period) fails :unknown_day(
    in_2027("01-11"),
    date("2026-12-31"),
  )
}

test "an unknown day doesn't fail a plan that gives the standard without it" {
  plan = Plan { due: in_2027("01-29"), send_on: in_2027("01-13") }
  answer = check_plan(plan, agreed(3, "2027-01-22"), day => {
    if day == in_2027("01-20") { none } else { england_2027(day) }
  })

  expect not answer.is_late()
}

test "a plan is judged by its own day when the debit moves over Easter" {
  (send_on, days_late, owed) = each(
    ("2027-03-11", 0, 10),
    ("2027-03-12", 1, 10),
    ("2027-03-19", 6, 10),
    ("2027-03-22", 0, 3),  // The agreement's date, and the deadline.
    ("2027-03-29", 3, 3),
  )

  answer = checked("03-26", send_on, agreed(3, "2027-03-22"))
  expect answer.deadline.debit == in_2027("03-30") and answer.deadline.send_by == in_2027("03-22")
  expect answer.banking_days_late == days_late and answer.is_late() == (days_late > 0)
  expect answer.banking_days_owed == owed
}

test "a plan follows the payer's week, which may run from Sunday to Thursday" {
  (send_on, days_late) = each(("01-09", 0), ("01-10", 1))
  sunday_week = Plan { due: in_2027("01-29"), send_on: in_2027(send_on) }
  answer = check_plan(sunday_week, Period.of(15), is_sunday_to_thursday)
  expect answer.deadline.debit == in_2027("01-31") and answer.deadline.send_by == in_2027("01-09")
  expect answer.banking_days_late == days_late and answer.is_late() == (days_late > 0)
  expect answer.banking_days_owed == 15
}

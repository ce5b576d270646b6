import system { FakeLog }
import ./calendars {
  agreed, date, england_2027, in_2027, is_open_in_england, is_sunday_to_thursday, is_weekday,
}

fn plan(due: Str, send_on: Str) -> Plan { Plan { due: date(due), send_on: date(send_on) } }

test "a plan is late by the banking days since its deadline" {
  (send_on, days_late) = each(
    ("2026-06-01", 0),
    ("2027-01-14", 0),  // The deadline, a Thursday.
    ("2027-01-15", 1),
    ("2027-01-17", 1),  // The weekend adds nothing.
    ("2027-01-18", 2),
    ("2027-01-28", 10),
    ("2027-01-29", 11),  // The debit.
    ("2027-02-01", 12),
  )

  checked = check_plan(plan("2027-01-29", send_on), Period.standard(), is_weekday)
  expect checked.send_on == date(send_on) and checked.deadline.send_by == date("2027-01-14")
  expect checked.banking_days_late == days_late and checked.is_late() == (days_late > 0)
}

test "with a period of zero, a notice on the day of the debit is late" {
  period = shortened_period(0, "Mandate 4471", date("2026-11-02"))
  expect not check_plan(plan("2027-01-30", "2027-01-31"), period, is_weekday).is_late()
  expect check_plan(plan("2027-01-30", "2027-02-01"), period, is_weekday).banking_days_late == 1
}

test "a plan follows the payer's week, which may run from Sunday to Thursday" {
  (send_on, days_late) = each(("01-09", 0), ("01-10", 1))
  sunday_week = Plan { due: in_2027("01-29"), send_on: in_2027(send_on) }
  answer = check_plan(sunday_week, Period.of(15), is_sunday_to_thursday)
  expect answer.deadline.debit == in_2027("01-31") and answer.deadline.send_by == in_2027("01-09")
  expect answer.banking_days_late == days_late and answer.is_late() == (days_late > 0)
  expect answer.banking_days_owed == 15
}

// The proofs leave out a lookup that uses a port.
test "a lookup that logs gets the same answers" with Log = FakeLog.new() {
  plans = [plan("2027-03-26", "2027-03-15")]
  logged = check_plans(plans, Period.standard(), day => {
    Log.line("asked about {day}")
    is_open_in_england(day)
  })

  expect logged == check_plans(plans, Period.standard(), is_open_in_england)
  expect logged[0].deadline.send_by == date("2027-03-11") and logged[0].banking_days_late == 2
}

// A calendar that's kept outside the program, as in a file, so it can change during a call.
port StoredCalendar {
  is_open(day: Date) readonly -> Bool
}

type AllClosed {}

AllClosed is StoredCalendar {
  fn is_open(self, _day: Date) -> Bool { false }
}

test "a late plan is flagged, even if the calendar is lost" with StoredCalendar = AllClosed {} {
  // It lasts just long enough to give the debit day and the ten days before it.
  for _ in 0..11 { StoredCalendar.is_open.answer_next(true) }

  checked = check_plan(plan("2027-01-29", "2027-01-29"), Period.standard(), StoredCalendar.is_open)
  expect checked.deadline.send_by == date("2027-01-18")
  expect checked.is_late()
}

test "every plan comes back in order, with the agreement" {
  period = shortened_period(3, "Mandate 4471", date("2026-11-02"))
  plans = [plan("2027-03-30", "2027-03-29"), plan("2027-01-29", "2027-01-25")]
  checked = check_plans(plans, period, is_open_in_england)
  expect checked.map(one => one.banking_days_late) == [3, 0]
  expect checked.all(one => one.deadline.period.agreement?.name == "Mandate 4471")
  expect check_plans([], period, is_weekday).is_empty()
}

test "a plan whose due date has no deadline fails" {
  plans = [plan("2027-01-29", "2027-01-04"), plan("0000-01-05", "0000-01-01")]
  expect check_plans(plans, Period.standard(), is_weekday) fails :no_send_day(date("0000-01-05"))
}

test "a list of plans fails at its first due date that has no deadline" {
  early = date("0000-01-05")
  late = date("9999-12-31")
  plans = [date("2027-02-01"), late, early].map(due => Plan { due, send_on: date("2027-01-04") })
  expect check_plans(plans, Period.standard(), is_weekday) fails :no_send_day(early)
  expect check_plans(plans, Period.standard(), day => day != late) fails :no_debit_day(late)
}

test "a plan needs the days up to its own only if it's late" {
  period = Period.standard()
  expect not check_plan(plan("2027-12-31", "2026-06-01"), period, england_2027).is_late()
  expect check_plan(plan("2027-12-31", "2027-12-31"), period, england_2027).banking_days_late == 11

  // This comes before the second plan's failure, though that one has no deadline at all.
  plans = [plan("2027-12-31", "9999-12-31"), plan("2028-01-04", "2027-12-01")]
  (due, unknown) = (date("2027-12-31"), date("2028-01-01"))
  expect check_plan(plans[0], period, england_2027) fails :unknown_day(due, unknown)
  expect check_plans(plans, period, england_2027) fails :unknown_day(due, unknown)
}

test "unknown days are met on the way to the debit, then back from it, then on to the plan's day" {
  // The due date is a Saturday, and the debit is on Monday 2027-02-01.
  in_order = ["2027-01-31", "2027-02-01", "2027-01-29", "2027-01-18", "2027-02-02", "2027-02-06"]
  unknown = in_order[each(0..in_order.size)..].map(date)
  late_plan = plan("2027-01-30", "2027-02-06")
  (due, first) = (late_plan.due, unknown[0])
  expect check_plan(late_plan, Period.standard(), day => {
    if unknown.has(day) { none } else { is_weekday(day) }
  }) fails :unknown_day(due, first)
}

test "a plan's failure names the due date that was given, and not the day that it moved to" {
  saturday = date("0000-01-08")
  late_plan = Plan { due: saturday, send_on: date("0000-01-20") }
  expect check_plan(late_plan, Period.standard(), is_weekday) fails :no_send_day(saturday)
  expect check_plans([late_plan], Period.standard(), is_weekday) fails :no_send_day(saturday)
}

test "a plan for next year has an answer once the holiday list is extended" {
  checked = check_plan(plan("2028-01-04", "2027-12-16"), Period.standard(), day => {
    if day.year == 2028 { is_weekday(day) and day != date("2028-01-03") } else { england_2027(day) }
  })

  expect checked.deadline.send_by == date("2027-12-15") and checked.banking_days_late == 1
}

test "a list of plans fails at its first due date that needs an unknown day" {
  schedule = [date("2027-12-31"), date("2028-02-01"), date("2028-01-04")]
  plans = schedule.map(due => Plan { due, send_on: date("2027-12-01") })
  due = date("2028-02-01")
  expect check_plans(plans, Period.standard(), england_2027) fails :unknown_day(due, due)
}

// The rest are plans under an agreement that may not have been made yet on the planned day.

fn checked_in_england(due: Str, send_on: Str, period: Period) -> CheckedPlan {
  check_plan(Plan { due: in_2027(due), send_on: date(send_on) }, period, england_2027)
}

test "a plan from before the agreement is late by what it lacks of the standard" {
  days = ["01-14", "01-15", "01-21", "01-22", "01-25", "01-26"].map(in_2027)
  plans = ([date("2026-06-01")] + days).map(send_on => Plan { due: in_2027("01-29"), send_on })
  answers = check_plans(plans, agreed(3, "2027-01-22"), england_2027)
  expect answers.map(answer => answer.banking_days_late) == [0, 0, 1, 5, 0, 0, 1]
  expect answers.map(answer => answer.banking_days_owed) == [10, 10, 10, 10, 3, 3, 3]
  for answer in answers {
    expect answer.is_late() == (answer.banking_days_late > 0)
    expect answer.deadline.send_by == in_2027("01-25")
    expect answer.deadline.period.agreement?.name == "Mandate 4471"
  }
}

test "an agreement counts from its own date, even on a Saturday" {
  expect checked_in_england("01-27", "2027-01-22", agreed(2, "2027-01-23")).banking_days_late == 8
  expect not checked_in_england("01-27", "2027-01-23", agreed(2, "2027-01-23")).is_late()
  expect checked_in_england("01-29", "2027-01-20", agreed(3, "2027-01-25")).banking_days_late == 4
}

test "an agreement's date doesn't matter to a plan if the period isn't below the standard" {
  expect not checked_in_england("01-29", "2027-01-14", agreed(10, "2099-01-01")).is_late()
  expect checked_in_england("01-29", "2027-01-14", agreed(12, "2099-01-01")).banking_days_late == 2
  expect checked_in_england("01-29", "2027-01-14", agreed(12, "2099-01-01")).banking_days_owed == 12
}

test "a plan from before the agreement fails for the latest unknown day that could count" {
  period = agreed(3, "2027-01-05")
  expect checked_in_england("01-11", "2026-12-31", period).banking_days_late == 4
  expect checked_in_england("01-11", each("2026-12-30", "0000-01-01"), period) fails :unknown_day(
    in_2027("01-11"),
    date("2026-12-31"),
  )
}

test "an unknown day doesn't fail a plan that gives the standard without it" {
  early = plan("2027-01-29", "2027-01-13")
  answer = check_plan(early, agreed(3, "2027-01-22"), day => {
    if day == in_2027("01-20") { none } else { england_2027(day) }
  })

  expect not answer.is_late()
}

test "a plan is judged by its own day when the debit moves over Easter" {
  (send_on, days_late, owed) = each(
    ("2027-03-11", 0, 10),
    ("2027-03-12", 1, 10),
    ("2027-03-19", 6, 10),
    ("2027-03-22", 0, 3),  // The agreement's date, and the deadline.
    ("2027-03-29", 3, 3),
  )

  answer = checked_in_england("03-26", send_on, agreed(3, "2027-03-22"))
  expect answer.deadline.debit == in_2027("03-30") and answer.deadline.send_by == in_2027("03-22")
  expect answer.banking_days_late == days_late and answer.is_late() == (days_late > 0)
  expect answer.banking_days_owed == owed
}

test "a plan from before an agreement that's dated on the send day is flagged" {
  (early, period) = (plan("2027-01-29", "2027-01-20"), agreed(3, "2027-01-25"))
  expect check_plan(early, period, england_2027).banking_days_late == 4
  expect check_plan(early, period, is_weekday) == check_plan(early, period, england_2027)
}

test "an agreement dated after the send day fails any plan for that due date" {
  (due, send_by, made) = (date("2027-01-29"), date("2027-01-25"), date("2027-01-26"))
  period = shortened_period(3, "Mandate 4471", made)
  problem = NoDeadline.agreement_too_late(due, send_by, "Mandate 4471", made)
  any_plan = plan("2027-01-29", each("2027-01-20", "2027-01-26", "9999-12-31"))
  expect check_plan(any_plan, period, england_2027) fails problem
  expect check_plan(any_plan, period, is_weekday) fails problem

  // Of these, only the first has an answer, and the last needs an unknown day.
  schedule = [date("2027-02-26"), due, date("2028-01-04")]
  plans = schedule.map(day => Plan { due: day, send_on: made })
  expect check_plans(plans, period, england_2027) fails problem
}

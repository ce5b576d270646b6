import ./calendars { agreed, date, england_2027, is_open_in_england, is_weekday }

test "the send day is the day before the period's first banking day" {
  answer = deadline(date("2027-01-29"), Period.standard(), is_weekday)
  expect answer.debit == date("2027-01-29") and answer.send_by == date("2027-01-14")
}

test "the send day may be a Sunday" {
  answer = deadline(date("2027-02-01"), Period.standard(), is_weekday)
  expect answer.send_by == date("2027-01-17")
}

test "a due date over Easter moves to the Tuesday" {
  due = date(each("2027-03-26", "2027-03-27", "2027-03-28", "2027-03-29", "2027-03-30"))
  answer = deadline(due, Period.standard(), is_open_in_england)
  expect answer.due == due
  expect answer.debit == date("2027-03-30") and answer.send_by == date("2027-03-11")
}

test "holidays inside the period bring the send day forward" {
  due = date("2028-01-04")
  expect deadline(due, Period.standard(), is_weekday).send_by == date("2027-12-20")
  expect deadline(due, Period.standard(), is_open_in_england).send_by == date("2027-12-15")
}

test "a schedule keeps its order and its repeats" {
  schedule = [date("2027-02-01"), date("2027-01-29"), date("2027-02-01")]
  answers = deadlines(schedule, Period.standard(), is_weekday)
  expect answers.map(answer => "{answer.send_by}") == ["2027-01-17", "2027-01-14", "2027-01-17"]
  expect deadlines([], Period.standard(), is_weekday).is_empty()
}

test "a schedule fails at its first due date that has no deadline" {
  early = date("0000-01-05")
  late = date("9999-12-31")
  schedule = [date("2027-02-01"), late, early]
  expect deadlines(schedule, Period.standard(), is_weekday) fails :no_send_day(early)
  expect deadlines(schedule, Period.standard(), day => day != late) fails :no_debit_day(late)
}

test "a calendar with no banking days fails, as does a period longer than history" {
  due = date("2027-02-01")
  expect deadline(due, Period.standard(), _ => false) fails :no_debit_day(due)
  expect deadline(due, Period.of(1 << 56), is_weekday) fails :no_send_day(due)
}

test "a shortened period's agreement is on every deadline" {
  period = shortened_period(3, "Mandate 4471", date("2026-11-02"))
  answers = deadlines([date("2027-01-29"), date("2027-01-30")], period, is_weekday)
  expect answers.map(answer => "{answer.send_by}") == ["2027-01-25", "2027-01-26"]
  for answer in answers {
    expect answer.period.agreement == Agreement { name: "Mandate 4471", date: date("2026-11-02") }
  }
}

test "with a period of zero, the notice still goes out before the debit" {
  period = shortened_period(0, "Mandate 4471", date("2026-11-02"))
  expect deadline(date("2027-01-29"), period, is_weekday).send_by == date("2027-01-28")
  expect deadline(date("2027-01-30"), period, is_weekday).send_by == date("2027-01-31")
}

test "a failure names the due date that was given, and not the day that it moved to" {
  saturday = date("0000-01-08")
  expect not is_weekday(saturday)
  expect deadline(saturday, Period.standard(), is_weekday) fails :no_send_day(saturday)
  expect deadlines([saturday], Period.standard(), is_weekday) fails :no_send_day(saturday)
}

test "a due date beyond the holiday list fails" {
  due = date("2028-01-04")
  expect deadline(due, Period.standard(), england_2027) fails :unknown_day(due, due)
}

test "a schedule fails at its first due date that needs an unknown day" {
  schedule = [date("2027-12-31"), date("2028-02-01"), date("2028-01-04")]
  expect deadline(schedule[0], Period.standard(), england_2027).send_by == date("2027-12-14")

  due = date("2028-02-01")
  expect deadlines(schedule, Period.standard(), england_2027) fails :unknown_day(due, due)
}

test "the send day may be unknown, but the day after it may not" {
  unknown = date("2026-12-31")
  expect deadline(date("2027-01-15"), Period.standard(), england_2027).send_by == unknown

  due = date("2027-01-14")
  expect deadline(due, Period.standard(), england_2027) fails :unknown_day(due, unknown)
}

test "the first date of all is never needed, since no send day comes before it" {
  first = date("0000-01-01")
  due = date("0000-01-11")
  expect deadline(due, Period.standard(), day => if day == first {
    none
  } else {
    true
  }) fails :no_send_day(due)
}

fn send_day(due: Date, is_open: readonly fn(Date) -> Bool) -> Date {
  deadline(due, Period.standard(), is_open).send_by
}

data Country { is_open: fn(Date) -> Bool }

test "a yes-or-no lookup can be passed on from a parameter, or from a field" {
  due = date("2027-01-29")
  country = Country { is_open: is_weekday }
  expect send_day(due, is_weekday) == date("2027-01-14")
  expect deadline(due, Period.standard(), country.is_open).send_by == date("2027-01-14")
}

test "an agreement that isn't made until 2099 doesn't shorten a notice in 2027" {
  period = shortened_period(3, "Mandate 4471", date("2099-01-01"))
  expect deadline(date("2027-01-29"), period, is_weekday) fails :agreement_too_late(_, _, _, _)
}

test "an agreement may be dated on the send day" {
  period = agreed(3, "2027-01-25")
  expect deadline(date("2027-01-29"), period, england_2027).send_by == date("2027-01-25")
}

test "an agreement dated after the send day fails the due date" {
  (due, send_by, made) = (date("2027-01-29"), date("2027-01-25"), date("2027-01-26"))
  period = shortened_period(3, "Mandate 4471", made)
  problem = NoDeadline.agreement_too_late(due, send_by, "Mandate 4471", made)
  expect deadline(due, period, england_2027) fails problem
  expect deadline(due, period, is_weekday) fails problem

  // Of these, only the first has an answer, and the last needs an unknown day.
  schedule = [date("2027-02-26"), due, date("2028-01-04")]
  expect deadlines(schedule, period, england_2027) fails problem
}

test "with a period of zero, an agreement dated on the day of the debit is too late" {
  (sunday, monday) = (date("2027-01-31"), date("2027-02-01"))
  answer = deadline(sunday, shortened_period(0, "Mandate 4471", sunday), england_2027)
  expect answer.debit == monday and answer.send_by == sunday
  expect deadline(
    sunday,
    shortened_period(0, "Mandate 4471", monday),
    england_2027,
  ) fails :agreement_too_late(sunday, sunday, "Mandate 4471", monday)
}

test "a period that isn't below the standard keeps its agreement, whatever the date" {
  made = date("2099-01-01")
  answer = deadline(date("2027-01-29"), shortened_period(10, "Mandate 4471", made), england_2027)
  expect answer.send_by == date("2027-01-14")
  expect answer.period.agreement == Agreement { name: "Mandate 4471", date: made }
}

test "a failure to find the send day comes before one for the agreement" {
  period = shortened_period(9, "Mandate 4471", date("2099-01-01"))
  (due, unknown, early) = (date("2027-01-04"), date("2026-12-31"), date("0000-01-05"))
  expect deadline(due, period, england_2027) fails :unknown_day(due, unknown)
  expect deadline(early, period, is_weekday) fails :no_send_day(early)
}

test "failures say what's wrong" {
  due = date("2027-02-01")
  expect "{NoDeadline.no_debit_day(due)}"
    == "the calendar has no banking day on or after 2027-02-01"
  expect "{NoDeadline.no_send_day(due)}"
    == "the calendar has too few banking days before 2027-02-01"
  expect "{NoDeadline.unknown_day(due, date("2027-01-20"))}"
    == "the due date 2027-02-01 needs 2027-01-20, which the calendar doesn't know"
  expect "{NoDeadline.agreement_too_late(due, date("2027-01-26"), "M7", date("2027-01-27"))}"
    == "the notice for 2027-02-01 must go out by 2027-01-26, but the agreement M7 is dated 2027-01-27"
}

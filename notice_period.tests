import system { FakeLog }
import unicode
import ./calendars { date, england_2027, is_open_in_england, is_weekday }

test "the standard period is ten banking days, and a longer one is allowed" {
  expect Period.standard().banking_days == 10
  expect Period.of(10) == Period.standard()
  expect Period.of(30).banking_days == 30
}

test "a period below the standard is refused" {
  days = each(0..10)
  expect Period.of(days) fails :shorter_than_standard(days)
}

test "a period that's negative or too large to count is refused" {
  days = each(-1, Int.min_value(), (1 << 56) + 1, Int.max_value())
  expect Period.of(days) fails :out_of_range(days)
  expect shortened_period(days, "Mandate 4471", date("2026-11-02")) fails :out_of_range(days)
}

test "any number of days gives that period, or a failure that can be caught" (days: Int) {
  is_count = 0 <= days <= 1 << 56
  plain = some(Period.of(days).banking_days) catch _ { none }
  agreed = some(shortened_period(days, "7", date("2026-11-02")).banking_days) catch _ { none }
  expect plain == if is_count and days >= 10 { some(days) } else { none }
  expect agreed == if is_count { some(days) } else { none }
}

test "the send day is the day before the period's first banking day" {
  answer = deadline(date("2027-01-29"), Period.standard(), is_weekday)
  expect answer.debit == date("2027-01-29") and answer.send_by == date("2027-01-14")
}

test "the send day may be a Sunday" {
  answer = deadline(date("2027-02-01"), Period.standard(), is_weekday)
  expect answer.send_by == date("2027-01-17")
}

test "a due date over Easter moves to the Tuesday" {
  due = date(each("2027-03-26", "2027-03-27", "2027-03-28", "2027-03-29", "2027-03-30"))
  answer = deadline(due, Period.standard(), is_open_in_england)
  expect answer.due == due
  expect answer.debit == date("2027-03-30") and answer.send_by == date("2027-03-11")
}

test "holidays inside the period bring the send day forward" {
  due = date("2028-01-04")
  expect deadline(due, Period.standard(), is_weekday).send_by == date("2027-12-20")
  expect deadline(due, Period.standard(), is_open_in_england).send_by == date("2027-12-15")
}

test "a schedule keeps its order and its repeats" {
  schedule = [date("2027-02-01"), date("2027-01-29"), date("2027-02-01")]
  answers = deadlines(schedule, Period.standard(), is_weekday)
  expect answers.map(answer => "{answer.send_by}") == ["2027-01-17", "2027-01-14", "2027-01-17"]
  expect deadlines([], Period.standard(), is_weekday).is_empty()
}

test "a schedule fails at its first due date that has no deadline" {
  early = date("0000-01-05")
  late = date("9999-12-31")
  schedule = [date("2027-02-01"), late, early]
  expect deadlines(schedule, Period.standard(), is_weekday) fails :no_send_day(early)
  expect deadlines(schedule, Period.standard(), day => day != late) fails :no_debit_day(late)
}

test "a calendar with no banking days fails, as does a period longer than history" {
  due = date("2027-02-01")
  expect deadline(due, Period.standard(), _ => false) fails :no_debit_day(due)
  expect deadline(due, Period.of(1 << 56), is_weekday) fails :no_send_day(due)
}

test "a shortened period's agreement is on every deadline" {
  period = shortened_period(3, "Mandate 4471", date("2026-11-02"))
  answers = deadlines([date("2027-01-29"), date("2027-01-30")], period, is_weekday)
  expect answers.map(answer => "{answer.send_by}") == ["2027-01-25", "2027-01-26"]
  for answer in answers {
    expect answer.period.agreement == Agreement { name: "Mandate 4471", date: date("2026-11-02") }
  }
}

test "an agreement needs a name that someone could see" {
  blank = each("", " ", "\t\r\n", "\u{a0}\u{3000}", "\u{200b}", "\u{3164}", "\u{0}")
  expect shortened_period(3, blank, date("2026-11-02")) fails :unnamed_agreement
}

test "a character that's printed as a blank isn't a name" {
  blank = each(
    "\u{2800}",
    "\u{13441}",
    "\u{13442}",
    "\u{16fe4}",
    "\u{1d159}",
    "\u{2d7f}",   // The Tifinagh joiner.
    "\u{1107f}",  // The Brahmi joiner.
    "\u{fffc}",   // What a pasted picture or attachment leaves in plain text.
    " \u{2800}\u{200b}\u{2800}",
  )
  expect shortened_period(3, blank, date("2026-11-02")) fails :unnamed_agreement
}

test "punctuation or a symbol alone isn't a name" {
  unnamed = each("-", " ?? ", "—", "\u{3164}-", "\u{2801}")
  expect shortened_period(3, unnamed, date("2026-11-02")) fails :unnamed_agreement
}

test "one visible letter or digit makes a name, in any script" {
  visible = each("é", "Ж", "ع", "א", "क", "ก", "契", "계", "٧", "\u{20000}")
  name = "\u{200b} {visible}\n"
  expect shortened_period(3, name, date("2026-11-02")).agreement?.name == name
}

fn is_name(c: Char) -> Bool {
  _ = shortened_period(3, "{c}", Date { year: 2026, month: 11, day: 2 }) catch _ { return false }
  true
}

fn all_chars() -> List<Char> {
  List.filled_by(0x110000, code => u32(code)).filter_map(code => Char.of(code))
}

test "no character that's unprintable, or takes up no room, is a name" {
  unseen = all_chars().filter(c => not unicode.is_printable(c) or unicode.char_width(c) == 0)
  expect unseen.first_where(is_name) is none
}

test "no character but a letter or a digit is a name" {
  others = all_chars().filter(c => not unicode.is_letter(c) and not unicode.is_digit(c))
  expect others.first_where(is_name) is none
}

test "a character that isn't a name doesn't become one beside another" {
  parts = ["-", "€", " ", "\u{301}", "\u{200b}", "\u{3164}", "\u{1160}", "\u{13441}"]
  name = "{parts[each(0..parts.size)]}{parts[each(0..parts.size)]}"
  expect shortened_period(3, name, date("2026-11-02")) fails :unnamed_agreement
}

test "every letter or digit that shows is a name, apart from two blank hieroglyphs" {
  shown = all_chars().filter(c => unicode.char_width(c) > 0 and not unicode.is_default_ignorable(c))
  refused = shown.filter(c => (unicode.is_letter(c) or unicode.is_digit(c)) and not is_name(c))
  expect refused == ['\u{13441}', '\u{13442}']
}

test "an agreement's name is kept as it's written, for a period of any length" {
  name = each("7", " Mandate 4471 ", "口座振替契約", "#7", "N/A", "ー", "契約", " é ")
  expect shortened_period(each(0, 9, 10, 30), name, date("2026-11-02")).agreement?.name == name
}

test "with a period of zero, the notice still goes out before the debit" {
  period = shortened_period(0, "Mandate 4471", date("2026-11-02"))
  expect deadline(date("2027-01-29"), period, is_weekday).send_by == date("2027-01-28")
  expect deadline(date("2027-01-30"), period, is_weekday).send_by == date("2027-01-31")
}

fn plan(due: Str, send_on: Str) -> Plan { Plan { due: date(due), send_on: date(send_on) } }

test "a plan is late by the banking days since its deadline" {
  (send_on, days_late) = each(
    ("2026-06-01", 0),
    ("2027-01-14", 0),  // The deadline, a Thursday.
    ("2027-01-15", 1),
    ("2027-01-17", 1),  // The weekend adds nothing.
    ("2027-01-18", 2),
    ("2027-01-28", 10),
    ("2027-01-29", 11),  // The debit.
    ("2027-02-01", 12),
  )

  checked = check_plan(plan("2027-01-29", send_on), Period.standard(), is_weekday)
  expect checked.send_on == date(send_on) and checked.deadline.send_by == date("2027-01-14")
  expect checked.banking_days_late == days_late and checked.is_late() == (days_late > 0)
}

test "with a period of zero, a notice on the day of the debit is late" {
  period = shortened_period(0, "Mandate 4471", date("2026-11-02"))
  expect not check_plan(plan("2027-01-30", "2027-01-31"), period, is_weekday).is_late()
  expect check_plan(plan("2027-01-30", "2027-02-01"), period, is_weekday).banking_days_late == 1
}

// The proofs leave out a lookup that uses a port.
test "a lookup that logs gets the same answers" with Log = FakeLog.new() {
  plans = [plan("2027-03-26", "2027-03-15")]
  logged = check_plans(plans, Period.standard(), day => {
    Log.line("asked about {day}")
    is_open_in_england(day)
  })

  expect logged == check_plans(plans, Period.standard(), is_open_in_england)
  expect logged[0].deadline.send_by == date("2027-03-11") and logged[0].banking_days_late == 2
}

// A calendar that's kept outside the program, as in a file, so it can change during a call.
port StoredCalendar {
  is_open(day: Date) readonly -> Bool
}

type AllClosed {}

AllClosed is StoredCalendar {
  fn is_open(self, _day: Date) -> Bool { false }
}

test "a late plan is flagged, even if the calendar is lost" with StoredCalendar = AllClosed {} {
  // It lasts just long enough to give the debit day and the ten days before it.
  for _ in 0..11 { StoredCalendar.is_open.answer_next(true) }

  checked = check_plan(plan("2027-01-29", "2027-01-29"), Period.standard(), StoredCalendar.is_open)
  expect checked.deadline.send_by == date("2027-01-18")
  expect checked.is_late()
}

test "every plan comes back in order, with the agreement" {
  period = shortened_period(3, "Mandate 4471", date("2026-11-02"))
  plans = [plan("2027-03-30", "2027-03-29"), plan("2027-01-29", "2027-01-25")]
  checked = check_plans(plans, period, is_open_in_england)
  expect checked.map(one => one.banking_days_late) == [3, 0]
  expect checked.all(one => one.deadline.period.agreement?.name == "Mandate 4471")
  expect check_plans([], period, is_weekday).is_empty()
}

test "a plan whose due date has no deadline fails" {
  plans = [plan("2027-01-29", "2027-01-04"), plan("0000-01-05", "0000-01-01")]
  expect check_plans(plans, Period.standard(), is_weekday) fails :no_send_day(date("0000-01-05"))
}

test "a failure names the due date that was given, and not the day that it moved to" {
  saturday = date("0000-01-08")
  expect not is_weekday(saturday)
  period = Period.standard()
  late_plan = Plan { due: saturday, send_on: date("0000-01-20") }
  expect deadline(saturday, period, is_weekday) fails :no_send_day(saturday)
  expect deadlines([saturday], period, is_weekday) fails :no_send_day(saturday)
  expect check_plan(late_plan, period, is_weekday) fails :no_send_day(saturday)
  expect check_plans([late_plan], period, is_weekday) fails :no_send_day(saturday)
}

test "a list of plans fails at its first due date that has no deadline" {
  early = date("0000-01-05")
  late = date("9999-12-31")
  plans = [date("2027-02-01"), late, early].map(due => Plan { due, send_on: date("2027-01-04") })
  expect check_plans(plans, Period.standard(), is_weekday) fails :no_send_day(early)
  expect check_plans(plans, Period.standard(), day => day != late) fails :no_debit_day(late)
}

test "a due date beyond the holiday list fails, until the list is extended" {
  due = date("2028-01-04")
  expect deadline(due, Period.standard(), england_2027) fails :unknown_day(due, due)

  checked = check_plan(plan("2028-01-04", "2027-12-16"), Period.standard(), day => {
    if day.year == 2028 { is_weekday(day) and day != date("2028-01-03") } else { england_2027(day) }
  })

  expect checked.deadline.send_by == date("2027-12-15") and checked.banking_days_late == 1
}

test "a list fails at its first due date that needs an unknown day" {
  schedule = [date("2027-12-31"), date("2028-02-01"), date("2028-01-04")]
  plans = schedule.map(due => Plan { due, send_on: date("2027-12-01") })
  expect deadline(schedule[0], Period.standard(), england_2027).send_by == date("2027-12-14")

  due = date("2028-02-01")
  expect deadlines(schedule, Period.standard(), england_2027) fails :unknown_day(due, due)
  expect check_plans(plans, Period.standard(), england_2027) fails :unknown_day(due, due)
}

test "the send day may be unknown, but the day after it may not" {
  unknown = date("2026-12-31")
  expect deadline(date("2027-01-15"), Period.standard(), england_2027).send_by == unknown

  due = date("2027-01-14")
  expect deadline(due, Period.standard(), england_2027) fails :unknown_day(due, unknown)
}

test "the first date of all is never needed, since no send day comes before it" {
  first = date("0000-01-01")
  due = date("0000-01-11")
  expect deadline(due, Period.standard(), day => if day == first {
    none
  } else {
    true
  }) fails :no_send_day(due)
}

test "a plan needs the days up to its own only if it's late" {
  period = Period.standard()
  expect not check_plan(plan("2027-12-31", "2026-06-01"), period, england_2027).is_late()
  expect check_plan(plan("2027-12-31", "2027-12-31"), period, england_2027).banking_days_late == 11

  // This comes before the second plan's failure, though that one has no deadline at all.
  plans = [plan("2027-12-31", "9999-12-31"), plan("2028-01-04", "2027-12-01")]
  (due, unknown) = (date("2027-12-31"), date("2028-01-01"))
  expect check_plan(plans[0], period, england_2027) fails :unknown_day(due, unknown)
  expect check_plans(plans, period, england_2027) fails :unknown_day(due, unknown)
}

test "unknown days are met on the way to the debit, then back from it, then on to the plan's day" {
  // The due date is a Saturday, and the debit is on Monday 2027-02-01.
  in_order = ["2027-01-31", "2027-02-01", "2027-01-29", "2027-01-18", "2027-02-02", "2027-02-06"]
  unknown = in_order[each(0..in_order.size)..].map(date)
  late_plan = plan("2027-01-30", "2027-02-06")
  (due, first) = (late_plan.due, unknown[0])
  expect check_plan(late_plan, Period.standard(), day => {
    if unknown.has(day) { none } else { is_weekday(day) }
  }) fails :unknown_day(due, first)
}

fn send_day(due: Date, is_open: readonly fn(Date) -> Bool) -> Date {
  deadline(due, Period.standard(), is_open).send_by
}

data Country { is_open: fn(Date) -> Bool }

test "a yes-or-no lookup can be passed on from a parameter, or from a field" {
  due = date("2027-01-29")
  country = Country { is_open: is_weekday }
  expect send_day(due, is_weekday) == date("2027-01-14")
  expect deadline(due, Period.standard(), country.is_open).send_by == date("2027-01-14")
}

test "an agreement that isn't made until 2099 doesn't shorten a notice in 2027" {
  period = shortened_period(3, "Mandate 4471", date("2099-01-01"))
  expect deadline(date("2027-01-29"), period, is_weekday) fails :agreement_too_late(_, _, _, _)
}

test "an agreement may be dated on the send day, and a plan from before it is flagged" {
  period = shortened_period(3, "Mandate 4471", date("2027-01-25"))
  early = plan("2027-01-29", "2027-01-20")
  expect deadline(early.due, period, england_2027).send_by == date("2027-01-25")
  expect check_plan(early, period, england_2027).banking_days_late == 4
  expect check_plan(early, period, is_weekday) == check_plan(early, period, england_2027)
}

test "an agreement dated after the send day fails the due date, and any plan for it" {
  (due, send_by, made) = (date("2027-01-29"), date("2027-01-25"), date("2027-01-26"))
  period = shortened_period(3, "Mandate 4471", made)
  problem = NoDeadline.agreement_too_late(due, send_by, "Mandate 4471", made)
  any_plan = plan("2027-01-29", each("2027-01-20", "2027-01-26", "9999-12-31"))
  expect deadline(due, period, england_2027) fails problem
  expect deadline(due, period, is_weekday) fails problem
  expect check_plan(any_plan, period, england_2027) fails problem
  expect check_plan(any_plan, period, is_weekday) fails problem

  // Of these, only the first has an answer, and the last needs an unknown day.
  schedule = [date("2027-02-26"), due, date("2028-01-04")]
  plans = schedule.map(day => Plan { due: day, send_on: made })
  expect deadlines(schedule, period, england_2027) fails problem
  expect check_plans(plans, period, england_2027) fails problem
}

test "with a period of zero, an agreement dated on the day of the debit is too late" {
  (sunday, monday) = (date("2027-01-31"), date("2027-02-01"))
  answer = deadline(sunday, shortened_period(0, "Mandate 4471", sunday), england_2027)
  expect answer.debit == monday and answer.send_by == sunday
  expect deadline(
    sunday,
    shortened_period(0, "Mandate 4471", monday),
    england_2027,
  ) fails :agreement_too_late(sunday, sunday, "Mandate 4471", monday)
}

test "a period that isn't below the standard keeps its agreement, whatever the date" {
  made = date("2099-01-01")
  answer = deadline(date("2027-01-29"), shortened_period(10, "Mandate 4471", made), england_2027)
  expect answer.send_by == date("2027-01-14")
  expect answer.period.agreement == Agreement { name: "Mandate 4471", date: made }
}

test "a failure to find the send day comes before one for the agreement" {
  period = shortened_period(9, "Mandate 4471", date("2099-01-01"))
  (due, unknown, early) = (date("2027-01-04"), date("2026-12-31"), date("0000-01-05"))
  expect deadline(due, period, england_2027) fails :unknown_day(due, unknown)
  expect deadline(early, period, is_weekday) fails :no_send_day(early)
}

test "failures say what's wrong" {
  due = date("2027-02-01")
  expect "{InvalidPeriod.out_of_range(-1)}" == "a notice period can't be -1 banking days"
  expect "{InvalidPeriod.shorter_than_standard(3)}"
    == "a notice period of 3 is below the standard 10 banking days"
  expect "{InvalidPeriod.unnamed_agreement}"
    == "a shortened notice period needs the name of its agreement"
  expect "{NoDeadline.no_debit_day(due)}"
    == "the calendar has no banking day on or after 2027-02-01"
  expect "{NoDeadline.no_send_day(due)}"
    == "the calendar has too few banking days before 2027-02-01"
  expect "{NoDeadline.unknown_day(due, date("2027-01-20"))}"
    == "the due date 2027-02-01 needs 2027-01-20, which the calendar doesn't know"
  expect "{NoDeadline.agreement_too_late(due, date("2027-01-26"), "M7", date("2027-01-27"))}"
    == "the notice for 2027-02-01 must go out by 2027-01-26, but the agreement M7 is dated 2027-01-27"
}

import ./calendars { agreed, date, england_2027, in_2027, is_weekday }

fn summary(answer: Collection) -> Text {
  days = "debit {answer.debit}, send {answer.send_on}".replace("2027-", "")
  "{days}, {answer.banking_days_owed} owed, delay {answer.delay}"
}

// For a payer in England, and an office that sends on weekdays.
fn collect(due: Str, start: Str, period: Period = Period.standard()) -> Text {
  summary(collection(in_2027(due), period, england_2027, in_2027(start), is_weekday))
}

// For a payer in England, with the standard period.
fn collect_by(due: Str, start: Date, can_send: readonly fn(Date) -> Bool?) -> Text {
  summary(collection(in_2027(due), Period.standard(), england_2027, start, can_send))
}

test "a debit is kept while the office can still send in time" {
  (due, start) = (in_2027("01-30"), in_2027(each("01-04", "01-15")))
  answer = collection(due, Period.standard(), england_2027, start, is_weekday)
  expect summary(answer) == "debit 02-01, send 01-15, 10 owed, delay 0"
  expect answer.due == due and answer.period == Period.standard() and not answer.is_postponed()
}

test "a start on Saturday postpones the debit, unless the office sends at the weekend" {
  start = in_2027("01-16")
  answer = collection(in_2027("01-30"), Period.standard(), england_2027, start, is_weekday)
  expect summary(answer) == "debit 02-02, send 01-18, 10 owed, delay 1" and answer.is_postponed()
  expect collect_by("01-30", start, _ => true) == "debit 02-01, send 01-17, 10 owed, delay 0"
}

test "the office may send on the payer's holiday, which still doesn't count" {
  expect collect("03-30", "03-25") == "debit 04-13, send 03-29, 10 owed, delay 10"
  expect collect_by("03-30", in_2027("03-25"), day => day.weekday() == 3)
    == "debit 04-15, send 03-31, 10 owed, delay 12"
}

test "a debit waits for the agreement only if that's sooner than the standard period" {
  (made, start, expected) = each(
    ("2027-01-26", "01-15", "debit 02-01, send 01-26, 3 owed, delay 1"),
    ("2027-01-27", "01-15", "debit 02-01, send 01-15, 10 owed, delay 1"),
    ("2099-01-01", "01-15", "debit 02-01, send 01-15, 10 owed, delay 1"),
    ("2027-01-27", "01-20", "debit 02-02, send 01-27, 3 owed, delay 2"),
  )

  expect collect("01-29", start, agreed(3, made)) == expected
}

test "with a period of zero, the notice still goes out before the debit" {
  period = agreed(0, "2027-01-30")
  expect collect("02-01", "01-04", period) == "debit 02-01, send 01-15, 10 owed, delay 0"
  expect collect("02-01", "01-18", period) == "debit 02-02, send 02-01, 0 owed, delay 1"
}

test "a period above the standard is owed in full, whatever its agreement's date" {
  period = agreed(12, each("2026-11-02", "2099-01-01"))
  expect collect("01-29", "01-04", period) == "debit 01-29, send 01-12, 12 owed, delay 0"
}

test "a debit can't be postponed beyond the payer's holiday list" {
  (due, unknown) = (in_2027("12-31"), date("2028-01-01"))
  expect collect("12-31", "12-14") == "debit 12-31, send 12-14, 10 owed, delay 0"
  expect collect("12-31", "12-15") fails :unknown_payer_day(due, unknown)
}

test "a kept debit needs the office to know its send day, and nothing earlier" {
  (due, start, send_on) = (in_2027("01-29"), date("2026-06-01"), in_2027("01-14"))
  kept = "debit 01-29, send 01-14, 10 owed, delay 0"
  expect collect_by("01-29", start, is_weekday) == kept
  expect collect_by("01-29", start, day => if day == send_on { true } else { none }) == kept
  expect collect_by("01-29", start, day => {
    if day == send_on { none } else { is_weekday(day) }
  }) fails :unknown_office_day(due, send_on)
}

test "stepping back over the office's holiday doesn't need the payer's calendar" {
  expect collect_by("01-15", date("2026-06-01"), day => day != date("2026-12-31"))
    == "debit 01-15, send 2026-12-30, 10 owed, delay 0"
}

test "the office needn't know a day that's too late under the standard period" {
  (period, send_on) = (agreed(3, "2027-01-27"), in_2027("01-27"))
  answer = collection(in_2027("01-29"), period, england_2027, in_2027("01-20"), day => {
    if day == send_on { true } else { none }
  })

  expect summary(answer) == "debit 02-02, send 01-27, 3 owed, delay 2"
}

// An office that's shut from 2026-12-24 to 01-03.
fn shuts_for_christmas(day: Date) -> Bool {
  is_weekday(day) and not date("2026-12-24") <= day <= in_2027("01-03")
}

test "the payer's days aren't needed from before the first notice could go out" {
  (due, start, period) = (in_2027("01-08"), date("2026-12-28"), Period.standard())
  expect collect_by("01-08", start, shuts_for_christmas)
    == "debit 01-19, send 01-04, 10 owed, delay 7"
  expect collections([due, due], period, england_2027, start, shuts_for_christmas).size == 2
  expect collection(due, period, day => {
    if day <= in_2027("01-15") { england_2027(day) } else { none }
  }, start, shuts_for_christmas) fails :unknown_payer_day(due, in_2027("01-16"))
}

test "the payer's days aren't needed once the known ones give what's owed" {
  (due, start, period) = (in_2027("01-07"), date("2026-11-01"), agreed(3, "2026-11-02"))
  expect summary(collection(due, period, england_2027, start, shuts_for_christmas))
    == "debit 01-07, send 2026-12-23, 3 owed, delay 0"
}

test "the payer's days aren't needed if they can't make up what's owed" {
  (due, start, period) = (in_2027("01-06"), date("2026-12-30"), agreed(3, "2027-01-04"))
  expect summary(collection(due, period, england_2027, start, is_weekday))
    == "debit 01-08, send 01-04, 3 owed, delay 2"
}

test "a payer's day is needed if it decides whether the debit is kept" {
  expect collect_by("01-14", date("2026-12-30"), is_weekday) fails :unknown_payer_day(
    in_2027("01-14"),
    date("2026-12-31"),
  )
}

test "unknown days are met on the way to the usual debit, then back from it, then forward" {
  // The office sends on Sunday 01-24 alone, which first serves Monday 02-08.
  in_order = [
    ("payer", "01-31"),
    ("payer", "02-01"),
    ("payer", "01-29"),
    ("office", "01-17"),
    ("office", "01-15"),
    ("payer", "02-02"),
    ("office", "01-18"),
    ("payer", "02-08"),
    ("office", "01-24"),
  ]

  unknown = in_order[each(0..in_order.size)..].map(((whose, day)) => (whose, in_2027(day)))
  (due, start, (whose, first)) = (in_2027("01-30"), in_2027("01-04"), unknown[0])
  problem: NoCollection = if whose == "payer" {
    :unknown_payer_day(due, first)
  } else {
    :unknown_office_day(due, first)
  }

  expect collection(
    due,
    Period.standard(),
    day => if unknown.has(("payer", day)) { none } else { is_weekday(day) },
    start,
    day => if unknown.has(("office", day)) { none } else { day == in_2027("01-24") },
  ) fails problem
}

// A debit that's due on 01-29 and put off to 02-04, if the payer's lookup doesn't know these days.
fn postponed_without(unknown: [Str]) -> Text {
  answer = collection(in_2027("01-29"), Period.standard(), day => {
    if unknown.map(in_2027).has(day) { none } else { england_2027(day) }
  }, in_2027("01-20"), is_weekday)

  summary(answer)
}

test "a postponed debit doesn't need the payer to know its send day, or any day after the debit" {
  expect postponed_without([]) == "debit 02-04, send 01-20, 10 owed, delay 4"
  expect postponed_without(["01-20", "02-05"]) == "debit 02-04, send 01-20, 10 owed, delay 4"
}

test "a postponed debit names the usual debit day, then the latest before it, then the next" {
  due = in_2027("01-29")
  expect postponed_without(["01-25", "01-29"]) fails :unknown_payer_day(due, due)
  expect postponed_without(["01-22", "01-25", "02-02"]) fails :unknown_payer_day(
    due,
    in_2027("01-25"),
  )
  expect postponed_without(["02-02", "02-03"]) fails :unknown_payer_day(due, in_2027("02-02"))
}

test "a call fails if no debit is ever served, however any unknown days turn out" {
  (due, start, period) = (in_2027("01-29"), in_2027("01-04"), Period.standard())
  problem = NoCollection.no_debit_served(due)

  // The office never sends, or the payer has no banking day.
  expect collection(due, period, is_weekday, start, _ => false) fails problem
  expect collection(due, period, england_2027, start, _ => false) fails problem
  expect collection(due, period, _ => none, start, _ => false) fails problem
  expect collection(due, period, _ => false, start, is_weekday) fails problem

  // The period doesn't fit between the start and the last date.
  expect collection(due, period, is_weekday, date("9999-12-31"), is_weekday) fails problem
  expect collection(due, period, england_2027, date("9999-12-21"), _ => none) fails problem
  expect collection(due, Period.of(1 << 56), is_weekday, start, is_weekday) fails problem
  expect collection(due, Period.of(1 << 56), england_2027, start, is_weekday) fails problem
}

test "the first and last dates of all can be used" {
  (first, last, period) = (date("0000-01-01"), date("9999-12-31"), Period.standard())
  expect summary(collection(first, period, _ => true, first, _ => true))
    == "debit 0000-01-12, send 0000-01-01, 10 owed, delay 11"
  expect summary(collection(date("9999-12-30"), period, _ => true, date("9999-12-20"), _ => true))
    == "debit 9999-12-31, send 9999-12-20, 10 owed, delay 1"

  too_late = date("9999-12-21")
  expect collection(last, period, _ => true, too_late, _ => true) fails :no_debit_served(last)
}

test "a schedule keeps its order, and two due dates may share a debit" {
  (schedule, start) = (["04-26", "03-01", "03-19"].map(in_2027), in_2027("03-15"))
  answers = collections(schedule, Period.standard(), england_2027, start, is_weekday)
  expect answers.map(answer => answer.due) == schedule
  expect answers.map(summary) == [
    "debit 04-26, send 04-09, 10 owed, delay 0",
    "debit 04-01, send 03-15, 10 owed, delay 21",
    "debit 04-01, send 03-15, 10 owed, delay 7",
  ]

  expect collections([], Period.standard(), england_2027, start, is_weekday).is_empty()
}

test "a due date that's too early for the agreement is owed the standard, and still names it" {
  (schedule, period) = (["01-29", "02-26"].map(in_2027), agreed(3, "2027-01-26"))
  answers = collections(schedule, period, england_2027, in_2027("01-04"), is_weekday)
  expect answers.map(summary)
    == ["debit 01-29, send 01-14, 10 owed, delay 0", "debit 02-26, send 02-22, 3 owed, delay 0"]
  for answer in answers {
    expect not answer.is_postponed()
    expect answer.period == period and answer.period.agreement?.name == "Mandate 4471"
  }

  expect deadline(schedule[0], period, england_2027) fails :agreement_too_late(_, _, _, _)
}

test "a schedule fails at its first due date that has no collection" {
  (saturday, monday, next_year) = (in_2027("01-30"), in_2027("02-01"), date("2028-01-04"))
  (schedule, period) = ([in_2027("02-26"), saturday, next_year], Period.standard())
  expect collections(schedule, period, day => {
    if day == monday { none } else { england_2027(day) }
  }, in_2027("01-04"), is_weekday) fails :unknown_payer_day(saturday, monday)
}

// An office calendar that's kept outside the program, so it can change during a call.
port StoredOffice {
  can_send(day: Date) readonly -> Bool
}

type AllShut {}

AllShut is StoredOffice {
  fn can_send(self, _day: Date) -> Bool { false }
}

test "a call ends promptly, even if the office's calendar is lost" with StoredOffice = AllShut {} {
  StoredOffice.can_send.answer_next(true)

  (due, period) = (in_2027("01-29"), Period.standard())
  expect collection(due, period, is_weekday, due, StoredOffice.can_send) fails :no_debit_served(due)
}

test "failures say what's wrong" {
  (due, day) = (in_2027("02-01"), in_2027("01-20"))
  expect "{NoCollection.no_debit_served(due)}"
    == "no notice can go out in time for a debit on or after 2027-02-01"
  expect "{NoCollection.unknown_payer_day(due, day)}"
    == "the due date 2027-02-01 needs 2027-01-20, which the payer's calendar doesn't know"
  expect "{NoCollection.unknown_office_day(due, day)}"
    == "the due date 2027-02-01 needs 2027-01-20, which the office's calendar doesn't know"
}

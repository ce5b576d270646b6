import ./calendars { agreed, date, england_2027, in_2027, is_sunday_to_thursday, is_weekday }

fn summary(answer: AimedCollection) -> Text {
  found = answer.collection
  days = "debit {found.debit}, send {found.send_on}, delay {found.delay}, aim {answer.aim_on}"
  "{days}, gets {answer.spare_days}".replace("2027-", "")
}

// For a payer in England, and an office that sends on weekdays.
fn aim(due: Str, start: Str, spare_days: Int, period: Period = Period.standard()) -> Text {
  summary(
    aimed_collection(in_2027(due), period, england_2027, in_2027(start), is_weekday, spare_days)
  )
}

// For a payer in England, with the standard period.
fn aim_by(due: Str, start: Date, spare_days: Int, can_send: readonly fn(Date) -> Bool?) -> Text {
  summary(
    aimed_collection(in_2027(due), Period.standard(), england_2027, start, can_send, spare_days)
  )
}

test "the aim day is that many office days before the send day" {
  expect aim("01-29", "01-04", 2) == "debit 01-29, send 01-14, delay 0, aim 01-12, gets 2"
  expect aim("01-29", "01-04", 4) == "debit 01-29, send 01-14, delay 0, aim 01-08, gets 4"
  expect aim("01-29", "01-04", 0) == "debit 01-29, send 01-14, delay 0, aim 01-14, gets 0"
}

test "a negative number of spare days is refused, whether or not there's a collection" {
  days = each(-1, Int.min_value())
  expect aim("01-29", "01-04", days) fails NegativeSpareDays { days }
  expect aim_by("01-29", in_2027("01-04"), days, _ => none) fails NegativeSpareDays { days }
  expect "{NegativeSpareDays { days: -1 }}" == "a collection can't have -1 spare days"
}

test "the aim day stops at the start, and the debit isn't put off to make room" {
  expect aim("01-29", "01-13", 3) == "debit 01-29, send 01-14, delay 0, aim 01-13, gets 1"
  expect aim("01-29", "01-09", 5) == "debit 01-29, send 01-14, delay 0, aim 01-11, gets 3"
  expect aim("01-30", "01-16", 2) == "debit 02-02, send 01-18, delay 1, aim 01-18, gets 0"
}

test "spare days are the office's days, and not the payer's" {
  expect aim("04-14", "03-01", 2) == "debit 04-14, send 03-30, delay 0, aim 03-26, gets 2"
  expect aim_by("04-14", in_2027("03-01"), 2, day => day.weekday() == 3)
    == "debit 04-14, send 03-24, delay 0, aim 03-10, gets 2"
}

test "a postponed debit can have spare days" {
  (due, start) = (in_2027("01-29"), in_2027("01-15"))
  answer = aimed_collection(due, Period.standard(), england_2027, start, _ => true, 5)
  expect summary(answer) == "debit 02-01, send 01-17, delay 1, aim 01-15, gets 2"
  expect answer.collection.banking_days_owed == 10
}

test "with a period of zero, spare days go back as far as the agreement" {
  (made, expected) = each(("2026-11-02", "aim 01-27, gets 2"), ("2027-01-28", "aim 01-28, gets 1"))
  (due, start) = (in_2027("01-30"), in_2027("01-04"))
  answer = aimed_collection(due, agreed(0, made), england_2027, start, is_weekday, 2)
  expect summary(answer) == "debit 02-01, send 01-29, delay 0, {expected}"
  expect answer.collection.banking_days_owed == 0
}

test "the payer's week may differ from the office's" {
  (due, start) = (in_2027("01-29"), in_2027("01-04"))
  answer = aimed_collection(due, Period.of(15), is_sunday_to_thursday, start, is_weekday, 2)
  expect summary(answer) == "debit 01-31, send 01-08, delay 0, aim 01-06, gets 2"
  expect answer.collection.banking_days_owed == 15
}

test "the office has to know each day on the way back, and nothing earlier" {
  (due, start, unknown) = (in_2027("01-29"), in_2027("01-04"), in_2027("01-12"))
  expect aim_by("01-29", start, 1, day => if day == unknown { none } else { is_weekday(day) })
    == "debit 01-29, send 01-14, delay 0, aim 01-13, gets 1"
  expect aim_by("01-29", start, 2, day => {
    if day == unknown { none } else { is_weekday(day) }
  }) fails NoCollection.unknown_office_day(due, unknown)

  // Of several, the first that's met is named.
  expect aim_by("01-29", start, 9, day => {
    if day <= unknown { none } else { is_weekday(day) }
  }) fails NoCollection.unknown_office_day(due, unknown)
}

test "any number may be asked for, and going back doesn't need the payer's calendar" {
  expect aim_by("01-29", date("2026-12-28"), each(1_000_000, Int.max_value()), is_weekday)
    == "debit 01-29, send 01-14, delay 0, aim 2026-12-28, gets 13"
}

test "the first date of all can be aimed for" {
  (first, due) = (date("0000-01-01"), date("0000-01-15"))
  expect summary(aimed_collection(due, Period.standard(), _ => true, first, _ => true, 9))
    == "debit 0000-01-15, send 0000-01-04, delay 0, aim 0000-01-01, gets 3"
}

test "a due date with no collection fails as it does without spare days" {
  expect aim("12-31", "12-15", 2) fails NoCollection.unknown_payer_day(
    in_2027("12-31"),
    date("2028-01-01"),
  )
}

test "going back stops at the first office day that doesn't serve the debit" {
  // 01-14 gives the standard, but a notice that slipped to any of 01-15 to 01-21 wouldn't.
  expect aim("01-29", "01-04", each(1, 2, 6, 7, 99, 1_000_000), agreed(3, "2027-01-22"))
    == "debit 01-29, send 01-25, delay 0, aim 01-22, gets 1"
}

test "a day before the agreement is used if it's reached and serves" {
  (due, start, period) = (in_2027("01-29"), in_2027("01-04"), agreed(5, "2027-01-18"))
  expect summary(aimed_collection(due, period, england_2027, start, day => day.weekday() == 3, 2))
    == "debit 01-29, send 01-20, delay 0, aim 01-06, gets 2"
}

test "a debit that waits for the agreement has no spare days" {
  expect aim("01-29", "01-20", 2, agreed(3, "2027-01-27"))
    == "debit 02-02, send 01-27, delay 2, aim 01-27, gets 0"
}

test "an agreement's date doesn't matter if the send day is owed the standard or more" {
  expect aim("01-29", "01-04", 2, agreed(3, "2099-01-01"))
    == "debit 01-29, send 01-14, delay 0, aim 01-12, gets 2"
  expect aim("01-29", "01-04", 2, agreed(12, "2027-01-12"))
    == "debit 01-29, send 01-12, delay 0, aim 01-08, gets 2"
}

// An office that's shut from 2026-12-31 to 01-06.
fn shuts_for_new_year(day: Date) -> Bool {
  is_weekday(day) and not date("2026-12-31") <= day <= in_2027("01-06")
}

test "before the agreement, the payer's unknown days are needed just if they decide the aim day" {
  // The payer's calendar knows nine banking days before 01-14, and eleven before 01-18.
  (start, period) = (date("2026-12-01"), agreed(3, "2027-01-07"))
  (thursday, monday) = (in_2027("01-14"), in_2027("01-18"))
  expect summary(aimed_collection(thursday, period, england_2027, start, is_weekday, each(6, 7)))
    == "debit 01-14, send 01-08, delay 0, aim 01-07, gets 1"
  expect summary(aimed_collection(thursday, period, england_2027, start, shuts_for_new_year, 1))
    == "debit 01-14, send 01-08, delay 0, aim 01-07, gets 1"
  expect aimed_collection(
    thursday,
    period,
    england_2027,
    start,
    shuts_for_new_year,
    2,
  ) fails NoCollection.unknown_payer_day(thursday, date("2026-12-31"))
  expect summary(aimed_collection(monday, period, england_2027, start, shuts_for_new_year, 99))
    == "debit 01-18, send 01-12, delay 0, aim 2026-12-01, gets 25"

  // Even if 2026-12-31 and 12-30 were banking days, there'd be only eight before 01-11.
  expect summary(
    aimed_collection(in_2027("01-11"), agreed(3, "2027-01-04"), england_2027, start, is_weekday, 5)
  ) == "debit 01-11, send 01-05, delay 0, aim 01-04, gets 1"
}

// The same office, if its lookup doesn't know 2026-12-29.
fn aim_over_new_year(spare_days: Int) -> Text {
  (due, start, period) = (in_2027("01-14"), date("2026-12-01"), agreed(3, "2027-01-07"))
  answer = aimed_collection(due, period, england_2027, start, day => {
    if day == date("2026-12-29") { none } else { shuts_for_new_year(day) }
  }, spare_days)

  summary(answer)
}

test "an unknown office day on the way back is named before the payer's, even if it's met later" {
  due = in_2027("01-14")
  expect aim_over_new_year(1) == "debit 01-14, send 01-08, delay 0, aim 01-07, gets 1"
  expect aim_over_new_year(2) fails NoCollection.unknown_payer_day(due, date("2026-12-31"))
  expect aim_over_new_year(3) fails NoCollection.unknown_office_day(due, date("2026-12-29"))
}

fn office_2027(day: Date) -> Bool? {
  if day.year == 2027 { is_weekday(day) } else { none }
}

test "the office's days aren't needed if no day from there back could serve" {
  (due, start, period) = (in_2027("01-08"), date("2026-12-28"), agreed(3, "2027-01-04"))
  expect summary(aimed_collection(due, period, england_2027, start, office_2027, 2))
    == "debit 01-08, send 01-04, delay 0, aim 01-04, gets 0"

  // Friday 01-01 needn't be known either. Going back still ends, at the start or at 12-31.
  expect summary(
    aimed_collection(due, period, england_2027, start, day => {
      if day < in_2027("01-04") { none } else { is_weekday(day) }
    }, 2)
  ) == "debit 01-08, send 01-04, delay 0, aim 01-04, gets 0"
  expect summary(
    aimed_collection(due, period, england_2027, date("2026-12-01"), day => {
      if in_2027("01-01") <= day <= in_2027("01-03") { none } else { is_weekday(day) }
    }, 2)
  ) == "debit 01-08, send 01-04, delay 0, aim 01-04, gets 0"
}

test "an office's day that can't serve is needed if it could stop the way back to one that does" {
  (due, start, period) = (in_2027("01-29"), in_2027("01-04"), agreed(5, "2027-01-18"))
  unknown = in_2027("01-15")
  expect aimed_collection(due, period, england_2027, start, day => {
    if day == unknown { none } else { day.weekday() == 3 }
  }, 2) fails NoCollection.unknown_office_day(due, unknown)
}

test "a schedule keeps its order, and each answer names the agreement" {
  (schedule, period) = (["02-26", "01-11"].map(in_2027), agreed(3, "2026-11-02"))
  answers = aimed_collections(schedule, period, england_2027, in_2027("01-04"), is_weekday, 2)
  expect answers.map(summary) == [
    "debit 02-26, send 02-22, delay 0, aim 02-18, gets 2",
    "debit 01-11, send 01-05, delay 0, aim 01-04, gets 1",
  ]

  for answer in answers {
    expect answer.collection.period.agreement?.name == "Mandate 4471"
  }
}

test "a schedule fails at its first due date that has no aim day or no collection" {
  (due, unknown) = (in_2027("01-29"), in_2027("01-12"))
  schedule = [in_2027("02-26"), due, date("2028-01-04")]
  expect aimed_collections(schedule, Period.standard(), england_2027, in_2027("01-04"), day => {
    if day == unknown { none } else { is_weekday(day) }
  }, 2) fails NoCollection.unknown_office_day(due, unknown)
}

test "even an empty schedule is refused a negative number of spare days" {
  (period, start) = (Period.standard(), in_2027("01-04"))
  expect aimed_collections([], period, england_2027, start, is_weekday, 0).is_empty()
  expect aimed_collections(
    [],
    period,
    england_2027,
    start,
    is_weekday,
    -1,
  ) fails NegativeSpareDays { days: -1 }
}

import time { Date }
import ./calendars { date, england_2027, is_weekday }
import ./notice_period {
  AimedCollection, NegativeSpareDays, NoCollection, Period, aimed_collection,
}

fn in_2027(day: Str) -> Date { date("2027-{day}") }

fn summary(answer: AimedCollection) -> Text {
  found = answer.collection
  days = "debit {found.debit}, send {found.send_on}, delay {found.delay}, aim {answer.aim_on}"
  "{days}, gets {answer.spare_days}".replace("2027-", "")
}

// For a payer in England, and an office that sends on weekdays.
fn aim(due: Str, start: Str, spare_days: Int, period: Period = Period.standard()) -> Text {
  summary(
    aimed_collection(in_2027(due), period, england_2027, in_2027(start), is_weekday, spare_days)
  )
}

// For a payer in England, with the standard period.
fn aim_by(due: Str, start: Date, spare_days: Int, can_send: readonly fn(Date) -> Bool?) -> Text {
  summary(
    aimed_collection(in_2027(due), Period.standard(), england_2027, start, can_send, spare_days)
  )
}

test "the aim day is that many office days before the send day" {
  expect aim("01-29", "01-04", 2) == "debit 01-29, send 01-14, delay 0, aim 01-12, gets 2"
  expect aim("01-29", "01-04", 4) == "debit 01-29, send 01-14, delay 0, aim 01-08, gets 4"
  expect aim("01-29", "01-04", 0) == "debit 01-29, send 01-14, delay 0, aim 01-14, gets 0"
}

test "a negative number of spare days is refused, whether or not there's a collection" {
  days = each(-1, Int.min_value())
  expect aim("01-29", "01-04", days) fails NegativeSpareDays { days }
  expect aim_by("01-29", in_2027("01-04"), days, _ => none) fails NegativeSpareDays { days }
  expect "{NegativeSpareDays { days: -1 }}" == "a collection can't have -1 spare days"
}

test "the aim day stops at the start, and the debit isn't put off to make room" {
  expect aim("01-29", "01-13", 3) == "debit 01-29, send 01-14, delay 0, aim 01-13, gets 1"
  expect aim("01-29", "01-09", 5) == "debit 01-29, send 01-14, delay 0, aim 01-11, gets 3"
  expect aim("01-30", "01-16", 2) == "debit 02-02, send 01-18, delay 1, aim 01-18, gets 0"
}

test "spare days are the office's days, and not the payer's" {
  expect aim("04-14", "03-01", 2) == "debit 04-14, send 03-30, delay 0, aim 03-26, gets 2"
  expect aim_by("04-14", in_2027("03-01"), 2, day => day.weekday() == 3)
    == "debit 04-14, send 03-24, delay 0, aim 03-10, gets 2"
}

test "the office has to know each day on the way back, and nothing earlier" {
  (due, start, unknown) = (in_2027("01-29"), in_2027("01-04"), in_2027("01-12"))
  expect aim_by("01-29", start, 1, day => if day == unknown { none } else { is_weekday(day) })
    == "debit 01-29, send 01-14, delay 0, aim 01-13, gets 1"
  expect aim_by("01-29", start, 2, day => {
    if day == unknown { none } else { is_weekday(day) }
  }) fails NoCollection.unknown_office_day(due, unknown)

  // Of several, the first that's met is named.
  expect aim_by("01-29", start, 9, day => {
    if day <= unknown { none } else { is_weekday(day) }
  }) fails NoCollection.unknown_office_day(due, unknown)
}

test "any number may be asked for, and going back doesn't need the payer's calendar" {
  expect aim_by("01-29", date("2026-12-28"), each(1_000_000, Int.max_value()), is_weekday)
    == "debit 01-29, send 01-14, delay 0, aim 2026-12-28, gets 13"
}

test "the first date of all can be aimed for" {
  (first, due) = (date("0000-01-01"), date("0000-01-15"))
  expect summary(aimed_collection(due, Period.standard(), _ => true, first, _ => true, 9))
    == "debit 0000-01-15, send 0000-01-04, delay 0, aim 0000-01-01, gets 3"
}

test "a due date with no collection fails as it does without spare days" {
  expect aim("12-31", "12-15", 2) fails NoCollection.unknown_payer_day(
    in_2027("12-31"),
    date("2028-01-01"),
  )
}

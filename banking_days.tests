import ./calendars { day_number, england_2027, is_open_in_england, is_weekday }

test "a banking day stays, and any other day moves to the next one" {
  expect on_or_after(day_number("2027-03-25"), is_open_in_england) == day_number("2027-03-25")
  expect on_or_after(day_number("2027-03-26"), is_open_in_england) == day_number("2027-03-30")
}

test "neither the send day nor the debit counts as notice" {
  friday = day_number("2027-01-15")
  expect latest_with_notice(friday, 0, is_weekday) == day_number("2027-01-14")
  expect latest_with_notice(friday, 1, is_weekday) == day_number("2027-01-13")
  expect latest_with_notice(friday, 4, is_weekday) == day_number("2027-01-10")
  expect latest_with_notice(friday, 5, is_weekday) == day_number("2027-01-07")
}

test "a search stops at the first and last dates" {
  expect on_or_after(last_day, _ => true) == last_day
  expect on_or_after(last_day - 5, _ => false) is none
  expect latest_with_notice(first_day + 3, 2, _ => true) == first_day
  expect latest_with_notice(first_day + 3, 3, _ => true) is none
  expect latest_with_notice(first_day, 0, _ => true) is none
}

test "a count leaves out its first day and includes its last" {
  monday = day_number("2027-01-11")
  expect count_through(monday, day_number("2027-01-18"), is_weekday) == 5
  expect count_through(monday, monday, is_weekday) == 0
  expect count_through(monday, day_number("2027-01-04"), is_weekday) == 0
  expect count_through(last_day - 2, last_day, _ => true) == 2
}

test "unknown days only matter to a shortfall if the known ones leave one" {
  // There are four banking days between these, and two unknown ones.
  (after, before) = (day_number("2026-12-29"), day_number("2027-01-07"))
  expect shortfall(after, before, each(0..=4), england_2027) == 0
  expect shortfall(after, before, each(5, 6, 7), england_2027) fails UnknownDay {
    day: day_number("2026-12-31"),
  }

  expect shortfall(day_number("2026-12-31"), before, 7, england_2027) == 3
}

test "a tally counts with and without the unknown days, and names the latest" {
  before = day_number("2027-01-07")
  expect tally(day_number("2026-12-29"), before, england_2027)
    == Tally { certain: 4, possible: 6, unknown: day_number("2026-12-31") }
  expect tally(day_number("2026-12-31"), before, england_2027)
    == Tally { certain: 4, possible: 4, unknown: none }
}

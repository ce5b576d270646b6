// Dates and calendars that the tests share.

import time { Date }

pub fn date(text: Str) -> Date { Date.parse(text) else panic("not a date: {text}") }

pub fn is_weekday(day: Date) -> Bool { day.weekday() <= 5 }

pub fn is_sunday_to_thursday(day: Date) -> Bool { day.weekday() is not 5 | 6 }

// Weekdays, apart from the bank holidays of England around Easter and Christmas 2027.
pub fn is_open_in_england(day: Date) -> Bool {
  holidays = ["2027-03-26", "2027-03-29", "2027-12-27", "2027-12-28", "2028-01-03"]
  is_weekday(day) and not holidays.any(holiday => date(holiday) == day)
}

// Weekdays, apart from two days after Christmas. It doesn't know any day outside 2027.
pub fn knows_2027(day: Date) -> Bool? {
  if day.year != 2027 { return none }
  is_weekday(day) and day != date("2027-12-27") and day != date("2027-12-28")
}

// The same, and closed over Easter too.
pub fn england_2027(day: Date) -> Bool? {
  if day.year != 2027 { return none }
  is_open_in_england(day)
}

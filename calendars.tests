// Dates, periods and calendars that the tests share.

import time { Date, DayNumber }
import ./notice_period { Period, shortened_period }

pub fn date(text: Str) -> Date { Date.parse(text) else panic("not a date: {text}") }

pub fn day_number(text: Str) -> DayNumber { date(text).day_number() }

pub fn in_2027(day: Str) -> Date { date("2027-{day}") }

pub fn shifted(day: Date, days: Int) -> Date { day.plus_days(days) else panic("out of dates") }

pub fn agreed(days: Int, made: Str) -> Period { shortened_period(days, "Mandate 4471", date(made)) }

pub fn is_weekday(day: Date) -> Bool { day.weekday() <= 5 }

pub fn is_sunday_to_thursday(day: Date) -> Bool { day.weekday() is not 5 | 6 }

// Weekdays, apart from the bank holidays of England around Easter and Christmas 2027.
pub fn is_open_in_england(day: Date) -> Bool {
  holidays = ["2027-03-26", "2027-03-29", "2027-12-27", "2027-12-28", "2028-01-03"]
  is_weekday(day) and not holidays.any(holiday => date(holiday) == day)
}

// The same, from a lookup that doesn't know any day outside 2027.
pub fn england_2027(day: Date) -> Bool? {
  if day.year != 2027 { return none }
  is_open_in_england(day)
}

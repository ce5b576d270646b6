// What a lookup says about days, in words that suit either one. A day is open to the payer's lookup
// if it's a banking day, and to the office's if the office can send on it. A day here is an
// integer, counted from 1970-01-01, so that the rules can be stated exactly.

import time { Date, DayNumber }

pub const first_day = -719_528  // 0000-01-01
pub const last_day = 2_932_896  // 9999-12-31

// The searches and their claims both stop at these, so they mustn't leave any date out.
claim every date: Date { first_day <= date.day_number() <= last_day }

pub spec fn is_open(day: Int, lookup: readonly fn(Date) -> Bool?) -> Bool {
  lookup(time.date_of_epoch_day(day)) == true
}

pub spec fn is_closed(day: Int, lookup: readonly fn(Date) -> Bool?) -> Bool {
  lookup(time.date_of_epoch_day(day)) == false
}

pub spec fn is_known(day: Int, lookup: readonly fn(Date) -> Bool?) -> Bool {
  lookup(time.date_of_epoch_day(day)) is not none
}

// Whether every day between two days is known, not counting either end.
pub spec fn knows_between(after: Int, before: Int, lookup: readonly fn(Date) -> Bool?) -> Bool {
  every day in after + 1..before { is_known(day, lookup) }
}

// The number of days between two days that are known to be open, not counting either end.
pub spec fn open_between(after: Int, before: Int, lookup: readonly fn(Date) -> Bool?) -> Int {
  range_list(after + 1, before).count(day => is_open(day, lookup))
}

// The number that there would be if every unknown day were open.
pub spec fn most_open_between(after: Int, before: Int, lookup: readonly fn(Date) -> Bool?) -> Int {
  range_list(after + 1, before).count(day => not is_closed(day, lookup))
}

// A day that might be open. If the lookup knows it, it is.
pub data Chance { day: DayNumber, is_known: Bool }

// Returns the first day from `from` on that might be open.
pub fn first_chance(from: DayNumber, lookup: readonly fn(Date) -> Bool?) -> Chance? {
  claim if result is some(found) {
    from <= found.day
      and not is_closed(found.day, lookup)
      and found.is_known == is_known(found.day, lookup)
  }

  claim every day in from..(result?.day else last_day + 1) { is_closed(day, lookup) }

  for day in from..=last_day {
    answer = lookup(Date.from_day_number(day))
    if answer != false { return Chance { day, is_known: answer is not none } }
  }

  none
}

// Returns the last day that might be open, from `from` until just before `end`.
pub fn last_chance(from: DayNumber, end: DayNumber, lookup: readonly fn(Date) -> Bool?) -> Chance? {
  claim if result is some(found) { from <= found.day < end }
  claim if result is some(found) {
    not is_closed(found.day, lookup) and found.is_known == is_known(found.day, lookup)
  }

  claim every day in (result?.day else from - 1) + 1..end { is_closed(day, lookup) }

  for day in reverse from..end {
    answer = lookup(Date.from_day_number(day))
    if answer != false { return Chance { day, is_known: answer is not none } }
  }

  none
}

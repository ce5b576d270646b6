// Counts and finds banking days. A day here is an integer, counted from 1970-01-01, so that the
// rules can be stated exactly. A search gives none if it runs out of dates, at the year 0 or 9999.

import time { Date, DayNumber }

pub const first_day = -719_528  // 0000-01-01
pub const last_day = 2_932_896  // 9999-12-31

// The searches and their claims both stop at these, so they mustn't leave any date out.
claim every date: Date { first_day <= date.day_number() <= last_day }

pub spec fn is_banking(day: Int, is_banking_day: readonly fn(Date) -> Bool) -> Bool {
  is_banking_day(time.date_of_epoch_day(day))
}

// The number of banking days between two days, not counting either end.
pub spec fn between(after: Int, before: Int, is_banking_day: readonly fn(Date) -> Bool) -> Int {
  range_list(after + 1, before).count(day => is_banking(day, is_banking_day))
}

// Returns `day` if it's a banking day, and otherwise the next one that is.
pub fn on_or_after(day: DayNumber, is_banking_day: readonly fn(Date) -> Bool) -> DayNumber? {
  claim if result is some(found) {
    day <= found
      and is_banking(found, is_banking_day)
      and every skipped in day..found { not is_banking(skipped, is_banking_day) }
  } else {
    every later in day..=last_day { not is_banking(later, is_banking_day) }
  }

  for candidate in day..=last_day {
    if is_banking_day(Date.from_day_number(candidate)) { return candidate }
  }

  none
}

// Returns the latest day before `debit` that has `required` banking days between it and `debit`.
pub fn latest_with_notice(
  debit: DayNumber,
  required: Size,
  is_banking_day: readonly fn(Date) -> Bool,
) -> DayNumber? {
  claim if result is some(found) {
    found < debit
      and between(found, debit, is_banking_day) == required
      and (found + 1 == debit or is_banking(found + 1, is_banking_day))
      and every later in found + 1..debit { between(later, debit, is_banking_day) < required }
  } else {
    every day in first_day..debit { between(day, debit, is_banking_day) < required }
  }

  var counted = 0
  for candidate in reverse first_day..debit {
    invariant counted == between(candidate - 1, debit, is_banking_day) and counted <= required
    invariant counted < required or candidate == debit or is_banking(candidate, is_banking_day)

    if counted == required { return candidate }
    if is_banking_day(Date.from_day_number(candidate)) { counted += 1 }
  }

  none
}

// Counts the banking days after `after`, up to and including `last`.
pub fn count_through(
  after: DayNumber,
  last: DayNumber,
  is_banking_day: readonly fn(Date) -> Bool,
) -> Size {
  claim result == between(after, last + 1, is_banking_day)
  claim result <= max(0, last - after)

  var counted = 0
  for day in after + 1..last + 1 {
    if is_banking_day(Date.from_day_number(day)) { counted += 1 }
  }

  counted
}

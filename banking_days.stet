// Counts and finds the payer's banking days. A search gives none if it runs out of dates, at the
// year 0 or 9999. A function fails only for an unknown day that it needs, and names the first that
// it met.

import time { Date, DayNumber }
import ./lookups {
  first_day, is_closed, is_known, is_open, knows_between, last_day, most_open_between, open_between,
}

pub data UnknownDay { day: DayNumber }

fn look_up(day: DayNumber, is_banking_day: readonly fn(Date) -> Bool?) -> Bool {
  is_banking_day(Date.from_day_number(day)) else fail UnknownDay { day }
}

// Returns `day` if it's a banking day, and otherwise the next one that is.
pub fn on_or_after(day: DayNumber, is_banking_day: readonly fn(Date) -> Bool?) -> DayNumber? {
  claim if succeeds {
    if result is some(found) {
      day <= found
        and is_open(found, is_banking_day)
        and every skipped in day..found { is_closed(skipped, is_banking_day) }
    } else {
      every later in day..=last_day { is_closed(later, is_banking_day) }
    }
  }

  claim if fails UnknownDay { day: unknown } {
    day <= unknown
      and not is_known(unknown, is_banking_day)
      and every skipped in day..unknown { is_closed(skipped, is_banking_day) }
  }

  next = try lookups.first_chance(day, is_banking_day)
  if not next.is_known { fail UnknownDay { day: next.day } }
  next.day
}

// Returns the latest day before `debit` that has `required` banking days between it and `debit`.
pub fn latest_with_notice(
  debit: DayNumber,
  required: Size,
  is_banking_day: readonly fn(Date) -> Bool?,
) -> DayNumber? {
  claim if succeeds {
    if result is some(found) {
      found < debit
        and knows_between(found, debit, is_banking_day)
        and open_between(found, debit, is_banking_day) == required
        and (found + 1 == debit or is_open(found + 1, is_banking_day))
        and every later in found + 1..debit {
          open_between(later, debit, is_banking_day) < required
        }
    } else {
      knows_between(first_day, debit, is_banking_day)
        and every day in first_day..debit { open_between(day, debit, is_banking_day) < required }
    }
  }

  claim if fails UnknownDay { day: unknown } {
    first_day < unknown < debit
      and not is_known(unknown, is_banking_day)
      and knows_between(unknown, debit, is_banking_day)
      and every later in unknown..debit { open_between(later, debit, is_banking_day) < required }
  }

  var counted = 0
  for candidate in reverse first_day..debit {
    invariant counted == open_between(candidate - 1, debit, is_banking_day) and counted <= required
    invariant counted < required or candidate == debit or is_open(candidate, is_banking_day)

    if counted == required { return candidate }

    // No notice can be sent before the first day, so it doesn't matter what kind of day that is.
    if candidate == first_day { break }
    if look_up(candidate, is_banking_day) { counted += 1 }
  }

  none
}

// Counts the banking days after `after`, up to and including `last`.
pub fn count_through(
  after: DayNumber,
  last: DayNumber,
  is_banking_day: readonly fn(Date) -> Bool?,
) -> Size {
  claim succeeds == knows_between(after, last + 1, is_banking_day)
  claim if succeeds { result == open_between(after, last + 1, is_banking_day) }
  claim if succeeds { result <= max(0, last - after) }
  claim if fails UnknownDay { day: unknown } {
    after < unknown <= last
      and not is_known(unknown, is_banking_day)
      and knows_between(after, unknown, is_banking_day)
  }

  var counted = 0
  for day in after + 1..last + 1 {
    if look_up(day, is_banking_day) { counted += 1 }
  }

  counted
}

// How many days are known to be banking days, how many might be, and the latest that's unknown.
pub data Tally { certain: Size, possible: Size, unknown: DayNumber? }

// Tallies the days between two days, not counting either end.
pub fn tally(
  after: DayNumber,
  before: DayNumber,
  is_banking_day: readonly fn(Date) -> Bool?,
) -> Tally {
  claim result.certain == open_between(after, before, is_banking_day)
  claim result.possible == most_open_between(after, before, is_banking_day)
  claim result.possible <= max(0, before - after - 1)
  claim if result.unknown is some(day) {
    after < day < before and not is_known(day, is_banking_day)
  }

  claim knows_between(result.unknown else after, before, is_banking_day)

  var certain = 0, possible = 0
  var unknown: DayNumber? = none
  for day in after + 1..before {
    invariant certain == open_between(after, day, is_banking_day)
    invariant possible == most_open_between(after, day, is_banking_day)
    invariant if unknown is some(met) { after < met < day and not is_known(met, is_banking_day) }
    invariant knows_between(unknown else after, day, is_banking_day)

    answer = is_banking_day(Date.from_day_number(day))
    if answer == true { certain += 1 }
    if answer != false { possible += 1 }
    if answer is none { unknown = day }
  }

  Tally { certain, possible, unknown }
}

// Returns how many banking days are lacking for `required` to lie between two days, not counting
// either end. It fails only if unknown days could change that, and then with the latest of them.
pub fn shortfall(
  after: DayNumber,
  before: DayNumber,
  required: Size,
  is_banking_day: readonly fn(Date) -> Bool?,
) -> Size {
  spec known = open_between(after, before, is_banking_day)

  claim succeeds == (known >= required or knows_between(after, before, is_banking_day))
  claim if succeeds { result == max(0, required - known) and result <= required }
  claim if fails UnknownDay { day } {
    after < day < before
      and not is_known(day, is_banking_day)
      and knows_between(day, before, is_banking_day)
  }

  var lacking = required
  var unknown: DayNumber? = none
  for day in reverse after + 1..before {
    invariant lacking == required - open_between(day - 1, before, is_banking_day)
    invariant if unknown is some(met) {
      day <= met < before
        and not is_known(met, is_banking_day)
        and knows_between(met, before, is_banking_day)
    } else {
      knows_between(day - 1, before, is_banking_day)
    }

    if lacking == 0 { return 0 }
    answer = is_banking_day(Date.from_day_number(day))
    if answer == true { lacking -= 1 }
    if answer is none and unknown is none { unknown = day }
  }

  if lacking > 0 and unknown is some(day) { fail UnknownDay { day } }
  lacking
}

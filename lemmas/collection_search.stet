// Lemmas that the search for a collection uses.

part of notice_period

// This names the day that `is_delay` has to find.
proof fn usual_day_gives_the_delay(
  delay: Int,
  due: Int,
  usual: Int,
  debit: Int,
  is_banking_day: readonly fn(Date) -> Bool?,
) {
  claim if moves_to(due, usual, is_banking_day)
      and usual <= debit
      and is_open(debit, is_banking_day)
      and knows_between(usual, debit, is_banking_day)
      and delay
        == (if debit == usual { 0 } else { open_between(usual, debit, is_banking_day) + 1 }) {
    is_delay(delay, due, debit, is_banking_day)
  }
}

// Whether no day on which the office might send could give more notice of `debit` than is owed.
spec fn has_no_surplus(
  debit: Int,
  period: Period,
  is_banking_day: readonly fn(Date) -> Bool?,
  start: Int,
  can_send: readonly fn(Date) -> Bool?,
) -> Bool {
  every day in start..debit {
    is_closed(day, can_send)
      or most_open_between(day, debit, is_banking_day) <= days_owed(period, day)
  }
}

// If the office can't send before `first`, no earlier day serves, and no later one gives more.
proof fn too_little_notice_serves_nothing(
  first: Int,
  debit: Int,
  period: Period,
  is_banking_day: readonly fn(Date) -> Bool?,
  start: Int,
  can_send: readonly fn(Date) -> Bool?,
) {
  require every day in start..first { is_closed(day, can_send) }

  claim if debit <= first
      or most_open_between(first, debit, is_banking_day) < period.banking_days
      or none_serves(first, debit, period, is_banking_day, can_send) {
    none_serves(start, debit, period, is_banking_day, can_send)
  }

  prove every day in first..debit {
    most_open_between(day, debit, is_banking_day) <= most_open_between(first, debit, is_banking_day)
  }
}

proof fn an_unserved_debit_leaves_no_surplus(
  debit: Int,
  period: Period,
  is_banking_day: readonly fn(Date) -> Bool?,
  start: Int,
  can_send: readonly fn(Date) -> Bool?,
) {
  claim if none_serves(start, debit, period, is_banking_day, can_send) {
    has_no_surplus(debit + 1, period, is_banking_day, start, can_send)
  }

  prove every day in start..debit {
    most_open_between(day, debit + 1, is_banking_day)
      <= most_open_between(day, debit, is_banking_day) + 1
  }
}

proof fn the_search_moves_on(
  due: Int,
  debit: Int,
  period: Period,
  is_banking_day: readonly fn(Date) -> Bool?,
  start: Int,
  can_send: readonly fn(Date) -> Bool?,
) {
  spec is_passed =
    is_closed(debit, is_banking_day) or none_serves(start, debit, period, is_banking_day, can_send)

  claim if is_passed
      and none_is_served(due, debit, period, is_banking_day, start, can_send)
      and has_no_surplus(debit, period, is_banking_day, start, can_send) {
    none_is_served(due, debit + 1, period, is_banking_day, start, can_send)
      and has_no_surplus(debit + 1, period, is_banking_day, start, can_send)
  }

  if is_closed(debit, is_banking_day) {
    prove every day in start..debit {
      most_open_between(day, debit + 1, is_banking_day)
        == most_open_between(day, debit, is_banking_day)
    }
  } else {
    an_unserved_debit_leaves_no_surplus(debit, period, is_banking_day, start, can_send)
  }
}

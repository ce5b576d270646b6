// Lemmas on the way back from a send day, which the search for an aim day uses.

part of notice_period

// A day that's earlier than `day`, and owed no more, does at least as well.
proof fn earlier_days_serve_too(
  from: Int,
  day: Int,
  debit: Int,
  period: Period,
  is_banking_day: readonly fn(Date) -> Bool?,
) {
  require day < debit, days_owed(period, from) <= days_owed(period, day)

  claim if gives_notice(day, debit, period, is_banking_day) {
    every earlier in from..=day { gives_notice(earlier, debit, period, is_banking_day) }
  }

  claim if gives_notice(day, debit, period, is_banking_day)
      or not falls_short(day, debit, period, is_banking_day) {
    every earlier in from..=day { not falls_short(earlier, debit, period, is_banking_day) }
  }

  unknown_days_can_only_add(day, debit, is_banking_day)
}

// The last day before `end` on which the office is known to send, or `from` if there's none after.
spec fn last_office_day(from: Int, end: Int, can_send: readonly fn(Date) -> Bool?) -> Int {
  decreases end - from
  claim if from < end { from <= result < end }
  claim result == from or is_open(result, can_send)
  claim every later in result + 1..end { not is_open(later, can_send) }

  if end - 1 <= from { return from }
  if is_open(end - 1, can_send) { end - 1 } else { last_office_day(from, end - 1, can_send) }
}

// With no agreement still to come, `goes_back_to` follows from `is_aim`.
proof fn the_rule_goes_all_the_way_back(
  aim_on: Int,
  spare_days: Int,
  found: Collection,
  wanted: Int,
  is_banking_day: readonly fn(Date) -> Bool?,
  start: Int,
  can_send: readonly fn(Date) -> Bool?,
) {
  spec (send_on, debit) = (found.send_on.day_number(), found.debit.day_number())

  require is_aim(aim_on, spare_days, found, wanted, is_banking_day, start, can_send)

  claim if is_in_force(found.period, start) {
    goes_back_to(aim_on, send_on, wanted, start, can_send)
  }

  if is_in_force(found.period, start) and spare_days < wanted {
    earlier_days_serve_too(start, aim_on, debit, found.period, is_banking_day)
    prove every earlier in start..aim_on { is_closed(earlier, can_send) } by {
      next = last_office_day(earlier, aim_on, can_send)
      prove not may_come_next(next, aim_on, found, is_banking_day, can_send)
    }
  }
}

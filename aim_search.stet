// Searches for an aim day, by going back from a collection's send day over the office's days.

part of notice_period

// An office day on the way back, and the spare days that it leaves. The `where` shows that the
// count can't overflow, even for a lookup that the claims don't cover.
data Aim { day: DayNumber, spare_days: Size } where day + spare_days <= last_day

// Whether `aim` has no more spare days than there are dates for, and has some if it's gone back.
spec fn fits(aim: Aim, found: Collection) -> Bool {
  send_on = found.send_on.day_number()
  aim.spare_days <= send_on - aim.day and (aim.spare_days == 0) == (aim.day == send_on)
}

// Whether the collection's send day is known to serve its debit.
spec fn can_be_sent(
  found: Collection,
  is_banking_day: readonly fn(Date) -> Bool?,
  can_send: readonly fn(Date) -> Bool?,
) -> Bool {
  send_on = found.send_on.day_number()
  is_open(send_on, can_send)
    and found.banking_days_owed == days_owed(found.period, send_on)
    and gives_notice(send_on, found.debit.day_number(), found.period, is_banking_day)
}

// Goes back from the send day by up to `wanted` of the office's days, for as long as they serve the
// debit.
fn find_aim(
  found: Collection,
  wanted: Int,
  is_banking_day: readonly fn(Date) -> Bool?,
  start: DayNumber,
  can_send: readonly fn(Date) -> Bool?,
) -> Aim fails NoCollection {
  proved require wanted >= 0, start <= found.send_on.day_number()
  proved require can_be_sent(found, is_banking_day, can_send)

  claim if succeeds {
    is_aim(result.day, result.spare_days, found, wanted, is_banking_day, start, can_send)
  }

  claim if succeeds { fits(result, found) }
  claim if fails problem {
    is_aim_reason(problem, found, wanted, is_banking_day, start, can_send)
  }

  send_on = found.send_on.day_number()

  // An earlier day gives no less notice, so only the agreement's date can block the way.
  if found.period.banking_days < standard_banking_days
      and found.period.agreement is some(agreement) {
    made = agreement.date.day_number()
    if start < made <= send_on {
      return aim_across_agreement(made, found, wanted, is_banking_day, start, can_send)
    }
  }

  proof earlier_days_serve_too(
    start,
    send_on,
    found.debit.day_number(),
    found.period,
    is_banking_day,
  )
  go_back(Aim { day: send_on, spare_days: 0 }, found, wanted, start, can_send)
}

// Does `find_aim`'s job when the agreement is `made` on the way back, so that the days before it
// are owed the standard.
fn aim_across_agreement(
  made: DayNumber,
  found: Collection,
  wanted: Int,
  is_banking_day: readonly fn(Date) -> Bool?,
  start: DayNumber,
  can_send: readonly fn(Date) -> Bool?,
) -> Aim fails NoCollection {
  require start < made <= found.send_on.day_number()
  proved require wanted >= 0, can_be_sent(found, is_banking_day, can_send)
  proved require is_in_force(found.period, made), not is_in_force(found.period, made - 1)

  claim if succeeds {
    is_aim(result.day, result.spare_days, found, wanted, is_banking_day, start, can_send)
  }

  claim if succeeds { fits(result, found) }
  claim if fails problem {
    is_aim_reason(problem, found, wanted, is_banking_day, start, can_send)
  }

  (send_on, debit) = (found.send_on.day_number(), found.debit.day_number())
  proof earlier_days_serve_too(made, send_on, debit, found.period, is_banking_day)
  agreed = go_back(Aim { day: send_on, spare_days: 0 }, found, wanted, made, can_send)
  if agreed.spare_days == wanted { return agreed }

  // The office's next day is before the agreement. If that one serves, so does each earlier one.
  next = lookups.last_chance(start, made, can_send) else return agreed
  proof closed_days_add_nothing(next.day, agreed.day - 1, send_on, can_send)
  prove is_met(next.day, found, wanted, is_banking_day, start, can_send)
  prove all_serve(next.day + 1, found, is_banking_day, can_send)
  notice = banking_days.tally(next.day, debit, is_banking_day)
  if not may_go_on(next.day, notice.possible, found, is_banking_day, start, can_send) {
    prove every day in start..agreed.day {
      if may_come_next(day, agreed.day, found, is_banking_day, can_send) {
        day <= next.day and may_come_next(day, next.day + 1, found, is_banking_day, can_send)
      }
    }

    return agreed
  }

  if not next.is_known {
    fail :unknown_office_day(found.due, Date.from_day_number(next.day))
  }

  prove not falls_short(next.day, debit, found.period, is_banking_day)
  prove days_to_spare(next.day, send_on, can_send) == agreed.spare_days + 1
  proof earlier_days_serve_too(start, next.day, debit, found.period, is_banking_day)
  reached = Aim { day: next.day, spare_days: agreed.spare_days + 1 }
  aim = go_back(reached, found, wanted, start, can_send)

  // This comes last, since any unknown office day on the way back is named ahead of the payer's.
  if notice.certain < standard_banking_days and notice.unknown is some(day) {
    prove payer_hides_aim(day, found, wanted, is_banking_day, start, can_send)
    fail :unknown_payer_day(found.due, Date.from_day_number(day))
  }

  proof known_days_leave_no_doubt(next.day, debit, is_banking_day)
  prove gives_notice(next.day, debit, found.period, is_banking_day)
  aim
}

// Goes on back from `reached` until it has the `wanted` spare days, or the office has no more from
// `earliest` on. It doesn't ask whether they serve the debit.
fn go_back(
  reached: Aim,
  found: Collection,
  wanted: Int,
  earliest: DayNumber,
  can_send: readonly fn(Date) -> Bool?,
) -> Aim fails NoCollection {
  spec send_on = found.send_on.day_number()

  proved require earliest <= reached.day,
    goes_back_to(reached.day, send_on, wanted, reached.day, can_send)
  proved require reached.spare_days == days_to_spare(reached.day, send_on, can_send)
  proved require fits(reached, found)

  claim if succeeds { min(earliest, reached.day) <= result.day <= reached.day }
  claim if succeeds {
    goes_back_to(result.day, send_on, wanted, earliest, can_send)
      and result.spare_days == days_to_spare(result.day, send_on, can_send)
  }

  claim if succeeds { fits(result, found) }
  claim if fails problem {
    problem is :unknown_office_day(due, date)
      and due == found.due
      and earliest <= date.day_number() < reached.day
      and not is_known(date.day_number(), can_send)
      and knows_between(date.day_number(), send_on, can_send)
      and days_to_spare(date.day_number() + 1, send_on, can_send) < wanted
  }

  var aim = reached
  for day in reverse earliest..reached.day {
    invariant goes_back_to(aim.day, send_on, wanted, day, can_send)
    invariant day <= aim.day <= reached.day
    invariant knows_between(day - 1, send_on, can_send)
    invariant every shut in day..aim.day { is_closed(shut, can_send) }
    invariant aim.spare_days == days_to_spare(aim.day, send_on, can_send)
    invariant aim.spare_days == days_to_spare(day, send_on, can_send)

    if aim.spare_days >= wanted { break }
    date = Date.from_day_number(day)
    is_sending = can_send(date) else fail :unknown_office_day(found.due, date)
    if is_sending { aim = Aim { day, spare_days: aim.spare_days + 1 } }
  }

  aim
}

// Whether the office's last day, up to and including `from`, might serve the debit. A notice that's
// sent on `from` gives at most `most_notice` banking days.
fn may_go_on(
  from: DayNumber,
  most_notice: Size,
  found: Collection,
  is_banking_day: readonly fn(Date) -> Bool?,
  start: DayNumber,
  can_send: readonly fn(Date) -> Bool?,
) -> Bool {
  spec debit = found.debit.day_number()

  proved require from < debit, most_notice == most_open_between(from, debit, is_banking_day)
  claim result == any next in start..=from {
    may_come_next(next, from + 1, found, is_banking_day, can_send)
  }

  var notice: Int = most_notice
  for day in reverse start..from + 1 {
    invariant notice == most_open_between(day - 1, debit, is_banking_day)
    invariant every later in day..from + 1 {
      not is_open(later, can_send)
        and not may_come_next(later, from + 1, found, is_banking_day, can_send)
    }

    is_sending = can_send(Date.from_day_number(day))
    if is_sending != false and notice >= found.period.owed_on(day) { return true }

    if is_sending == true {
      // No earlier day comes next, since this one is in the way.
      prove every next in start..=day {
        not may_come_next(next, from + 1, found, is_banking_day, can_send)
      }

      return false
    }

    if is_banking_day(Date.from_day_number(day)) != false { notice += 1 }
  }

  false
}

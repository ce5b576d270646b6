// Lemmas that the laws use, on what becomes of an aim day when its unknown days turn out.

part of notice_period

// These show that an aim day is the same in every outcome.

proof fn the_aim_is_still_right(
  aim_on: Int,
  spare_days: Int,
  found: Collection,
  wanted: Int,
  is_banking_day: readonly fn(Date) -> Bool?,
  start: Int,
  can_send: readonly fn(Date) -> Bool?,
  payer_outcome: readonly fn(Date) -> Bool?,
  office_outcome: readonly fn(Date) -> Bool?,
) {
  require fills_in(payer_outcome, is_banking_day), fills_in(office_outcome, can_send)
  require is_aim(aim_on, spare_days, found, wanted, is_banking_day, start, can_send)
  claim is_aim(aim_on, spare_days, found, wanted, payer_outcome, start, office_outcome)

  (send_on, debit) = (found.send_on.day_number(), found.debit.day_number())
  known_days_count_the_same(aim_on - 1, send_on, can_send, office_outcome)

  // A day that fell short still does.
  prove every day in start..aim_on {
    most_open_between(day, debit, payer_outcome) <= most_open_between(day, debit, is_banking_day)
  } by {
    closed_days_stay_closed(day, debit, is_banking_day, payer_outcome)
  }

  // A day that served still does.
  prove every day in aim_on..=send_on {
    open_between(day, debit, payer_outcome) >= open_between(day, debit, is_banking_day)
  } by {
    known_days_still_count(day, debit, is_banking_day, payer_outcome)
  }
}

// No right aim day is earlier than another, so there's only one.
proof fn no_aim_is_earlier(
  aim_on: Int,
  spare_days: Int,
  other: Int,
  other_spare_days: Int,
  found: Collection,
  wanted: Int,
  is_banking_day: readonly fn(Date) -> Bool?,
  start: Int,
  can_send: readonly fn(Date) -> Bool?,
) {
  require is_aim(aim_on, spare_days, found, wanted, is_banking_day, start, can_send)
  require is_aim(other, other_spare_days, found, wanted, is_banking_day, start, can_send)
  claim aim_on <= other

  send_on = found.send_on.day_number()
  if other < aim_on {
    an_open_day_adds_one(other - 1, other, aim_on - 1, send_on, can_send)
    next = last_office_day(other, aim_on, can_send)
    unknown_days_can_only_add(next, found.debit.day_number(), is_banking_day)
  }
}

// These show that the day which a failure names could change the answer.

proof fn known_days_hide_no_aim(
  due: Date,
  period: Period,
  is_banking_day: readonly fn(Date) -> Bool?,
  start: Date,
  can_send: readonly fn(Date) -> Bool?,
  wanted: Int,
) {
  require wanted >= 0
  require every day: Date {
    is_banking_day(day) is not none and can_send(day) is not none
  }

  claim if collection(due, period, is_banking_day, start, can_send) returns found {
    aimed_collection(due, period, is_banking_day, start, can_send, wanted) returns answer
      and answer.collection == found
  }
}

proof fn the_way_back_gets_to(
  day: Int,
  next: Int,
  answer: AimedCollection,
  wanted: Int,
  start: Int,
  can_send: readonly fn(Date) -> Bool?,
  payer_outcome: readonly fn(Date) -> Bool?,
  office_outcome: readonly fn(Date) -> Bool?,
) {
  spec (found, aim_on) = (answer.collection, answer.aim_on.day_number())

  require fills_in(office_outcome, can_send), start <= next <= day
  require is_aim(aim_on, answer.spare_days, found, wanted, payer_outcome, start, office_outcome)
  require is_met(day, found, wanted, payer_outcome, start, can_send)
  require may_come_next(next, day + 1, found, payer_outcome, office_outcome)

  claim aim_on <= day

  if aim_on > day {
    send_on = found.send_on.day_number()
    known_days_count_the_same(day, send_on, can_send, office_outcome)
    prove open_between(aim_on - 1, send_on, office_outcome)
      <= open_between(day, send_on, office_outcome)
    last = last_office_day(next, aim_on, office_outcome)
    prove may_come_next(last, aim_on, found, payer_outcome, office_outcome)
  }
}

// The payer's day decides whether the office's day `met` serves, and so whether it's counted.
proof fn a_day_that_tips_changes_the_aim(
  met: Int,
  found: Collection,
  due: Date,
  period: Period,
  is_banking_day: readonly fn(Date) -> Bool?,
  start: Date,
  can_send: readonly fn(Date) -> Bool?,
  wanted: Int,
  open: readonly fn(Date) -> Bool?,
  closed: readonly fn(Date) -> Bool?,
  office_outcome: readonly fn(Date) -> Bool?,
) {
  spec (debit, from) = (found.debit.day_number(), start.day_number())

  require settles(open, is_banking_day), settles(office_outcome, can_send), wanted >= 0
  require collection(due, period, is_banking_day, start, can_send) == found
  require is_met(met, found, wanted, is_banking_day, from, can_send)
  require all_serve(met + 1, found, is_banking_day, can_send)
  require is_open(met, can_send)
  require gives_notice(met, debit, period, open), not gives_notice(met, debit, period, closed)

  claim aims_differ(due, period, open, start, office_outcome, wanted, closed, office_outcome)

  no_collection_is_a_guess(due, period, start, is_banking_day, can_send, open, office_outcome)
  known_days_hide_no_aim(due, period, open, start, office_outcome, wanted)
  prove every later in met..debit {
    most_open_between(later, debit, open) >= open_between(later, debit, is_banking_day)
  } by {
    known_days_still_count(later, debit, is_banking_day, open)
    unknown_days_can_only_add(later, debit, open)
  }

  unknown_days_can_only_add(met, debit, open)
  if aimed_collection(due, period, open, start, office_outcome, wanted) returns answer {
    the_way_back_gets_to(met, met, answer, wanted, from, can_send, open, office_outcome)
    prove not all_serve(answer.aim_on.day_number(), found, closed, office_outcome)
  }
}

// If the office's `day` is open, it's either counted or stops the way back to `next`.
proof fn a_day_that_is_met_changes_the_aim(
  day: Date,
  next: Int,
  found: Collection,
  due: Date,
  period: Period,
  is_banking_day: readonly fn(Date) -> Bool?,
  start: Date,
  can_send: readonly fn(Date) -> Bool?,
  wanted: Int,
  payer_outcome: readonly fn(Date) -> Bool?,
  open: readonly fn(Date) -> Bool?,
  closed: readonly fn(Date) -> Bool?,
) {
  spec (at, from) = (day.day_number(), start.day_number())

  require settles(payer_outcome, is_banking_day), settles(open, can_send), settles(closed, can_send)
  require differ_on(day, open, closed), from <= next <= at, wanted >= 0
  require collection(due, period, is_banking_day, start, can_send) == found
  require is_met(at, found, wanted, payer_outcome, from, can_send)
  require may_come_next(next, at + 1, found, payer_outcome, open)
    or may_come_next(next, at + 1, found, payer_outcome, closed)

  claim aims_differ(due, period, payer_outcome, start, open, wanted, payer_outcome, closed)

  no_collection_is_a_guess(due, period, start, is_banking_day, can_send, payer_outcome, open)
  known_days_hide_no_aim(due, period, payer_outcome, start, open, wanted)
  if aimed_collection(due, period, payer_outcome, start, open, wanted) returns one
      and aimed_collection(due, period, payer_outcome, start, closed, wanted) returns other
      and other == one {
    if may_come_next(next, at + 1, found, payer_outcome, open) {
      the_way_back_gets_to(at, next, one, wanted, from, can_send, payer_outcome, open)
    } else {
      the_way_back_gets_to(at, next, one, wanted, from, can_send, payer_outcome, closed)
    }

    closing_a_day_takes_one(
      day,
      one.aim_on.day_number() - 1,
      found.send_on.day_number(),
      open,
      closed,
    )
  }
}

proof fn a_payer_day_that_hides_the_aim_could_change_it(
  day: Date,
  found: Collection,
  due: Date,
  period: Period,
  is_banking_day: readonly fn(Date) -> Bool?,
  start: Date,
  can_send: readonly fn(Date) -> Bool?,
  wanted: Int,
) {
  spec (at, debit, start_day) = (day.day_number(), found.debit.day_number(), start.day_number())

  require collection(due, period, is_banking_day, start, can_send) == found, wanted >= 0
  require payer_hides_aim(at, found, wanted, is_banking_day, start_day, can_send)

  claim any from in first_day..=at {
    payer_day_changes_aim(day, from, due, period, is_banking_day, start, can_send, wanted)
  }

  prove every met in start_day..at {
    if is_met(met, found, wanted, is_banking_day, start_day, can_send)
        and all_serve(met + 1, found, is_banking_day, can_send)
        and is_open(met, can_send)
        and not gives_notice(met, debit, period, is_banking_day)
        and not falls_short(met, debit, period, is_banking_day) {
      any from in first_day..=at {
        payer_day_changes_aim(day, from, due, period, is_banking_day, start, can_send, wanted)
      }
    }
  } by {
    an_unknown_day_can_tip(day, days_owed(period, met), met, debit, is_banking_day)
    prove every from in first_day..=at {
      if tips(day, from, days_owed(period, met), met, debit, is_banking_day) {
        payer_day_changes_aim(day, from, due, period, is_banking_day, start, can_send, wanted)
      }
    } by {
      a_day_that_tips_changes_the_aim(
        met,
        found,
        due,
        period,
        is_banking_day,
        start,
        can_send,
        wanted,
        date => turns_out(is_banking_day, day, true, from, last_day, date),
        date => turns_out(is_banking_day, day, false, from, last_day, date),
        date => all_open(can_send, date),
      )
    }
  }
}

proof fn an_office_day_that_hides_the_aim_could_change_it(
  day: Date,
  found: Collection,
  due: Date,
  period: Period,
  is_banking_day: readonly fn(Date) -> Bool?,
  start: Date,
  can_send: readonly fn(Date) -> Bool?,
  wanted: Int,
) {
  spec (at, debit, start_day) = (day.day_number(), found.debit.day_number(), start.day_number())

  require collection(due, period, is_banking_day, start, can_send) == found, wanted >= 0
  require office_hides_aim(at, found, wanted, is_banking_day, start_day, can_send)

  claim any to in first_day..=last_day {
    office_day_changes_aim(day, to, due, period, is_banking_day, start, can_send, wanted)
  }

  prove every later in start_day..debit {
    most_open_between(later, debit, date => all_open(is_banking_day, date))
      >= most_open_between(later, debit, is_banking_day)
  } by {
    all_open_gives_the_most(later, debit, is_banking_day, date => all_open(is_banking_day, date))
    unknown_days_can_only_add(later, debit, date => all_open(is_banking_day, date))
  }

  prove every next in start_day..=at {
    if may_come_next(next, at + 1, found, is_banking_day, can_send) {
      office_day_changes_aim(day, next, due, period, is_banking_day, start, can_send, wanted)
    }
  } by {
    a_day_that_is_met_changes_the_aim(
      day,
      next,
      found,
      due,
      period,
      is_banking_day,
      start,
      can_send,
      wanted,
      date => all_open(is_banking_day, date),
      date => turns_out(can_send, day, true, first_day, next, date),
      date => turns_out(can_send, day, false, first_day, next, date),
    )
  }
}

proof fn an_office_day_that_changes_the_collection_changes_the_aim(
  day: Date,
  to: Int,
  due: Date,
  period: Period,
  is_banking_day: readonly fn(Date) -> Bool?,
  start: Date,
  can_send: readonly fn(Date) -> Bool?,
  wanted: Int,
) {
  require office_day_changes_collection(day, to, due, period, is_banking_day, start, can_send)
  require wanted >= 0
  claim office_day_changes_aim(day, to, due, period, is_banking_day, start, can_send, wanted)
}

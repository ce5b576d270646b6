// Lemmas that the laws use, on what becomes of a collection when its unknown days turn out.

part of notice_period

// These show that a collection is the same in every outcome.

proof fn still_none_serves(
  from: Int,
  debit: Int,
  period: Period,
  is_banking_day: readonly fn(Date) -> Bool?,
  can_send: readonly fn(Date) -> Bool?,
  payer_outcome: readonly fn(Date) -> Bool?,
  office_outcome: readonly fn(Date) -> Bool?,
) {
  require fills_in(payer_outcome, is_banking_day), fills_in(office_outcome, can_send)
  require none_serves(from, debit, period, is_banking_day, can_send)
  claim none_serves(from, debit, period, payer_outcome, office_outcome)

  // No outcome gives more notice than the most that there could be.
  prove every day in from..debit {
    most_open_between(day, debit, payer_outcome) <= most_open_between(day, debit, is_banking_day)
  } by {
    closed_days_stay_closed(day, debit, is_banking_day, payer_outcome)
  }
}

proof fn still_none_is_served(
  due: Int,
  end: Int,
  period: Period,
  is_banking_day: readonly fn(Date) -> Bool?,
  start: Int,
  can_send: readonly fn(Date) -> Bool?,
  payer_outcome: readonly fn(Date) -> Bool?,
  office_outcome: readonly fn(Date) -> Bool?,
) {
  require fills_in(payer_outcome, is_banking_day), fills_in(office_outcome, can_send)
  require none_is_served(due, end, period, is_banking_day, start, can_send)
  claim none_is_served(due, end, period, payer_outcome, start, office_outcome)
}

proof fn the_best_is_still_best(
  debit: Int,
  send_on: Int,
  due: Int,
  period: Period,
  is_banking_day: readonly fn(Date) -> Bool?,
  start: Int,
  can_send: readonly fn(Date) -> Bool?,
  payer_outcome: readonly fn(Date) -> Bool?,
  office_outcome: readonly fn(Date) -> Bool?,
) {
  require fills_in(payer_outcome, is_banking_day), fills_in(office_outcome, can_send)
  require is_best(debit, send_on, due, period, is_banking_day, start, can_send)
  require is_open(debit, payer_outcome), is_open(send_on, office_outcome)
  require gives_notice(send_on, debit, period, payer_outcome)
  claim is_best(debit, send_on, due, period, payer_outcome, start, office_outcome)

  unknown_days_can_only_add(send_on, debit, payer_outcome)
  still_none_serves(
    send_on + 1,
    debit,
    period,
    is_banking_day,
    can_send,
    payer_outcome,
    office_outcome,
  )

  // Nor is an earlier debit served now.
  still_none_is_served(
    due, debit, period, is_banking_day, start, can_send, payer_outcome, office_outcome,
  )
}

proof fn the_delay_is_the_same(
  delay: Int,
  due: Int,
  debit: Int,
  is_banking_day: readonly fn(Date) -> Bool?,
  outcome: readonly fn(Date) -> Bool?,
) {
  require fills_in(outcome, is_banking_day), is_delay(delay, due, debit, is_banking_day)
  claim is_delay(delay, due, debit, outcome)

  prove every usual in due..=debit {
    if moves_to(due, usual, is_banking_day) and knows_between(usual, debit + 1, is_banking_day) {
      moves_to(due, usual, outcome)
        and knows_between(usual, debit + 1, outcome)
        and open_between(usual, debit + 1, outcome)
          == open_between(usual, debit + 1, is_banking_day)
    }
  } by {
    known_days_count_the_same(usual, debit + 1, is_banking_day, outcome)
  }
}

proof fn the_delay_counts_from_the_due_date(
  delay: Int,
  due: Int,
  debit: Int,
  lookup: readonly fn(Date) -> Bool?,
) {
  require is_delay(delay, due, debit, lookup)
  claim delay == open_between(due - 1, debit + 1, lookup) - 1

  prove every usual in due..=debit {
    if moves_to(due, usual, lookup) {
      open_between(due - 1, debit + 1, lookup) == open_between(usual, debit + 1, lookup) + 1
    }
  } by {
    prove open_between(due - 1, usual, lookup) == 0
  }
}

// With every day known, the call finds the one answer that's right.
proof fn the_right_collection_is_found(
  answer: Collection,
  due: Date,
  period: Period,
  is_banking_day: readonly fn(Date) -> Bool?,
  start: Date,
  can_send: readonly fn(Date) -> Bool?,
) {
  require every day: Date {
    is_banking_day(day) is not none and can_send(day) is not none
  }

  require is_collection(answer, due, period, is_banking_day, start, can_send)
  claim collection(due, period, is_banking_day, start, can_send) == answer

  if collection(due, period, is_banking_day, start, can_send) returns found {
    prove is_collection(found, due, period, is_banking_day, start, can_send)
    prove found.debit.day_number() == answer.debit.day_number()
    prove found.send_on.day_number() == answer.send_on.day_number()

    // Without these, finding that the delays are equal takes a long search.
    (due_day, debit) = (due.day_number(), answer.debit.day_number())
    the_delay_counts_from_the_due_date(found.delay, due_day, debit, is_banking_day)
    the_delay_counts_from_the_due_date(answer.delay, due_day, debit, is_banking_day)
  }
}

// These show that the day which a failure names could change the collection.

proof fn the_best_is_found(
  debit: Int,
  send_on: Int,
  due: Date,
  period: Period,
  is_banking_day: readonly fn(Date) -> Bool?,
  start: Date,
  can_send: readonly fn(Date) -> Bool?,
  payer_outcome: readonly fn(Date) -> Bool?,
  office_outcome: readonly fn(Date) -> Bool?,
) {
  spec (due_day, from) = (due.day_number(), start.day_number())

  require settles(payer_outcome, is_banking_day), settles(office_outcome, can_send)
  require debit <= last_day
  require is_best(debit, send_on, due_day, period, is_banking_day, from, can_send)
  require is_open(debit, payer_outcome), is_open(send_on, office_outcome)
  require gives_notice(send_on, debit, period, payer_outcome)

  claim collection(due, period, payer_outcome, start, office_outcome) returns found
    and found.debit.day_number() == debit
    and found.send_on.day_number() == send_on

  the_best_is_still_best(
    debit, send_on, due_day, period, is_banking_day, from, can_send, payer_outcome, office_outcome,
  )
  if collection(due, period, payer_outcome, start, office_outcome) returns found {
    prove is_collection(found, due, period, payer_outcome, start, office_outcome)
    prove found.debit.day_number() == debit
  }
}

// Closing a day changes a collection if it's in the delay, or in a notice with none to spare.
proof fn closing_a_day_changes_the_collection(
  day: Date,
  debit: Int,
  send_on: Int,
  due: Date,
  period: Period,
  open: readonly fn(Date) -> Bool?,
  closed: readonly fn(Date) -> Bool?,
  start: Date,
  can_send: readonly fn(Date) -> Bool?,
) {
  require differ_on(day, open, closed)
  require collection(due, period, open, start, can_send) returns found
    and found.debit.day_number() == debit
    and found.send_on.day_number() == send_on
  require due.day_number() <= day.day_number() <= debit
    or not gives_notice(send_on, debit, period, closed)
  claim collections_differ(due, period, open, start, can_send, closed, can_send)

  if collection(due, period, open, start, can_send) returns one
      and collection(due, period, closed, start, can_send) returns other
      and other == one {
    the_delay_counts_from_the_due_date(one.delay, due.day_number(), debit, open)
    the_delay_counts_from_the_due_date(one.delay, due.day_number(), debit, closed)
    closing_a_day_takes_one(day, due.day_number() - 1, debit + 1, open, closed)
  }
}

proof fn a_day_that_the_best_rests_on_could_change_it(
  day: Date,
  debit: Int,
  send_on: Int,
  due: Date,
  period: Period,
  is_banking_day: readonly fn(Date) -> Bool?,
  start: Date,
  can_send: readonly fn(Date) -> Bool?,
) {
  spec (at, owed) = (day.day_number(), days_owed(period, send_on))

  require is_best(
    debit,
    send_on,
    due.day_number(),
    period,
    is_banking_day,
    start.day_number(),
    can_send,
  )
  require rests_on(at, debit, send_on, due.day_number(), period, is_banking_day), debit <= last_day

  claim any from in first_day..=at {
    payer_day_changes_collection(day, from, due, period, is_banking_day, start, can_send)
  }

  prove every from in first_day..=at {
    if (day >= due and from == first_day) or tips(day, from, owed, send_on, debit, is_banking_day) {
      payer_day_changes_collection(day, from, due, period, is_banking_day, start, can_send)
    }
  } by {
    if from == first_day {
      all_open_gives_the_most(
        send_on,
        debit,
        is_banking_day,
        date => turns_out(is_banking_day, day, true, from, last_day, date),
      )
    }

    the_best_is_found(
      debit,
      send_on,
      due,
      period,
      is_banking_day,
      start,
      can_send,
      date => turns_out(is_banking_day, day, true, from, last_day, date),
      date => all_open(can_send, date),
    )
    closing_a_day_changes_the_collection(
      day,
      debit,
      send_on,
      due,
      period,
      date => turns_out(is_banking_day, day, true, from, last_day, date),
      date => turns_out(is_banking_day, day, false, from, last_day, date),
      start,
      date => all_open(can_send, date),
    )
  }

  if day < due {
    an_unknown_day_can_tip(day, owed, send_on, debit, is_banking_day)
  } else {
    prove payer_day_changes_collection(day, first_day, due, period, is_banking_day, start, can_send)
  }
}

proof fn the_best_send_day_could_change_it(
  day: Date,
  to: Int,
  debit: Int,
  due: Date,
  period: Period,
  is_banking_day: readonly fn(Date) -> Bool?,
  start: Date,
  can_send: readonly fn(Date) -> Bool?,
) {
  spec send_on = day.day_number()

  require is_best(
    debit,
    send_on,
    due.day_number(),
    period,
    is_banking_day,
    start.day_number(),
    can_send,
  )
  require can_send(day) is none, debit <= last_day

  claim office_day_changes_collection(day, to, due, period, is_banking_day, start, can_send)

  all_open_gives_the_most(send_on, debit, is_banking_day, date => all_open(is_banking_day, date))
  the_best_is_found(
    debit,
    send_on,
    due,
    period,
    is_banking_day,
    start,
    can_send,
    date => all_open(is_banking_day, date),
    date => turns_out(can_send, day, true, first_day, to, date),
  )
}

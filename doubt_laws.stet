// Laws that no answer is withheld needlessly. When a call fails for an unknown day, there are two
// outcomes that differ in that day alone, and have different answers.

part of notice_period

// One outcome of `lookup`, in which `day` is open or not as given, and each other unknown day is
// open if it's from `from` to `to`.
spec fn turns_out(
  lookup: readonly fn(Date) -> Bool?,
  day: Date,
  is_open: Bool,
  from: Int,
  to: Int,
  date: Date,
) -> Bool? {
  some(if date == day { is_open } else { lookup(date) else (from <= date.day_number() <= to) })
}

// The outcome of `lookup` in which every unknown day is open.
spec fn all_open(lookup: readonly fn(Date) -> Bool?, date: Date) -> Bool? {
  some(lookup(date) != false)
}

// Whether `day` is open in one outcome and closed in the other, and they agree on every other.
spec fn differ_on(
  day: Date,
  open: readonly fn(Date) -> Bool?,
  closed: readonly fn(Date) -> Bool?,
) -> Bool {
  open(day) == true
    and closed(day) == false
    and every other: Date { other == day or open(other) == closed(other) }
}

// The banking days between two days, if the unknown ones are open from `from` on.
spec fn count_from(from: Int, after: Int, before: Int, lookup: readonly fn(Date) -> Bool?) -> Int {
  range_list(after + 1, before)
    .count(day => is_banking(day, lookup) or (day >= from and not is_known(day, lookup)))
}

proof fn closing_a_day_takes_one(
  day: Date,
  after: Int,
  before: Int,
  open: readonly fn(Date) -> Bool?,
  closed: readonly fn(Date) -> Bool?,
) {
  require differ_on(day, open, closed)
  require first_day - 1 <= after < day.day_number() < before <= last_day + 1
  claim between(after, before, closed) == between(after, before, open) - 1

  count_differs_at(
    range_list(after + 1, before),
    day.day_number() - after - 1,
    each => is_banking(each, open),
    each => is_banking(each, closed),
  )
}

// Opening the unknown days one by one, from the latest back, gives each count on the way.
proof fn some_outcome_gives_just(
  owed: Int,
  from: Int,
  after: Int,
  before: Int,
  lookup: readonly fn(Date) -> Bool?,
) {
  require after < from < before
  require count_from(from + 1, after, before, lookup) < owed <= most_between(after, before, lookup)
  claim any tipping in after + 1..=from { count_from(tipping, after, before, lookup) == owed }
  decreases from - after

  days = range_list(after + 1, before)
  count_differs_at(
    days,
    from - after - 1,
    day => is_banking(day, lookup) or (day >= from and not is_known(day, lookup)),
    day => is_banking(day, lookup) or (day >= from + 1 and not is_known(day, lookup)),
  )
  if from == after + 1 {
    count_same(
      days,
      day => is_banking(day, lookup) or (day >= from and not is_known(day, lookup)),
      day => not is_closed(day, lookup),
    )
  } else if count_from(from, after, before, lookup) < owed {
    some_outcome_gives_just(owed, from - 1, after, before, lookup)
  }
}

// Whether `day` decides if `owed` banking days lie between two days, when the other unknown ones
// are open from `from` on.
spec fn tips(
  day: Date,
  from: Int,
  owed: Int,
  after: Int,
  before: Int,
  lookup: readonly fn(Date) -> Bool?,
) -> Bool {
  between(after, before, date => turns_out(lookup, day, true, from, last_day, date)) == owed
    and between(after, before, date => turns_out(lookup, day, false, from, last_day, date)) < owed
}

proof fn an_unknown_day_can_tip(
  day: Date,
  owed: Int,
  after: Int,
  before: Int,
  lookup: readonly fn(Date) -> Bool?,
) {
  spec at = day.day_number()

  require lookup(day) is none, first_day <= after < at < before <= last_day
  require most_between(after, before, lookup) == owed
    or (knows_between(at, before, lookup)
      and between(after, before, lookup) < owed <= most_between(after, before, lookup))

  claim any from in first_day..=at { tips(day, from, owed, after, before, lookup) }

  days = range_list(after + 1, before)
  if most_between(after, before, lookup) == owed {
    prove count_from(first_day, after, before, lookup) == owed
  } else {
    some_outcome_gives_just(owed, at, after, before, lookup)
  }

  prove every from in first_day..=at {
    if count_from(from, after, before, lookup) == owed {
      tips(day, from, owed, after, before, lookup)
    }
  } by {
    count_same(
      days,
      each => is_banking(each, date => turns_out(lookup, day, true, from, last_day, date)),
      each => is_banking(each, lookup) or (each >= from and not is_known(each, lookup)),
    )
    closing_a_day_takes_one(
      day,
      after,
      before,
      date => turns_out(lookup, day, true, from, last_day, date),
      date => turns_out(lookup, day, false, from, last_day, date),
    )
  }
}

proof fn all_open_gives_the_most(
  after: Int,
  before: Int,
  lookup: readonly fn(Date) -> Bool?,
  outcome: readonly fn(Date) -> Bool?,
) {
  require every date: Date { outcome(date) == all_open(lookup, date) }
  claim between(after, before, outcome) == most_between(after, before, lookup)

  count_same(
    range_list(after + 1, before),
    day => is_banking(day, outcome),
    day => not is_closed(day, lookup),
  )
}

// Whether there's a collection in the first outcome, and not the same one in the second.
spec fn collections_differ(
  due: Date,
  period: Period,
  start: Date,
  payer: readonly fn(Date) -> Bool?,
  office: readonly fn(Date) -> Bool?,
  other_payer: readonly fn(Date) -> Bool?,
  other_office: readonly fn(Date) -> Bool?,
) -> Bool {
  collection(due, period, payer, start, office) returns one
    and not (collection(due, period, other_payer, start, other_office) returns other
      and other == one)
}

// Whether the payer's `day` changes the collection, when its other unknown days are open from
// `from` on, and so are all of the office's.
spec fn payer_day_changes_collection(
  day: Date,
  from: Int,
  due: Date,
  period: Period,
  start: Date,
  payer: readonly fn(Date) -> Bool?,
  office: readonly fn(Date) -> Bool?,
) -> Bool {
  collections_differ(
    due,
    period,
    start,
    date => turns_out(payer, day, true, from, last_day, date),
    date => all_open(office, date),
    date => turns_out(payer, day, false, from, last_day, date),
    date => all_open(office, date),
  )
}

// Whether the office's `day` changes the collection, when its other unknown days are open up to
// `to`, and so are all of the payer's.
spec fn office_day_changes_collection(
  day: Date,
  to: Int,
  due: Date,
  period: Period,
  start: Date,
  payer: readonly fn(Date) -> Bool?,
  office: readonly fn(Date) -> Bool?,
) -> Bool {
  collections_differ(
    due,
    period,
    start,
    date => all_open(payer, date),
    date => turns_out(office, day, true, first_day, to, date),
    date => all_open(payer, date),
    date => turns_out(office, day, false, first_day, to, date),
  )
}

proof fn the_best_is_found(
  debit: Int,
  send_on: Int,
  due: Date,
  period: Period,
  start: Date,
  payer: readonly fn(Date) -> Bool?,
  office: readonly fn(Date) -> Bool?,
  payer_outcome: readonly fn(Date) -> Bool?,
  office_outcome: readonly fn(Date) -> Bool?,
) {
  spec (due_day, from) = (due.day_number(), start.day_number())

  require settles(payer_outcome, payer), settles(office_outcome, office), debit <= last_day
  require is_best(debit, send_on, due_day, period, payer, from, office)
  require is_banking(debit, payer_outcome), office_answer(send_on, office_outcome) == true
  require gives_notice(send_on, debit, period, payer_outcome)

  claim collection(due, period, payer_outcome, start, office_outcome) returns found
    and found.debit.day_number() == debit
    and found.send_on.day_number() == send_on

  the_best_is_still_best(
    debit, send_on, due_day, period, from, payer, office, payer_outcome, office_outcome,
  )
  if collection(due, period, payer_outcome, start, office_outcome) returns found {
    prove is_collection(found, due, period, payer_outcome, start, office_outcome)
    prove found.debit.day_number() == debit
  }
}

proof fn the_delay_counts_from_the_due_date(
  delay: Int,
  due: Int,
  debit: Int,
  lookup: readonly fn(Date) -> Bool?,
) {
  require is_delay(delay, due, debit, lookup)
  claim delay == between(due - 1, debit + 1, lookup) - 1

  prove every usual in due..=debit {
    if moves_to(due, usual, lookup) {
      between(due - 1, debit + 1, lookup) == between(usual, debit + 1, lookup) + 1
    }
  } by {
    prove between(due - 1, usual, lookup) == 0
  }
}

// Closing a day changes a collection if it's in the delay, or in a notice with none to spare.
proof fn closing_a_day_changes_the_collection(
  day: Date,
  debit: Int,
  send_on: Int,
  due: Date,
  period: Period,
  start: Date,
  open: readonly fn(Date) -> Bool?,
  closed: readonly fn(Date) -> Bool?,
  office: readonly fn(Date) -> Bool?,
) {
  require differ_on(day, open, closed)
  require collection(due, period, open, start, office) returns found
    and found.debit.day_number() == debit
    and found.send_on.day_number() == send_on
  require due.day_number() <= day.day_number() <= debit
    or not gives_notice(send_on, debit, period, closed)
  claim collections_differ(due, period, start, open, office, closed, office)

  if collection(due, period, open, start, office) returns one
      and collection(due, period, closed, start, office) returns other
      and other == one {
    the_delay_counts_from_the_due_date(one.delay, due.day_number(), debit, open)
    the_delay_counts_from_the_due_date(one.delay, due.day_number(), debit, closed)
    closing_a_day_takes_one(day, due.day_number() - 1, debit + 1, open, closed)
  }
}

proof fn a_day_that_the_best_rests_on_could_change_it(
  day: Date,
  debit: Int,
  send_on: Int,
  due: Date,
  period: Period,
  start: Date,
  payer: readonly fn(Date) -> Bool?,
  office: readonly fn(Date) -> Bool?,
) {
  spec (at, owed) = (day.day_number(), days_owed(period, send_on))

  require is_best(debit, send_on, due.day_number(), period, payer, start.day_number(), office)
  require rests_on(at, debit, send_on, due.day_number(), period, payer), debit <= last_day

  claim any from in first_day..=at {
    payer_day_changes_collection(day, from, due, period, start, payer, office)
  }

  prove every from in first_day..=at {
    if (day >= due and from == first_day) or tips(day, from, owed, send_on, debit, payer) {
      payer_day_changes_collection(day, from, due, period, start, payer, office)
    }
  } by {
    if from == first_day {
      all_open_gives_the_most(
        send_on,
        debit,
        payer,
        date => turns_out(payer, day, true, from, last_day, date),
      )
    }

    the_best_is_found(
      debit,
      send_on,
      due,
      period,
      start,
      payer,
      office,
      date => turns_out(payer, day, true, from, last_day, date),
      date => all_open(office, date),
    )
    closing_a_day_changes_the_collection(
      day,
      debit,
      send_on,
      due,
      period,
      start,
      date => turns_out(payer, day, true, from, last_day, date),
      date => turns_out(payer, day, false, from, last_day, date),
      date => all_open(office, date),
    )
  }

  if day < due {
    an_unknown_day_can_tip(day, owed, send_on, debit, payer)
  } else {
    prove payer_day_changes_collection(day, first_day, due, period, start, payer, office)
  }
}

proof fn the_best_send_day_could_change_it(
  day: Date,
  to: Int,
  debit: Int,
  due: Date,
  period: Period,
  start: Date,
  payer: readonly fn(Date) -> Bool?,
  office: readonly fn(Date) -> Bool?,
) {
  spec send_on = day.day_number()

  require is_best(debit, send_on, due.day_number(), period, payer, start.day_number(), office)
  require office(day) is none, debit <= last_day

  claim office_day_changes_collection(day, to, due, period, start, payer, office)

  all_open_gives_the_most(send_on, debit, payer, date => all_open(payer, date))
  the_best_is_found(
    debit,
    send_on,
    due,
    period,
    start,
    payer,
    office,
    date => all_open(payer, date),
    date => turns_out(office, day, true, first_day, to, date),
  )
}

pub proof fn a_collection_fails_only_for_a_day_that_could_change_it(
  due: Date,
  period: Period,
  start: Date,
  payer: readonly fn(Date) -> Bool?,
  office: readonly fn(Date) -> Bool?,
) {
  claim if collection(due, period, payer, start, office) fails :unknown_payer_day(_, day) {
    payer(day) is none and any from in first_day..=day.day_number() {
      payer_day_changes_collection(day, from, due, period, start, payer, office)
    }
  }

  claim if collection(due, period, payer, start, office) fails :unknown_office_day(_, day) {
    office(day) is none
      and office_day_changes_collection(day, last_day, due, period, start, payer, office)
  }

  (due_day, start_day) = (due.day_number(), start.day_number())
  if collection(due, period, payer, start, office) fails :unknown_payer_day(_, day) {
    prove every debit in due_day..=last_day {
      every send_on in start_day..debit {
        if is_best(debit, send_on, due_day, period, payer, start_day, office)
            and rests_on(day.day_number(), debit, send_on, due_day, period, payer) {
          any from in first_day..=day.day_number() {
            payer_day_changes_collection(day, from, due, period, start, payer, office)
          }
        }
      }
    } by {
      a_day_that_the_best_rests_on_could_change_it(
        day, debit, send_on, due, period, start, payer, office,
      )
    }
  }

  if collection(due, period, payer, start, office) fails :unknown_office_day(_, day) {
    prove every debit in due_day..=last_day {
      if is_best(debit, day.day_number(), due_day, period, payer, start_day, office) {
        office_day_changes_collection(day, last_day, due, period, start, payer, office)
      }
    } by {
      the_best_send_day_could_change_it(day, last_day, debit, due, period, start, payer, office)
    }
  }
}

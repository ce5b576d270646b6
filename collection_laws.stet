// Laws that compare two collections: one whose `payer` and `office` lookups have unknown days, and
// one with any outcome of those days.

part of notice_period

// Whether `outcome` knows every day, and agrees with `lookup` on those that `lookup` knows.
spec fn settles(outcome: readonly fn(Date) -> Bool?, lookup: readonly fn(Date) -> Bool?) -> Bool {
  fills_in(outcome, lookup) and every day: Date { outcome(day) is not none }
}

proof fn still_none_serves(
  from: Int,
  debit: Int,
  period: Period,
  payer: readonly fn(Date) -> Bool?,
  office: readonly fn(Date) -> Bool?,
  payer_outcome: readonly fn(Date) -> Bool?,
  office_outcome: readonly fn(Date) -> Bool?,
) {
  require fills_in(payer_outcome, payer), fills_in(office_outcome, office)
  require none_serves(from, debit, period, payer, office)
  claim none_serves(from, debit, period, payer_outcome, office_outcome)

  prove every day in from..debit {
    most_between(day, debit, payer_outcome) <= most_between(day, debit, payer)
  } by {
    closed_days_stay_closed(day, debit, payer, payer_outcome)
  }
}

proof fn still_none_is_served(
  due: Int,
  end: Int,
  period: Period,
  start: Int,
  payer: readonly fn(Date) -> Bool?,
  office: readonly fn(Date) -> Bool?,
  payer_outcome: readonly fn(Date) -> Bool?,
  office_outcome: readonly fn(Date) -> Bool?,
) {
  require fills_in(payer_outcome, payer), fills_in(office_outcome, office)
  require none_is_served(due, end, period, payer, start, office)
  claim none_is_served(due, end, period, payer_outcome, start, office_outcome)

  prove every debit in due..end {
    if none_serves(start, debit, period, payer, office) {
      none_serves(start, debit, period, payer_outcome, office_outcome)
    }
  }
}

proof fn the_best_is_still_best(
  debit: Int,
  send_on: Int,
  due: Int,
  period: Period,
  start: Int,
  payer: readonly fn(Date) -> Bool?,
  office: readonly fn(Date) -> Bool?,
  payer_outcome: readonly fn(Date) -> Bool?,
  office_outcome: readonly fn(Date) -> Bool?,
) {
  require fills_in(payer_outcome, payer), fills_in(office_outcome, office)
  require is_best(debit, send_on, due, period, payer, start, office)
  require is_banking(debit, payer_outcome), office_answer(send_on, office_outcome) == true
  require gives_notice(send_on, debit, period, payer_outcome)
  claim is_best(debit, send_on, due, period, payer_outcome, start, office_outcome)

  unknown_days_can_only_add(send_on, debit, payer_outcome)
  still_none_serves(send_on + 1, debit, period, payer, office, payer_outcome, office_outcome)
  still_none_is_served(due, debit, period, start, payer, office, payer_outcome, office_outcome)
}

proof fn usual_day_gives_the_delay(
  delay: Int,
  due: Int,
  usual: Int,
  debit: Int,
  payer: readonly fn(Date) -> Bool?,
) {
  claim if moves_to(due, usual, payer)
      and usual <= debit
      and is_banking(debit, payer)
      and knows_between(usual, debit, payer)
      and delay == (if debit == usual { 0 } else { between(usual, debit, payer) + 1 }) {
    is_delay(delay, due, debit, payer)
  }
}

proof fn the_delay_is_the_same(
  delay: Int,
  due: Int,
  debit: Int,
  payer: readonly fn(Date) -> Bool?,
  outcome: readonly fn(Date) -> Bool?,
) {
  require fills_in(outcome, payer), is_delay(delay, due, debit, payer)
  claim is_delay(delay, due, debit, outcome)

  prove every usual in due..=debit {
    if moves_to(due, usual, payer) and knows_between(usual, debit + 1, payer) {
      moves_to(due, usual, outcome)
        and knows_between(usual, debit + 1, outcome)
        and between(usual, debit + 1, outcome) == between(usual, debit + 1, payer)
    }
  } by {
    known_days_count_the_same(usual, debit + 1, payer, outcome)
  }
}

// With every day known, the call finds the one answer that's right.
proof fn the_right_collection_is_found(
  answer: Collection,
  due: Date,
  period: Period,
  start: Date,
  payer: readonly fn(Date) -> Bool?,
  office: readonly fn(Date) -> Bool?,
) {
  require every day: Date { payer(day) is not none and office(day) is not none }
  require is_collection(answer, due, period, payer, start, office)
  claim collection(due, period, payer, start, office) == answer

  if collection(due, period, payer, start, office) returns found {
    prove is_collection(found, due, period, payer, start, office)
    prove found.debit.day_number() == answer.debit.day_number()
    prove found.delay == answer.delay
  }
}

pub proof fn no_collection_is_a_guess(
  due: Date,
  period: Period,
  start: Date,
  payer: readonly fn(Date) -> Bool?,
  office: readonly fn(Date) -> Bool?,
  payer_outcome: readonly fn(Date) -> Bool?,
  office_outcome: readonly fn(Date) -> Bool?,
) {
  require settles(payer_outcome, payer), settles(office_outcome, office)
  claim if collection(due, period, payer, start, office) returns answer {
    collection(due, period, payer_outcome, start, office_outcome) == answer
  }

  if collection(due, period, payer, start, office) returns answer {
    (debit, send_on) = (answer.debit.day_number(), answer.send_on.day_number())
    known_days_still_count(send_on, debit, payer, payer_outcome)
    the_best_is_still_best(
      debit,
      send_on,
      due.day_number(),
      period,
      start.day_number(),
      payer,
      office,
      payer_outcome,
      office_outcome,
    )
    the_delay_is_the_same(answer.delay, due.day_number(), debit, payer, payer_outcome)
    the_right_collection_is_found(answer, due, period, start, payer_outcome, office_outcome)
  }
}

pub proof fn no_schedule_of_collections_holds_a_guess(
  schedule: [Date],
  period: Period,
  start: Date,
  payer: readonly fn(Date) -> Bool?,
  office: readonly fn(Date) -> Bool?,
  payer_outcome: readonly fn(Date) -> Bool?,
  office_outcome: readonly fn(Date) -> Bool?,
) {
  require settles(payer_outcome, payer), settles(office_outcome, office)
  claim if collections(schedule, period, payer, start, office) returns answers {
    collections(schedule, period, payer_outcome, start, office_outcome) == answers
  }

  prove every due in schedule {
    if collection(due, period, payer, start, office) returns answer {
      collection(due, period, payer_outcome, start, office_outcome) == answer
    }
  } by {
    no_collection_is_a_guess(due, period, start, payer, office, payer_outcome, office_outcome)
  }
}

pub proof fn no_debit_is_refused_on_a_guess(
  due: Date,
  period: Period,
  start: Date,
  payer: readonly fn(Date) -> Bool?,
  office: readonly fn(Date) -> Bool?,
  payer_outcome: readonly fn(Date) -> Bool?,
  office_outcome: readonly fn(Date) -> Bool?,
) {
  require settles(payer_outcome, payer), settles(office_outcome, office)
  claim if collection(due, period, payer, start, office) fails :no_debit_served(_) {
    collection(due, period, payer_outcome, start, office_outcome) fails :no_debit_served(_)
  }

  if collection(due, period, payer, start, office) fails :no_debit_served(_) {
    (due_day, from) = (due.day_number(), start.day_number())
    still_none_is_served(
      due_day,
      last_day + 1,
      period,
      from,
      payer,
      office,
      payer_outcome,
      office_outcome,
    )
  }
}

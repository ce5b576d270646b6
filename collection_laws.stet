// Laws that compare two collections: one whose `payer` and `office` lookups have unknown days, and
// one with any outcome of those days.

part of notice_period

// Whether `outcome` knows every day, and agrees with `lookup` on those that `lookup` knows.
spec fn settles(outcome: readonly fn(Date) -> Bool?, lookup: readonly fn(Date) -> Bool?) -> Bool {
  fills_in(outcome, lookup) and every day: Date { outcome(day) is not none }
}

proof fn still_none_serves(
  from: Int,
  debit: Int,
  period: Period,
  payer: readonly fn(Date) -> Bool?,
  office: readonly fn(Date) -> Bool?,
  payer_outcome: readonly fn(Date) -> Bool?,
  office_outcome: readonly fn(Date) -> Bool?,
) {
  require fills_in(payer_outcome, payer), fills_in(office_outcome, office)
  require none_serves(from, debit, period, payer, office)
  claim none_serves(from, debit, period, payer_outcome, office_outcome)

  prove every day in from..debit {
    if knows_between(day, debit, payer) {
      knows_between(day, debit, payer_outcome)
        and between(day, debit, payer_outcome) == between(day, debit, payer)
    }
  } by {
    known_days_count_the_same(day, debit, payer, payer_outcome)
  }
}

proof fn still_none_is_served(
  due: Int,
  end: Int,
  period: Period,
  start: Int,
  payer: readonly fn(Date) -> Bool?,
  office: readonly fn(Date) -> Bool?,
  payer_outcome: readonly fn(Date) -> Bool?,
  office_outcome: readonly fn(Date) -> Bool?,
) {
  require fills_in(payer_outcome, payer), fills_in(office_outcome, office)
  require none_is_served(due, end, period, payer, start, office)
  claim none_is_served(due, end, period, payer_outcome, start, office_outcome)

  prove every debit in due..end {
    if none_serves(start, debit, period, payer, office) {
      none_serves(start, debit, period, payer_outcome, office_outcome)
    }
  }
}

proof fn the_best_is_still_best(
  debit: Int,
  send_on: Int,
  due: Int,
  period: Period,
  start: Int,
  payer: readonly fn(Date) -> Bool?,
  office: readonly fn(Date) -> Bool?,
  payer_outcome: readonly fn(Date) -> Bool?,
  office_outcome: readonly fn(Date) -> Bool?,
) {
  require fills_in(payer_outcome, payer), fills_in(office_outcome, office)
  require is_best(debit, send_on, due, period, payer, start, office)
  claim is_best(debit, send_on, due, period, payer_outcome, start, office_outcome)

  // The notice can only grow, so what's left is to rule out later days and earlier debits again.
  still_none_serves(send_on + 1, debit, period, payer, office, payer_outcome, office_outcome)
  still_none_is_served(due, debit, period, start, payer, office, payer_outcome, office_outcome)
}

proof fn the_delay_is_the_same(
  delay: Int,
  due: Int,
  debit: Int,
  payer: readonly fn(Date) -> Bool?,
  outcome: readonly fn(Date) -> Bool?,
) {
  require fills_in(outcome, payer), is_delay(delay, due, debit, payer)
  claim is_delay(delay, due, debit, outcome)

  prove every usual in due..=debit {
    if moves_to(due, usual, payer) and knows_between(usual, debit + 1, payer) {
      moves_to(due, usual, outcome)
        and knows_between(usual, debit + 1, outcome)
        and between(usual, debit + 1, outcome) == between(usual, debit + 1, payer)
    }
  } by {
    known_days_count_the_same(usual, debit + 1, payer, outcome)
  }
}

// With every day known, the call finds the one answer that's right.
proof fn the_right_collection_is_found(
  answer: Collection,
  due: Date,
  period: Period,
  start: Date,
  payer: readonly fn(Date) -> Bool?,
  office: readonly fn(Date) -> Bool?,
) {
  require every day: Date { payer(day) is not none and office(day) is not none }
  require is_collection(answer, due, period, payer, start, office)
  claim collection(due, period, payer, start, office) == answer

  if collection(due, period, payer, start, office) returns found {
    prove is_collection(found, due, period, payer, start, office)
    prove found.debit.day_number() == answer.debit.day_number()
    prove found.delay == answer.delay
  }
}

pub proof fn no_collection_is_a_guess(
  due: Date,
  period: Period,
  start: Date,
  payer: readonly fn(Date) -> Bool?,
  office: readonly fn(Date) -> Bool?,
  payer_outcome: readonly fn(Date) -> Bool?,
  office_outcome: readonly fn(Date) -> Bool?,
) {
  require settles(payer_outcome, payer), settles(office_outcome, office)
  claim if collection(due, period, payer, start, office) returns answer {
    collection(due, period, payer_outcome, start, office_outcome) == answer
  }

  if collection(due, period, payer, start, office) returns answer {
    (debit, send_on) = (answer.debit.day_number(), answer.send_on.day_number())
    the_best_is_still_best(
      debit,
      send_on,
      due.day_number(),
      period,
      start.day_number(),
      payer,
      office,
      payer_outcome,
      office_outcome,
    )
    the_delay_is_the_same(answer.delay, due.day_number(), debit, payer, payer_outcome)
    the_right_collection_is_found(answer, due, period, start, payer_outcome, office_outcome)
  }
}

pub proof fn no_schedule_of_collections_holds_a_guess(
  schedule: [Date],
  period: Period,
  start: Date,
  payer: readonly fn(Date) -> Bool?,
  office: readonly fn(Date) -> Bool?,
  payer_outcome: readonly fn(Date) -> Bool?,
  office_outcome: readonly fn(Date) -> Bool?,
) {
  require settles(payer_outcome, payer), settles(office_outcome, office)
  claim if collections(schedule, period, payer, start, office) returns answers {
    collections(schedule, period, payer_outcome, start, office_outcome) == answers
  }

  prove every due in schedule {
    if collection(due, period, payer, start, office) returns answer {
      collection(due, period, payer_outcome, start, office_outcome) == answer
    }
  } by {
    no_collection_is_a_guess(due, period, start, payer, office, payer_outcome, office_outcome)
  }
}

// Whether the collection may rest on the payer's answer for `day`.
spec fn needs_of_payer(answer: Collection, start: Date, day: Date) -> Bool {
  earliest = if answer.is_postponed() { start } else { answer.send_on }
  (earliest < day or answer.due <= day) and day <= answer.debit
}

// Whether it may rest on the office's answer for `day`, which has to be one that could serve.
spec fn needs_of_office(
  answer: Collection,
  start: Date,
  day: Date,
  payer: readonly fn(Date) -> Bool?,
) -> Bool {
  earliest = if answer.is_postponed() { start } else { answer.send_on }
  earliest <= day
    and gives_notice(day.day_number(), answer.debit.day_number(), answer.period, payer)
}

proof fn a_day_that_is_reached_is_needed(
  day: Date,
  answer: Collection,
  start: Date,
  payer: readonly fn(Date) -> Bool?,
  office: readonly fn(Date) -> Bool?,
  payer_outcome: readonly fn(Date) -> Bool?,
  office_outcome: readonly fn(Date) -> Bool?,
) {
  spec (due, period) = (answer.due.day_number(), answer.period)

  require fills_in(payer_outcome, payer), fills_in(office_outcome, office)
  require is_collection(answer, answer.due, period, payer_outcome, start, office_outcome)
  require collecting_reaches(day.day_number(), due, period, payer, start.day_number(), office)

  claim needs_of_payer(answer, start, day)

  if none_is_served(due, day.day_number(), period, payer, start.day_number(), office) {
    still_none_is_served(
      due,
      day.day_number(),
      period,
      start.day_number(),
      payer,
      office,
      payer_outcome,
      office_outcome,
    )
  }

  prove every usual in due..=last_day {
    if none_serves(day.day_number(), usual, period, payer, office) {
      none_serves(day.day_number(), usual, period, payer_outcome, office_outcome)
    }
  } by {
    still_none_serves(day.day_number(), usual, period, payer, office, payer_outcome, office_outcome)
  }
}

proof fn a_day_that_would_be_best_is_needed(
  debit: Int,
  day: Date,
  answer: Collection,
  start: Date,
  payer: readonly fn(Date) -> Bool?,
  office: readonly fn(Date) -> Bool?,
) {
  spec (due, period) = (answer.due.day_number(), answer.period)

  require is_collection(answer, answer.due, period, payer, start, office)
  require is_best(debit, day.day_number(), due, period, payer, start.day_number(), office)

  claim needs_of_office(answer, start, day, payer)

  prove debit <= answer.debit.day_number()
  prove gives_notice(day.day_number(), answer.debit.day_number(), period, payer)
}

pub proof fn a_collection_fails_only_for_a_needed_day(
  due: Date,
  period: Period,
  start: Date,
  payer: readonly fn(Date) -> Bool?,
  office: readonly fn(Date) -> Bool?,
  payer_outcome: readonly fn(Date) -> Bool?,
  office_outcome: readonly fn(Date) -> Bool?,
) {
  require fills_in(payer_outcome, payer), fills_in(office_outcome, office)
  claim if collection(due, period, payer_outcome, start, office_outcome) returns answer {
    if collection(due, period, payer, start, office) fails problem {
      match problem {
        :no_debit_served(_) => false
        :unknown_payer_day(_, day) => needs_of_payer(answer, start, day)
        :unknown_office_day(_, day) => needs_of_office(answer, start, day, payer_outcome)
      }
    }
  }

  (due_day, start_day) = (due.day_number(), start.day_number())
  if collection(due, period, payer_outcome, start, office_outcome) returns answer {
    if collection(due, period, payer, start, office) fails problem {
      match problem {
        :no_debit_served(_) => still_none_is_served(
          due_day,
          last_day + 1,
          period,
          start_day,
          payer,
          office,
          payer_outcome,
          office_outcome,
        )
        :unknown_payer_day(_, day) => a_day_that_is_reached_is_needed(
          day, answer, start, payer, office, payer_outcome, office_outcome,
        )
        :unknown_office_day(_, day) => {
          prove every debit in due_day..=last_day {
            if is_best(debit, day.day_number(), due_day, period, payer, start_day, office) {
              needs_of_office(answer, start, day, payer_outcome)
            }
          } by {
            the_best_is_still_best(
              debit,
              day.day_number(),
              due_day,
              period,
              start_day,
              payer,
              office,
              payer_outcome,
              office_outcome,
            )
            a_day_that_would_be_best_is_needed(
              debit, day, answer, start, payer_outcome, office_outcome,
            )
          }
        }
      }
    }
  }
}

// The laws behind README.md's promise that a call fails for an unknown day only if that day
// matters. The terms that they use are at the end.
//
// An importer's proofs may call these, so their parameters can't be renamed or moved. `payer` is
// the lookup that's called `is_banking_day` everywhere else, and `office` is `can_send`.

part of notice_period

// In every outcome that has a deadline, that deadline needs the day that the failure named.
pub proof fn a_deadline_fails_only_for_a_needed_day(
  due: Date,
  period: Period,
  lookup: readonly fn(Date) -> Bool?,
  outcome: readonly fn(Date) -> Bool?,
) {
  require fills_in(outcome, lookup)
  claim if deadline(due, period, lookup) fails :unknown_day(_, day) {
    if deadline(due, period, outcome) returns answer { needs(answer, day) }
  }

  if deadline(due, period, lookup) fails :unknown_day(_, day) {
    if deadline(due, period, outcome) returns answer {
      if knows_between(day.day_number(), answer.debit.day_number(), lookup) {
        known_days_count_the_same(day.day_number(), answer.debit.day_number(), lookup, outcome)
      }
    }
  }
}

// In every outcome that has an answer for the plan, the day that the failure named is needed,
// either by the deadline or to count how late the plan is.
pub proof fn a_plan_fails_only_for_a_needed_day(
  plan: Plan,
  period: Period,
  lookup: readonly fn(Date) -> Bool?,
  outcome: readonly fn(Date) -> Bool?,
) {
  require fills_in(outcome, lookup)
  claim if check_plan(plan, period, lookup) fails :unknown_day(_, day) {
    if check_plan(plan, period, outcome) returns answer {
      needs(answer.deadline, day)
        or answer.deadline.send_by < day <= plan.send_on
        or (not is_in_force(period, plan.send_on.day_number())
          and plan.send_on < day < answer.deadline.debit)
    }
  }

  a_deadline_fails_only_for_a_needed_day(plan.due, period, lookup, outcome)
}

// The day that a failure names is unknown. There are two outcomes that differ in that day alone,
// and don't give the same collection.
pub proof fn a_collection_fails_only_for_a_day_that_could_change_it(
  due: Date,
  period: Period,
  start: Date,
  payer: readonly fn(Date) -> Bool?,
  office: readonly fn(Date) -> Bool?,
) {
  claim if collection(due, period, payer, start, office) fails :unknown_payer_day(_, day) {
    payer(day) is none and any from in first_day..=day.day_number() {
      payer_day_changes_collection(day, from, due, period, payer, start, office)
    }
  }

  claim if collection(due, period, payer, start, office) fails :unknown_office_day(_, day) {
    office(day) is none
      and office_day_changes_collection(day, last_day, due, period, payer, start, office)
  }

  (due_day, start_day) = (due.day_number(), start.day_number())
  if collection(due, period, payer, start, office) fails :unknown_payer_day(_, day) {
    prove every debit in due_day..=last_day {
      every send_on in start_day..debit {
        if is_best(debit, send_on, due_day, period, payer, start_day, office)
            and rests_on(day.day_number(), debit, send_on, due_day, period, payer) {
          any from in first_day..=day.day_number() {
            payer_day_changes_collection(day, from, due, period, payer, start, office)
          }
        }
      }
    } by {
      a_day_that_the_best_rests_on_could_change_it(
        day, debit, send_on, due, period, payer, start, office,
      )
    }
  }

  if collection(due, period, payer, start, office) fails :unknown_office_day(_, day) {
    prove every debit in due_day..=last_day {
      if is_best(debit, day.day_number(), due_day, period, payer, start_day, office) {
        office_day_changes_collection(day, last_day, due, period, payer, start, office)
      }
    } by {
      the_best_send_day_could_change_it(day, last_day, debit, due, period, payer, start, office)
    }
  }
}

// The same holds with spare days, where the two outcomes may differ in the collection, the aim day
// or the number of spare days.
pub proof fn an_aim_day_fails_only_for_a_day_that_could_change_it(
  due: Date,
  period: Period,
  start: Date,
  wanted: Int,
  payer: readonly fn(Date) -> Bool?,
  office: readonly fn(Date) -> Bool?,
) {
  claim if aimed_collection(
    due, period, payer, start, office, wanted,
  ) fails NoCollection.unknown_payer_day(_, day) {
    payer(day) is none and any from in first_day..=day.day_number() {
      payer_day_changes_aim(day, from, due, period, payer, start, office, wanted)
    }
  }

  claim if aimed_collection(
    due, period, payer, start, office, wanted,
  ) fails NoCollection.unknown_office_day(_, day) {
    office(day) is none and any to in first_day..=last_day {
      office_day_changes_aim(day, to, due, period, payer, start, office, wanted)
    }
  }

  a_collection_fails_only_for_a_day_that_could_change_it(due, period, start, payer, office)
  if aimed_collection(
    due, period, payer, start, office, wanted,
  ) fails NoCollection.unknown_payer_day(_, day) {
    if collection(due, period, payer, start, office) returns found {
      a_payer_day_that_hides_the_aim_could_change_it(
        day, found, due, period, payer, start, office, wanted,
      )
    } else {
      prove every from in first_day..=day.day_number() {
        if payer_day_changes_collection(day, from, due, period, payer, start, office) {
          payer_day_changes_aim(day, from, due, period, payer, start, office, wanted)
        }
      } by {
        known_days_hide_no_aim(
          due,
          period,
          date => turns_out(payer, day, true, from, last_day, date),
          start,
          date => all_open(office, date),
          wanted,
        )
      }
    }
  }

  if aimed_collection(
    due, period, payer, start, office, wanted,
  ) fails NoCollection.unknown_office_day(_, day) {
    if collection(due, period, payer, start, office) returns found {
      an_office_day_that_hides_the_aim_could_change_it(
        day, found, due, period, payer, start, office, wanted,
      )
    } else {
      an_office_day_that_changes_the_collection_changes_the_aim(
        day, last_day, due, period, payer, start, office, wanted,
      )
    }
  }
}

// Whether the deadline rests on what kind of day `day` is.
spec fn needs(answer: Deadline, day: Date) -> Bool {
  answer.send_by < day <= answer.debit or answer.due <= day <= answer.debit
}

// Whether there's a collection in the first outcome, and not the same one in the second.
spec fn collections_differ(
  due: Date,
  period: Period,
  is_banking_day: readonly fn(Date) -> Bool?,
  start: Date,
  can_send: readonly fn(Date) -> Bool?,
  other_payer: readonly fn(Date) -> Bool?,
  other_office: readonly fn(Date) -> Bool?,
) -> Bool {
  collection(due, period, is_banking_day, start, can_send) returns one
    and not (collection(due, period, other_payer, start, other_office) returns other
      and other == one)
}

// Whether the payer's `day` changes the collection, when its other unknown days are open from
// `from` on, and so are all of the office's.
spec fn payer_day_changes_collection(
  day: Date,
  from: Int,
  due: Date,
  period: Period,
  is_banking_day: readonly fn(Date) -> Bool?,
  start: Date,
  can_send: readonly fn(Date) -> Bool?,
) -> Bool {
  collections_differ(
    due,
    period,
    date => turns_out(is_banking_day, day, true, from, last_day, date),
    start,
    date => all_open(can_send, date),
    date => turns_out(is_banking_day, day, false, from, last_day, date),
    date => all_open(can_send, date),
  )
}

// Whether the office's `day` changes the collection, when its other unknown days are open up to
// `to`, and so are all of the payer's.
spec fn office_day_changes_collection(
  day: Date,
  to: Int,
  due: Date,
  period: Period,
  is_banking_day: readonly fn(Date) -> Bool?,
  start: Date,
  can_send: readonly fn(Date) -> Bool?,
) -> Bool {
  collections_differ(
    due,
    period,
    date => all_open(is_banking_day, date),
    start,
    date => turns_out(can_send, day, true, first_day, to, date),
    date => all_open(is_banking_day, date),
    date => turns_out(can_send, day, false, first_day, to, date),
  )
}

// Whether there's an aim day in the first outcome, and not the same answer in the second.
spec fn aims_differ(
  due: Date,
  period: Period,
  is_banking_day: readonly fn(Date) -> Bool?,
  start: Date,
  can_send: readonly fn(Date) -> Bool?,
  wanted: Int,
  other_payer: readonly fn(Date) -> Bool?,
  other_office: readonly fn(Date) -> Bool?,
) -> Bool {
  aimed_collection(due, period, is_banking_day, start, can_send, wanted) returns one
    and not (aimed_collection(due, period, other_payer, start, other_office, wanted) returns other
      and other == one)
}

// Whether the payer's `day` changes the answer, when its other unknown days are open from `from`
// on, and so are all of the office's.
spec fn payer_day_changes_aim(
  day: Date,
  from: Int,
  due: Date,
  period: Period,
  is_banking_day: readonly fn(Date) -> Bool?,
  start: Date,
  can_send: readonly fn(Date) -> Bool?,
  wanted: Int,
) -> Bool {
  aims_differ(
    due,
    period,
    date => turns_out(is_banking_day, day, true, from, last_day, date),
    start,
    date => all_open(can_send, date),
    wanted,
    date => turns_out(is_banking_day, day, false, from, last_day, date),
    date => all_open(can_send, date),
  )
}

// Whether the office's `day` changes the answer, when its other unknown days are open up to `to`,
// and so are all of the payer's.
spec fn office_day_changes_aim(
  day: Date,
  to: Int,
  due: Date,
  period: Period,
  is_banking_day: readonly fn(Date) -> Bool?,
  start: Date,
  can_send: readonly fn(Date) -> Bool?,
  wanted: Int,
) -> Bool {
  aims_differ(
    due,
    period,
    date => all_open(is_banking_day, date),
    start,
    date => turns_out(can_send, day, true, first_day, to, date),
    wanted,
    date => all_open(is_banking_day, date),
    date => turns_out(can_send, day, false, first_day, to, date),
  )
}

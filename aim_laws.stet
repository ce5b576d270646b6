// Laws that compare two aim days: one whose `payer` and `office` lookups have unknown days, and one
// with any outcome of those days.

part of notice_period

proof fn unknown_days_can_only_add(after: Int, before: Int, lookup: readonly fn(Date) -> Bool?) {
  claim between(after, before, lookup) <= most_between(after, before, lookup)
}

proof fn still_goes_back_to(
  day: Int,
  send_on: Int,
  wanted: Int,
  start: Int,
  office: readonly fn(Date) -> Bool?,
  outcome: readonly fn(Date) -> Bool?,
) {
  require fills_in(outcome, office), goes_back_to(day, send_on, wanted, start, office)
  claim goes_back_to(day, send_on, wanted, start, outcome)

  known_days_count_the_same(day - 1, send_on, office, outcome)
}

proof fn the_aim_is_still_right(
  aim_on: Int,
  spare_days: Int,
  found: Collection,
  wanted: Int,
  start: Int,
  payer: readonly fn(Date) -> Bool?,
  office: readonly fn(Date) -> Bool?,
  payer_outcome: readonly fn(Date) -> Bool?,
  office_outcome: readonly fn(Date) -> Bool?,
) {
  require fills_in(payer_outcome, payer), fills_in(office_outcome, office)
  require is_aim(aim_on, spare_days, found, wanted, payer, start, office)
  claim is_aim(aim_on, spare_days, found, wanted, payer_outcome, start, office_outcome)

  send_on = found.send_on.day_number()
  known_days_count_the_same(aim_on - 1, send_on, office, office_outcome)
  prove every day in start..aim_on {
    if falls_short(day, found, payer) { falls_short(day, found, payer_outcome) }
  }

  prove every day in start..=aim_on {
    if goes_back_to(day, send_on, wanted, start, office) {
      goes_back_to(day, send_on, wanted, start, office_outcome)
    }
  } by {
    still_goes_back_to(day, send_on, wanted, start, office, office_outcome)
  }
}

// No right aim day is earlier than another, so there's only one.
proof fn no_aim_is_earlier(
  aim_on: Int,
  spare_days: Int,
  other: Int,
  other_spare_days: Int,
  found: Collection,
  wanted: Int,
  start: Int,
  payer: readonly fn(Date) -> Bool?,
  office: readonly fn(Date) -> Bool?,
) {
  require is_aim(aim_on, spare_days, found, wanted, payer, start, office)
  require is_aim(other, other_spare_days, found, wanted, payer, start, office)
  claim aim_on <= other

  send_on = found.send_on.day_number()
  unknown_days_can_only_add(other, found.debit.day_number(), payer)
  prove start <= other and other_spare_days <= wanted
  prove every furthest in other + 1..=send_on {
    days_to_spare(furthest, send_on, office) < other_spare_days
  }
}

pub proof fn no_aim_day_is_a_guess(
  due: Date,
  period: Period,
  start: Date,
  wanted: Int,
  payer: readonly fn(Date) -> Bool?,
  office: readonly fn(Date) -> Bool?,
  payer_outcome: readonly fn(Date) -> Bool?,
  office_outcome: readonly fn(Date) -> Bool?,
) {
  require settles(payer_outcome, payer), settles(office_outcome, office)
  claim if aimed_collection(due, period, payer, start, office, wanted) returns answer {
    aimed_collection(due, period, payer_outcome, start, office_outcome, wanted) == answer
  }

  no_collection_is_a_guess(due, period, start, payer, office, payer_outcome, office_outcome)
  if aimed_collection(due, period, payer, start, office, wanted) returns answer {
    (found, from) = (answer.collection, start.day_number())
    (day, got) = (answer.aim_on.day_number(), answer.spare_days)
    the_aim_is_still_right(
      day, got, found, wanted, from, payer, office, payer_outcome, office_outcome,
    )
    if aimed_collection(due, period, payer_outcome, start, office_outcome, wanted) returns other {
      (other_day, other_got) = (other.aim_on.day_number(), other.spare_days)
      no_aim_is_earlier(
        day, got, other_day, other_got, found, wanted, from, payer_outcome, office_outcome,
      )
      no_aim_is_earlier(
        other_day, other_got, day, got, found, wanted, from, payer_outcome, office_outcome,
      )
    }
  }
}

pub proof fn no_schedule_of_aim_days_holds_a_guess(
  schedule: [Date],
  period: Period,
  start: Date,
  wanted: Int,
  payer: readonly fn(Date) -> Bool?,
  office: readonly fn(Date) -> Bool?,
  payer_outcome: readonly fn(Date) -> Bool?,
  office_outcome: readonly fn(Date) -> Bool?,
) {
  require settles(payer_outcome, payer), settles(office_outcome, office)
  claim if aimed_collections(schedule, period, payer, start, office, wanted) returns answers {
    aimed_collections(schedule, period, payer_outcome, start, office_outcome, wanted) == answers
  }

  prove every due in schedule {
    if aimed_collection(due, period, payer, start, office, wanted) returns answer {
      aimed_collection(due, period, payer_outcome, start, office_outcome, wanted) == answer
    }
  } by {
    no_aim_day_is_a_guess(due, period, start, wanted, payer, office, payer_outcome, office_outcome)
  }
}

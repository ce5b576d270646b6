// Laws that compare two aim days: one whose `payer` and `office` lookups have unknown days, and one
// with any outcome of those days.

part of notice_period

proof fn an_open_day_adds_one(
  early: Int,
  day: Int,
  late: Int,
  before: Int,
  lookup: readonly fn(Date) -> Bool?,
) {
  require early < day <= late < before, is_banking(day, lookup)
  claim between(early, before, lookup) > between(late, before, lookup)

  prove between(day - 1, before, lookup) == between(day, before, lookup) + 1
}

proof fn the_aim_is_still_right(
  aim_on: Int,
  spare_days: Int,
  found: Collection,
  wanted: Int,
  start: Int,
  payer: readonly fn(Date) -> Bool?,
  office: readonly fn(Date) -> Bool?,
  payer_outcome: readonly fn(Date) -> Bool?,
  office_outcome: readonly fn(Date) -> Bool?,
) {
  require fills_in(payer_outcome, payer), fills_in(office_outcome, office)
  require is_aim(aim_on, spare_days, found, wanted, payer, start, office)
  claim is_aim(aim_on, spare_days, found, wanted, payer_outcome, start, office_outcome)

  (send_on, debit) = (found.send_on.day_number(), found.debit.day_number())
  known_days_count_the_same(aim_on - 1, send_on, office, office_outcome)
  prove every day in start..aim_on {
    most_between(day, debit, payer_outcome) <= most_between(day, debit, payer)
  } by {
    closed_days_stay_closed(day, debit, payer, payer_outcome)
  }

  prove every day in aim_on..=send_on {
    between(day, debit, payer_outcome) >= between(day, debit, payer)
  } by {
    known_days_still_count(day, debit, payer, payer_outcome)
  }
}

// The last day before `end` on which the office is known to send, or `from` if there's none after.
spec fn last_office_day(from: Int, end: Int, office: readonly fn(Date) -> Bool?) -> Int {
  decreases end - from
  claim if from < end { from <= result < end }
  claim result == from or office_answer(result, office) == true
  claim every later in result + 1..end { office_answer(later, office) != true }

  if end - 1 <= from { return from }
  if office_answer(end - 1, office) == true {
    end - 1
  } else {
    last_office_day(from, end - 1, office)
  }
}

// No right aim day is earlier than another, so there's only one.
proof fn no_aim_is_earlier(
  aim_on: Int,
  spare_days: Int,
  other: Int,
  other_spare_days: Int,
  found: Collection,
  wanted: Int,
  start: Int,
  payer: readonly fn(Date) -> Bool?,
  office: readonly fn(Date) -> Bool?,
) {
  require is_aim(aim_on, spare_days, found, wanted, payer, start, office)
  require is_aim(other, other_spare_days, found, wanted, payer, start, office)
  claim aim_on <= other

  send_on = found.send_on.day_number()
  if other < aim_on {
    an_open_day_adds_one(other - 1, other, aim_on - 1, send_on, office)
    next = last_office_day(other, aim_on, office)
    unknown_days_can_only_add(next, found.debit.day_number(), payer)
  }
}

pub proof fn no_aim_day_is_a_guess(
  due: Date,
  period: Period,
  start: Date,
  wanted: Int,
  payer: readonly fn(Date) -> Bool?,
  office: readonly fn(Date) -> Bool?,
  payer_outcome: readonly fn(Date) -> Bool?,
  office_outcome: readonly fn(Date) -> Bool?,
) {
  require settles(payer_outcome, payer), settles(office_outcome, office)
  claim if aimed_collection(due, period, payer, start, office, wanted) returns answer {
    aimed_collection(due, period, payer_outcome, start, office_outcome, wanted) == answer
  }

  no_collection_is_a_guess(due, period, start, payer, office, payer_outcome, office_outcome)
  if aimed_collection(due, period, payer, start, office, wanted) returns answer {
    (found, from) = (answer.collection, start.day_number())
    (day, got) = (answer.aim_on.day_number(), answer.spare_days)
    the_aim_is_still_right(
      day, got, found, wanted, from, payer, office, payer_outcome, office_outcome,
    )
    if aimed_collection(due, period, payer_outcome, start, office_outcome, wanted) returns other {
      (other_day, other_got) = (other.aim_on.day_number(), other.spare_days)
      no_aim_is_earlier(
        day, got, other_day, other_got, found, wanted, from, payer_outcome, office_outcome,
      )
      no_aim_is_earlier(
        other_day, other_got, day, got, found, wanted, from, payer_outcome, office_outcome,
      )
    }
  }
}

pub proof fn no_schedule_of_aim_days_holds_a_guess(
  schedule: [Date],
  period: Period,
  start: Date,
  wanted: Int,
  payer: readonly fn(Date) -> Bool?,
  office: readonly fn(Date) -> Bool?,
  payer_outcome: readonly fn(Date) -> Bool?,
  office_outcome: readonly fn(Date) -> Bool?,
) {
  require settles(payer_outcome, payer), settles(office_outcome, office)
  claim if aimed_collections(schedule, period, payer, start, office, wanted) returns answers {
    aimed_collections(schedule, period, payer_outcome, start, office_outcome, wanted) == answers
  }

  prove every due in schedule {
    if aimed_collection(due, period, payer, start, office, wanted) returns answer {
      aimed_collection(due, period, payer_outcome, start, office_outcome, wanted) == answer
    }
  } by {
    no_aim_day_is_a_guess(due, period, start, wanted, payer, office, payer_outcome, office_outcome)
  }
}

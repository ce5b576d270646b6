// Lemmas on counting a lookup's open days, and on how its unknown days can change the count. They
// hold for the payer's lookup and the office's alike.

part of notice_period

proof fn unknown_days_can_only_add(after: Int, before: Int, lookup: readonly fn(Date) -> Bool?) {
  claim open_between(after, before, lookup) <= most_open_between(after, before, lookup)
}

proof fn known_days_leave_no_doubt(after: Int, before: Int, lookup: readonly fn(Date) -> Bool?) {
  claim if knows_between(after, before, lookup) {
    open_between(after, before, lookup) == most_open_between(after, before, lookup)
  }

  if knows_between(after, before, lookup) {
    count_same(
      range_list(after + 1, before),
      day => is_open(day, lookup),
      day => not is_closed(day, lookup),
    )
  }
}

proof fn closed_days_add_nothing(
  early: Int,
  late: Int,
  before: Int,
  lookup: readonly fn(Date) -> Bool?,
) {
  require early <= late < before, every day in early + 1..=late { is_closed(day, lookup) }
  claim open_between(early, before, lookup) == open_between(late, before, lookup)

  prove open_between(early, late + 1, lookup) == 0
}

proof fn an_open_day_adds_one(
  early: Int,
  day: Int,
  late: Int,
  before: Int,
  lookup: readonly fn(Date) -> Bool?,
) {
  require early < day <= late < before, is_open(day, lookup)
  claim open_between(early, before, lookup) > open_between(late, before, lookup)

  prove open_between(day - 1, before, lookup) == open_between(day, before, lookup) + 1
}

proof fn a_day_that_might_be_open_adds_one(
  after: Int,
  day: Int,
  lookup: readonly fn(Date) -> Bool?,
) {
  claim most_open_between(after, day + 1, lookup)
    == most_open_between(after, day, lookup) + Int(after < day and not is_closed(day, lookup))
}

proof fn known_days_count_the_same(
  after: Int,
  before: Int,
  lookup: readonly fn(Date) -> Bool?,
  outcome: readonly fn(Date) -> Bool?,
) {
  require fills_in(outcome, lookup), knows_between(after, before, lookup)
  claim open_between(after, before, outcome) == open_between(after, before, lookup)
  claim knows_between(after, before, outcome)

  count_same(
    range_list(after + 1, before),
    day => is_open(day, outcome),
    day => is_open(day, lookup),
  )
}

proof fn known_days_still_count(
  after: Int,
  before: Int,
  lookup: readonly fn(Date) -> Bool?,
  outcome: readonly fn(Date) -> Bool?,
) {
  require fills_in(outcome, lookup)
  claim open_between(after, before, outcome) >= open_between(after, before, lookup)
}

proof fn closed_days_stay_closed(
  after: Int,
  before: Int,
  lookup: readonly fn(Date) -> Bool?,
  outcome: readonly fn(Date) -> Bool?,
) {
  require fills_in(outcome, lookup)
  claim most_open_between(after, before, outcome) <= most_open_between(after, before, lookup)
}

proof fn all_open_gives_the_most(
  after: Int,
  before: Int,
  lookup: readonly fn(Date) -> Bool?,
  outcome: readonly fn(Date) -> Bool?,
) {
  require every date: Date { outcome(date) == all_open(lookup, date) }
  claim open_between(after, before, outcome) == most_open_between(after, before, lookup)

  count_same(
    range_list(after + 1, before),
    day => is_open(day, outcome),
    day => not is_closed(day, lookup),
  )
}

proof fn closing_a_day_takes_one(
  day: Date,
  after: Int,
  before: Int,
  open: readonly fn(Date) -> Bool?,
  closed: readonly fn(Date) -> Bool?,
) {
  require differ_on(day, open, closed)
  require first_day - 1 <= after < day.day_number() < before <= last_day + 1
  claim open_between(after, before, closed) == open_between(after, before, open) - 1

  count_differs_at(
    range_list(after + 1, before),
    day.day_number() - after - 1,
    each => is_open(each, open),
    each => is_open(each, closed),
  )
}

// The banking days between two days, if the unknown ones are open from `from` on.
spec fn count_from(from: Int, after: Int, before: Int, lookup: readonly fn(Date) -> Bool?) -> Int {
  range_list(after + 1, before)
    .count(day => is_open(day, lookup) or (day >= from and not is_known(day, lookup)))
}

// Opening the unknown days one by one, from the latest back, gives each count on the way.
proof fn some_outcome_gives_just(
  owed: Int,
  from: Int,
  after: Int,
  before: Int,
  lookup: readonly fn(Date) -> Bool?,
) {
  require after < from < before
  require count_from(from + 1, after, before, lookup)
    < owed
    <= most_open_between(after, before, lookup)
  claim any tipping in after + 1..=from { count_from(tipping, after, before, lookup) == owed }
  decreases from - after

  days = range_list(after + 1, before)
  count_differs_at(
    days,
    from - after - 1,
    day => is_open(day, lookup) or (day >= from and not is_known(day, lookup)),
    day => is_open(day, lookup) or (day >= from + 1 and not is_known(day, lookup)),
  )
  if from == after + 1 {
    // Every unknown day is now open, so the count is the most that it can be.
    count_same(
      days,
      day => is_open(day, lookup) or (day >= from and not is_known(day, lookup)),
      day => not is_closed(day, lookup),
    )
  } else if count_from(from, after, before, lookup) < owed {
    some_outcome_gives_just(owed, from - 1, after, before, lookup)
  }
}

// Whether `day` decides if `owed` banking days lie between two days, when the other unknown ones
// are open from `from` on.
spec fn tips(
  day: Date,
  from: Int,
  owed: Int,
  after: Int,
  before: Int,
  lookup: readonly fn(Date) -> Bool?,
) -> Bool {
  open_between(after, before, date => turns_out(lookup, day, true, from, last_day, date)) == owed
    and open_between(after, before, date => turns_out(lookup, day, false, from, last_day, date))
      < owed
}

proof fn an_unknown_day_can_tip(
  day: Date,
  owed: Int,
  after: Int,
  before: Int,
  lookup: readonly fn(Date) -> Bool?,
) {
  spec at = day.day_number()

  require lookup(day) is none, first_day <= after < at < before <= last_day
  require most_open_between(after, before, lookup) == owed
    or (knows_between(at, before, lookup)
      and open_between(after, before, lookup) < owed <= most_open_between(after, before, lookup))

  claim any from in first_day..=at { tips(day, from, owed, after, before, lookup) }

  days = range_list(after + 1, before)
  if most_open_between(after, before, lookup) == owed {
    prove count_from(first_day, after, before, lookup) == owed
  } else {
    some_outcome_gives_just(owed, at, after, before, lookup)
  }

  prove every from in first_day..=at {
    if count_from(from, after, before, lookup) == owed {
      tips(day, from, owed, after, before, lookup)
    }
  } by {
    count_same(
      days,
      each => is_open(each, date => turns_out(lookup, day, true, from, last_day, date)),
      each => is_open(each, lookup) or (each >= from and not is_known(each, lookup)),
    )
    closing_a_day_takes_one(
      day,
      after,
      before,
      date => turns_out(lookup, day, true, from, last_day, date),
      date => turns_out(lookup, day, false, from, last_day, date),
    )
  }
}

// Searches for a collection's debit and send day.
//
// The searches take each unknown day to be open. An open day can only help, so no outcome gives an
// earlier debit, or a later send day for it. What they find is the answer in every outcome, unless
// it rests on an unknown day. They only note such days, and `Served.doubt` chooses the one to name.

part of notice_period

// A debit that might be served, the latest day that might serve it, and the unknown days that those
// rest on.
data Served {
  usual: Chance,  // The usual debit day, and whether the payer's lookup knows it.
  debit: DayNumber,
  send: Chance,  // The send day, and whether the office's lookup knows it.
  delay: Size,

  // The payer's first unknown day going back from the usual debit day to the send day, unless the
  // known days give what's owed.
  unknown_going_back: DayNumber?,

  // The payer's first unknown day after the usual debit day, up to and including the debit.
  unknown_going_forward: DayNumber?,
}

// Returns the failure for the first unknown day that this rests on, in the order that README.md
// gives, or none if it's the answer in every outcome.
fn Served.doubt(self, due: Date) -> NoCollection? {
  if not @usual.is_known {
    :unknown_payer_day(due, Date.from_day_number(@usual.day))
  } else if @unknown_going_back is some(day) {
    :unknown_payer_day(due, Date.from_day_number(day))
  } else if @unknown_going_forward is some(day) {
    :unknown_payer_day(due, Date.from_day_number(day))
  } else if not @send.is_known {
    :unknown_office_day(due, Date.from_day_number(@send.day))
  } else {
    none
  }
}

// Whether `served` is the best for this due date, and notes an unknown day just if it rests on one.
spec fn is_found(
  served: Served,
  due: Int,
  period: Period,
  is_banking_day: readonly fn(Date) -> Bool?,
  start: Int,
  can_send: readonly fn(Date) -> Bool?,
) -> Bool {
  (debit, send_on) = (served.debit, served.send.day)
  is_best(debit, send_on, due, period, is_banking_day, start, can_send)
    and served.send.is_known == is_known(send_on, can_send)
    and if not served.usual.is_known {
      rests_on(served.usual.day, debit, send_on, due, period, is_banking_day)
    } else if (served.unknown_going_back else served.unknown_going_forward) is some(day) {
      rests_on(day, debit, send_on, due, period, is_banking_day)
    } else {
      is_open(debit, is_banking_day)
        and gives_notice(send_on, debit, period, is_banking_day)
        and is_delay(served.delay, due, debit, is_banking_day)
    }
}

// Returns the earliest debit that might be served, on or after `due`.
fn earliest_served(
  due: DayNumber,
  period: Period,
  is_banking_day: readonly fn(Date) -> Bool?,
  start: DayNumber,
  can_send: readonly fn(Date) -> Bool?,
) -> Served? {
  claim if result is some(found) {
    is_found(found, due, period, is_banking_day, start, can_send)
  } else {
    none_is_served(due, last_day + 1, period, is_banking_day, start, can_send)
  }

  usual = try lookups.first_chance(due, is_banking_day)
  served = try (kept_debit(usual, period, is_banking_day, start, can_send)
    else postponed_debit(usual, period, is_banking_day, start, can_send))

  // The delay is counted from `usual`.
  proof usual_day_gives_the_delay(served.delay, due, usual.day, served.debit, is_banking_day)
  served
}

// Returns the debit on its usual day, if that might be served.
fn kept_debit(
  usual: Chance,
  period: Period,
  is_banking_day: readonly fn(Date) -> Bool?,
  start: DayNumber,
  can_send: readonly fn(Date) -> Bool?,
) -> Served? {
  send = try latest_serving(usual.day, period, is_banking_day, start, can_send)
  Served {
    usual,
    debit: usual.day,
    send: Chance { day: send.day, is_known: send.is_known },
    delay: 0,
    unknown_going_back: send.unknown_in_notice,
    unknown_going_forward: none,
  }
}

// Returns the earliest debit that might be served, when the usual one isn't.
fn postponed_debit(
  usual: Chance,
  period: Period,
  is_banking_day: readonly fn(Date) -> Bool?,
  start: DayNumber,
  can_send: readonly fn(Date) -> Bool?,
) -> Served? {
  // This isn't a `proved require`, which would reach an importer's proofs and fail for a lookup
  // that logs.
  spec is_missed = not is_closed(usual.day, is_banking_day)
    and usual.is_known == is_known(usual.day, is_banking_day)
    and none_serves(start, usual.day, period, is_banking_day, can_send)

  claim if is_missed {
    if result is some(found) {
      found.usual == usual and is_found(found, usual.day, period, is_banking_day, start, can_send)
    } else {
      none_is_served(usual.day, last_day + 1, period, is_banking_day, start, can_send)
    }
  }

  // Searching back from every later debit could take hours. So this counts the notice that the
  // office's first chance would give, and only searches once that could be enough.
  first = (try lookups.first_chance(start, can_send)).day
  so_far = banking_days.tally(first, usual.day, is_banking_day)
  var notice = so_far.possible + Int(first < usual.day), delay = 0
  var unknown: DayNumber? = none
  proof a_day_that_might_be_open_adds_one(first, usual.day, is_banking_day)
  proof an_unserved_debit_leaves_no_surplus(usual.day, period, is_banking_day, start, can_send)
  for debit in usual.day + 1..last_day + 1 {
    invariant if is_missed { notice == most_open_between(first, debit, is_banking_day) }
    invariant if unknown is some(day) {
      usual.day < day < debit
        and not is_known(day, is_banking_day)
        and knows_between(usual.day, day, is_banking_day)
    } else {
      knows_between(usual.day, debit, is_banking_day)
        and delay == open_between(usual.day, debit, is_banking_day)
    }

    invariant if is_missed {
      none_is_served(usual.day, debit, period, is_banking_day, start, can_send)
        and has_no_surplus(debit, period, is_banking_day, start, can_send)
    }

    // These carry the invariants past a debit that isn't served.
    proof a_day_that_might_be_open_adds_one(first, debit, is_banking_day)
    proof too_little_notice_serves_nothing(first, debit, period, is_banking_day, start, can_send)
    proof the_search_moves_on(usual.day, debit, period, is_banking_day, start, can_send)

    answer = is_banking_day(Date.from_day_number(debit))
    if answer == false { continue }
    if answer is none and unknown is none { unknown = debit }
    delay += 1
    if debit <= first { continue }
    if notice >= period.banking_days {
      if latest_serving(debit, period, is_banking_day, first, can_send) is some(send) {
        // A debit that's put off has no notice to spare, so it rests on each day of it.
        in_notice = if so_far.unknown is some(day) and day > send.day { some(day) } else { none }
        prove if is_missed {
          is_best(debit, send.day, usual.day, period, is_banking_day, start, can_send)
            and most_open_between(send.day, debit, is_banking_day) == days_owed(period, send.day)
        }

        prove if is_missed and usual.is_known and in_notice is none and unknown is none {
          send.unknown_in_notice is none
        }

        proof usual_day_gives_the_delay(delay, usual.day, usual.day, debit, is_banking_day)
        return Served {
          usual,
          debit,
          send: Chance { day: send.day, is_known: send.is_known },
          delay,
          unknown_going_back: in_notice,

          // `send` only adds a day if the lookup has lost one that it knew a moment ago.
          unknown_going_forward: unknown else send.unknown_in_notice,
        }
      }

      // `first` would have served by now, unless a lookup has changed its answers.
      prove if is_missed { notice < days_owed(period, first) }
      if notice >= period.owed_on(first) { break }
    }

    notice += 1
  }

  none
}

// A day that might serve a debit.
data Sending {
  day: DayNumber,
  is_known: Bool,  // To the office's lookup.

  // The payer's latest unknown day before the debit, unless the known days give what's owed.
  unknown_in_notice: DayNumber?,
}

// Returns the latest day that might serve `debit`.
fn latest_serving(
  debit: DayNumber,
  period: Period,
  is_banking_day: readonly fn(Date) -> Bool?,
  start: DayNumber,
  can_send: readonly fn(Date) -> Bool?,
) -> Sending? {
  claim if result is some(found) {
    start <= found.day < debit
      and not is_closed(found.day, can_send)
      and not falls_short(found.day, debit, period, is_banking_day)
      and none_serves(found.day + 1, debit, period, is_banking_day, can_send)
      and found.is_known == is_known(found.day, can_send)
  } else {
    none_serves(start, debit, period, is_banking_day, can_send)
  }

  claim if result is some(found) {
    is_enough = gives_notice(found.day, debit, period, is_banking_day)
    match found.unknown_in_notice {
      none => is_enough
      some(day) => not is_enough
        and found.day < day < debit
        and not is_known(day, is_banking_day)
        and knows_between(day, debit, is_banking_day)
    }
  }

  most_owed = period.owed_on(start)
  var certain = 0, possible = 0
  var unknown: DayNumber? = none
  for day in reverse start..debit {
    invariant 0 <= certain <= min(most_owed, open_between(day - 1, debit, is_banking_day))
    invariant certain <= possible <= most_open_between(day - 1, debit, is_banking_day)
    invariant day <= start
      or certain == most_owed
      or (certain == open_between(day - 1, debit, is_banking_day)
        and possible == most_open_between(day - 1, debit, is_banking_day)
        and knows_between(unknown else day - 1, debit, is_banking_day))
    invariant if unknown is some(met) {
      day <= met < debit and not is_known(met, is_banking_day)
    } else {
      certain == possible
    }

    invariant none_serves(day, debit, period, is_banking_day, can_send)

    owed = period.owed_on(day)
    if possible >= owed {
      is_sending = can_send(Date.from_day_number(day))
      if is_sending != false {
        unknown_in_notice = if certain < owed { unknown } else { none }
        return Sending { day, is_known: is_sending is not none, unknown_in_notice }
      }
    }

    // The payer's day only matters if an earlier notice could need it.
    if day > start and certain < most_owed {
      answer = is_banking_day(Date.from_day_number(day))
      if answer == true { certain += 1 }
      if answer != false { possible += 1 }
      if answer is none and unknown is none { unknown = day }
    }
  }

  none
}

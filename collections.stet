// Works out what a collector can still do: the earliest debit that can lawfully be taken, and the
// day to send its notice.
//
// No notice goes out before `start`. The office's lookup, `can_send`, answers as the payer's does.

part of notice_period

// When to take the payment for one due date, and when to send its notice.
pub type Collection {
  pub readonly due: Date,                // As the caller gave it.
  pub readonly debit: Date,              // The earliest banking day that some day serves.
  pub readonly send_on: Date,            // The latest day that serves the debit.
  pub readonly banking_days_owed: Size,  // To a notice that's sent on that day.

  // The banking days after the usual debit day, up to and including `debit`.
  pub readonly delay: Size,

  // As the caller gave it, even where the standard is owed.
  pub readonly period: Period,
}
  // Whatever makes a Collection, the money is never taken early, and what's owed fits before it.
  claim @due <= @debit
  claim @debit.day_number() - @send_on.day_number() > @banking_days_owed

  // Nor is anyone owed less than the period, or than the standard without an agreement by then.
  claim @banking_days_owed >= @period.banking_days
  claim @banking_days_owed >= standard_banking_days
    or (@period.agreement is some(agreement) and agreement.date <= @send_on)

pub fn Collection.is_postponed(self) -> Bool { @delay > 0 }

// Why a due date has no collection. Each case starts with the due date as the caller gave it.
pub type NoCollection =
  // No debit up to 9999-12-31 is served.
  | no_debit_served(Date)
  // This lookup doesn't know a day that could change the answer.
  | unknown_payer_day(due: Date, day: Date)
  | unknown_office_day(due: Date, day: Date)

NoCollection is Shown {
  fn text(self) -> Text {
    match self {
      :no_debit_served(due) => "no notice can go out in time for a debit on or after {due}"
      :unknown_payer_day(due, day) =>
        "the due date {due} needs {day}, which the payer's calendar doesn't know"
      :unknown_office_day(due, day) =>
        "the due date {due} needs {day}, which the office's calendar doesn't know"
    }
  }
}

// This is for an importer's own claims, which can't use the words in lookups.stet as ours do.
pub spec fn office_answer(day: Int, can_send: readonly fn(Date) -> Bool?) -> Bool? {
  can_send(time.date_of_epoch_day(day))
}

// Whether a notice that's sent on `day` gives less than is owed, whatever the unknown days are.
pub spec fn falls_short(
  day: Int,
  debit: Int,
  period: Period,
  is_banking_day: readonly fn(Date) -> Bool?,
) -> Bool {
  most_open_between(day, debit, is_banking_day) < days_owed(period, day)
}

// Whether each day from `from` on is known not to serve `debit`, whatever the unknown days are.
pub spec fn none_serves(
  from: Int,
  debit: Int,
  period: Period,
  is_banking_day: readonly fn(Date) -> Bool?,
  can_send: readonly fn(Date) -> Bool?,
) -> Bool {
  every day in from..debit {
    is_closed(day, can_send) or falls_short(day, debit, period, is_banking_day)
  }
}

// Whether it's known that no banking day is served, from `due` until just before `end`.
pub spec fn none_is_served(
  due: Int,
  end: Int,
  period: Period,
  is_banking_day: readonly fn(Date) -> Bool?,
  start: Int,
  can_send: readonly fn(Date) -> Bool?,
) -> Bool {
  every debit in due..end {
    is_closed(debit, is_banking_day) or none_serves(start, debit, period, is_banking_day, can_send)
  }
}

// Whether `debit` is the earliest that's served and `send_on` the latest day that serves it, so
// long as every unknown day turns out to be open.
pub spec fn is_best(
  debit: Int,
  send_on: Int,
  due: Int,
  period: Period,
  is_banking_day: readonly fn(Date) -> Bool?,
  start: Int,
  can_send: readonly fn(Date) -> Bool?,
) -> Bool {
  due <= debit
    and not is_closed(debit, is_banking_day)
    and start <= send_on < debit
    and not is_closed(send_on, can_send)
    and not falls_short(send_on, debit, period, is_banking_day)
    and none_is_served(due, debit, period, is_banking_day, start, can_send)
    and none_serves(send_on + 1, debit, period, is_banking_day, can_send)
}

// Whether `delay` counts the banking days after the usual debit day, up to and including `debit`.
pub spec fn is_delay(
  delay: Int,
  due: Int,
  debit: Int,
  is_banking_day: readonly fn(Date) -> Bool?,
) -> Bool {
  any usual in due..=debit {
    moves_to(due, usual, is_banking_day)
      and knows_between(usual, debit + 1, is_banking_day)
      and delay == open_between(usual, debit + 1, is_banking_day)
      and (delay == 0) == (debit == usual)
  }
}

// Whether the best debit and send day rest on the payer's unknown `day`. They do if it's the first
// from the due date to the debit. They also do if it's the latest before the due date, in a notice
// that the known days don't make up, or that has none to spare.
pub spec fn rests_on(
  day: Int,
  debit: Int,
  send_on: Int,
  due: Int,
  period: Period,
  is_banking_day: readonly fn(Date) -> Bool?,
) -> Bool {
  not is_known(day, is_banking_day)
    and if day >= due {
      day <= debit and knows_between(due - 1, day, is_banking_day)
    } else {
      send_on < day
        and knows_between(day, due, is_banking_day)
        and (most_open_between(send_on, debit, is_banking_day) == days_owed(period, send_on)
          or (knows_between(day, debit, is_banking_day)
            and not gives_notice(send_on, debit, period, is_banking_day)))
    }
}

// Whether `problem` says why this due date has no collection, and names it as the caller gave it.
pub spec fn is_collection_reason(
  problem: NoCollection,
  due: Date,
  period: Period,
  is_banking_day: readonly fn(Date) -> Bool?,
  start: Date,
  can_send: readonly fn(Date) -> Bool?,
) -> Bool {
  (due_day, start_day) = (due.day_number(), start.day_number())
  match problem {
    :no_debit_served(named) => named == due
      and none_is_served(due_day, last_day + 1, period, is_banking_day, start_day, can_send)
    :unknown_payer_day(named, day) => named == due and any debit in due_day..=last_day {
      any send_on in start_day..debit {
        is_best(debit, send_on, due_day, period, is_banking_day, start_day, can_send)
          and rests_on(day.day_number(), debit, send_on, due_day, period, is_banking_day)
      }
    }

    // It would be the send day, if the office could send on it.
    :unknown_office_day(named, day) => named == due
      and not is_known(day.day_number(), can_send)
      and any debit in due_day..=last_day {
        is_best(debit, day.day_number(), due_day, period, is_banking_day, start_day, can_send)
      }
  }
}

// Whether `answer` is the right one for this due date.
pub spec fn is_collection(
  answer: Collection,
  due: Date,
  period: Period,
  is_banking_day: readonly fn(Date) -> Bool?,
  start: Date,
  can_send: readonly fn(Date) -> Bool?,
) -> Bool {
  (debit, send_on) = (answer.debit.day_number(), answer.send_on.day_number())
  answer.due == due
    and answer.period == period
    and is_open(send_on, can_send)
    and is_open(debit, is_banking_day)
    and gives_notice(send_on, debit, period, is_banking_day)
    and is_best(
      debit,
      send_on,
      due.day_number(),
      period,
      is_banking_day,
      start.day_number(),
      can_send,
    )
    and answer.banking_days_owed == days_owed(period, send_on)
    and is_delay(answer.delay, due.day_number(), debit, is_banking_day)
}

// The searches below take each unknown day to be open. An open day can only help, so no outcome
// gives an earlier debit, or a later send day for it. What they find is the answer in every
// outcome, unless it rests on an unknown day, and then they say which.
type Doubt = payer(DayNumber) | office(DayNumber)

data Chance { day: DayNumber, is_known: Bool }

// Returns the first day from `from` on that might be open, in either calendar.
fn first_chance(from: DayNumber, lookup: readonly fn(Date) -> Bool?) -> Chance? {
  claim if result is some(found) {
    from <= found.day
      and not is_closed(found.day, lookup)
      and found.is_known == is_known(found.day, lookup)
  }

  claim every day in from..(result?.day else last_day + 1) { is_closed(day, lookup) }

  for day in from..=last_day {
    answer = lookup(Date.from_day_number(day))
    if answer != false { return Chance { day, is_known: answer is not none } }
  }

  none
}

data Sending { day: DayNumber, doubt: Doubt? }

// Whether `found` is known to serve the debit, or else names a day that decides that.
spec fn has_right_doubt(
  found: Sending,
  debit: Int,
  period: Period,
  is_banking_day: readonly fn(Date) -> Bool?,
  can_send: readonly fn(Date) -> Bool?,
) -> Bool {
  is_enough = gives_notice(found.day, debit, period, is_banking_day)
  match found.doubt {
    none => is_enough and is_open(found.day, can_send)
    some(:office(day)) => day == found.day and not is_known(day, can_send)
    some(:payer(day)) => not is_enough
      and found.day < day < debit
      and not is_known(day, is_banking_day)
      and knows_between(day, debit, is_banking_day)
  }
}

// Returns the latest day that might serve `debit`.
fn latest_serving(
  debit: DayNumber,
  period: Period,
  is_banking_day: readonly fn(Date) -> Bool?,
  start: DayNumber,
  can_send: readonly fn(Date) -> Bool?,
) -> Sending? {
  claim if result is some(found) {
    start <= found.day < debit
      and not is_closed(found.day, can_send)
      and not falls_short(found.day, debit, period, is_banking_day)
      and none_serves(found.day + 1, debit, period, is_banking_day, can_send)
      and has_right_doubt(found, debit, period, is_banking_day, can_send)
  } else {
    none_serves(start, debit, period, is_banking_day, can_send)
  }

  most_owed = period.owed_on(start)
  var certain = 0, possible = 0
  var unknown: DayNumber? = none
  for day in reverse start..debit {
    invariant 0 <= certain <= min(most_owed, open_between(day - 1, debit, is_banking_day))
    invariant certain <= possible <= most_open_between(day - 1, debit, is_banking_day)
    invariant day <= start
      or certain == most_owed
      or (certain == open_between(day - 1, debit, is_banking_day)
        and possible == most_open_between(day - 1, debit, is_banking_day)
        and knows_between(unknown else day - 1, debit, is_banking_day))
    invariant if unknown is some(met) {
      day <= met < debit and not is_known(met, is_banking_day)
    } else {
      certain == possible
    }

    invariant none_serves(day, debit, period, is_banking_day, can_send)

    owed = period.owed_on(day)
    if possible >= owed {
      is_sending = can_send(Date.from_day_number(day))
      if is_sending != false {
        if certain < owed and unknown is some(met) { return Sending { day, doubt: :payer(met) } }
        return Sending { day, doubt: if is_sending is none { :office(day) } else { none } }
      }
    }

    // The payer's day only matters if an earlier notice could need it.
    if day > start and certain < most_owed {
      answer = is_banking_day(Date.from_day_number(day))
      if answer == true { certain += 1 }
      if answer != false { possible += 1 }
      if answer is none and unknown is none { unknown = day }
    }
  }

  none
}

data Served { debit: DayNumber, send_on: DayNumber, delay: Size, doubt: Doubt? }

// Returns the earliest debit that might be served, on or after `due`.
fn earliest_served(
  due: DayNumber,
  period: Period,
  is_banking_day: readonly fn(Date) -> Bool?,
  start: DayNumber,
  can_send: readonly fn(Date) -> Bool?,
) -> Served? {
  claim if result is some(found) {
    is_best(found.debit, found.send_on, due, period, is_banking_day, start, can_send)
  } else {
    none_is_served(due, last_day + 1, period, is_banking_day, start, can_send)
  }

  claim if result is some(found) {
    match found.doubt {
      none => is_open(found.send_on, can_send)
        and is_open(found.debit, is_banking_day)
        and gives_notice(found.send_on, found.debit, period, is_banking_day)
        and is_delay(found.delay, due, found.debit, is_banking_day)
      some(:office(day)) => day == found.send_on and not is_known(day, can_send)
      some(:payer(day)) => rests_on(day, found.debit, found.send_on, due, period, is_banking_day)
    }
  }

  usual = try first_chance(due, is_banking_day)
  var doubt: Doubt? = if usual.is_known { none } else { :payer(usual.day) }
  if latest_serving(usual.day, period, is_banking_day, start, can_send) is some(send) {
    // The delay is counted from `usual`.
    proof usual_day_gives_the_delay(0, due, usual.day, usual.day, is_banking_day)
    return Served { debit: usual.day, send_on: send.day, delay: 0, doubt: doubt else send.doubt }
  }

  // Searching back from every later debit could take hours. So this counts the notice that the
  // office's first chance would give, and only searches once that could be enough.
  first = (try first_chance(start, can_send)).day
  so_far = banking_days.tally(first, usual.day, is_banking_day)
  var notice = so_far.possible + Int(first < usual.day), delay = 0
  for debit in usual.day + 1..last_day + 1 {
    invariant notice == most_open_between(first, debit, is_banking_day)
    invariant match doubt {
      none => knows_between(due - 1, debit, is_banking_day)
        and delay == open_between(usual.day, debit, is_banking_day)
      some(:office(_)) => false
      some(:payer(day)) => due <= day < debit
        and not is_known(day, is_banking_day)
        and knows_between(due - 1, day, is_banking_day)
    }

    invariant none_is_served(due, debit, period, is_banking_day, start, can_send)
    invariant has_no_surplus(debit, period, is_banking_day, start, can_send)

    answer = is_banking_day(Date.from_day_number(debit))
    if answer == false { continue }
    if answer is none and doubt is none { doubt = :payer(debit) }
    delay += 1
    if debit <= first { continue }
    if notice >= period.banking_days {
      if latest_serving(debit, period, is_banking_day, first, can_send) is some(send) {
        // A debit that's put off has no notice to spare, so it rests on each day of it. An unknown
        // one before the usual debit day is named ahead of one after it.
        if usual.is_known and so_far.unknown is some(day) and day > send.day {
          prove most_open_between(send.day, debit, is_banking_day) <= days_owed(period, send.day)
          prove day < due
          prove rests_on(day, debit, send.day, due, period, is_banking_day)
          doubt = :payer(day)
        }

        // The delay is counted from `usual`.
        proof usual_day_gives_the_delay(delay, due, usual.day, debit, is_banking_day)
        return Served { debit, send_on: send.day, delay, doubt: doubt else send.doubt }
      }

      // `first` would have served by now, unless a lookup has changed its answers.
      if notice >= period.owed_on(first) { break }
    }

    notice += 1
  }

  none
}

// Whether no day on which the office might send could give more notice of `debit` than is owed.
spec fn has_no_surplus(
  debit: Int,
  period: Period,
  is_banking_day: readonly fn(Date) -> Bool?,
  start: Int,
  can_send: readonly fn(Date) -> Bool?,
) -> Bool {
  every day in start..debit {
    is_closed(day, can_send)
      or most_open_between(day, debit, is_banking_day) <= days_owed(period, day)
  }
}

// A hint for the search, which names the day that `is_delay` has to find.
proof fn usual_day_gives_the_delay(
  delay: Int,
  due: Int,
  usual: Int,
  debit: Int,
  is_banking_day: readonly fn(Date) -> Bool?,
) {
  claim if moves_to(due, usual, is_banking_day)
      and usual <= debit
      and is_open(debit, is_banking_day)
      and knows_between(usual, debit, is_banking_day)
      and delay
        == (if debit == usual { 0 } else { open_between(usual, debit, is_banking_day) + 1 }) {
    is_delay(delay, due, debit, is_banking_day)
  }
}

// Returns the collection for one due date.
pub fn collection(
  due: Date,
  period: Period,
  is_banking_day: readonly fn(Date) -> Bool?,
  start: Date,
  can_send: readonly fn(Date) -> Bool?,
) -> Collection fails NoCollection {
  claim if succeeds {
    is_collection(result, due, period, is_banking_day, start, can_send)
  }

  claim if fails problem {
    is_collection_reason(problem, due, period, is_banking_day, start, can_send)
  }

  // The office is never asked to send on a day that has passed, or when it's shut, and the bank is
  // never asked to debit when it's shut.
  claim if succeeds {
    start <= result.send_on < result.debit
      and can_send(result.send_on) == true
      and is_banking_day(result.debit) == true
  }

  // A debit is only called postponed if a banking day was passed over.
  claim if succeeds {
    result.is_postponed()
      == not moves_to(due.day_number(), result.debit.day_number(), is_banking_day)
  }

  served = earliest_served(due.day_number(), period, is_banking_day, start.day_number(), can_send)
    else fail :no_debit_served(due)
  if served.doubt is some(doubt) {
    match doubt {
      :payer(day) => fail :unknown_payer_day(due, Date.from_day_number(day))
      :office(day) => fail :unknown_office_day(due, Date.from_day_number(day))
    }
  }

  Collection {
    due,
    debit: Date.from_day_number(served.debit),
    send_on: Date.from_day_number(served.send_on),
    banking_days_owed: period.owed_on(served.send_on),
    delay: served.delay,
    period,
  }
}

// Returns a collection for each due date, in the same order. Each is worked out alone, so two may
// share a debit day.
pub fn collections(
  schedule: [Date],
  period: Period,
  is_banking_day: readonly fn(Date) -> Bool?,
  start: Date,
  can_send: readonly fn(Date) -> Bool?,
) -> List<Collection> fails NoCollection {
  claim if succeeds {
    result.size == schedule.size and every at, due in schedule {
      is_collection(result[at], due, period, is_banking_day, start, can_send)
    }
  }

  // A failure is about the first due date that has no collection.
  claim if fails problem {
    any at, due in schedule {
      is_collection_reason(problem, due, period, is_banking_day, start, can_send)
        and every earlier in schedule[..at] {
          collection(earlier, period, is_banking_day, start, can_send) returns _
        }
    }
  }

  schedule.map(due => collection(due, period, is_banking_day, start, can_send))
}

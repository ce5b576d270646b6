// Works out what a collector can still do: the earliest debit that can lawfully be taken, and the
// day to send its notice.
//
// No notice goes out before `start`. The office's lookup, `can_send`, answers as the payer's does.

part of notice_period

// When to take the payment for one due date, and when to send its notice.
pub type Collection {
  pub readonly due: Date,                // As the caller gave it.
  pub readonly debit: Date,              // The earliest banking day that some day serves.
  pub readonly send_on: Date,            // The latest day that serves the debit.
  pub readonly banking_days_owed: Size,  // To a notice that's sent on that day.

  // The banking days after the usual debit day, up to and including `debit`.
  pub readonly delay: Size,

  // As the caller gave it, even where the standard is owed.
  pub readonly period: Period,
}
  // Whatever makes a Collection, the money is never taken early, and what's owed fits before it.
  claim @due <= @debit
  claim @debit.day_number() - @send_on.day_number() > @banking_days_owed

  // Nor is anyone owed less than the period, or than the standard without an agreement by then.
  claim @banking_days_owed >= @period.banking_days
  claim @banking_days_owed >= standard_banking_days
    or (@period.agreement is some(agreement) and agreement.date <= @send_on)

pub fn Collection.is_postponed(self) -> Bool { @delay > 0 }

// Why a due date has no collection. Each case starts with the due date as the caller gave it.
pub type NoCollection =
  // No debit up to 9999-12-31 is served.
  | no_debit_served(Date)
  // The answer needs a day that this lookup doesn't know, and it's the first that was met.
  | unknown_payer_day(due: Date, day: Date)
  | unknown_office_day(due: Date, day: Date)

NoCollection is Shown {
  fn text(self) -> Text {
    match self {
      :no_debit_served(due) => "no notice can go out in time for a debit on or after {due}"
      :unknown_payer_day(due, day) =>
        "the due date {due} needs {day}, which the payer's calendar doesn't know"
      :unknown_office_day(due, day) =>
        "the due date {due} needs {day}, which the office's calendar doesn't know"
    }
  }
}

pub spec fn office_answer(day: Int, can_send: readonly fn(Date) -> Bool?) -> Bool? {
  can_send(time.date_of_epoch_day(day))
}

// Whether each day from `from` on is known not to serve `debit`, whatever the unknown days are.
pub spec fn none_serves(
  from: Int,
  debit: Int,
  period: Period,
  is_banking_day: readonly fn(Date) -> Bool?,
  can_send: readonly fn(Date) -> Bool?,
) -> Bool {
  every day in from..debit {
    office_answer(day, can_send) == false
      or (knows_between(day, debit, is_banking_day)
        and not gives_notice(day, debit, period, is_banking_day))
  }
}

// Whether it's known that no banking day is served, from `due` until just before `end`.
pub spec fn none_is_served(
  due: Int,
  end: Int,
  period: Period,
  is_banking_day: readonly fn(Date) -> Bool?,
  start: Int,
  can_send: readonly fn(Date) -> Bool?,
) -> Bool {
  every debit in due..end {
    is_closed(debit, is_banking_day) or none_serves(start, debit, period, is_banking_day, can_send)
  }
}

// Whether `debit` is the earliest that's served and `send_on` the latest day that serves it, so
// long as the office can send on that day.
pub spec fn is_best(
  debit: Int,
  send_on: Int,
  due: Int,
  period: Period,
  is_banking_day: readonly fn(Date) -> Bool?,
  start: Int,
  can_send: readonly fn(Date) -> Bool?,
) -> Bool {
  due <= debit
    and is_banking(debit, is_banking_day)
    and start <= send_on
    and gives_notice(send_on, debit, period, is_banking_day)
    and none_is_served(due, debit, period, is_banking_day, start, can_send)
    and none_serves(send_on + 1, debit, period, is_banking_day, can_send)
}

// Whether `delay` counts the banking days after the usual debit day, up to and including `debit`.
pub spec fn is_delay(
  delay: Int,
  due: Int,
  debit: Int,
  is_banking_day: readonly fn(Date) -> Bool?,
) -> Bool {
  any usual in due..=debit {
    moves_to(due, usual, is_banking_day)
      and knows_between(usual, debit + 1, is_banking_day)
      and delay == between(usual, debit + 1, is_banking_day)
      and (delay == 0) == (debit == usual)
  }
}

// Whether the search gets as far as the payer's `day` without an answer or an unknown day, going
// forward from the due date, or back from the usual debit day.
pub spec fn collecting_reaches(
  day: Int,
  due: Int,
  period: Period,
  is_banking_day: readonly fn(Date) -> Bool?,
  start: Int,
  can_send: readonly fn(Date) -> Bool?,
) -> Bool {
  going_forward = due <= day
    and knows_between(due - 1, day, is_banking_day)
    and none_is_served(due, day, period, is_banking_day, start, can_send)
  going_back = any usual in due..=last_day {
    moves_to(due, usual, is_banking_day)
      and start < day < usual
      and knows_between(day, usual, is_banking_day)
      and none_serves(day, usual, period, is_banking_day, can_send)
  }

  going_forward or going_back
}

// Whether `problem` says why this due date has no collection, and names it as the caller gave it.
pub spec fn is_collection_reason(
  problem: NoCollection,
  due: Date,
  period: Period,
  is_banking_day: readonly fn(Date) -> Bool?,
  start: Date,
  can_send: readonly fn(Date) -> Bool?,
) -> Bool {
  (due_day, start_day) = (due.day_number(), start.day_number())
  match problem {
    :no_debit_served(named) => named == due
      and none_is_served(due_day, last_day + 1, period, is_banking_day, start_day, can_send)
    :unknown_payer_day(named, day) => named == due
      and not is_known(day.day_number(), is_banking_day)
      and collecting_reaches(day.day_number(), due_day, period, is_banking_day, start_day, can_send)

    // It would be the send day, if the office could send on it.
    :unknown_office_day(named, day) => named == due
      and office_answer(day.day_number(), can_send) is none
      and any debit in due_day..=last_day {
        is_best(debit, day.day_number(), due_day, period, is_banking_day, start_day, can_send)
      }
  }
}

// Whether `answer` is the right one for this due date.
pub spec fn is_collection(
  answer: Collection,
  due: Date,
  period: Period,
  is_banking_day: readonly fn(Date) -> Bool?,
  start: Date,
  can_send: readonly fn(Date) -> Bool?,
) -> Bool {
  (debit, send_on) = (answer.debit.day_number(), answer.send_on.day_number())
  answer.due == due
    and answer.period == period
    and office_answer(send_on, can_send) == true
    and is_best(
      debit,
      send_on,
      due.day_number(),
      period,
      is_banking_day,
      start.day_number(),
      can_send,
    )
    and answer.banking_days_owed == days_owed(period, send_on)
    and is_delay(answer.delay, due.day_number(), debit, is_banking_day)
}

data UnknownOfficeDay { day: DayNumber }

// Returns the latest day that serves `debit`.
fn latest_serving(
  debit: DayNumber,
  period: Period,
  is_banking_day: readonly fn(Date) -> Bool?,
  start: DayNumber,
  can_send: readonly fn(Date) -> Bool?,
) -> DayNumber? {
  claim if succeeds {
    if result is some(found) {
      start <= found
        and office_answer(found, can_send) == true
        and gives_notice(found, debit, period, is_banking_day)
        and none_serves(found + 1, debit, period, is_banking_day, can_send)
    } else {
      none_serves(start, debit, period, is_banking_day, can_send)
    }
  }

  claim if fails UnknownOfficeDay { day: unknown } {
    start <= unknown
      and office_answer(unknown, can_send) is none
      and gives_notice(unknown, debit, period, is_banking_day)
      and none_serves(unknown + 1, debit, period, is_banking_day, can_send)
  }

  claim if fails UnknownDay { day: unknown } {
    start < unknown < debit
      and not is_known(unknown, is_banking_day)
      and knows_between(unknown, debit, is_banking_day)
      and none_serves(unknown, debit, period, is_banking_day, can_send)
  }

  most_owed = period.owed_on(start)
  var notice = 0
  for day in reverse start..debit {
    invariant 0 <= notice <= most_owed and notice <= between(day - 1, debit, is_banking_day)
    invariant day <= start
      or notice == most_owed
      or (notice == between(day - 1, debit, is_banking_day)
        and knows_between(day - 1, debit, is_banking_day))

    if notice >= period.owed_on(day) {
      is_sending = can_send(Date.from_day_number(day)) else fail UnknownOfficeDay { day }
      if is_sending { return day }
    }

    // The payer's day only matters if an earlier notice could need it.
    if day > start and notice < most_owed and look_up(day, is_banking_day) { notice += 1 }
  }

  none
}

// Returns the first day from `start` on that the office isn't known to be shut.
fn first_chance(start: DayNumber, can_send: readonly fn(Date) -> Bool?) -> DayNumber? {
  claim if result is some(found) { start <= found and office_answer(found, can_send) != false }
  claim every day in start..(result else last_day + 1) { office_answer(day, can_send) == false }

  for day in start..=last_day {
    if can_send(Date.from_day_number(day)) != false { return day }
  }

  none
}

data Served { debit: DayNumber, send_on: DayNumber, delay: Size }

// Returns the earliest banking day that's served, on or after `due`.
fn earliest_served(
  due: DayNumber,
  period: Period,
  is_banking_day: readonly fn(Date) -> Bool?,
  start: DayNumber,
  can_send: readonly fn(Date) -> Bool?,
) -> Served? {
  claim if succeeds {
    if result is some(found) {
      office_answer(found.send_on, can_send) == true
        and is_best(found.debit, found.send_on, due, period, is_banking_day, start, can_send)
        and is_delay(found.delay, due, found.debit, is_banking_day)
    } else {
      none_is_served(due, last_day + 1, period, is_banking_day, start, can_send)
    }
  }

  claim if fails UnknownOfficeDay { day } {
    office_answer(day, can_send) is none and any debit in due..=last_day {
      is_best(debit, day, due, period, is_banking_day, start, can_send)
    }
  }

  claim if fails UnknownDay { day } {
    not is_known(day, is_banking_day)
      and collecting_reaches(day, due, period, is_banking_day, start, can_send)
  }

  usual = try banking_days.on_or_after(due, is_banking_day)
  if latest_serving(usual, period, is_banking_day, start, can_send) is some(send_on) {
    return Served { debit: usual, send_on, delay: 0 }
  }

  // Searching back from every later debit could take hours. So this counts the notice that the
  // office's first chance would give, and only searches once that could be enough.
  first = try first_chance(start, can_send)

  // The search from the usual day has already met these days, so counting them needs no new ones.
  prove knows_between(first, usual + 1, is_banking_day)

  var notice = banking_days.count_through(first, usual, is_banking_day), delay = 0
  for debit in usual + 1..last_day + 1 {
    invariant notice == between(first, debit, is_banking_day)
    invariant delay == between(usual, debit, is_banking_day)
    invariant knows_between(first, debit, is_banking_day)
    invariant knows_between(due - 1, debit, is_banking_day)
    invariant none_is_served(due, debit, period, is_banking_day, start, can_send)

    if not look_up(debit, is_banking_day) { continue }
    delay += 1
    if debit <= first { continue }
    if notice >= period.banking_days {
      if latest_serving(debit, period, is_banking_day, first, can_send) is some(send_on) {
        return Served { debit, send_on, delay }
      }

      // `first` would have served by now, unless a lookup has changed its answers.
      if notice >= period.owed_on(first) { break }
    }

    notice += 1
  }

  none
}

// Returns the collection for one due date.
pub fn collection(
  due: Date,
  period: Period,
  is_banking_day: readonly fn(Date) -> Bool?,
  start: Date,
  can_send: readonly fn(Date) -> Bool?,
) -> Collection fails NoCollection {
  claim if succeeds {
    is_collection(result, due, period, is_banking_day, start, can_send)
  }

  claim if fails problem {
    is_collection_reason(problem, due, period, is_banking_day, start, can_send)
  }

  // The office is never asked to send on a day that has passed, or when it's shut, and the bank is
  // never asked to debit when it's shut.
  claim if succeeds {
    start <= result.send_on < result.debit
      and can_send(result.send_on) == true
      and is_banking_day(result.debit) == true
  }

  // A debit is only called postponed if a banking day was passed over.
  claim if succeeds {
    result.is_postponed()
      == not moves_to(due.day_number(), result.debit.day_number(), is_banking_day)
  }

  found = {
    earliest_served(due.day_number(), period, is_banking_day, start.day_number(), can_send)
  } catch problem {
    match problem {
      UnknownDay { day } => fail :unknown_payer_day(due, Date.from_day_number(day))
      UnknownOfficeDay { day } => fail :unknown_office_day(due, Date.from_day_number(day))
    }
  }

  served = found else fail :no_debit_served(due)
  Collection {
    due,
    debit: Date.from_day_number(served.debit),
    send_on: Date.from_day_number(served.send_on),
    banking_days_owed: period.owed_on(served.send_on),
    delay: served.delay,
    period,
  }
}

// Returns a collection for each due date, in the same order. Each is worked out alone, so two may
// share a debit day.
pub fn collections(
  schedule: [Date],
  period: Period,
  is_banking_day: readonly fn(Date) -> Bool?,
  start: Date,
  can_send: readonly fn(Date) -> Bool?,
) -> List<Collection> fails NoCollection {
  claim if succeeds {
    result.size == schedule.size and every at, due in schedule {
      is_collection(result[at], due, period, is_banking_day, start, can_send)
    }
  }

  // A failure is about the first due date that has no collection.
  claim if fails problem {
    any at, due in schedule {
      is_collection_reason(problem, due, period, is_banking_day, start, can_send)
        and every earlier in schedule[..at] {
          collection(earlier, period, is_banking_day, start, can_send) returns _
        }
    }
  }

  schedule.map(due => collection(due, period, is_banking_day, start, can_send))
}

// Works out what a collector can still do: the earliest debit that can lawfully be taken, and the
// day to send its notice.
//
// No notice goes out before `start`. The office's lookup, `can_send`, answers as the payer's does.

part of notice_period

// When to take the payment for one due date, and when to send its notice.
pub type Collection {
  pub readonly due: Date,                // As the caller gave it.
  pub readonly debit: Date,              // The earliest banking day that some day serves.
  pub readonly send_on: Date,            // The latest day that serves the debit.
  pub readonly banking_days_owed: Size,  // To a notice that's sent on that day.

  // The banking days after the usual debit day, up to and including `debit`.
  pub readonly delay: Size,

  // As the caller gave it, even where the standard is owed.
  pub readonly period: Period,
}

pub fn Collection.is_postponed(self) -> Bool { @delay > 0 }

// Why a due date has no collection. Each case starts with the due date as the caller gave it.
pub type NoCollection =
  // No debit up to 9999-12-31 is served.
  | no_debit_served(Date)
  // The answer needs a day that this lookup doesn't know, and it's the first that was met.
  | unknown_payer_day(due: Date, day: Date)
  | unknown_office_day(due: Date, day: Date)

NoCollection is Shown {
  fn text(self) -> Text {
    match self {
      :no_debit_served(due) => "no notice can go out in time for a debit on or after {due}"
      :unknown_payer_day(due, day) =>
        "the due date {due} needs {day}, which the payer's calendar doesn't know"
      :unknown_office_day(due, day) =>
        "the due date {due} needs {day}, which the office's calendar doesn't know"
    }
  }
}

data UnknownOfficeDay { day: DayNumber }

// The banking days that a notice is owed if it's sent on `day`. A later day is never owed more.
fn Period.owed_on(self, day: DayNumber) -> Size {
  if @agreement is some(agreement) and agreement.date.day_number() > day {
    return max(@banking_days, standard_banking_days)
  }

  @banking_days
}

// Returns the latest day that serves `debit`.
fn latest_serving(
  debit: DayNumber,
  period: Period,
  is_banking_day: readonly fn(Date) -> Bool?,
  start: DayNumber,
  can_send: readonly fn(Date) -> Bool?,
) -> DayNumber? {
  most_owed = period.owed_on(start)
  var notice = 0
  for day in reverse start..debit {
    if notice >= period.owed_on(day) {
      is_sending = can_send(Date.from_day_number(day)) else fail UnknownOfficeDay { day }
      if is_sending { return day }
    }

    // The payer's day only matters if an earlier notice could need it.
    if day > start and notice < most_owed and look_up(day, is_banking_day) { notice += 1 }
  }

  none
}

// Returns the first day from `start` on that the office isn't known to be shut.
fn first_chance(start: DayNumber, can_send: readonly fn(Date) -> Bool?) -> DayNumber? {
  for day in start..=last_day {
    if can_send(Date.from_day_number(day)) != false { return day }
  }

  none
}

data Served { debit: DayNumber, send_on: DayNumber, delay: Size }

// Returns the earliest banking day that's served, on or after `due`.
fn earliest_served(
  due: DayNumber,
  period: Period,
  is_banking_day: readonly fn(Date) -> Bool?,
  start: DayNumber,
  can_send: readonly fn(Date) -> Bool?,
) -> Served? {
  usual = try banking_days.on_or_after(due, is_banking_day)
  if latest_serving(usual, period, is_banking_day, start, can_send) is some(send_on) {
    return Served { debit: usual, send_on, delay: 0 }
  }

  // Searching back from every later debit could take hours. So this counts the notice that the
  // office's first chance would give, and only searches once that could be enough.
  first = try first_chance(start, can_send)
  var notice = banking_days.count_through(first, usual, is_banking_day), delay = 0
  for debit in usual + 1..last_day + 1 {
    if not look_up(debit, is_banking_day) { continue }
    delay += 1
    if debit <= first { continue }
    if notice >= period.banking_days {
      if latest_serving(debit, period, is_banking_day, first, can_send) is some(send_on) {
        return Served { debit, send_on, delay }
      }

      // `first` would have served by now, unless a lookup has changed its answers.
      if notice >= period.owed_on(first) { break }
    }

    notice += 1
  }

  none
}

// Returns the collection for one due date.
pub fn collection(
  due: Date,
  period: Period,
  is_banking_day: readonly fn(Date) -> Bool?,
  start: Date,
  can_send: readonly fn(Date) -> Bool?,
) -> Collection fails NoCollection {
  found = {
    earliest_served(due.day_number(), period, is_banking_day, start.day_number(), can_send)
  } catch problem {
    match problem {
      UnknownDay { day } => fail :unknown_payer_day(due, Date.from_day_number(day))
      UnknownOfficeDay { day } => fail :unknown_office_day(due, Date.from_day_number(day))
    }
  }

  served = found else fail :no_debit_served(due)
  Collection {
    due,
    debit: Date.from_day_number(served.debit),
    send_on: Date.from_day_number(served.send_on),
    banking_days_owed: period.owed_on(served.send_on),
    delay: served.delay,
    period,
  }
}

// Returns a collection for each due date, in the same order. Each is worked out alone, so two may
// share a debit day.
pub fn collections(
  schedule: [Date],
  period: Period,
  is_banking_day: readonly fn(Date) -> Bool?,
  start: Date,
  can_send: readonly fn(Date) -> Bool?,
) -> List<Collection> fails NoCollection {
  schedule.map(due => collection(due, period, is_banking_day, start, can_send))
}

// Works out what a collector can still do: the earliest debit that can lawfully be taken, and the
// day to send its notice.
//
// No notice goes out before `start`. The office's lookup, `can_send`, answers as the payer's does.

part of notice_period

// When to take the payment for one due date, and when to send its notice.
pub type Collection {
  pub readonly due: Date,                // As the caller gave it.
  pub readonly debit: Date,              // The earliest banking day that some day serves.
  pub readonly send_on: Date,            // The latest day that serves the debit.
  pub readonly banking_days_owed: Size,  // To a notice that's sent on that day.

  // The banking days after the usual debit day, up to and including `debit`.
  pub readonly delay: Size,

  // As the caller gave it, even where the standard is owed.
  pub readonly period: Period,
}
  // Whatever makes a Collection, the money is never taken early, and what's owed fits before it.
  claim @due <= @debit
  claim @debit.day_number() - @send_on.day_number() > @banking_days_owed

  // Nor is anyone owed less than the period, or than the standard without an agreement by then.
  claim @banking_days_owed >= @period.banking_days
  claim @banking_days_owed >= standard_banking_days
    or (@period.agreement is some(agreement) and agreement.date <= @send_on)

pub fn Collection.is_postponed(self) -> Bool { @delay > 0 }

// Why a due date has no collection. Each case starts with the due date as the caller gave it.
pub type NoCollection =
  // No debit up to 9999-12-31 is served.
  | no_debit_served(Date)
  // This lookup doesn't know a day that could change the answer.
  | unknown_payer_day(due: Date, day: Date)
  | unknown_office_day(due: Date, day: Date)

NoCollection is Shown {
  fn text(self) -> Text {
    match self {
      :no_debit_served(due) => "no notice can go out in time for a debit on or after {due}"
      :unknown_payer_day(due, day) =>
        "the due date {due} needs {day}, which the payer's calendar doesn't know"
      :unknown_office_day(due, day) =>
        "the due date {due} needs {day}, which the office's calendar doesn't know"
    }
  }
}

// This is for an importer's own claims, which can't use the words in lookups.stet as ours do.
pub spec fn office_answer(day: Int, can_send: readonly fn(Date) -> Bool?) -> Bool? {
  can_send(time.date_of_epoch_day(day))
}

// Whether a notice that's sent on `day` gives less than is owed, whatever the unknown days are.
pub spec fn falls_short(
  day: Int,
  debit: Int,
  period: Period,
  is_banking_day: readonly fn(Date) -> Bool?,
) -> Bool {
  most_open_between(day, debit, is_banking_day) < days_owed(period, day)
}

// Whether each day from `from` on is known not to serve `debit`, whatever the unknown days are.
pub spec fn none_serves(
  from: Int,
  debit: Int,
  period: Period,
  is_banking_day: readonly fn(Date) -> Bool?,
  can_send: readonly fn(Date) -> Bool?,
) -> Bool {
  every day in from..debit {
    is_closed(day, can_send) or falls_short(day, debit, period, is_banking_day)
  }
}

// Whether it's known that no banking day is served, from `due` until just before `end`.
pub spec fn none_is_served(
  due: Int,
  end: Int,
  period: Period,
  is_banking_day: readonly fn(Date) -> Bool?,
  start: Int,
  can_send: readonly fn(Date) -> Bool?,
) -> Bool {
  every debit in due..end {
    is_closed(debit, is_banking_day) or none_serves(start, debit, period, is_banking_day, can_send)
  }
}

// Whether `debit` is the earliest that's served and `send_on` the latest day that serves it, so
// long as every unknown day turns out to be open.
pub spec fn is_best(
  debit: Int,
  send_on: Int,
  due: Int,
  period: Period,
  is_banking_day: readonly fn(Date) -> Bool?,
  start: Int,
  can_send: readonly fn(Date) -> Bool?,
) -> Bool {
  due <= debit
    and not is_closed(debit, is_banking_day)
    and start <= send_on < debit
    and not is_closed(send_on, can_send)
    and not falls_short(send_on, debit, period, is_banking_day)
    and none_is_served(due, debit, period, is_banking_day, start, can_send)
    and none_serves(send_on + 1, debit, period, is_banking_day, can_send)
}

// Whether `delay` counts the banking days after the usual debit day, up to and including `debit`.
pub spec fn is_delay(
  delay: Int,
  due: Int,
  debit: Int,
  is_banking_day: readonly fn(Date) -> Bool?,
) -> Bool {
  any usual in due..=debit {
    moves_to(due, usual, is_banking_day)
      and knows_between(usual, debit + 1, is_banking_day)
      and delay == open_between(usual, debit + 1, is_banking_day)
      and (delay == 0) == (debit == usual)
  }
}

// Whether the best debit and send day rest on the payer's unknown `day`. They do if it's the first
// from the due date to the debit. They also do if it's the latest before the due date, in a notice
// that the known days don't make up, or that has none to spare.
pub spec fn rests_on(
  day: Int,
  debit: Int,
  send_on: Int,
  due: Int,
  period: Period,
  is_banking_day: readonly fn(Date) -> Bool?,
) -> Bool {
  not is_known(day, is_banking_day)
    and if day >= due {
      day <= debit and knows_between(due - 1, day, is_banking_day)
    } else {
      send_on < day
        and knows_between(day, due, is_banking_day)
        and (most_open_between(send_on, debit, is_banking_day) == days_owed(period, send_on)
          or (knows_between(day, debit, is_banking_day)
            and not gives_notice(send_on, debit, period, is_banking_day)))
    }
}

// Whether `problem` says why this due date has no collection, and names it as the caller gave it.
pub spec fn is_collection_reason(
  problem: NoCollection,
  due: Date,
  period: Period,
  is_banking_day: readonly fn(Date) -> Bool?,
  start: Date,
  can_send: readonly fn(Date) -> Bool?,
) -> Bool {
  (due_day, start_day) = (due.day_number(), start.day_number())
  match problem {
    :no_debit_served(named) => named == due
      and none_is_served(due_day, last_day + 1, period, is_banking_day, start_day, can_send)
    :unknown_payer_day(named, day) => named == due and any debit in due_day..=last_day {
      any send_on in start_day..debit {
        is_best(debit, send_on, due_day, period, is_banking_day, start_day, can_send)
          and rests_on(day.day_number(), debit, send_on, due_day, period, is_banking_day)
      }
    }

    // It would be the send day, if the office could send on it.
    :unknown_office_day(named, day) => named == due
      and not is_known(day.day_number(), can_send)
      and any debit in due_day..=last_day {
        is_best(debit, day.day_number(), due_day, period, is_banking_day, start_day, can_send)
      }
  }
}

// Whether `answer` is the right one for this due date.
pub spec fn is_collection(
  answer: Collection,
  due: Date,
  period: Period,
  is_banking_day: readonly fn(Date) -> Bool?,
  start: Date,
  can_send: readonly fn(Date) -> Bool?,
) -> Bool {
  (debit, send_on) = (answer.debit.day_number(), answer.send_on.day_number())
  answer.due == due
    and answer.period == period
    and is_open(send_on, can_send)
    and is_open(debit, is_banking_day)
    and gives_notice(send_on, debit, period, is_banking_day)
    and is_best(
      debit,
      send_on,
      due.day_number(),
      period,
      is_banking_day,
      start.day_number(),
      can_send,
    )
    and answer.banking_days_owed == days_owed(period, send_on)
    and is_delay(answer.delay, due.day_number(), debit, is_banking_day)
}

// Returns the collection for one due date.
pub fn collection(
  due: Date,
  period: Period,
  is_banking_day: readonly fn(Date) -> Bool?,
  start: Date,
  can_send: readonly fn(Date) -> Bool?,
) -> Collection fails NoCollection {
  claim if succeeds {
    is_collection(result, due, period, is_banking_day, start, can_send)
  }

  claim if fails problem {
    is_collection_reason(problem, due, period, is_banking_day, start, can_send)
  }

  // The office is never asked to send on a day that has passed, or when it's shut, and the bank is
  // never asked to debit when it's shut.
  claim if succeeds {
    start <= result.send_on < result.debit
      and can_send(result.send_on) == true
      and is_banking_day(result.debit) == true
  }

  // A debit is only called postponed if a banking day was passed over.
  claim if succeeds {
    result.is_postponed()
      == not moves_to(due.day_number(), result.debit.day_number(), is_banking_day)
  }

  served = earliest_served(due.day_number(), period, is_banking_day, start.day_number(), can_send)
    else fail :no_debit_served(due)
  if served.doubt(due) is some(problem) { fail problem }

  Collection {
    due,
    debit: Date.from_day_number(served.debit),
    send_on: Date.from_day_number(served.send.day),
    banking_days_owed: period.owed_on(served.send.day),
    delay: served.delay,
    period,
  }
}

// Returns a collection for each due date, in the same order. Each is worked out alone, so two may
// share a debit day.
pub fn collections(
  schedule: [Date],
  period: Period,
  is_banking_day: readonly fn(Date) -> Bool?,
  start: Date,
  can_send: readonly fn(Date) -> Bool?,
) -> List<Collection> fails NoCollection {
  claim if succeeds {
    result.size == schedule.size and every at, due in schedule {
      is_collection(result[at], due, period, is_banking_day, start, can_send)
    }
  }

  // A failure is about the first due date that has no collection.
  claim if fails problem {
    any at, due in schedule {
      is_collection_reason(problem, due, period, is_banking_day, start, can_send)
        and every earlier in schedule[..at] {
          collection(earlier, period, is_banking_day, start, can_send) returns _
        }
    }
  }

  schedule.map(due => collection(due, period, is_banking_day, start, can_send))
}

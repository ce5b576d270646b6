// Works out a day to aim for, some days before a collection's send day, so that a notice which
// slips can still go out in time.

part of notice_period

// A collection, and a day on which to try sending its notice. These aren't fields of Collection,
// since an importer's pattern that lists all of those would then stop compiling.
pub type AimedCollection {
  pub readonly collection: Collection,  // The same as with no spare days.
  pub readonly aim_on: Date,            // It serves the debit, as the send day does.

  // The days on which the office can send, from `aim_on` until just before the send day. Each of
  // them serves the debit, and there may be fewer than were asked for.
  pub readonly spare_days: Size,
}
  // Whatever makes an AimedCollection, aiming early never makes a notice late.
  claim @spare_days <= @collection.send_on.day_number() - @aim_on.day_number()
  claim (@spare_days == 0) == (@aim_on == @collection.send_on)

// This isn't a case of NoCollection, so that a caller who asks for no spare days needn't handle it.
pub data NegativeSpareDays { days: Int }

NegativeSpareDays is Shown {
  fn text(self) -> Text { "a collection can't have {@days} spare days" }
}

// The number of days on which the office is known to send, from `day` until just before `send_on`.
pub spec fn days_to_spare(day: Int, send_on: Int, can_send: readonly fn(Date) -> Bool?) -> Int {
  open_between(day - 1, send_on, can_send)
}

// Whether going back meets `day`, if the payer's unknown days are open: the office's days after it
// are all known, none falls short, and they don't yet make up the `wanted` spare days.
pub spec fn is_met(
  day: Int,
  found: Collection,
  wanted: Int,
  is_banking_day: readonly fn(Date) -> Bool?,
  start: Int,
  can_send: readonly fn(Date) -> Bool?,
) -> Bool {
  (send_on, debit) = (found.send_on.day_number(), found.debit.day_number())
  start <= day < send_on
    and knows_between(day, send_on, can_send)
    and days_to_spare(day + 1, send_on, can_send) < wanted
    and every later in day + 1..=send_on {
      is_closed(later, can_send) or not falls_short(later, debit, found.period, is_banking_day)
    }
}

// Whether each of the office's days, from `from` to the send day, is known to serve the debit.
pub spec fn all_serve(
  from: Int,
  found: Collection,
  is_banking_day: readonly fn(Date) -> Bool?,
  can_send: readonly fn(Date) -> Bool?,
) -> Bool {
  every day in from..=found.send_on.day_number() {
    is_closed(day, can_send)
      or gives_notice(day, found.debit.day_number(), found.period, is_banking_day)
  }
}

// Whether `next` might be the office's last day before `day`, and might serve the debit.
pub spec fn may_come_next(
  next: Int,
  day: Int,
  found: Collection,
  is_banking_day: readonly fn(Date) -> Bool?,
  can_send: readonly fn(Date) -> Bool?,
) -> Bool {
  not is_closed(next, can_send)
    and not falls_short(next, found.debit.day_number(), found.period, is_banking_day)
    and every skipped in next + 1..day { not is_open(skipped, can_send) }
}

// The rule for an aim day: whether going back ends at `aim_on`, whatever the unknown days are. It
// ends once it has the `wanted` spare days, or when the office has no earlier day, or its next
// doesn't serve the debit.
pub spec fn is_aim(
  aim_on: Int,
  spare_days: Int,
  found: Collection,
  wanted: Int,
  is_banking_day: readonly fn(Date) -> Bool?,
  start: Int,
  can_send: readonly fn(Date) -> Bool?,
) -> Bool {
  send_on = found.send_on.day_number()
  start <= aim_on <= send_on
    and is_open(aim_on, can_send)
    and knows_between(aim_on - 1, send_on, can_send)
    and all_serve(aim_on, found, is_banking_day, can_send)
    and spare_days == days_to_spare(aim_on, send_on, can_send)
    and spare_days <= wanted
    and (spare_days == wanted or every next in start..aim_on {
      not may_come_next(next, aim_on, found, is_banking_day, can_send)
    })
}

// Whether the office is known to get to `day`, by going back from `send_on` by `wanted` days on
// which it can send, or by all that there are from `start` on.
//
// This isn't a second rule. It's what `is_aim` comes to when no agreement is still to come, since
// every earlier day then serves. `the_rule_goes_all_the_way_back` proves that it follows.
pub spec fn goes_back_to(
  day: Int,
  send_on: Int,
  wanted: Int,
  start: Int,
  can_send: readonly fn(Date) -> Bool?,
) -> Bool {
  got = days_to_spare(day, send_on, can_send)
  start <= day <= send_on
    and is_open(day, can_send)
    and knows_between(day - 1, send_on, can_send)
    and got <= wanted
    and (got == wanted or every earlier in start..day { is_closed(earlier, can_send) })
}

// Whether `day` is the first on the way back that the office's lookup doesn't know, and the way
// back might go on to it or past it.
pub spec fn office_hides_aim(
  day: Int,
  found: Collection,
  wanted: Int,
  is_banking_day: readonly fn(Date) -> Bool?,
  start: Int,
  can_send: readonly fn(Date) -> Bool?,
) -> Bool {
  not is_known(day, can_send)
    and is_met(day, found, wanted, is_banking_day, start, can_send)
    and any next in start..=day {
      may_come_next(next, day + 1, found, is_banking_day, can_send)
    }
}

// Whether the payer's unknown days decide if an office day that's met on the way back serves the
// debit, and `day` is the latest of them.
pub spec fn payer_hides_aim(
  day: Int,
  found: Collection,
  wanted: Int,
  is_banking_day: readonly fn(Date) -> Bool?,
  start: Int,
  can_send: readonly fn(Date) -> Bool?,
) -> Bool {
  debit = found.debit.day_number()
  day < debit
    and not is_known(day, is_banking_day)
    and knows_between(day, debit, is_banking_day)
    and any met in start..day {
      is_met(met, found, wanted, is_banking_day, start, can_send)
        and all_serve(met + 1, found, is_banking_day, can_send)
        and is_open(met, can_send)
        and not is_in_force(found.period, met)
        and not gives_notice(met, debit, found.period, is_banking_day)
        and not falls_short(met, debit, found.period, is_banking_day)
    }
}

// Whether `problem` says why this collection has no aim day, and names its due date.
pub spec fn is_aim_reason(
  problem: NoCollection,
  found: Collection,
  wanted: Int,
  is_banking_day: readonly fn(Date) -> Bool?,
  start: Int,
  can_send: readonly fn(Date) -> Bool?,
) -> Bool {
  match problem {
    :no_debit_served(_) => false
    :unknown_payer_day(named, day) => named == found.due
      and payer_hides_aim(day.day_number(), found, wanted, is_banking_day, start, can_send)
    :unknown_office_day(named, day) => named == found.due
      and office_hides_aim(day.day_number(), found, wanted, is_banking_day, start, can_send)
  }
}

// Returns the collection for one due date, and a day to aim for that leaves up to `spare_days`.
pub fn aimed_collection(
  due: Date,
  period: Period,
  is_banking_day: readonly fn(Date) -> Bool?,
  start: Date,
  can_send: readonly fn(Date) -> Bool?,
  spare_days: Int,
) -> AimedCollection fails NoCollection | NegativeSpareDays {
  spec start_day = start.day_number()

  claim if spare_days < 0 { fails NegativeSpareDays { days: spare_days } }
  claim if fails NegativeSpareDays { .. } { spare_days < 0 }

  // Asking for spare days changes nothing in the collection.
  claim if succeeds {
    collection(due, period, is_banking_day, start, can_send) == result.collection
  }

  claim if succeeds {
    is_aim(
      result.aim_on.day_number(),
      result.spare_days,
      result.collection,
      spare_days,
      is_banking_day,
      start_day,
      can_send,
    )
  }

  claim if fails NoCollection(problem) {
    if collection(due, period, is_banking_day, start, can_send) returns found {
      is_aim_reason(problem, found, spare_days, is_banking_day, start_day, can_send)
    } else {
      collection(due, period, is_banking_day, start, can_send) fails problem
    }
  }

  // The office is never asked to send on a day that has passed, or when it's shut, or too late.
  claim if succeeds {
    start <= result.aim_on <= result.collection.send_on and can_send(result.aim_on) == true
  }

  // Every spare day can be used: whichever one the notice slips to, it gives the days owed.
  claim if succeeds {
    debit = result.collection.debit.day_number()
    every day in result.aim_on.day_number()..=result.collection.send_on.day_number() {
      is_closed(day, can_send) or gives_notice(day, debit, period, is_banking_day)
    }
  }

  // A payer who's told on the aim day only gets less than the standard if that's agreed by then.
  claim if succeeds {
    notice =
      open_between(result.aim_on.day_number(), result.collection.debit.day_number(), is_banking_day)
    notice >= period.banking_days
      and (notice >= standard_banking_days
        or (period.agreement is some(agreement) and agreement.date <= result.aim_on))
  }

  // Unless an agreement is still to come, spare days are only withheld if there are none left.
  claim if succeeds and is_in_force(period, start_day) {
    send_on = result.collection.send_on.day_number()
    goes_back_to(result.aim_on.day_number(), send_on, spare_days, start_day, can_send)
  }

  if spare_days < 0 { fail NegativeSpareDays { days: spare_days } }
  found = collection(due, period, is_banking_day, start, can_send)
  aim = find_aim(found, spare_days, is_banking_day, start.day_number(), can_send)

  // This gives the last claim from the rule.
  proof the_rule_goes_all_the_way_back(
    aim.day, aim.spare_days, found, spare_days, is_banking_day, start_day, can_send,
  )

  AimedCollection {
    collection: found,
    aim_on: Date.from_day_number(aim.day),
    spare_days: aim.spare_days,
  }
}

// Returns a collection and a day to aim for, for each due date, in the same order.
pub fn aimed_collections(
  schedule: [Date],
  period: Period,
  is_banking_day: readonly fn(Date) -> Bool?,
  start: Date,
  can_send: readonly fn(Date) -> Bool?,
  spare_days: Int,
) -> List<AimedCollection> fails NoCollection | NegativeSpareDays {
  claim if spare_days < 0 { fails NegativeSpareDays { days: spare_days } }
  claim if fails NegativeSpareDays { .. } { spare_days < 0 }
  claim if succeeds {
    result.size == schedule.size and every at, due in schedule {
      aimed_collection(due, period, is_banking_day, start, can_send, spare_days) == result[at]
    }
  }

  // A failure is about the first due date that has no answer.
  claim if spare_days >= 0 and fails problem {
    any at, due in schedule {
      aimed_collection(due, period, is_banking_day, start, can_send, spare_days) fails problem
        and every earlier in schedule[..at] {
          aimed_collection(earlier, period, is_banking_day, start, can_send, spare_days) returns _
        }
    }
  }

  if spare_days < 0 { fail NegativeSpareDays { days: spare_days } }
  schedule.map(due => aimed_collection(due, period, is_banking_day, start, can_send, spare_days))
}

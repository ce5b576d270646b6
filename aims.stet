// Works out a day to aim for, some days before a collection's send day, so that a notice which
// slips can still go out in time.

part of notice_period

// A collection, and a day on which to try sending its notice. These aren't fields of Collection,
// since an importer's pattern that lists all of those would then stop compiling.
pub type AimedCollection {
  pub readonly collection: Collection,  // The same as with no spare days.
  pub readonly aim_on: Date,            // It serves the debit, as the send day does.

  // The days on which the office can send, from `aim_on` until just before the send day. There may
  // be fewer than were asked for.
  pub readonly spare_days: Size,
}

// This isn't a case of NoCollection, so that a caller who asks for no spare days needn't handle it.
pub data NegativeSpareDays { days: Int }

NegativeSpareDays is Shown {
  fn text(self) -> Text { "a collection can't have {@days} spare days" }
}

data Aim { day: DayNumber, spare_days: Size }

// Returns the earliest day that serves the debit, and is at most `wanted` of the office's days
// before the send day.
fn find_aim(
  found: Collection,
  wanted: Int,
  is_banking_day: readonly fn(Date) -> Bool?,
  start: DayNumber,
  can_send: readonly fn(Date) -> Bool?,
) -> Aim {
  (send_on, debit) = (found.send_on.day_number(), found.debit.day_number())
  var furthest = Aim { day: send_on, spare_days: 0 }
  var safe = furthest  // The furthest that's owed no more than the send day is, and so must serve.
  for day in reverse start..send_on {
    if furthest.spare_days >= wanted { break }
    is_sending = can_send(Date.from_day_number(day)) else fail UnknownOfficeDay { day }
    if not is_sending { continue }
    furthest = Aim { day, spare_days: furthest.spare_days + 1 }
    if found.period.owed_on(day) <= found.banking_days_owed { safe = furthest }
  }

  if furthest == safe { return safe }

  // It's before the agreement, and so is owed the standard. If it doesn't give that, nor does any
  // later day before the agreement.
  owed = found.period.owed_on(furthest.day)
  if banking_days.has_between(furthest.day, debit, owed, is_banking_day) { furthest } else { safe }
}

// Returns the collection for one due date, and a day to aim for that leaves up to `spare_days`.
pub fn aimed_collection(
  due: Date,
  period: Period,
  is_banking_day: readonly fn(Date) -> Bool?,
  start: Date,
  can_send: readonly fn(Date) -> Bool?,
  spare_days: Int,
) -> AimedCollection fails NoCollection | NegativeSpareDays {
  if spare_days < 0 { fail NegativeSpareDays { days: spare_days } }
  found = collection(due, period, is_banking_day, start, can_send)
  aim = {
    find_aim(found, spare_days, is_banking_day, start.day_number(), can_send)
  } catch problem {
    match problem {
      UnknownDay { day } => fail NoCollection.unknown_payer_day(due, Date.from_day_number(day))
      UnknownOfficeDay { day } =>
        fail NoCollection.unknown_office_day(due, Date.from_day_number(day))
    }
  }

  AimedCollection {
    collection: found,
    aim_on: Date.from_day_number(aim.day),
    spare_days: aim.spare_days,
  }
}

// Returns a collection and a day to aim for, for each due date, in the same order.
pub fn aimed_collections(
  schedule: [Date],
  period: Period,
  is_banking_day: readonly fn(Date) -> Bool?,
  start: Date,
  can_send: readonly fn(Date) -> Bool?,
  spare_days: Int,
) -> List<AimedCollection> fails NoCollection | NegativeSpareDays {
  if spare_days < 0 { fail NegativeSpareDays { days: spare_days } }
  schedule.map(due => aimed_collection(due, period, is_banking_day, start, can_send, spare_days))
}

// Works out a day to aim for, some days before a collection's send day, so that a notice which
// slips can still go out in time.

part of notice_period

// A collection, and a day on which to try sending its notice. These aren't fields of Collection,
// since an importer's pattern that lists all of those would then stop compiling.
pub type AimedCollection {
  pub readonly collection: Collection,  // The same as with no spare days.
  pub readonly aim_on: Date,

  // The days on which the office can send, from `aim_on` until just before the send day. There may
  // be fewer than were asked for.
  pub readonly spare_days: Size,
}

// This isn't a case of NoCollection, so that a caller who asks for no spare days needn't handle it.
pub data NegativeSpareDays { days: Int }

NegativeSpareDays is Shown {
  fn text(self) -> Text { "a collection can't have {@days} spare days" }
}

data Aim { day: DayNumber, spare_days: Size }

// Goes back from `send_on` by `wanted` days on which the office can send, or by all that there are
// from `start` on.
fn go_back(
  send_on: DayNumber,
  wanted: Int,
  start: DayNumber,
  can_send: readonly fn(Date) -> Bool?,
) -> Aim {
  var aim = Aim { day: send_on, spare_days: 0 }
  for day in reverse start..send_on {
    if aim.spare_days >= wanted { break }
    is_sending = can_send(Date.from_day_number(day)) else fail UnknownOfficeDay { day }
    if is_sending { aim = Aim { day, spare_days: aim.spare_days + 1 } }
  }

  aim
}

// Returns the collection for one due date, and a day to aim for that leaves up to `spare_days`.
pub fn aimed_collection(
  due: Date,
  period: Period,
  is_banking_day: readonly fn(Date) -> Bool?,
  start: Date,
  can_send: readonly fn(Date) -> Bool?,
  spare_days: Int,
) -> AimedCollection fails NoCollection | NegativeSpareDays {
  if spare_days < 0 { fail NegativeSpareDays { days: spare_days } }
  found = collection(due, period, is_banking_day, start, can_send)
  aim = {
    go_back(found.send_on.day_number(), spare_days, start.day_number(), can_send)
  } catch UnknownOfficeDay { day } {
    fail NoCollection.unknown_office_day(due, Date.from_day_number(day))
  }

  AimedCollection {
    collection: found,
    aim_on: Date.from_day_number(aim.day),
    spare_days: aim.spare_days,
  }
}

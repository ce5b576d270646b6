// What the large scripts share. It has no `main`, so it isn't a script itself.

import time { Date }

pub const first = Date { year: 0, month: 1, day: 1 }
pub const last = Date { year: 9999, month: 12, day: 31 }

pub fn is_weekday(day: Date) -> Bool { day.weekday() <= 5 }

pub fn verify(holds: Bool, what: Str) {
  if not holds { panic("wrong answer for {what}") }
}

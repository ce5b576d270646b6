// Finds a million aim days, and goes back as far as there are dates for.

import notice_period { Period }
import time { Date }
import ./common { first, is_weekday, last, verify }

fn main() {
  standard = Period.standard()
  schedule = List.filled_by(1_000_000, day => Date.from_day_number(day))
  answers = notice_period.aimed_collections(schedule, standard, is_weekday, first, is_weekday, 5)
  a_week_early = answers.count(one => time.days_between(one.aim_on, one.collection.send_on) == 7)
  verify(a_week_early == schedule.size, "a large schedule")

  (span, most) = (time.days_between(first, last), Int.max_value())
  longest = notice_period.aimed_collection(last, standard, _ => true, first, _ => true, most)
  verify(longest.aim_on == first and longest.spare_days == span - 11, "the longest way back")

  // The payer has no banking day before the debit, so no day before the agreement serves it.
  made = Date { year: 9999, month: 12, day: 28 }
  agreed = notice_period.shortened_period(0, "Mandate 4471", made)
  held = notice_period.aimed_collection(last, agreed, day => day == last, first, _ => true, most)
  verify(held.aim_on == made and held.spare_days == 2, "the longest count of notice")

  // Nor does it matter then that the office doesn't know any of those days.
  unsure = notice_period.aimed_collection(
    last,
    agreed,
    day => day == last,
    first,
    day => {
      if day < made { none } else { true }
    },
    most,
  )

  verify(unsure == held, "the longest run of unknown office days")
}

import ./calendars { day_number, england_2027 }

expect first_day == day_number("0000-01-01") and last_day == day_number("9999-12-31")

test "the first chance skips closed days, and says whether it's known" {
  expect first_chance(day_number("2027-03-26"), england_2027)
    == Chance { day: day_number("2027-03-30"), is_known: true }
  expect first_chance(day_number("2026-12-31"), england_2027)
    == Chance { day: day_number("2026-12-31"), is_known: false }
  expect first_chance(last_day - 5, _ => false) is none
}

test "the last chance is before the end, and no earlier than the start" {
  (thursday, tuesday) = (day_number("2027-03-25"), day_number("2027-03-30"))
  expect last_chance(thursday, tuesday, england_2027) == Chance { day: thursday, is_known: true }
  expect last_chance(thursday + 1, tuesday, england_2027) is none
  expect last_chance(thursday, tuesday, _ => none) == Chance { day: tuesday - 1, is_known: false }
}

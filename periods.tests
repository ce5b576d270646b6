import ./calendars { date }

test "the standard period is ten banking days, and a longer one is allowed" {
  expect Period.standard().banking_days == 10
  expect Period.of(10) == Period.standard()
  expect Period.of(30).banking_days == 30
}

test "a period below the standard is refused" {
  days = each(0..10)
  expect Period.of(days) fails :shorter_than_standard(days)
}

test "a period that's negative or too large to count is refused" {
  days = each(-1, Int.min_value(), (1 << 56) + 1, Int.max_value())
  expect Period.of(days) fails :out_of_range(days)
  expect shortened_period(days, "Mandate 4471", date("2026-11-02")) fails :out_of_range(days)
}

test "any number of days gives that period, or a failure that can be caught" (days: Int) {
  is_count = 0 <= days <= 1 << 56
  plain = some(Period.of(days).banking_days) catch _ { none }
  agreed = some(shortened_period(days, "7", date("2026-11-02")).banking_days) catch _ { none }
  expect plain == if is_count and days >= 10 { some(days) } else { none }
  expect agreed == if is_count { some(days) } else { none }
}

test "a refused period says what's wrong" {
  expect "{InvalidPeriod.out_of_range(-1)}" == "a notice period can't be -1 banking days"
  expect "{InvalidPeriod.shorter_than_standard(3)}"
    == "a notice period of 3 is below the standard 10 banking days"
  expect "{InvalidPeriod.unnamed_agreement}"
    == "a shortened notice period needs the name of its agreement"
}

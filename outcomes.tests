// Hides a few days from the package, and compares what it says with each way that they could turn
// out. model.tests checks the answers that it gives when every day is known.

import time { Date }
import ./calendars { date, shifted }
import ./notice_period { NoCollection }

// These ranges are narrower than those in model.tests, so that hidden days often matter.
type FromMiddle = Int where -12 <= it <= 12
type ShortSpan = Int where 0 <= it <= 11
type FewSpare = Int where 0 <= it <= 8

// A calendar with one long closure, and up to three days that are hidden from the package.
data PatchyCalendar {
  has_weekends: Bool,
  closed_from: FromMiddle,
  closed_for: ShortSpan,
  hidden: [FromMiddle; 3],
}

data PatchyCase {
  payer: PatchyCalendar,
  office: PatchyCalendar,
  days: ShortSpan,
  made: FromMiddle,
  start: FromMiddle,
  spare: FewSpare,
}

// Days are counted from here, a week before the due date.
const middle = date("2028-01-18")

fn from_middle(offset: Int) -> Date { shifted(middle, offset) }

// Bit n of `outcome` says whether the nth hidden day is open. With no outcome, they're unknown.
fn PatchyCalendar.answer(self, day: Date, outcome: Int?) -> Bool? {
  offset = time.days_between(middle, day)
  if @hidden.find_where(hidden => hidden == offset) is some(n) {
    return ((try outcome) >> n) % 2 == 1
  }

  not (@has_weekends and day.weekday() > 5)
    and not @closed_from <= offset < @closed_from + @closed_for
}

// The whole answer, as text. The payer has the low three bits of `outcome`, and the office the
// rest.
fn PatchyCase.answer(self, has_spare: Bool, outcome: Int?) -> Text {
  period = notice_period.shortened_period(@days, "Mandate 4471", from_middle(@made))
  aimed = notice_period.aimed_collection(
    from_middle(7),
    period,
    day => @payer.answer(day, outcome),
    from_middle(@start),
    day => @office.answer(day, outcome.map(bits => bits >> 3)),
    if has_spare { @spare } else { 0 },
  )

  found = aimed.collection
  days = "debit {found.debit}, send {found.send_on}, aim {aimed.aim_on}"
  "{days}, {found.banking_days_owed} owed, delay {found.delay}, gets {aimed.spare_days}"
}

fn PatchyCase.check(self, has_spare: Bool) {
  outcomes = List.filled_by(64, outcome => @answer(has_spare, outcome))
  answer = @answer(has_spare, none) catch NoCollection(problem) {
    bit = match problem {
      :unknown_payer_day(_, day) => @payer.hidden.find_where(hidden => from_middle(hidden) == day)
      :unknown_office_day(_, day) =>
        @office.hidden.find_where(hidden => from_middle(hidden) == day).map(n => n + 3)
      :no_debit_served(_) => none
    }

    // Two outcomes that differ in that day alone have different answers.
    flip = 1 << (bit else panic("not a hidden day: {problem}"))
    expect List.filled_by(64, bits => bits).any(bits => outcomes[bits] != outcomes[bits ^ flip])
    return
  }

  expect outcomes.all(outcome => outcome == answer)
}

test "a collection fails only for a day that could change it, and is never a guess" (
  case: PatchyCase,
) {
  PatchyCase { ..case, start: each(case.start, -12, -6) }.check(has_spare: false)
}

// With an early start, and an agreement shortly before the send day, going back reaches that date.
test "an aim day fails only for a day that could change it, and is never a guess" (
  case: PatchyCase,
) {
  days = case.days % 8
  agreed_lately = PatchyCase { ..case, days, made: each(2, 3, 4) - days, start: -12 }
  each(case, agreed_lately).check(has_spare: true)
}

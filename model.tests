// Compares the package with a slow model that follows the owner's words, on generated calendars.

import time { Date }
import ./calendars { date, shifted }
import ./notice_period { AimedCollection, Collection, NoCollection, Period, Plan }

type Offset = Int where -40 <= it <= 40
type Near = Int where -15 <= it <= 15
type Days = Int where 0 <= it <= 14
type Spare = Int where 0 <= it <= 20

// The offsets from here cover a new year and a leap day.
fn day_at(offset: Int) -> Date { shifted(date("2028-01-25"), offset) }

data Calendar { has_weekends: Bool, holidays: List<Offset> }

fn Calendar.is_open(self, day: Date) -> Bool {
  not (@has_weekends and day.weekday() > 5) and not @holidays.any(offset => day_at(offset) == day)
}

fn Calendar.days_between(self, first: Date, last: Date) -> Int {
  first.through(last).count(day => day != first and day != last and @is_open(day))
}

fn Calendar.debit_day(self, due: Date) -> Date {
  var day = due
  while not @is_open(day) { day = shifted(day, 1) }
  day
}

fn Calendar.send_day(self, debit: Date, days: Days) -> Date {
  var day = shifted(debit, -1)
  while @days_between(day, debit) < days { day = shifted(day, -1) }
  day
}

// The days that a plan's answer needs, in the order that they're met.
fn Calendar.needed_days(self, plan: Plan, days: Days) -> List<Date> {
  debit = @debit_day(plan.due)
  first = shifted(@send_day(debit, days), 1)
  plan.due.through(debit) + first.through(debit).reversed() + first.through(plan.send_on)
}

fn period_of(days: Days) -> Period {
  if days >= 10 { return Period.of(days) }
  notice_period.shortened_period(days, "Mandate 4471", date("2026-11-02"))
}

test "deadlines agree with the model" (calendar: Calendar, days: Days, dues: [Offset; 3]) {
  schedule = dues.map(day_at)
  answers = notice_period.deadlines(schedule, period_of(days), day => calendar.is_open(day))
  expect answers.map(answer => answer.due) == schedule
  for answer in answers {
    debit = calendar.debit_day(answer.due)
    expect answer.debit == debit and answer.send_by == calendar.send_day(debit, days)
    expect answer.period.agreement?.name == if days < 10 { some("Mandate 4471") } else { none }
  }
}

test "lateness agrees with the model" (calendar: Calendar, days: Days, due: Offset, sent: Offset) {
  plan = Plan { due: day_at(due), send_on: day_at(sent) }
  checked = notice_period.check_plan(plan, period_of(days), day => calendar.is_open(day))
  send_by = calendar.send_day(calendar.debit_day(plan.due), days)
  expect checked.is_late() == (plan.send_on > send_by)
  expect checked.banking_days_late == calendar.days_between(send_by, shifted(plan.send_on, 1))
}

// The calendar is how the unknown days turn out, and the lookup keeps them from the package.
test "a plan gets its true answer, or fails for the first unknown day that it needs" (
  calendar: Calendar,
  days: Days,
  due: Offset,
  sent: Offset,
  hidden: [Offset; 3],
) {
  plan = Plan { due: day_at(due), send_on: day_at(sent) }
  unknown = hidden.map(day_at)
  checked = notice_period.check_plan(plan, period_of(days), day => {
    if unknown.has(day) { none } else { calendar.is_open(day) }
  }) catch problem {
    first = calendar.needed_days(plan, days).first_where(day => unknown.has(day))
    expect problem is :unknown_day(named, day) and named == plan.due and first == day
    return
  }

  expect not calendar.needed_days(plan, days).any(day => unknown.has(day))
  expect checked == notice_period.check_plan(plan, period_of(days), day => calendar.is_open(day))
}

test "a plan fails just when its period is short and its agreement is after the send day" (
  calendar: Calendar,
  days: Days,
  due: Offset,
  sent: Offset,
  made: Offset,
) {
  plan = Plan { due: day_at(due), send_on: day_at(sent) }
  period = notice_period.shortened_period(days, "Mandate 4471", day_at(made))
  send_by = calendar.send_day(calendar.debit_day(plan.due), days)
  is_refused = days < 10 and day_at(made) > send_by
  checked = notice_period.check_plan(plan, period, day => calendar.is_open(day)) catch problem {
    expect is_refused
    expect problem == :agreement_too_late(plan.due, send_by, "Mandate 4471", day_at(made))
    return
  }

  expect not is_refused and checked.deadline.send_by == send_by
}

// The agreement is dated up to two weeks before the deadline, and the plan is on either side of it.
test "a plan is judged by what's owed on its own day, and unknown days only fail it if they count" (
  calendar: Calendar,
  days: Days,
  due: Offset,
  sent: Near,
  lead: Days,
  hidden: [Days; 2],
) {
  debit = calendar.debit_day(day_at(due))
  send_by = calendar.send_day(debit, days)
  made = shifted(send_by, -lead)
  period = notice_period.shortened_period(days, "Mandate 4471", made)
  plan = Plan { due: day_at(due), send_on: shifted(made, sent) }
  owed = if days < 10 and plan.send_on < made { 10 } else { days }
  notice = calendar.days_between(plan.send_on, debit)
  truth = notice_period.check_plan(plan, period, day => calendar.is_open(day))
  expect truth.banking_days_owed == owed
  expect truth.is_late() == (plan.send_on >= debit or notice < owed)
  if plan.send_on >= debit { return }
  expect truth.banking_days_late == max(0, owed - notice)

  // These are days that the deadline doesn't need.
  unknown = hidden.map(back => shifted(min(send_by, plan.due), -1 - back))
  open =
    plan.send_on.through(debit).filter(day => plan.send_on < day < debit and calendar.is_open(day))
  is_short = open.count(day => not unknown.has(day)) < owed
  deciding = unknown.filter(day => is_short and day > plan.send_on).max()
  checked = notice_period.check_plan(plan, period, day => {
    if unknown.has(day) { none } else { calendar.is_open(day) }
  }) catch problem {
    expect problem is :unknown_day(named, day) and named == plan.due and deciding == day
    return
  }

  expect deciding is none and checked == truth
}

// No model or proof covers a lookup that changes its answers, but a result must still agree with
// itself.
test "a plan is judged by its own deadline" (days: Days, due: Offset, sent: Offset) {
  plan = Plan { due: day_at(due), send_on: day_at(sent) }
  checked = notice_period.check_plan(plan, period_of(days), _ => Random.below(4) == 0)
  send_by = checked.deadline.send_by
  expect plan.due <= checked.deadline.debit
  expect time.days_between(send_by, checked.deadline.debit) > days
  expect checked.is_late() == (plan.send_on > send_by)
  expect checked.banking_days_late <= max(0, time.days_between(send_by, plan.send_on))
}

// What a collection is worked out from. The office's calendar is open when it can send, apart from
// one long closure.
data Case {
  payer: Calendar,
  office: Calendar,
  closes: Near,
  closed_for: Days,
  days: Days,
  made: Near,
  due: Near,
  start: Offset,
}

fn Case.can_send(self, day: Date) -> Bool {
  @office.is_open(day) and not day_at(@closes) <= day < day_at(@closes + @closed_for)
}

fn Case.owed(self, day: Date) -> Int {
  if @days < 10 and day_at(@made) > day { 10 } else { @days }
}

fn Case.could_serve(self, day: Date, debit: Date) -> Bool {
  day_at(@start) <= day < debit and @payer.days_between(day, debit) >= @owed(day)
}

fn Case.serving_days(self, debit: Date) -> List<Date> {
  day_at(@start).through(debit).filter(day => @can_send(day) and @could_serve(day, debit))
}

fn Case.debit(self) -> Date {
  var day = day_at(@due)
  while not @payer.is_open(day) or @serving_days(day).is_empty() { day = shifted(day, 1) }
  day
}

// Calls the package, with lookups that don't know the given days.
fn Case.collect(self, payer_unknown: [Date] = [], office_unknown: [Date] = []) -> Collection {
  notice_period.collection(
    day_at(@due),
    notice_period.shortened_period(@days, "Mandate 4471", day_at(@made)),
    day => if payer_unknown.has(day) { none } else { @payer.is_open(day) },
    day_at(@start),
    day => if office_unknown.has(day) { none } else { @can_send(day) },
  )
}

test "collections agree with the model" (case: Case) {
  answer = case.collect()
  debit = case.debit()
  usual = case.payer.debit_day(day_at(case.due))
  expect answer.due == day_at(case.due) and answer.debit == debit
  expect answer.send_on == case.serving_days(debit).last()
  expect answer.banking_days_owed == case.owed(answer.send_on)
  expect answer.delay == case.payer.days_between(usual, shifted(debit, 1))
  expect answer.is_postponed() == (debit != usual)
}

// Whether `day` is in the span outside which neither lookup can change this answer. A day inside it
// needn't matter, and outcomes.tests checks just which do.
fn Case.may_need(self, answer: Collection, day: Date) -> Bool {
  earliest = if answer.is_postponed() { day_at(@start) } else { answer.send_on }
  (earliest <= day or answer.due <= day) and day <= answer.debit
}

test "a collection is the same when every day that it can't need is unknown" (case: Case) {
  answer = case.collect()
  days = day_at(-60).through(shifted(answer.debit, 30))
  payer_unknown = days.filter(day => not case.may_need(answer, day))
  office_unknown =
    days.filter(day => not case.may_need(answer, day) or not case.could_serve(day, answer.debit))
  expect case.collect(payer_unknown, office_unknown) == answer
}

test "a collection gets its true answer, or fails for an unknown day that it needs" (
  case: Case,
  payer_hidden: Offset,
  office_hidden: [Offset; 6],
) {
  truth = case.collect()
  (payer_unknown, office_unknown) = ([day_at(payer_hidden)], office_hidden.map(day_at))
  answer = case.collect(payer_unknown, office_unknown) catch NoCollection(problem) {
    match problem {
      :unknown_payer_day(due, day) =>
        expect due == truth.due and payer_unknown.has(day) and case.may_need(truth, day)
      :unknown_office_day(due, day) => {
        expect due == truth.due and office_unknown.has(day) and case.may_need(truth, day)
        expect case.could_serve(day, truth.debit)
      }
      :no_debit_served(_) => panic("every case has a debit that's served")
    }

    return
  }

  expect answer == truth
}

// The days that the office goes back by, latest first, if no agreement stops it.
fn Case.days_back(self, send_on: Date, asked: Spare) -> List<Date> {
  earlier = day_at(@start).through(send_on).filter(day => day != send_on and @can_send(day))
  copy earlier.reversed().first_items(asked)
}

fn Case.aim(
  self,
  asked: Spare,
  payer_unknown: [Date] = [],
  office_unknown: [Date] = [],
) -> AimedCollection {
  notice_period.aimed_collection(
    day_at(@due),
    notice_period.shortened_period(@days, "Mandate 4471", day_at(@made)),
    day => if payer_unknown.has(day) { none } else { @payer.is_open(day) },
    day_at(@start),
    day => if office_unknown.has(day) { none } else { @can_send(day) },
    asked,
  )
}

// Few cases have an agreement that's dated just before the send day, so this moves it there.
fn Case.agreed_lately(self) -> Case {
  early = Case { ..self, days: @days % 10, made: -15, start: -40 }
  made = time.days_between(day_at(0), early.collect().send_on) - 1
  Case { ..early, made: made.clamp(-15, 15) }
}

test "aim days agree with the model" (drawn: Case, asked: Spare) {
  case = each(drawn, drawn.agreed_lately())
  answer = case.aim(asked)
  expect answer.collection == case.collect()

  (send_on, debit) = (answer.collection.send_on, answer.collection.debit)
  var back = case.days_back(send_on, asked)
  back.truncate(back.find_where(day => not case.could_serve(day, debit)) else back.size)
  expect answer.aim_on == (back.last() else send_on) and answer.spare_days == back.size
}

// Whether the office's last day, up to and including `from`, serves in some outcome.
fn Case.may_go_on(self, from: Date, debit: Date, unknown: [Date]) -> Bool {
  days = day_at(@start).through(from)
  last_known = days.last_where(day => @can_send(day) and not unknown.has(day)) else days[0]
  last_known.through(from)
    .any(day => (unknown.has(day) or @can_send(day)) and @could_serve(day, debit))
}

test "an aim day fails for the first unknown office day on the way back, if it could matter" (
  drawn: Case,
  asked: Spare,
  hidden: [Spare; 2],
) {
  case = each(drawn, drawn.agreed_lately())
  truth = case.aim(asked)
  (due, send_on) = (truth.collection.due, truth.collection.send_on)

  // A postponed collection may need the earlier days itself.
  if truth.collection.is_postponed() { return }

  back = case.days_back(send_on, asked)
  stop = back.first_where(day => not case.could_serve(day, truth.collection.debit))
  earliest =
    stop else (if back.size < asked { day_at(case.start) } else { back.last() else send_on })
  unknown = hidden.map(days => shifted(send_on, -1 - days))
  if unknown.filter(day => day >= earliest).max() is some(first)
      and case.may_go_on(first, truth.collection.debit, unknown) {
    expect case.aim(asked, [], unknown) fails NoCollection.unknown_office_day(due, first)
  } else {
    expect case.aim(asked, [], unknown) == truth
  }
}

test "an aim day fails for an unknown payer's day just if that day decides it" (
  drawn: Case,
  asked: Spare,
  hidden: Spare,
) {
  case = drawn.agreed_lately()
  found = case.collect()
  unknown = shifted(found.send_on, -hidden)

  // The day mustn't be one that the collection itself needs, or that's closed either way.
  if found.is_postponed() or unknown >= found.due { return }
  if case.payer.has_weekends and unknown.weekday() > 5 { return }
  offset = Offset.of(time.days_between(day_at(0), unknown)) else return

  others = case.payer.holidays.filter(holiday => holiday != offset)
  if_open = Case { ..case, payer: Calendar { ..case.payer, holidays: others } }
  if_closed = Case { ..case, payer: Calendar { ..case.payer, holidays: others + [offset] } }
  if if_open.aim(asked) == if_closed.aim(asked) {
    expect case.aim(asked, [unknown]) == if_open.aim(asked)
  } else {
    expect case.aim(asked, [unknown]) fails NoCollection.unknown_payer_day(found.due, unknown)
  }
}

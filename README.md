# notice_period

A Stet package for collectors of recurring payments, who must tell payers before each debit. Give it
due dates, a notice period in banking days and the payer's calendar. It returns the last day on
which each notice may go out, and says which planned send dates are late. Given your office's
calendar too, it finds the earliest debit that you can still give notice of, and a day to aim for
with days to spare. It needs no grants.

Add it to your program, where DIR is this folder:

    stet add DIR billing/notice_period

```stet
import time { Date }
import billing/notice_period { Period, Plan }

// A real list has all of the payer's holidays for the year.
const holidays = [Date { year: 2027, month: 12, day: 27 }, Date { year: 2027, month: 12, day: 28 }]

// The list ends with 2027, so for any other year the answer is none: "I don't know".
fn is_banking_day(day: Date) -> Bool? {
  if day.year != 2027 { return none }
  day.weekday() <= 5 and not holidays.has(day)
}

fn can_send(day: Date) -> Bool { day.weekday() <= 5 }

fn main() {
  due = Date { year: 2027, month: 1, day: 30 }  // A Saturday.
  for deadline in notice_period.deadlines([due], Period.standard(), is_banking_day) {
    // Prints "debit on 2027-02-01, send by 2027-01-17".
    Console.print("debit on {deadline.debit}, send by {deadline.send_by}")
  }

  plan = Plan { due, send_on: Date { year: 2027, month: 1, day: 19 } }
  for checked in notice_period.check_plans([plan], Period.standard(), is_banking_day) {
    // Prints "banking days late: 2".
    if checked.is_late() { Console.print("banking days late: {checked.banking_days_late}") }
  }

  // The notice was missed. It's now Saturday, and the office only sends on weekdays.
  today = Date { year: 2027, month: 1, day: 16 }
  missed = notice_period.collection(due, Period.standard(), is_banking_day, today, can_send)

  // Prints "send on 2027-01-18, debit on 2027-02-02, delay 1".
  Console.print("send on {missed.send_on}, debit on {missed.debit}, delay {missed.delay}")

  // With more time in hand, ask for two spare days, in case the printer fails.
  start = Date { year: 2027, month: 1, day: 4 }
  aimed = notice_period.aimed_collection(due, Period.standard(), is_banking_day, start, can_send, 2)

  // Prints "aim for 2027-01-13, with 2 to spare before 2027-01-15".
  last_chance = aimed.collection.send_on
  Console.print("aim for {aimed.aim_on}, with {aimed.spare_days} to spare before {last_chance}")

  next_year = Date { year: 2028, month: 1, day: 4 }
  _ = notice_period.deadline(next_year, Period.standard(), is_banking_day) catch problem {
    // Prints "the due date 2028-01-04 needs 2028-01-04, which the calendar doesn't know".
    Console.print("{problem}")
  }
}
```

demo/main.stet is a longer program, with holidays and a shortened period.

| Call | What it gives |
|-|-|
| `Period.standard()` | The standard period, 10 banking days. |
| `Period.of(days)` | A period of 10 banking days or more. It fails for fewer. |
| `shortened_period(days, name, date)` | A period that an agreement allows. It fails if `days` is negative or the name has no visible letter or digit. |
| `deadlines(schedule, period, is_banking_day)` | For each due date, its `due`, `debit`, `send_by` and `period`. |
| `check_plans(plans, period, is_banking_day)` | For each plan, its `deadline`, `send_on`, `banking_days_owed`, `is_late()` and `banking_days_late`. |
| `collections(schedule, period, is_banking_day, start, can_send)` | For each due date, its `due`, `debit`, `send_on`, `banking_days_owed`, `delay`, `is_postponed()` and `period`. |
| `aimed_collections(schedule, period, is_banking_day, start, can_send, spare_days)` | For each due date, its `collection`, `aim_on` and the `spare_days` that it got. |

`deadline`, `check_plan`, `collection` and `aimed_collection` do the same for a single date or plan.

## How days are counted
- A due date on a non-banking day first moves to the next banking day, the `debit` day.
- `send_by` is the latest day before the debit that leaves the period's banking days between the
  two, not counting either. It may be a weekend or a holiday. If you can't send then, check a plan
  for an earlier day.
- A notice is owed the period's banking days, or the standard if the period is below that and its
  agreement is dated after the notice's day. A plan passes if it's before the debit and gives the
  days owed on its own day.
- A plan is late by the banking days after `send_by`, up to and including its own day. The count
  carries on past the debit, however far. But one from before a shortened period's agreement is late
  by as many banking days as it falls short of the standard, though it's before `send_by`.

## The lookup
It answers `true`, `false`, or `none` for a day that it doesn't know. One that returns a plain
`Bool` works too, but it has to know the holidays of every year that you use. Either kind is taken
at its word, and must give the same answer whenever it's asked about the same date.

A deadline needs each day from the due date to the debit, and each day after `send_by` up to the
debit. A plan after `send_by` also needs each day up to and including its own. One from before a
shortened period's agreement needs each day between its own and the debit, unless the known ones
already give the standard. An unknown day that isn't needed changes nothing, even if it's `send_by`
itself.

A million due dates with the standard period take under a second on a simple calendar, but one plan
that's to be sent on 9999-12-31 takes about 50 ms, if the lookup answers for every day until then.

## When there's no answer
A deadline or a plan fails with a `NoDeadline`, whose `due` is the due date as you gave it. A list
fails at its first due date or plan that has no answer.

| Case | Why |
|-|-|
| `no_debit_day(due)`, `no_send_day(due)` | The calendar has too few banking days in the years 0 to 9999. |
| `unknown_day(due, day)` | The lookup doesn't know a needed day. `day` is the first one met, going forward from the due date to the debit, then back from the debit, then forward to a late plan's day. For a plan from before the agreement, it's the latest that's needed. |
| `agreement_too_late(due, send_by, agreement_name, agreement_date)` | The period is below the standard, and its agreement is dated after the send day. |

A failure to find the send day comes first, then one for the agreement, and then one for an unknown
day in counting lateness.

## Collections
A deadline may already have passed, or fall on a day when your office is shut. A collection says
what you can still do. `start` is the first day on which a notice can go out, and may be after the
due date. `can_send` is the office's lookup. It answers as the payer's does, and has no effect on
which days are banking days.

A day *serves* a debit if the office can send on it, it's on or after `start` and before the debit,
and the days owed on it lie between the two, not counting either.
- `debit` is the earliest banking day, on or after the due date, that some day serves. That may
  mean waiting for the agreement's date.
- `send_on` is the latest day that serves it, and `banking_days_owed` is what's owed on that day.
  Under a shortened period, an earlier day may be before the agreement, and so not serve.
- `delay` counts the banking days after the usual debit day, up to and including `debit`. The usual
  one is the first banking day on or after the due date. `is_postponed()` is whether they differ.
- `period` is the one that you gave, with its agreement, even where the standard was owed.

Each due date is worked out alone, so two may share a debit day. A schedule fails at its first due
date that has no answer, with a `NoCollection`, whose `due` is the due date as you gave it.

| Case | Why |
|-|-|
| `no_debit_served(due)` | No debit up to 9999-12-31 is served, however the unknown days turn out. |
| `unknown_payer_day(due, day)`, `unknown_office_day(due, day)` | The answer depends on unknown days, and `day` is one that could change it. |

A collection gives its answer whenever that's the same however the unknown days turn out. Otherwise
it works out the debit and the send day as if they were all open, and names the first unknown day
that those rest on. It goes forward from the due date to the usual debit day, back from there to the
send day if the known days don't give what's owed, and forward to the debit. The office's send day
comes last. Either lookup may be asked about days that it needn't know.

A million collections with the standard period take under a second on simple calendars, if they're
kept or put off by a few weeks. A search that runs on to 9999-12-31 takes about 50 ms.

## Spare days
A collection's send day is the last that will do. Ask for spare days to get an earlier one to aim
for as well. A negative number fails with `NegativeSpareDays`.
- `collection` is just what it would be without spare days.
- `aim_on` is that many days before the send day, counting those on which the office can send, even
  if they're the payer's holidays. If too few are left from `start` on, it's the earliest of them,
  or the send day if there's none.
- `spare_days` is how many such days it went back, which may be fewer than you asked for.

Every spare day can be used: each office day from the aim day to the send day serves the debit.
Under a shortened period, an office day may be before the agreement and not give the standard. Going
back stops at the first such day, which isn't counted, so you get fewer spare days. A day before the
agreement is still used if it's reached and serves.

A call gives its answer whenever that's the same however the unknown days turn out. Otherwise it
fails with the collection's own `NoCollection` first, and then with one of these, in this order. A
schedule fails at its first due date that has no answer.

| Case | Why |
|-|-|
| `unknown_office_day(due, day)` | `day` is the first on the way back that the office's lookup doesn't know, and it could change the aim day or the count. |
| `unknown_payer_day(due, day)` | The way back reaches an office day before the agreement, and the payer's unknown days decide whether it gives the standard period. `day` is the latest of them. |

A million due dates with five spare days each take under a second on simple calendars. The time
grows with the days gone back, to about 60 ms for one that goes from the year 9999 to the year 0.

## Shortened periods
A period below the standard can only come from `shortened_period`, which is marked as an opt-out:

```stet
period = notice_period.shortened_period(3, "Mandate 4471", Date { year: 2026, month: 11, day: 2 })
```

Each result then has that `name` and `date` in `period.agreement`. If the period is below the
standard, a deadline fails when the agreement is dated after its `send_by`, and so does a plan for
it. The same day is fine. Otherwise, a plan for a day before the agreement is owed the standard, and
is flagged if it gives less. A collection never fails for the agreement's date, but is owed the
standard until then.

The name needs at least one visible letter or digit, in any script, so "-" is refused as unnamed.
"N/A" passes, since the package can't know whether an agreement exists, or what it allows. So does a
letter that looks like a dash, such as "ー" (U+30FC).

To ban shortened periods, name the opt-out in your package.stet:

    limits
      nobody may use billing/notice_period.shortened_period

That's the ban to use. It refuses a program that could make a shortened period, in its own code or
through any package, even a `trusted` one.

`nobody may use other opt-outs` stops less. It covers your own code and the packages that you don't
trust, but **a `trusted` package can still make a shortened period**, and your program then gets
send days for it. Those results still name their agreement.

Even with no ban, a package that you don't trust can only call `shortened_period` if you grant that.
No ban stops a caller from passing a lookup that counts days when banks are shut, and there's no
floor in calendar days.

## What's proved
These hold for every date and period, and for any lookup of either kind that only computes. One that
reads a file or the clock, or logs, is allowed but isn't covered. "Banking day" means whatever your
lookup says, and the proofs rely on Stet's own dates and Unicode tables.
- A deadline's debit day is the first banking day on or after the due date.
- A notice sent on `send_by` or earlier precedes the debit and gives the whole period. One sent on
  any later day doesn't.
- A plan passes exactly when a notice on its day precedes the debit and gives the days owed on that
  day, which are its `banking_days_owed`. Any other is flagged, with the count described above. If
  it's before the debit, that's how many banking days of notice the payer would lose.
- No answer rests on a guess: it's the same however either lookup's unknown days turn out.
- A deadline or a plan fails for an unknown day only if it needs that day, as "The lookup"
  describes. The failure names the first one met.
- A collection, with or without spare days, fails for an unknown day only if that day could change
  the answer: there are two outcomes that differ in that day alone, and don't give the same one. It
  fails as having no debit that's served only if no outcome has one.
- Every collection can be carried out: `send_on` serves its debit, which is a banking day and never
  before the due date. No earlier debit is served, and no later day serves this one.
- A collection's days owed, delay and `is_postponed()` are as described above.
- Asking for spare days never changes a collection, though the call may fail for an unknown day on
  the way back. Any number of them is accepted, unless it's negative.
- The office can send on the aim day, which is never before `start` or after the send day. A notice
  that's sent on any office day from then to the send day gives the days owed.
- The aim day, and the number of spare days that it got, are as described above.
- Every due date and plan gets its own answer, in order. A call fails only for a reason in the
  tables above. The failure says which, and names the first such due date as you gave it.
- A period is refused only if its days are negative or above 2^56, if it's below the standard and
  comes from `Period.of`, or if its agreement counts as unnamed.
- Every period below the standard has an agreement, with the name and date that were given, and
  every result carries the period that it was asked for.
- No deadline has a period below the standard under an agreement dated after its `send_by`, and no
  collection is owed less than the standard under one dated after its `send_on`.
- Every agreement's name has a letter or a digit, and none is only spaces and characters which
  Unicode marks as ignorable. A name with an ASCII letter or digit in it is always accepted.
- The package doesn't panic or loop forever, unless your lookup does or memory runs out. This rests
  on the `must` lines in notice_period.stet, and a test fails if one is removed.

**Under a shortened period, sending early isn't always safe.** A day before a deadline's `send_by`,
or before a collection's `send_on` or `aim_on`, may come before the agreement and give less than the
standard. Check a plan for that day, or ask for spare days.

## What's only tested
- That the standard period is 10 banking days. The proofs would hold for another number.
- That the letter or digit has to be visible, and that those of other scripts are accepted. This is
  tried for every character. Two letters that show as a blank are listed by hand, so another may be
  missing.
- The wording of each failure.
- Which unknown day a collection's failure names, when several could change it.
- What each ban stops, in an importer's own code, a granted package and a trusted one, and that a
  package which isn't trusted needs a grant for `shortened_period`.
- That an importer can't forge a `Period`, or call the private module that counts without one.
- That nothing else is public. A new call, constant, format or module fails test/interface.sh until
  it's listed there.
- That an importer can't change any field of a result, and so can't take its agreement off.
- That a lookup can't change its caller's variables, and that one which logs gets the same answers.
- That a plan after its `send_by` is flagged, even if the lookup changes its answers during the
  call. The dates and the count can't be relied on then.

The tests also compare the answers with a slow model, on generated calendars with and without
unknown days. The checks from an importer's side are scripts, which `stet test --scripts` runs.

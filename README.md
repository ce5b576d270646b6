# notice_period

A collector of recurring payments must tell the payer before each debit, and the notice is counted
in banking days. This Stet package works out when each notice has to go out. You give it due dates,
a notice period and the payer's calendar. It needs no grants.

| When you want to know | Ask for | By calling |
|-|-|-|
| What's the last day on which the notice may go out? | A deadline | `deadlines` |
| Is the day that I've chosen late, and by how much? | A checked plan | `check_plans` |
| Given today's date and the days my office works, when can I send, and must the debit wait? | A collection | `collections` |
| Which earlier day should I try for, in case sending fails? | An aim day | `aimed_collections` |

## Find your deadlines
Add the package to your program, where DIR is this folder:

    stet add DIR billing/notice_period

Put this in src/main.stet, and run it with `stet run`:

```stet
import time { Date }
import billing/notice_period { Period }

// A real list has all of the payer's holidays for the year.
const holidays = [Date { year: 2027, month: 3, day: 26 }, Date { year: 2027, month: 3, day: 29 }]

// The list only covers 2027, so for any other year the answer is none: "I don't know".
fn is_banking_day(day: Date) -> Bool? {
  if day.year != 2027 { return none }
  day.weekday() <= 5 and not holidays.has(day)
}

fn main() {
  schedule = [Date { year: 2027, month: 2, day: 26 }, Date { year: 2027, month: 3, day: 26 }]
  for deadline in notice_period.deadlines(schedule, Period.standard(), is_banking_day) {
    Console.print("due {deadline.due}, debit {deadline.debit}, send by {deadline.send_by}")
  }
}
```

It prints:

```text
due 2027-02-26, debit 2027-02-26, send by 2027-02-11
due 2027-03-26, debit 2027-03-30, send by 2027-03-11
```

The second due date is a holiday, so its debit moves to the next banking day. The standard period is
10 banking days, and that many lie between each send day and its debit, not counting either. If an
answer needs a day that your calendar doesn't know, the call fails and names that day.

demo/main.stet is a longer program, which also checks plans and shortens the period.

## Shorten the period, or ban that
`Period.of(days)` makes a period of 10 banking days or more. A shorter one can only come from
`shortened_period`, an opt-out that takes the name and date of the agreement which allows it. Every
result then carries those in `period.agreement`.

```stet
period = notice_period.shortened_period(3, "Mandate 4471", Date { year: 2026, month: 11, day: 2 })
```

**Under a shortened period, sending early isn't always safe.** A notice from before the agreement's
date is still owed the standard period. So a day before a `send_by`, `send_on` or `aim_on` may give
too little. Check a plan for that day, or ask for spare days.

To ban shortened periods, name the opt-out in your package.stet:

    limits
      nobody may use billing/notice_period.shortened_period

This refuses a program that could make one, in its own code or through any package, even a `trusted`
one. Even with no ban, a package that you don't trust needs your grant to call `shortened_period`.

**The general ban, `nobody may use other opt-outs`, doesn't stop a `trusted` package.** It covers
only your own code and the packages that you don't trust. A trusted one can still make a shortened
period, and your program then gets send days for it, though they do name their agreement.

No ban stops a caller from passing a calendar that counts days when banks are shut, and there's no
floor in calendar days.

## What's proved
These hold for every date and period, and for any calendar that only computes. One that reads a file
or the clock, or logs, is allowed but isn't covered. "Banking day" means whatever your calendar
says, and the proofs rely on Stet's own dates and Unicode tables.
- A deadline's debit is the first banking day on or after the due date. A notice that's sent on
  `send_by` or earlier precedes it and gives the period's days. One that's sent later doesn't.
- A plan passes exactly when a notice on its day precedes the debit and gives the days owed on that
  day. Any other is flagged. If it's before the debit, it's late by as many banking days as the
  payer would lose.
- A collection can be carried out. Its debit is a banking day, on or after the due date. The office
  can send on its send day, which isn't before your start day and gives the days owed. No earlier
  debit would do, and nor would any later send day.
- Every spare day can be used. The office can send on the aim day, which is never before your start
  day or after the send day, and each office day from then to the send day gives the days owed.
  Asking for spare days never changes a collection, though the call may fail for an unknown day.
- The days owed, the lateness, the delay, the aim day and its spare days are just as the fine print
  describes them.
- No answer rests on a guess. It's the same however the days that a calendar doesn't know turn out.
- A deadline or a plan fails for an unknown day only if it needs that day, and names the first one
  met. A collection or an aim day fails for one only if that day could change the answer.
- Every due date and plan gets its own answer, in order. A call fails only for a reason that the
  fine print gives. The failure says which, and names the first such due date as you gave it.
- A period is refused only if its days are out of range, if it's below the standard and comes from
  `Period.of`, or if its agreement counts as unnamed.
- Every period below the standard has an agreement, with the name and date that were given, and
  every result carries the period that it was asked for. No deadline or collection is owed less than
  the standard under an agreement that's dated after its send day.
- Every agreement's name has a letter or a digit, and none is only spaces and characters which
  Unicode marks as ignorable. A name with an ASCII letter or digit in it is always accepted.
- The package doesn't panic or loop forever, unless your calendar does or memory runs out. This
  rests on the `must` lines in notice_period.stet, and a test fails if one is removed.

The claims are on the public functions and types, and those that compare two calls are in laws/.

## What's only tested
- The standard period is 10 banking days. The proofs would hold for another number.
- A name's letter or digit has to be visible, and may be from any script. This is tried for every
  character. Two letters that show as a blank are listed by hand, so another may be missing.
- The wording of each failure is only tested. So is the choice of day when several unknown days
  could change a collection.
- Each ban stops what's said above, and a package that isn't trusted needs its grant.
- An importer can't forge a `Period`, change any field of a result, or call the private module that
  counts without a period. No call or type is public but those that test/interface.sh lists.
- A calendar can't change its caller's variables, and one that logs gets the same answers.
- A plan after its `send_by` is flagged even if the calendar changes its answers during the call.
  The dates and the count can't be relied on then.

The tests also compare the answers with a slow model, on generated calendars with and without
unknown days. `stet test --scripts` adds the checks from an importer's side, and runs the example
above.

## The fine print
| Call | What it gives for each due date or plan |
|-|-|
| `deadlines(schedule, period, is_banking_day)` | `due`, `debit`, `send_by` and `period` |
| `check_plans(plans, period, is_banking_day)` | `deadline`, `send_on`, `banking_days_owed`, `is_late()` and `banking_days_late` |
| `collections(schedule, period, is_banking_day, start, can_send)` | `due`, `debit`, `send_on`, `banking_days_owed`, `delay`, `is_postponed()` and `period` |
| `aimed_collections(schedule, period, is_banking_day, start, can_send, spare_days)` | `collection`, `aim_on` and `spare_days` |

`deadline`, `check_plan`, `collection` and `aimed_collection` do the same for a single date or plan.
A list fails at its first due date or plan that has no answer, and a failure's `due` is that due
date as you gave it.

### Calendars
You pass each calendar as a lookup. `is_banking_day` is the payer's, and `can_send` is your
office's, which has no effect on which days are banking days. A lookup answers `true`, `false`, or
`none` for a day that it doesn't know. One that returns a plain `Bool` works too, but it has to know
the holidays of every year that you use. A lookup is taken at its word, and must give the same
answer whenever it's asked about the same date. It may be asked about days that it needn't know.

### Periods
A notice is *owed* the period's banking days. But if the period is below the standard, and its
agreement is dated after the notice's day, the notice is owed the standard.

A period is refused with an `InvalidPeriod`:

| Case | Why |
|-|-|
| `out_of_range(days)` | The number of days is negative, or above 2^56. |
| `shorter_than_standard(days)` | `Period.of` was given fewer than 10. |
| `unnamed_agreement` | The name has no visible letter or digit, in any script. |

So the name "-" is refused. "N/A" passes, since the package can't know whether an agreement exists
or what it allows, and so does a letter that looks like a dash, such as "ー" (U+30FC).

### Deadlines and plans
`send_by` may be a weekend or a holiday. If you can't send then, check a plan for an earlier day,
which you write as `Plan { due, send_on }`.

A plan is late by the banking days after `send_by`, up to and including its own day, however far
past the debit that is. But a plan from before a shortened period's agreement is late by as many
banking days as it falls short of the standard, even though it's before `send_by`.

A deadline or a plan fails with a `NoDeadline`:

| Case | Why |
|-|-|
| `no_debit_day(due)`, `no_send_day(due)` | The calendar has too few banking days in the years 0 to 9999. |
| `agreement_too_late(due, send_by, agreement_name, agreement_date)` | The period is below the standard, and its agreement is dated after `send_by`. The same day is fine. |
| `unknown_day(due, day)` | The lookup doesn't know a day that's needed, and `day` is the first one met. |

The days that are needed are met in this order, and no other day matters, not even `send_by` itself.
1. A deadline goes forward from the due date to the debit.
2. It then goes back from the debit to the day after `send_by`. The agreement's date is checked
   next.
3. A plan that's after `send_by` goes forward to its own day. One from before a shortened period's
   agreement goes back to the day after its own, unless the known days already give the standard.

### Collections
`start` is the first day on which a notice can go out, and may be after the due date. A day *serves*
a debit if the office can send on it, it's on or after `start` and before the debit, and the days
owed on it lie between the two, not counting either.
- `debit` is the earliest banking day, on or after the due date, that some day serves. That may mean
  waiting for the agreement's date, which never makes a collection fail.
- `send_on` is the latest day that serves it, and `banking_days_owed` is what's owed on that day.
- `delay` counts the banking days after the usual debit day, up to and including `debit`. The usual
  one is the first banking day on or after the due date, and `is_postponed()` says if they differ.
- `period` is the one that you gave, with its agreement, even where the standard was owed.

Each due date is worked out alone, so two may share a debit day. A collection fails with a
`NoCollection`:

| Case | Why |
|-|-|
| `no_debit_served(due)` | No debit up to 9999-12-31 is served, however the unknown days turn out. |
| `unknown_payer_day(due, day)`, `unknown_office_day(due, day)` | The answer depends on unknown days, and `day` is one that could change it. |

To choose that day, it works out the debit and the send day as if every unknown day were open, and
names the first unknown one in this order:
1. It goes forward through the payer's days, from the due date to the usual debit day.
2. It goes back from there to the send day, unless the known days give what's owed.
3. It goes forward from the usual debit day to the debit.
4. The office's send day comes last.

### Aim days
`aim_on` is as many days before the collection's send day as you ask for, counting those on which
the office can send, even if they're the payer's holidays. `spare_days` is how many it went back,
which may be fewer. Going back stops if the office has no earlier day from `start` on, or if its
next one doesn't serve the debit. That can only be a day from before a shortened period's agreement,
though such a day is used if it's reached and serves. With no spare day, `aim_on` is the send day.

A negative number fails with `NegativeSpareDays`. Otherwise a call fails for the collection's own
reason first, and then for one of these, in this order:

| Case | Why |
|-|-|
| `unknown_office_day(due, day)` | `day` is the first on the way back that the office's lookup doesn't know, and it could change the aim day or the count. |
| `unknown_payer_day(due, day)` | The way back reaches an office day before the agreement, and the payer's unknown days decide whether it gives the standard period. `day` is the latest of them. |

### Speed
With the standard period and simple calendars, a million deadlines take under a second. So do a
million collections that are kept or put off by a few weeks, or that have five spare days each. The
time grows with the days that are searched or counted, so one plan, search or way back that spans
thousands of years takes about 50 ms.

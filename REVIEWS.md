# Reviews

## 2027-01-07, of 061419d
I found one bug, which is a needless failure. I saw no wrong date or count, and no panic.

Dates are in 2027 unless a year is given. The payer's banking days are Monday to Friday, except
12-27 and 12-28, and that lookup knows no day outside 2027, as in README.md's example. The office
sends on every Monday to Friday, unless a case says otherwise.

### Bug: a collection fails for an unknown payer's day that can't change its answer
In cases 1 and 2, the office is shut from 2026-12-24 to 01-03.

| Case | Input to `collection` | The right answer |
|-|-|-|
| 1 | Three days under "Mandate 4471", dated 2026-11-02. Due 01-07, start 2026-11-01. | Debit 01-07, send 2026-12-23, 3 owed, delay 0. |
| 2 | The standard period. Due 01-08, start 2026-12-28. | Debit 01-19, send 01-04, 10 owed, delay 7. |
| 3 | Three days under that name, dated 01-04. Due 01-06, start 2026-12-30. | Debit 01-08, send 01-04, 3 owed, delay 2. |

**What it did:** each call fails with `unknown_payer_day`, as in "the due date 2027-01-07 needs
2026-12-31, which the payer's calendar doesn't know". Given case 1's due date, `collections` and
`aimed_collections` fail for the whole schedule.

**Why those are right:** rule 10 of NOTES.md says that a call fails for an unknown day only if it
needs that day. The package itself gives the answers above, both when the payer's unknown days are
all open and when they're all closed.
1. The three days owed are 01-04 to 01-06, which are known. With start 2026-11-02, one day later,
   the same lookups get the right answer.
2. No notice can go out before 01-04, so no earlier day can count. With start 2026-12-31 or 01-04,
   the same lookups get the right answer.
3. A notice that's sent before the agreement is owed 10 days. It has at most 6 before 01-08,
   whatever 2026-12-31 is.

README.md's "Collections" lists some days that are never needed, and these aren't among them. If
the owner means every other day to count as needed, then it's rule 10 that has to change.

### For the owner to decide
These gaps are already named in README.md or NOTES.md. I tried each, and each could hurt a user.
1. **Spare days that can't be used** (NOTES.md, question 2). Three days agreed on 01-22, due 01-29,
   start 01-04, asking for 7: aim 01-14, gets 7. But a notice that slips to any of 01-15 to 01-21 is
   owed 10 banking days, and gives 9 to 5. Nothing in the answer says so.
2. **The aim day departs from the ticket** (NOTES.md, question 1). In that case, asking for 2 to 6
   gives aim 01-22, and gets 1. The ticket's rule gives 01-21 for 2, which would break rule 11.
3. **A plan from before the agreement passes with the short period.** Two days agreed on Saturday
   01-23, due 01-27: `send_by` is Sunday 01-24. README.md says to send earlier if you can't send
   then, and a plan for Friday 01-22 passes. That payer gets 2 banking days with no agreement yet,
   where `collection` with start 01-20 puts the debit off to 01-28. An earlier ticket asked for
   plans to work this way, but collections and aim days have since been given the stricter rule.
4. **Two that the owner has already accepted.** A lookup that calls every day a banking day gives
   01-29 a send day of 01-18, or 8 weekdays, despite a ban. And 100 plans for 9999-12-31 take about
   5 seconds, if the lookup knows every year.

### What I tried
All of it was from a program that imports the package.
- 300,000 random pairs of calendars, against a slow model of my own, with periods of 0 to 13 days,
  agreements and start days on both sides of the due date, and 0 to 13 spare days. Every deadline,
  plan, collection and aim day agreed. With one payer's day hidden, no collection or aim day was a
  guess, but 22,490 of the 125,752 failures had the same answer either way, as in the bug above.
- The first and last dates as due date and start, periods up to 2^56, offices that send once or
  never, and the most spare days. Those 135 calls took 4 seconds in all. A million due dates took
  0.5 seconds with five spare days, and 4 seconds when they were up to a year overdue.
- Getting round the ban by a constant, a default, a named import, a closure, a stored function, a
  method of my own and JSON. None of them compiled.
- Blank, invisible and non-Latin names for an agreement, and README.md's example, which prints what
  it says.

## 2027-01-07, a second review, of e05846e
I found one small bug, in a ban that README.md offers. I saw no wrong date or count, and no panic.
The bug above is still there. Dates and lookups are as above.

### Bug: `nobody may use other opt-outs` lets a trusted package shorten the period
**Input:** a program adds this package and another, `other/hurry`, whose `short()` returns
`shortened_period(3, "Mandate 4471", …)`, dated 2026-11-02. In the program's package.stet, the entry
for `other/hurry` ends in `trusted`, and the limits are `nobody may use other opt-outs`. Its `main`
asks for the deadline of 01-29, with the period `hurry.short()`.

**The right answer:** the program is refused. README.md says that this line "bans it too", and rule
7 of NOTES.md says that a program with a ban can't get a send day for a shortened period. The same
program is refused under `nobody may use billing/notice_period.shortened_period`.

**What it did:** `stet release` passed, and the program gave the send day 01-25, with 3 banking
days. The result does name its agreement, and the release lists the opt-out under "Risks".

Stet means that line to work this way (`stet doc 15.6`, "Trusted packages"). So if the owner is
content with it, it's README.md and rule 7 that promise too much.

### For the owner to decide
1. **Spare days can fail for an unknown office day that can't change the answer.** Three days agreed
   on 01-04, due 01-08, start 2026-12-28, asking for 2, and an office lookup that knows only 2027.
   The call fails as needing 2026-12-31. But the answer is send 01-04, aim 01-04, gets 0, whether
   the unknown days are open or shut, since no day from the start to the agreement gives 10 banking
   days. The ticket asks for this failure and README.md describes it, but rule 10 reads against it,
   and one such due date fails a whole schedule.
2. **A dash that Unicode calls a letter names an agreement.** "-" and "－" are refused, since exports
   write them for an empty field. But the look-alikes "ー" (U+30FC), "ｰ" (U+FF70) and "ـ" (U+0640) are
   each accepted alone. That follows NOTES.md's rule on letters, and leaves a short period whose
   agreement nobody could find.

### What I tried
All of it was from programs that import the package.
- 200,000 random cases with several unknown days in both lookups at once, against my own model.
  Each of the 150,862 collections and 142,922 aim days held for five ways of filling those days in.
  Every failure named the first day in README.md's order, apart from 3,904 that named a payer's day
  which the model didn't need, as in the first review's bug.
- A million calls whose lookups answer at random each time. None panicked or gave dates out of order.
- Changing a result or a period through `edit` patterns, `take`, `swap`, `replace`, a nested field
  and a JSON wrapper. None of them compiled.
- Getting round the grant and both bans from a second package, by a constant, a default, a port and
  a trait. Also the named ban in a library, and with the package added under another name. All
  were refused, as was a trusted folder under `other opt-outs`.
- Releasing the package, and README.md's example under `must not panic` and `must terminate`, with
  and without a lookup that logs. All passed.
- A million late plans took 3 seconds. A million due dates took 2 seconds with an office that sends
  once a month, and also with an agreement still to come. A thousand that were due on the
  placeholder date 0001-01-01 took 12 seconds, with a lookup that knows every year.

# Notes

## Rules that must always hold
1. A payer always gets the days owed: the notice precedes the debit, and at least that many banking
   days lie between the two, not counting either. Nobody is owed less than the standard period
   unless the result names an agreement that allows it, dated no later than their send day. That
   goes for a deadline, a collection, a plan that passes and every spare day.
2. Nobody is hurried or kept waiting needlessly. No day after a deadline would give the full period.
   No debit before a collection's is served, and no day after its send day serves its debit.
3. A due date on a non-banking day moves to the next banking day before anything is counted.
4. A plan passes exactly when a notice on its day precedes the debit and gives the payer the days
   owed on that day. Any other is flagged, with the number of banking days it's late by.
5. Every collection can be carried out: its send day serves its debit, which is a banking day and
   never before the due date. README.md says when a day serves a debit.
6. Every spare day can be used. The aim day is an office day from the start day to the send day, and
   each office day from it to the send day serves the debit. Asking for spare days never changes
   the collection.
7. The office's lookup never affects which days count as banking days.
8. Every due date gets its own answer, in the schedule's order.
9. No answer rests on a guess: it's the same however either lookup's unknown days turn out. Nor is
   an answer withheld for unknown days that can't change it, and the day that a collection's
   failure names is one that could.
10. A program whose ban names the opt-out can't make a shortened period, or get a send day for one,
    by the calendar that it passes, even through a trusted package. With no ban, an untrusted
    package needs a grant for the opt-out.
11. An importer can read every part of a result, and can't change any, including its agreement.
12. No input makes the package panic or loop forever, unless the caller's lookup does.

## Other rules
- The standard period is fixed in the package, since a caller who could choose it could get round
  the ban on shorter periods.
- An agreement may allow 0 banking days. The send day is then the day before the debit.
- `shortened_period` accepts a period that isn't shorter than the standard, and keeps its agreement.
- An agreement's name is kept as it's written, without trimming. Letters and digits are Unicode's
  letters and decimal digits, so other numerals, such as "½", "①" or "Ⅷ", aren't a name alone.
- A deadline reports an unknown day on the way back from the debit at once, even if the period is
  too long to fit after 0000-01-01. That date isn't needed then, as no send day comes before it.
- A schedule may be empty or unsorted, and may repeat a date. Today's date plays no part, so a
  deadline may already have passed.
- Spare days have no upper limit. A negative number is refused before either lookup is asked, even
  for an empty schedule.

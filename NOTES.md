# Notes

## Rules that must always hold
1. A payer who is told by the send day gets the full period: at least that many banking days lie
   between the send day and the debit, not counting either. The notice always precedes the debit.
2. A collector is never hurried: no day after a deadline would give the full period.
3. A due date on a non-banking day moves to the next banking day before anything is counted.
4. A plan passes exactly when a notice on its day precedes the debit and gives the payer the days
   owed on that day. Any other is flagged, with the number of banking days it's late by.
5. Every due date gets its own answer, in the schedule's order.
6. Nobody gets less than the standard period unless the result names the agreement that allows it.
7. A program whose ban names the opt-out can't make a shortened period, or get a send day for one,
   by the calendar that it passes, even through a trusted package. That's the ban to recommend:
   `nobody may use other opt-outs` stops the program's own code and untrusted packages, but not a
   trusted one. With no ban, an untrusted package needs a grant for the opt-out.
8. An importer can read every part of a result, and can't change any, including its agreement.
9. No input makes the package panic or loop forever, unless the caller's lookup does.
10. No answer rests on a guess: it's the same however either lookup's unknown days turn out. Nor is
    an answer withheld for unknown days that can't change it, and the day that a collection's
    failure names is one that could.
11. Nobody gets less than the standard period under an agreement dated after their send day. That
    goes for a plan that passes and for every spare day too.
12. Every collection can be carried out: its send day serves its debit, which is a banking day and
    never before the due date. README.md says when a day serves a debit.
13. Nobody waits needlessly for a collection: no earlier debit is served, and no later day serves
    this one.
14. The office's lookup never affects which days count as banking days.
15. The office can send on the aim day, which is never before the start day or after the send day.
16. Asking for spare days never changes a collection's debit day, send day or delay.
17. Every spare day can be used: each office day from the aim day to the send day serves the debit.

## Other rules
- The standard period is fixed in the package, since a caller who could choose it could get round
  the ban on shorter periods.
- An agreement may allow 0 banking days. The send day is then the day before the debit.
- `shortened_period` accepts a period that isn't shorter than the standard, and keeps its agreement.
- A period's number of days that's negative, or above 2^56, fails with `out_of_range`.
- An agreement's name is kept as it's written, without trimming. Letters and digits are Unicode's
  letters and decimal digits, so other numerals, such as "½", "①" or "Ⅷ", aren't a name alone.
- A deadline reports an unknown day on the way back from the debit at once, even if the period is
  too long to fit after 0000-01-01. That date isn't needed then, as no send day comes before it.
- A schedule may be empty or unsorted, and may repeat a date. Today's date plays no part, so a
  deadline may already have passed.
- Spare days have no upper limit. A negative number is refused before either lookup is asked, even
  for an empty schedule.

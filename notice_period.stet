// Works out when a collector has to tell a payer about a debit, counting banking days. It gives
// four kinds of answer, each in a part of its own:
// - A deadline is the last day on which the notice for a due date may go out.
// - A checked plan says whether a chosen day is late, and by how much.
// - A collection is the earliest debit that the office can still give notice of.
// - An aim day is an earlier day to try for, which leaves the office some days to spare.
//
// The caller supplies the payer's calendar as `is_banking_day`, and the office's as `can_send`.
// Each lookup answers true, false, or none for a day that it doesn't know. One that returns a plain
// Bool will do too. It may be asked about a date more than once, and has to give the same answer
// each time.

pub module

must be proved
must not panic
must terminate

part periods, agreement_names, deadlines, plans
part collections, collection_search, aims, aim_search

// The laws are the promises that compare two calls, and the lemmas only help to prove things.
part laws/no_guess, laws/no_needless_failure, laws/outcomes
part lemmas/counting, lemmas/collection_search, lemmas/collection_outcomes
part lemmas/aim_search, lemmas/aim_outcomes

import time { Date, DayNumber }
import unicode
import ./banking_days { UnknownDay }
import ./lookups {
  Chance, first_day, is_closed, is_known, is_open, knows_between, last_day, most_open_between,
  open_between,
}

// The terms that the laws share. An outcome of a lookup is one way that its unknown days could turn
// out, and is a lookup too.

part of notice_period

// Whether `outcome` agrees with `lookup` on every day that `lookup` knows.
spec fn fills_in(outcome: readonly fn(Date) -> Bool?, lookup: readonly fn(Date) -> Bool?) -> Bool {
  every day: Date { lookup(day) is none or outcome(day) == lookup(day) }
}

// Whether `outcome` knows every day, and agrees with `lookup` on those that `lookup` knows.
spec fn settles(outcome: readonly fn(Date) -> Bool?, lookup: readonly fn(Date) -> Bool?) -> Bool {
  fills_in(outcome, lookup) and every day: Date { outcome(day) is not none }
}

// One outcome of `lookup`, in which `day` is open or not as `opens` says, and each other unknown
// day is open if it's from `from` to `to`.
spec fn turns_out(
  lookup: readonly fn(Date) -> Bool?,
  day: Date,
  opens: Bool,
  from: Int,
  to: Int,
  date: Date,
) -> Bool? {
  some(if date == day { opens } else { lookup(date) else (from <= date.day_number() <= to) })
}

// The outcome of `lookup` in which every unknown day is open.
spec fn all_open(lookup: readonly fn(Date) -> Bool?, date: Date) -> Bool? {
  some(lookup(date) != false)
}

// Whether `day` is open in one outcome and closed in the other, and they agree on every other.
spec fn differ_on(
  day: Date,
  open: readonly fn(Date) -> Bool?,
  closed: readonly fn(Date) -> Bool?,
) -> Bool {
  open(day) == true
    and closed(day) == false
    and every other: Date { other == day or open(other) == closed(other) }
}

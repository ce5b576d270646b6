// Notice periods, the opt-out that shortens one, and what a notice is owed on a given day.

part of notice_period

// This is fixed here, since a caller who could choose the standard could make any period meet it.
pub const standard_banking_days = 10

// The agreement that allows a shortened period.
pub type Agreement { pub readonly name: Text, pub readonly date: Date }
  claim not is_unnamed(@name)
  claim @name.chars.any(c => unicode.is_letter(c) or unicode.is_digit(c))

// How many banking days of notice a payer is owed. Don't give this a format, such as JSON, or an
// importer could read in a shortened one without the opt-out.
pub type Period { pub readonly banking_days: Size, pub readonly agreement: Agreement? = none }
  claim @banking_days >= standard_banking_days or @agreement is not none

pub type InvalidPeriod = out_of_range(Int) | shorter_than_standard(Size) | unnamed_agreement

InvalidPeriod is Shown {
  fn text(self) -> Text {
    match self {
      :out_of_range(days) => "a notice period can't be {days} banking days"
      :shorter_than_standard(days) =>
        "a notice period of {days} is below the standard {standard_banking_days} banking days"
      :unnamed_agreement => "a shortened notice period needs the name of its agreement"
    }
  }
}

pub fn Period.standard() -> Period {
  claim result.banking_days == standard_banking_days and result.agreement is none

  Period { banking_days: standard_banking_days }
}

// Makes a period that's at least as long as the standard one.
pub fn Period.of(days: Int) -> Period fails InvalidPeriod {
  claim succeeds == (standard_banking_days <= days <= 1 << 56)
  claim if not 0 <= days <= 1 << 56 { fails :out_of_range(days) }
  claim if 0 <= days < standard_banking_days { fails :shorter_than_standard(days) }
  claim if succeeds { result.banking_days == days and result.agreement is none }

  count = Size.of(days) else fail :out_of_range(days)
  if count < standard_banking_days { fail :shorter_than_standard(count) }
  Period { banking_days: count }
}

// Makes a period that may be shorter than the standard one, as the named agreement allows. The
// agreement stays on every result, even if the period turns out not to be shorter. If it is
// shorter, a notice from before the agreement's date is owed the standard. A deadline that falls
// before that date fails, as does a plan for it, but a collection never fails for that.
pub restricted fn shortened_period(days: Int, agreement_name: Str, agreement_date: Date) -> Period
    fails InvalidPeriod {
  weakens "Payers get less notice than the standard, on your word that the agreement allows it."

  claim succeeds == (0 <= days <= 1 << 56 and not is_unnamed(agreement_name))
  claim if fails {
    if 0 <= days <= 1 << 56 { fails :unnamed_agreement } else { fails :out_of_range(days) }
  }

  claim if succeeds {
    result.banking_days == days
      and result.agreement is some(agreement)
      and agreement.name == agreement_name
      and agreement.date == agreement_date
  }

  count = Size.of(days) else fail :out_of_range(days)
  if is_unnamed(agreement_name) { fail :unnamed_agreement }
  Period {
    banking_days: count,
    agreement: Agreement { name: agreement_name, date: agreement_date },
  }
}

// Whether the period may be used on `day`. One below the standard needs its agreement by then.
pub spec fn is_in_force(period: Period, day: Int) -> Bool {
  period.banking_days >= standard_banking_days
    or (period.agreement is some(agreement) and agreement.date.day_number() <= day)
}

// The banking days that a notice is owed if it's sent on `day`.
pub spec fn days_owed(period: Period, day: Int) -> Int {
  if is_in_force(period, day) { period.banking_days } else { standard_banking_days }
}

// Whether a notice that's sent on `day` is known to give the payer the days that are owed.
pub spec fn gives_notice(
  day: Int,
  debit: Int,
  period: Period,
  is_banking_day: readonly fn(Date) -> Bool?,
) -> Bool {
  day < debit and open_between(day, debit, is_banking_day) >= days_owed(period, day)
}

// The code's own version of `days_owed`. A later day is never owed more.
fn Period.owed_on(self, day: DayNumber) -> Size {
  claim result == days_owed(self, day)

  if @agreement is some(agreement) and agreement.date.day_number() > day {
    return max(@banking_days, standard_banking_days)
  }

  @banking_days
}

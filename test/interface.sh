#!/bin/sh
# Checks what the package offers and promises to importers, where no proof would notice a change.
set -e

expect() {
  test "$1" = "$2" || { printf 'expected:\n%s\nbut found:\n%s\n' "$2" "$1"; exit 1; }
}

# These lines have `stet prove` rule out panics, endless loops and claims that are only tested. It
# would still pass without them, but README.md would no longer be true.
expect "$(grep '^must ' notice_period.stet)" 'must be proved
must not panic
must terminate'

# The ban only covers `shortened_period`, so a new module, call, constant or format could give a
# short period or send day without it. Before you list one below, make sure that it can't.
expect "$(grep -l '^pub module' *.stet */*.stet)" notice_period.stet

# Each line is cut off after its name, and the files' headings are left out.
names=$(stet doc --quiet notice_period.stet |
  sed -e '/^[a-z_]*\.stet/d' -e '/^$/d' -e 's/ *[({=].*//' | LC_ALL=C sort)
expect "$names" 'InvalidPeriod is Shown
NegativeSpareDays is Shown
NoCollection is Shown
NoDeadline is Shown
pub const standard_banking_days
pub data NegativeSpareDays
pub data Plan
pub fn CheckedPlan.is_late
pub fn Collection.is_postponed
pub fn Period.of
pub fn Period.standard
pub fn aimed_collection
pub fn aimed_collections
pub fn check_plan
pub fn check_plans
pub fn collection
pub fn collections
pub fn deadline
pub fn deadlines
pub restricted fn shortened_period
pub type Agreement
pub type AimedCollection
pub type CheckedPlan
pub type Collection
pub type Deadline
pub type InvalidPeriod
pub type NoCollection
pub type NoDeadline
pub type Period'

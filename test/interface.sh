#!/bin/sh
# Lists all that an importer can reach. The ban only covers `shortened_period`, so a new call,
# constant or format could give a short period or send day without it, and no other test would know.
# Before you add to these lists, make sure that the new name can't, and give it its claims.
set -e

expect() {
  test "$1" = "$2" || { printf 'expected:\n%s\nbut found:\n%s\n' "$2" "$1"; exit 1; }
}

expect "$(grep -l '^pub module' *.stet)" notice_period.stet

# Each line is cut off after its name.
names=$(stet doc --quiet notice_period.stet | sed -e 1d -e 's/ *[({=].*//' | LC_ALL=C sort)
expect "$names" 'InvalidPeriod is Shown
NoDeadline is Shown
pub const standard_banking_days
pub data Plan
pub fn CheckedPlan.is_late
pub fn Period.of
pub fn Period.standard
pub fn check_plan
pub fn check_plans
pub fn deadline
pub fn deadlines
pub restricted fn shortened_period
pub type Agreement
pub type CheckedPlan
pub type Deadline
pub type InvalidPeriod
pub type NoDeadline
pub type Period'

#!/bin/sh
# Adds the package to a new program, to check what an importer can and can't do.
set -e

package=$PWD
work=$(mktemp -d)
trap 'rm -rf "$work"' EXIT
cd "$work"
mkdir src
head -n 1 "$package/package.stet" > package.stet
stet add "$package" billing/notice_period
cp package.stet unlimited

# Builds a program whose main has these lines, and which ends by printing the length of `period`.
# A second argument is another module for it to import.
build() {
  cat > src/main.stet <<END
import json
import time { Date }
import billing/notice_period
${2:+import $2}

fn main() {
  $1
  Console.print("{period.banking_days}")
}
END
  stet build > log 2>&1
}

prints() {
  build "$2" "$3" || { cat log; exit 1; }
  test "$(tmp/main)" = "$1"
}

refused() {
  if build "$2" "$3"; then echo "this was built: $2"; exit 1; fi
  grep -q "src/main.stet.*error: $1" log || { cat log; exit 1; }
}

standard='notice_period.Period.standard()'
date='Date { year: 2026, month: 11, day: 2 }'
agreed='Date { year: 2026, month: 10, day: 1 }'
shortened="period = notice_period.shortened_period(3, \"Mandate 4471\", $agreed)"

prints 3 "$shortened"

# Every field of a result can be read, and none can be changed, even in a copy.
results="$shortened
  plan = notice_period.Plan { due: $date, send_on: $date }
  checked = notice_period.check_plan(plan, period, _ => true)
  deadline = checked.deadline
  collection = notice_period.collection($date, period, _ => true, $date, _ => true)
  aimed = notice_period.aimed_collection($date, period, _ => true, $date, _ => true, 2)
  agreement = deadline.period.agreement else panic(\"no agreement\")"
fields='agreement.name agreement.date period.banking_days period.agreement
  deadline.due deadline.debit deadline.send_by deadline.period
  checked.deadline checked.send_on checked.banking_days_owed checked.banking_days_late
  collection.due collection.debit collection.send_on collection.banking_days_owed
  collection.delay collection.period
  aimed.collection aimed.aim_on aimed.spare_days'

prints 3 "$results$(printf '; _ = %s' $fields)"
for field in $fields; do
  refused private-field "$results; var changed = copy ${field%.*}; changed.${field#*.} = $field"
done

# A lookup can't change anything.
for call in "deadline($date" "deadlines([$date]" 'check_plan(plan' 'check_plans([plan]'; do
  refused capture-edited "$results; var asked = 0
  _ = notice_period.$call, period, _ => { asked += 1; true })"
done

counting='_ => { asked += 1; true }'
for call in "collection($date" "collections([$date]"; do
  for lookups in "$counting, $date, _ => true" "_ => true, $date, $counting"; do
    refused capture-edited "$results; var asked = 0
  _ = notice_period.$call, period, $lookups)"
  done
done

for call in "aimed_collection($date" "aimed_collections([$date]"; do
  for lookups in "$counting, $date, _ => true" "_ => true, $date, $counting"; do
    refused capture-edited "$results; var asked = 0
  _ = notice_period.$call, period, $lookups, 2)"
  done
done

# A program that asks for no spare days may list every field of a collection, and every failure.
prints 10 "found = notice_period.collection($date, $standard, _ => true, $date, _ => true) catch e {
    match e {
      :no_debit_served(_) | :unknown_payer_day(_, _) | :unknown_office_day(_, _) => return
    }
  }
  notice_period.Collection {
    due: _, debit: _, send_on: _, banking_days_owed: _, delay: _, period,
  } = found"

for ban in 'billing/notice_period.shortened_period' 'other opt-outs'; do
  printf 'limits\n  nobody may use %s\n' "$ban" | cat unlimited - > package.stet
  prints 10 "period = $standard"
  prints 10 "found = notice_period.collection($date, $standard, _ => true, $date, _ => true)
  period = found.period"
  prints 10 "one = notice_period.aimed_collection($date, $standard, _ => true, $date, _ => true, 2)
  period = one.collection.period"
  refused over-limits "$shortened"
done

# Nor is there a way round the opt-out.
refused private-field 'period = notice_period.Period { banking_days: 3 }'
refused private-field "period = notice_period.Period { ..$standard, banking_days: 3 }"
refused private-field "var period = $standard; period.banking_days = 3"
refused unmet-trait 'period = json.decode<notice_period.Period>("")'
refused not-listed "period = $standard; _ = banking_days.latest_with_notice(0, 3, _ => true)" \
  billing/notice_period/banking_days

# Even with no ban, another package can only use the opt-out if the program grants it.
mkdir hurry
(
  cd hurry
  head -n 1 ../package.stet > package.stet
  stet add "$package" billing/notice_period
  cat > hurry.stet <<END
pub module

import time { Date }
import billing/notice_period

pub fn short() -> notice_period.Period fails notice_period.InvalidPeriod {
  notice_period.shortened_period(3, "Mandate 4471", $date)
}
END
)
cp unlimited package.stet
stet add ./hurry other/hurry
refused package-not-granted 'period = hurry.short()' other/hurry
echo '  may use notice_period.shortened_period' >> package.stet
prints 3 'period = hurry.short()' other/hurry

# Either ban stops that package, despite its grant.
cp package.stet granted
for ban in 'billing/notice_period.shortened_period' 'other opt-outs'; do
  printf 'limits\n  nobody may use %s\n' "$ban" | cat granted - > package.stet
  if build 'period = hurry.short()' other/hurry; then echo "$ban let it through"; exit 1; fi
  grep -q 'error: over-limits' log || { cat log; exit 1; }
done

# A trusted package needs no grant, and only the ban that names the opt-out stops it.
sed -e '/may use/d' -e '/other\/hurry/s/$/ trusted/' granted > trusting
hurried='period = hurry.short()
  due = Date { year: 2027, month: 1, day: 29 }
  found = notice_period.deadline(due, period, day => day.weekday() <= 5)
  agreement = found.period.agreement else panic("no agreement")
  Console.print("{found.send_by} under {agreement.name} of {agreement.date}")'
answer='2027-01-25 under Mandate 4471 of 2026-11-02
3'

cp trusting package.stet
prints "$answer" "$hurried" other/hurry
printf 'limits\n  nobody may use other opt-outs\n' | cat trusting - > package.stet
prints "$answer" "$hurried" other/hurry
printf 'limits\n  nobody may use billing/notice_period.shortened_period\n' |
  cat trusting - > package.stet
refused over-limits "$hurried" other/hurry

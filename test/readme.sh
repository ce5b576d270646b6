#!/bin/sh
# Runs README.md's first example in a new program, and checks that it prints what's shown there.
set -e

package=$PWD
work=$(mktemp -d)
trap 'rm -rf "$work"' EXIT
cd "$work"

# Prints the first block of README.md that's fenced as this language.
block() {
  awk -v fence="\`\`\`$1" 'inside && /^```/ { exit } inside; $0 == fence { inside = 1 }' \
    "$package/README.md"
}

mkdir src
head -n 1 "$package/package.stet" > package.stet
stet add "$package" billing/notice_period
block stet > src/main.stet
block text > shown
stet run > printed
diff shown printed

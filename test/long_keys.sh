#!/bin/sh
# Keys that are each larger than a table's block, and texts that are larger than the log.
set -eu
. "$(dirname "$0")/helpers.sh"

"$PROGRAM" db init
stem=$(printf '%020000d' 0)
text=$(printf '%0300000d' 1)
for _ in 1 2 3; do
  for n in $(seq 10 29); do printf 'append %s %s\n' "$stem$n" "$text"; done | "$PROGRAM" db load
done

for n in $(seq 10 29); do printf '%s text %s\n' "$stem$n" "$text$text$text"; done > values
expect_file values scan
"$PROGRAM" db merge
expect_file values scan "$stem"

echo "text $text$text$text" > value
expect_file value get "${stem}17"

#!/bin/sh
# Kills merges of large tables one after another, with no retry, so that tables pile up.
set -eu
. "$(dirname "$0")/helpers.sh"

# Each round adds 1 to every counter, and then kills a merge a little later than the last one.
seq 50000 | awk '{ print "add key" $1 " 1" }' > increments
"$PROGRAM" db init
killed=0
for round in $(seq 24); do
  "$PROGRAM" db --log-limit 100000000 load < increments
  "$PROGRAM" db flush
  run_for $((round * 3000)) merge $((round % 3 + 2))
  if $was_killed; then killed=$((killed + 1)); fi

  right=$("$PROGRAM" db scan | grep -c " counter $round\$" || true)
  [ "$right" = 50000 ] || fail "after round $round, only $right counters are right"
done
[ "$killed" -gt 0 ] || fail "no merge was killed"

# The next change clears up after them.
"$PROGRAM" db merge
[ "$(ls db | wc -l)" = 2 ] || fail "files were left behind: $(ls db)"

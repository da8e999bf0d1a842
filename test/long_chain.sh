#!/bin/sh
# Adds and deducts that take turns on one key, among updates of another kind. They can't be folded
# without the value beneath. This would take minutes if each update searched the whole chain.
set -eu
. "$(dirname "$0")/helpers.sh"

"$PROGRAM" db init
"$PROGRAM" db put widgets counter -1000
"$PROGRAM" db flush
awk 'BEGIN {
  srand(1); count = -1000
  for (i = 0; i < 500000; i++) {
    added = int(rand() * 10); wanted = int(rand() * 9)
    print "add widgets", added; print "deduct widgets", wanted; print "tag widgets mistake"
    count += added
    if (count > 0) count = count > wanted ? count - wanted : 0
  }

  print "counter", count > "expected"
}' > operations

timeout 60 "$PROGRAM" db --log-limit 100000000 load < operations || fail "the load failed, or timed out"
for upkeep in flush 'merge 1' merge; do
  "$PROGRAM" db $upkeep
  expect_file expected get widgets
done
[ "$("$PROGRAM" db chain widgets | wc -l)" = 1 ] || fail "a full merge left a chain"

#!/bin/sh
# A load of several batches makes no more files with a lower limit on the log than it does by default.
set -eu
. "$(dirname "$0")/helpers.sh"

last_number() { "$PROGRAM" db files | sed -n 's/^log \([0-9]*\):.*/\1/p'; }

seq 1000000 | awk '{ print "add k" $1, 1 }' > lines
seq 1000000 | awk '{ print "k" $1, "counter", 1 }' | sort > expected
for feed in '' '--feed q --from 1'; do
  for limit in 262144 4096 0; do
    rm -rf db
    "$PROGRAM" db init
    timeout 60 "$PROGRAM" db load --log-limit $limit $feed < lines > /dev/null \
      || fail "a load with a limit of $limit failed, or timed out"
    "$PROGRAM" db scan | cmp - expected
    [ $limit != 262144 ] || usual=$(last_number)

    # Only the last batch could have stayed in the log.
    [ "$(last_number)" -le $((usual + 3)) ] || fail "a limit of $limit made too many files"
  done
done

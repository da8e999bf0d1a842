#!/bin/sh
# Four writers flush and merge as they go, while a reader sees the count only ever rise.
set -eu
. "$(dirname "$0")/helpers.sh"

# Their merges have a large table beneath them.
"$PROGRAM" db init
seq 50000 | awk '{ print "add key" $1 " 1" }' | "$PROGRAM" db load
"$PROGRAM" db merge
"$PROGRAM" db put shared counter 0

writers=
for _ in 1 2 3 4; do
  (for _ in $(seq 40); do "$PROGRAM" db --log-limit 60 add shared 1; done) &
  writers="$writers $!"
done

seen=0
for _ in $(seq 200); do
  value=$("$PROGRAM" db get shared) || fail "a read exited with $?"
  [ "${value#counter }" -ge "$seen" ] || fail "the count fell from $seen to $value"
  seen=${value#counter }
done

for writer in $writers; do wait "$writer" || fail "a writer exited with $?"; done
expect 'counter 160' get shared

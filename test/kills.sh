#!/bin/sh
# Kills real merges partway through, and runs real writers side by side.
set -eu
. "$(dirname "$0")/helpers.sh"

store() { "$PROGRAM" db "$@"; }

# Each round adds 1 to every counter, and then kills a merge a little later than the last one.
seq 50000 | awk '{ print "add key" $1 " 1" }' > increments
store init
killed=0
for round in $(seq 24); do
  store --log-limit 100000000 load < increments
  store flush
  run_for $((round * 3000)) merge $((round % 3 + 2))
  if $was_killed; then killed=$((killed + 1)); fi

  right=$(store scan | grep -c " counter $round\$" || true)
  [ "$right" = 50000 ] || fail "after round $round, only $right counters are right"
done
[ "$killed" -gt 0 ] || fail "no merge was killed"

# The next change clears up after them.
store merge
[ "$(ls db | wc -l)" = 2 ] || fail "files were left behind: $(ls db)"

# Four writers flush and merge as they go, while a reader sees the count only ever rise.
store put shared counter 0
writers=
for _ in 1 2 3 4; do
  (for _ in $(seq 40); do store --log-limit 60 add shared 1; done) &
  writers="$writers $!"
done

seen=0
for _ in $(seq 200); do
  value=$(store get shared)
  [ "${value#counter }" -ge "$seen" ] || fail "the count fell from $seen to $value"
  seen=${value#counter }
done

for writer in $writers; do wait "$writer"; done
[ "$(store get shared)" = 'counter 160' ] || fail "writes were lost: $(store get shared)"

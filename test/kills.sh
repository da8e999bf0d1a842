#!/bin/sh
# Kills real merges partway through, and runs real writers side by side.
set -eu

store() { "$PROGRAM" db "$@"; }

# Each round adds 1 to every counter, and then kills a merge a little later than the last one.
seq 50000 | awk '{ print "add key" $1 " 1" }' > increments
store init
killed=0
for round in $(seq 24); do
  store --log-limit 100000000 load < increments
  store flush
  code=0
  timeout --signal=KILL "$(printf '0.%03d' $((round * 3)))" "$PROGRAM" db merge $((round % 3 + 2)) \
    || code=$?
  case $code in
    0) ;;
    137) killed=$((killed + 1)) ;;
    *) echo "the merge exited with $code"; exit 1 ;;
  esac

  right=$(store scan | grep -c " counter $round\$" || true)
  [ "$right" = 50000 ] || { echo "after round $round, only $right counters are right"; exit 1; }
done
[ "$killed" -gt 0 ] || { echo "no merge was killed"; exit 1; }

# The next change clears up after them.
store merge
[ "$(ls db | wc -l)" = 2 ] || { echo "files were left behind: $(ls db)"; exit 1; }

# Four writers flush and merge as they go, while a reader sees the count only ever rise.
store put shared counter 0
writers=
for _ in 1 2 3 4; do
  (for _ in $(seq 40); do store --log-limit 60 add shared 1; done) &
  writers="$writers $!"
done

seen=0
for _ in $(seq 200); do
  value=$(store get shared)
  [ "${value#counter }" -ge "$seen" ] || { echo "the count fell from $seen to $value"; exit 1; }
  seen=${value#counter }
done

for writer in $writers; do wait "$writer"; done
[ "$(store get shared)" = 'counter 160' ] || { echo "writes were lost: $(store get shared)"; exit 1; }

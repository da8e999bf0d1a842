#!/bin/sh
# Kills real loads of a feed and retries them, alone and side by side.
set -eu
. "$(dirname "$0")/helpers.sh"

recipe=$(backup_recipe)

# Pipes in two lines that add 1 and note the batch, and kills that after so many microseconds. Prints
# whether it was killed, since a variable that's set in a pipeline is lost.
send() {
  printf 'add count 1\nappend order %s,\n' "$1" | {
    run_for "$2" --log-limit 200 load --feed q --from $((2 * $1 - 1)) > /dev/null
    echo $was_killed
  }
}

# Sends batches in order, and retries each with more time until it succeeds.
send_all() {
  for batch in $(seq "$1"); do
    microseconds=$((200 + batch * 37 % 2500))
    while was_killed=$(send "$batch" $microseconds) || fail "batch $batch failed"; $was_killed; do
      : > killed
      microseconds=$((microseconds * 2))
    done
  done
}

# The store in this folder has taken just the batches up to its position.
check() {
  batches=$(($("$PROGRAM" "$1" position q) / 2))
  expected=$(printf 'count counter %s\norder text %s,' $batches "$(seq -s , $batches)")
  [ $batches != 0 ] || expected=
  [ "$("$PROGRAM" "$1" scan)" = "$expected" ] || fail "$1 has the wrong values for $batches batches"
}

"$PROGRAM" db init
send_all 500
[ -e killed ] || fail "no load was killed"
check db
[ $batches = 500 ] || fail "only $batches batches were taken"

# Three senders have the same batches, while backups are taken.
rm -r db
"$PROGRAM" db init
senders=
for _ in 1 2 3; do
  send_all 150 &
  senders="$senders $!"
done

for _ in $(seq 20); do
  sh -c "$recipe" || fail "the backup failed"
  check backup
  rm -r backup
done

for sender in $senders; do wait "$sender"; done
check db
[ $batches = 150 ] || fail "only $batches batches were taken side by side"

#!/bin/sh
# Kills real loads of a feed and retries them, alone and side by side.
set -eu

fail() { echo "$*"; exit 1; }

# Sends two lines that add 1 and note the batch, and kills that after so many microseconds.
send() {
  delay=$(printf '%d.%06d' $(($2 / 1000000)) $(($2 % 1000000)))
  printf 'add count 1\nappend order %s,\n' "$1" \
    | timeout --foreground --preserve-status --signal=KILL "$delay" \
      "$PROGRAM" db --log-limit 200 load --feed q --from $((2 * $1 - 1)) > /dev/null
}

# Sends batches in order, and retries each with more time until it succeeds.
send_all() {
  for batch in $(seq "$1"); do
    microseconds=$((200 + batch * 37 % 2500))
    until send "$batch" $microseconds; do
      code=$?
      [ $code = 137 ] || fail "batch $batch exited with $code"
      : > killed
      microseconds=$((microseconds * 2))
    done
  done
}

# The store in this folder has taken just the batches up to its position.
check() {
  batches=$(($("$PROGRAM" "$1" position q) / 2))
  expected=$(printf 'count counter %s\norder text %s,' $batches "$(seq -s , $batches)")
  [ $batches != 0 ] || expected=
  [ "$("$PROGRAM" "$1" scan)" = "$expected" ] || fail "$1 has the wrong values for $batches batches"
}

"$PROGRAM" db init
send_all 500
[ -e killed ] || fail "no load was killed"
check db
[ $batches = 500 ] || fail "only $batches batches were taken"

# Three senders have the same batches, while backups are taken.
rm -r db
"$PROGRAM" db init
senders=
for _ in 1 2 3; do
  send_all 150 &
  senders="$senders $!"
done

for n in $(seq 20); do
  mkdir -m 700 "backup$n"
  flock db/. cp -R db/. "backup$n"
  check "backup$n"
done

for sender in $senders; do wait "$sender"; done
check db
[ $batches = 150 ] || fail "only $batches batches were taken side by side"

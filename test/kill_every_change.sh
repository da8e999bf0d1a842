#!/bin/sh
# Kills each kind of change (loads, flushes, merges and single writes), on values of every kind.
set -eu
. "$(dirname "$0")/helpers.sh"

keys=3000

# The writes of one step. The value of each key shows if a step was lost, repeated or half made.
writes_of() {
  awk -v step="$1" -v keys=$keys 'BEGIN {
    for (k = 1; k <= keys; k++) {
      print "add count:" k, step
      print "append text:" k, step ";"
      print "push list:" k, 5, "a" step, "b" step
      print "tag tags:" k, "new" step, "seen" 100 + step
      print "untag tags:" k, "new" step - 1
      if ((k + step) % 2) print "put other:" k, "counter", step; else print "delete other:" k
    }
  }'
}

# What a scan should print after that many steps.
values_after() {
  awk -v steps="$1" -v keys=$keys 'BEGIN {
    for (step = 1; step <= steps; step++) {
      text = text step ";"; seen = seen " seen" 100 + step
      items[++count] = "a" step; items[++count] = "b" step
    }

    for (at = count > 5 ? count - 4 : 1; at <= count; at++) list = list " " items[at]
    for (k = 1; k <= keys && steps > 0; k++) {
      print "count:" k, "counter", steps * (steps + 1) / 2
      print "text:" k, "text", text
      print "list:" k, "list" list
      print "tags:" k, "tags new" steps seen
      if ((k + steps) % 2) print "other:" k, "counter", steps
    }
  }' | sort
}

is_after() { "$PROGRAM" db scan > values || fail "the scan failed"; cmp -s values "after$1"; }

# Kills a command later and later, until its work is done. `before` and `after` count steps, and
# the store has to be at one of them each time.
interrupt() {
  before=$1 after=$2
  shift 2
  microseconds=$((500 + 97 * step))
  while run_for $microseconds "$@" < input; $was_killed; do
    echo "$*" >> killed
    is_after "$before" || break
    microseconds=$((microseconds * 3 / 2))
  done

  is_after "$after" || fail "step $step: the values are wrong after $*"
}

"$PROGRAM" db init
: > after0
for step in $(seq 9); do
  writes_of "$step" > input
  values_after "$step" > "after$step"

  # The first load fits in the log. The second flushes and merges many times before it commits,
  # since spaces make its input as long as six batches.
  if [ $((step % 3)) != 0 ]; then
    interrupt $((step - 1)) "$step" --log-limit 100000000 load
    interrupt "$step" "$step" flush
  else
    writes_of "$step" | awk '{ printf "%-1400s\n", $0 }' > input
    interrupt $((step - 1)) "$step" --log-limit 4000 load
  fi

  [ $((step % 3)) != 2 ] || interrupt "$step" "$step" merge 2
done
interrupt "$step" "$step" merge
for command in '100000000 load' '4000 load' flush 'merge 2' merge; do
  grep -q "$command\$" killed || fail "no $command was killed"
done

# Single writes, some of which flush and merge. Each adds its item once, unless it's killed first.
rm -r db
"$PROGRAM" db init
"$PROGRAM" db put list list
list=list kills=0
for item in $(seq 150); do
  run_for $((100 + item * item / 2)) --log-limit 60 push list 1000 "$item"
  actual=$("$PROGRAM" db get list)
  if $was_killed; then
    kills=$((kills + 1))
    [ "$actual" != "$list" ] || continue
  fi

  list="$list $item"
  [ "$actual" = "$list" ] || fail "expected '$list', but got '$actual'"
done
[ "$kills" -gt 0 ] || fail "no write was killed"

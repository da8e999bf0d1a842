#!/bin/sh
# Runs long feeds and many feeds through the built program, from files and from pipes.
set -eu
. "$(dirname "$0")/helpers.sh"

# Two million lines add 20 to each of 100,000 keys. The retries skip more than a batch holds.
seq 2000000 | awk '{ print "add key:" $1 % 100000, 1 }' > lines
"$PROGRAM" db init
head -n 700001 lines | expect 'skipped 0, took 700001, position 700001' load --feed q --from 1
head -n 1400003 lines > start
expect 'skipped 700001, took 700002, position 1400003' load --feed q --from 1 < start
tail -n +3 lines | expect 'skipped 1400001, took 599997, position 2000000' load --feed q --from 3
expect 'skipped 2000000, took 0, position 2000000' load --feed q --from 1 < lines
[ "$("$PROGRAM" db scan | grep -c ' counter 20$')" = 100000 ] || fail "some counters are wrong"

# A load that has read less than 4 MiB holds up nobody. After that it takes its turn, even with a
# raised limit, so that it needn't keep the rest in memory.
{
  head -n 250000 lines
  timeout 60 "$PROGRAM" db seek slow 100 >&2
  sed -n '250001,400000p' lines
  ! flock --nonblock db true || : > unlocked
} | expect 'skipped 100, took 399900, position 400000' --log-limit 100000000 load --feed slow --from 1
[ ! -e unlocked ] || fail "the load read more than 4 MiB before its turn"

rm -r db
"$PROGRAM" db init
for n in $(seq 1000); do
  expect 'skipped 0, took 1, position 1' --log-limit 1000 add count 1 --feed "queue/$n" --from 1
done
seq 1000 | awk '{ print "queue/" $1, 1 }' | sort > expected
"$PROGRAM" db feeds | cmp - expected
expect 'counter 1000' get count

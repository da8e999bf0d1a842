#!/bin/sh
# Runs a large load, very large values and many tables through the built program.
set -eu
export LC_ALL=C

# Two million operations on 300,000 keys, compared with what awk gets by reading before each write.
awk 'BEGIN {
  srand(1)
  for (i = 0; i < 2000000; i++) {
    k = int(rand() * 100000); n = int(rand() * 100); choice = int(rand() * 20)
    if (choice == 0) {
      print "delete hits:" k; delete hits[k]
    } else if (choice < 10) {
      print "add hits:" k, n - 50; hits[k] += n - 50
    } else if (choice < 15) {
      print (n < 60 ? "tag" : "untag"), "tags:" k, n % 3; tagged[k]; has[k, n % 3] = n < 60
    } else {
      limit = 1 + n % 4
      print "push recent:" k, limit, i
      count = split(recent[k] " " i, items, " "); recent[k] = ""
      for (at = count > limit ? count - limit + 1 : 1; at <= count; at++)
        recent[k] = recent[k] " " items[at]
    }
  }

  for (k in hits) print "hits:" k, "counter", hits[k] > "unsorted"
  for (k in recent) print "recent:" k, "list" recent[k] > "unsorted"
  for (k in tagged) {
    line = "tags:" k " tags"
    for (tag = 0; tag < 3; tag++) if (has[k, tag]) line = line " " tag
    print line > "unsorted"
  }
}' > operations
sort unsorted > expected

"$PROGRAM" mixed init
"$PROGRAM" mixed load < operations
"$PROGRAM" mixed scan | cmp - expected
for count in 2 1000; do
  "$PROGRAM" mixed merge $count
  "$PROGRAM" mixed scan | cmp - expected
done

# The same input without its last line break. None of it counts, though it has filled many tables.
cksum mixed/* > before
code=0
head -c -1 operations | "$PROGRAM" mixed load 2> errors || code=$?
[ "$code" = 2 ]
grep -q 'line 2000000: .*line break' errors
cksum mixed/* | cmp - before

# A nearly full log takes a write, but not once its last byte has been changed.
"$PROGRAM" full init
seq 13000 | awk '{ print "add", $1, 1 }' | "$PROGRAM" full load
"$PROGRAM" full add n 1
size=$(wc -c < full/000001.log)
[ "$size" -gt 230000 ]
printf x | dd of=full/000001.log bs=1 seek=$((size - 1)) conv=notrunc status=none
code=0
"$PROGRAM" full add n 1 2> errors || code=$?
[ "$code" = 3 ]
grep -q '000001.log is damaged' errors

# One set and one list, each of half a million items.
"$PROGRAM" hot init
seq 600000 | awk '{ print "tag set", $1; print "push list 500000", $1 }' | "$PROGRAM" hot load
seq 100000 | awk '{ print "untag set", $1 }' | "$PROGRAM" hot load
seq 100001 600000 > expected
for key in set list; do
  "$PROGRAM" hot get $key | tr ' ' '\n' | tail -n +2 | cmp - expected
done

# Adds and deducts that take turns on one key, among updates of another kind. They can't be folded
# without the value beneath. This would take minutes if each update searched the whole chain.
"$PROGRAM" stock init
"$PROGRAM" stock put widgets counter -1000
"$PROGRAM" stock flush
awk 'BEGIN {
  srand(1); count = -1000
  for (i = 0; i < 500000; i++) {
    added = int(rand() * 10); wanted = int(rand() * 9)
    print "add widgets", added; print "deduct widgets", wanted; print "tag widgets mistake"
    count += added
    if (count > 0) count = count > wanted ? count - wanted : 0
  }

  print "counter", count > "expected"
}' > operations
timeout 60 "$PROGRAM" stock --log-limit 100000000 load < operations
for upkeep in flush 'merge 1' merge; do
  "$PROGRAM" stock $upkeep
  "$PROGRAM" stock get widgets | cmp - expected
done
[ "$("$PROGRAM" stock chain widgets | wc -l)" = 1 ]

# Keys that are each larger than a table's block, and texts that are larger than the log.
"$PROGRAM" long init
stem=$(printf '%020000d' 0)
text=$(printf '%0300000d' 1)
for _ in 1 2 3; do
  for n in $(seq 10 29); do printf 'append %s %s\n' "$stem$n" "$text"; done | "$PROGRAM" long load
done
for n in $(seq 10 29); do printf '%s text %s\n' "$stem$n" "$text$text$text"; done > expected
"$PROGRAM" long scan | cmp - expected
"$PROGRAM" long merge
"$PROGRAM" long scan "$stem" | cmp - expected
[ "$("$PROGRAM" long get "${stem}17")" = "text $text$text$text" ]

# More tables than two rounds of a merge take, first over a table of full values and then with it.
"$PROGRAM" wide init
printf 'put list list 0\nput count counter 1000\nput early text x\nput late text x\n' \
  | "$PROGRAM" wide load
"$PROGRAM" wide flush
"$PROGRAM" wide delete early
for n in $(seq 140); do
  printf 'push list 1000 %s\nadd count 1\n' "$n" | "$PROGRAM" wide load
  [ "$n" != 140 ] || "$PROGRAM" wide delete late
  "$PROGRAM" wide flush
done
cp -R wide whole
printf 'count counter 1140\nlist list %s\n' "$(seq -s ' ' 0 140)" > expected

"$PROGRAM" wide merge 140
"$PROGRAM" wide scan | cmp - expected
[ "$("$PROGRAM" wide files | grep -c table)" = 2 ]

"$PROGRAM" whole merge
"$PROGRAM" whole scan | cmp - expected
[ "$("$PROGRAM" whole files | grep -c table)" = 1 ]

# A quiet store that's flushed more times than it may open files, as by a timer, and never merged.
(
  ulimit -n 256
  "$PROGRAM" quiet init
  for _ in $(seq 300); do
    "$PROGRAM" quiet add count 1
    "$PROGRAM" quiet flush
  done
  [ "$("$PROGRAM" quiet get count)" = 'counter 300' ]
)

#!/bin/sh
# Two million operations on 300,000 keys, compared with what awk gets by reading before each write.
set -eu
. "$(dirname "$0")/helpers.sh"

awk 'BEGIN {
  srand(1)
  for (i = 0; i < 2000000; i++) {
    k = int(rand() * 100000); n = int(rand() * 100); choice = int(rand() * 20)
    if (choice == 0) {
      print "delete hits:" k; delete hits[k]
    } else if (choice < 10) {
      print "add hits:" k, n - 50; hits[k] += n - 50
    } else if (choice < 15) {
      print (n < 60 ? "tag" : "untag"), "tags:" k, n % 3; tagged[k]; has[k, n % 3] = n < 60
    } else {
      limit = 1 + n % 4
      print "push recent:" k, limit, i
      count = split(recent[k] " " i, items, " "); recent[k] = ""
      for (at = count > limit ? count - limit + 1 : 1; at <= count; at++)
        recent[k] = recent[k] " " items[at]
    }
  }

  for (k in hits) print "hits:" k, "counter", hits[k] > "unsorted"
  for (k in recent) print "recent:" k, "list" recent[k] > "unsorted"
  for (k in tagged) {
    line = "tags:" k " tags"
    for (tag = 0; tag < 3; tag++) if (has[k, tag]) line = line " " tag
    print line > "unsorted"
  }
}' > operations
sort unsorted > expected

"$PROGRAM" db init
"$PROGRAM" db load < operations
expect_file expected scan
for count in 2 1000; do
  "$PROGRAM" db merge $count
  expect_file expected scan
done

# The same input without its last line break. None of it counts, though it has filled many tables.
cksum db/* > before
head -c -1 operations | expect_refusal 2 'line 2000000: .*line break' load
cksum db/* | cmp - before || fail "a refused load changed the store's files"

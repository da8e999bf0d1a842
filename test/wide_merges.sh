#!/bin/sh
# More tables than two rounds of a merge take, first over a table of full values and then with it.
set -eu
. "$(dirname "$0")/helpers.sh"

expect_tables() {
  count=$("$PROGRAM" db files | grep -c table || true)
  [ "$count" = "$1" ] || fail "expected $1 tables, but there are $count"
}

"$PROGRAM" db init
printf 'put list list 0\nput count counter 1000\nput early text x\nput late text x\n' \
  | "$PROGRAM" db load
"$PROGRAM" db flush
"$PROGRAM" db delete early
for n in $(seq 140); do
  printf 'push list 1000 %s\nadd count 1\n' "$n" | "$PROGRAM" db load
  [ "$n" != 140 ] || "$PROGRAM" db delete late
  "$PROGRAM" db flush
done
cp -R db unmerged
printf 'count counter 1140\nlist list %s\n' "$(seq -s ' ' 0 140)" > expected

"$PROGRAM" db merge 140
expect_file expected scan
expect_tables 2

rm -r db
mv unmerged db
"$PROGRAM" db merge
expect_file expected scan
expect_tables 1

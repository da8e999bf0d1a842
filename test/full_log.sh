#!/bin/sh
# A nearly full log takes a write, but not once its last byte has been changed.
set -eu
. "$(dirname "$0")/helpers.sh"

"$PROGRAM" db init
seq 13000 | awk '{ print "add", $1, 1 }' | "$PROGRAM" db load
"$PROGRAM" db add n 1
size=$(wc -c < db/000001.log)
[ "$size" -gt 230000 ] || fail "the log has only $size bytes"

printf x | dd of=db/000001.log bs=1 seek=$((size - 1)) conv=notrunc status=none
expect_refusal 3 '000001.log is damaged' add n 1

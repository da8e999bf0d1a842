#!/bin/sh
# One set and one list, each of half a million items.
set -eu
. "$(dirname "$0")/helpers.sh"

"$PROGRAM" db init
seq 600000 | awk '{ print "tag set", $1; print "push list 500000", $1 }' | "$PROGRAM" db load
seq 100000 | awk '{ print "untag set", $1 }' | "$PROGRAM" db load

items=$(seq -s ' ' 100001 600000)
echo "tags $items" > set
echo "list $items" > list
expect_file set get set
expect_file list get list

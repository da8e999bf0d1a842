#!/bin/sh
# A quiet store that's flushed more times than it may open files, as by a timer, and never merged.
set -eu
. "$(dirname "$0")/helpers.sh"

ulimit -n 256
"$PROGRAM" db init
for _ in $(seq 300); do
  "$PROGRAM" db add count 1
  "$PROGRAM" db flush
done
expect 'counter 300' get count

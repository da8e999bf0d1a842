#!/bin/sh
# Tries the built program, $PROGRAM, on real files. It runs in an empty folder.
set -eu

# Runs a command on the store in db, and compares what it prints.
expect() {
  expected=$1
  shift
  actual=$("$PROGRAM" db "$@")
  [ "$actual" = "$expected" ] || { echo "$*: expected '$expected', but got '$actual'"; exit 1; }
}

"$PROGRAM" db init
expect '' add hits 5
expect '' add hits -2
expect 'counter 3' get hits

# Words that need quotes, or start with a dash.
expect '' push 'a key' 2 -- old '-x' 'two words'
expect 'list -x "two words"' get 'a key'

# An argument that isn't UTF-8 is refused.
code=0
"$PROGRAM" db append text "$(printf '\377')" 2> errors || code=$?
[ "$code" = 2 ]
grep -q "isn't UTF-8" errors

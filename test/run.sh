#!/bin/sh
# Tries the built program, $PROGRAM, on real files. It runs in an empty folder.
set -eu

# Runs a command on the store in db, and compares what it prints.
expect() {
  expected=$1
  shift
  actual=$("$PROGRAM" db "$@")
  [ "$actual" = "$expected" ] || { echo "$*: expected '$expected', but got '$actual'"; exit 1; }
}

"$PROGRAM" db init
expect 'log 1: 0 bytes' files

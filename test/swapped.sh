#!/bin/sh
# Gives a store's name to another store while a load is running, by a move and by a link.
set -eu
. "$(dirname "$0")/helpers.sh"

# Adds 11 to the store in db, and runs a command once the load has started on its first table.
load_around() {
  {
    echo 'add n 1'
    printf '%4194304s\n' ''  # This fills the first batch.
    timeout 60 sh -c 'until [ -e db/000002.table ]; do sleep 0.01; done'
    "$@"
    echo 'add n 10'
  } | "$PROGRAM" db --log-limit 0 load
}

by_moving() { mv first db; load_around sh -c 'mv db first; mv second db'; }
by_linking() { ln -s first db; load_around ln -sfn second db; }

for swap in by_moving by_linking; do
  rm -rf db first second
  "$PROGRAM" first init
  "$PROGRAM" second init
  "$PROGRAM" second put kept text safe
  "$PROGRAM" second flush

  $swap
  [ "$("$PROGRAM" db scan)" = 'kept text safe' ] || fail "$swap: the second store was changed"
  [ "$("$PROGRAM" first scan)" = 'n counter 11' ] || fail "$swap: the load was lost"
done

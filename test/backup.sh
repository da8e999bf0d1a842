#!/bin/sh
# Follows README.md's recipe for a backup, word for word.
set -eu

fail() { echo "$*"; exit 1; }

recipe=$(grep -o '`[^`]*flock [^`]*`' "$(dirname "$0")/../README.md" | tr -d '`')
[ -n "$recipe" ] || fail "README.md has no recipe"

"$PROGRAM" real init
ln -s real db
"$PROGRAM" db put stock counter 10
sh -c "$recipe"
"$PROGRAM" db delete stock
[ "$("$PROGRAM" backup scan)" = 'stock counter 10' ] || fail "the backup lost a key with the store"

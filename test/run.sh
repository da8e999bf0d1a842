#!/bin/sh
# Tries the built program, $PROGRAM, on real files. It runs in an empty folder.
set -eu
. "$(dirname "$0")/helpers.sh"

"$PROGRAM" db init
expect '' add hits 5
expect '' add hits -2
expect 'counter 3' get hits

# Words that need quotes, or start with a dash.
expect '' push 'a key' 2 -- old '-x' 'two words'
expect 'list -x "two words"' get 'a key'

# An argument that isn't UTF-8 is refused.
expect_refusal 2 "isn't UTF-8" append text "$(printf '\377')"

#!/bin/sh
# Runs the sessions that README.md shows, one after another, and compares what they print.
set -eu
. "$(dirname "$0")/helpers.sh"

mkdir bin
ln -s "$PROGRAM" bin/foldstore
export PATH="$PWD/bin:$PATH"

awk '/^```/ { is_session = $0 == "```console"; next } is_session' "$readme" > shown
[ -s shown ] || fail "README.md shows no session"

# A session may show a refusal, so it goes on after one.
sed -n 's/^\$ //p' shown | while read -r command; do
  printf '$ %s\n' "$command"
  sh -c "$command" < /dev/null 2>&1 || true
done > actual
diff shown actual || fail "README.md shows something other than what's printed"

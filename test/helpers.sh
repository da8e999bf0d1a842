# What the scripts share. Each runs in an empty folder, with the built program in $PROGRAM, and these
# helpers use the store in db.
export LC_ALL=C

readme=$(cd "$(dirname "$0")/.." && pwd)/README.md

fail() { echo "$*" >&2; exit 1; }

# Runs a command, and compares what it prints with the first argument.
expect() {
  expected=$1
  shift
  actual=$("$PROGRAM" db "$@") || fail "$*: exited with $?"
  [ "$actual" = "$expected" ] || fail "$*: expected '$expected', but got '$actual'"
}

# The same for a long output, which is in the file that the first argument names.
expect_file() {
  expected=$1
  shift
  "$PROGRAM" db "$@" > actual || fail "$*: exited with $?"
  cmp actual "$expected" || fail "$*: the output is wrong"
}

# Runs a command that has to be refused, with this exit code and a message that has this pattern.
expect_refusal() {
  expected=$1 pattern=$2
  shift 2
  code=0
  "$PROGRAM" db "$@" 2> errors || code=$?
  [ $code = "$expected" ] || fail "$*: expected exit code $expected, but got $code"
  grep -q "$pattern" errors || fail "$*: expected '$pattern', but got '$(cat errors)'"
}

# Runs a command, and kills it after this many microseconds. Sets was_killed to true or false.
run_for() {
  delay=$(printf '%d.%06d' $(($1 / 1000000)) $(($1 % 1000000)))
  shift
  code=0

  # Without --foreground, timeout kills itself too, and so doesn't wait for the command to be gone.
  timeout --foreground --preserve-status --signal=KILL "$delay" "$PROGRAM" db "$@" || code=$?
  case $code in
    0) was_killed=false ;;
    137) was_killed=true ;;
    *) fail "$*: exited with $code" ;;
  esac
}

# Prints README.md's recipe for copying the store to a folder named backup.
backup_recipe() {
  grep -o 'mkdir [^`]*flock [^`]*' "$readme" || fail "README.md has no recipe for a backup"
}

#!/bin/sh
# Tests the output and exit codes of the built program, $PROGRAM. It runs in an empty folder.
set -e
set -u

# Runs a command, saves what it prints in the files out and err, and checks its exit code.
expect_exit() {
  expected_code=$1
  shift
  code=0
  "$@" > out 2> err || code=$?
  if [ "$code" != "$expected_code" ]; then
    echo "$*: expected exit code $expected_code, but got $code: $(cat err)"
    exit 1
  fi
}

expect_text() {
  grep -qF -- "$2" "$1" || { echo "expected '$2' in $1, but got: $(cat "$1")"; exit 1; }
}

cat > script <<'END'
point breaker holes 2
permit pump covers breaker
crew fitters
  06:00 shift ann
  06:10 ann locks breaker
  06:20 ann opens pump
  18:00 shift cy for ann
END
expect_exit 0 "$PROGRAM" script
expect_text out 'day 1 18:00  2 locks  cy locks, taking over from ann'

echo '19:00 cy unlocks breaker' >> script
expect_exit 1 "$PROGRAM" < script
expect_text out "cy can't unlock breaker: it's the last lock, and permit pump is open"

expect_exit 2 "$PROGRAM" missing
expect_text err 'no such file or folder'

expect_exit 0 "$PROGRAM" --help
expect_text out usage

#!/bin/sh
# Tests the output and exit codes of the built program, $PROGRAM. It runs in an empty folder.
set -eu

# Runs a command, saves what it prints in the files out and err, and checks its exit code.
expect_exit() {
  expected_code=$1
  shift
  code=0
  "$@" > out 2> err || code=$?
  if [ "$code" != "$expected_code" ]; then
    echo "$*: expected exit code $expected_code, but got $code: $(cat err)"
    exit 1
  fi
}

expect_text() {
  grep -qF -- "$2" "$1" || { echo "expected '$2' in $1, but got: $(cat "$1")"; exit 1; }
}

# These are the examples in README.md.
samples=$(dirname "$0")/../samples
for kind in products salons orders; do
  expect_exit 0 "$PROGRAM" $kind "$samples/$kind.csv"
done

expect_exit 0 "$PROGRAM" calls --rep Ana --today 2027-01-04
sed -n '/^```text$/,/^```$/p' "$samples/../README.md" | grep -v '^```' | diff - out

expect_exit 0 "$PROGRAM" answer S1 switched --family color --note "cheaper elsewhere" --today 2027-01-04
expect_text out 'quiet until 2027-07-03'

expect_exit 0 "$PROGRAM" show S2 --today 2027-01-04
expect_text out 'stocked up'

# Bella Hair has answered, and The Fringe only switched to a replacement.
expect_exit 0 "$PROGRAM" lapsed --today 2027-01-04
[ "$(grep -o 'S[0-9]' out | tr '\n' ' ')" = 'S4 S2 ' ]

expect_exit 1 "$PROGRAM" products missing
expect_text err 'no such file or folder'

expect_exit 0 "$PROGRAM" --help
expect_text out usage

#!/bin/sh
# Tests the output and exit codes of the built program, $PROGRAM. It runs in an empty folder.
set -eu

# Runs a command, saves what it prints in the files out and err, and checks its exit code.
expect_exit() {
  expected_code=$1
  shift
  code=0
  "$@" > out 2> err || code=$?
  if [ "$code" != "$expected_code" ]; then
    echo "$*: expected exit code $expected_code, but got $code: $(cat err)"
    exit 1
  fi
}

expect_text() {
  grep -qF -- "$2" "$1" || { echo "expected '$2' in $1, but got: $(cat "$1")"; exit 1; }
}

echo 'primes 2 3 5 7 11 13 17' > old
expect_exit 0 "$PROGRAM" submit old
echo 'twice 6 10 14 22 26 34' | expect_exit 0 "$PROGRAM" submit -
expect_text out 'twice(n) = 2 * primes(n + 1)'

mkdir elsewhere
expect_exit 0 "$PROGRAM" --index elsewhere/index submit old
expect_text out '1 added'

expect_exit 2 "$PROGRAM" submit missing
expect_text err 'no such file or folder'

expect_exit 0 "$PROGRAM" --help
expect_text out usage

#!/bin/sh
# Tests the output and exit codes of the built program, $PROGRAM. It runs in an empty folder.
set -eu

# Runs a command, saves what it prints in the files out and err, and checks its exit code.
expect_exit() {
  expected_code=$1
  shift
  code=0
  "$@" > out 2> err || code=$?
  if [ "$code" != "$expected_code" ]; then
    echo "$*: expected exit code $expected_code, but got $code: $(cat err)"
    exit 1
  fi
}

expect_exit 2 "$PROGRAM" bikes levels
expect_exit 0 "$PROGRAM" bikes create
expect_exit 0 "$PROGRAM" bikes sell 1 120 5
expect_exit 0 "$PROGRAM" bikes sell 2 100 3
expect_exit 0 "$PROGRAM" bikes buy 3 125 4
diff - out <<'END'
match 1 buyer=3 seller=2 price=100 quantity=3
match 2 buyer=3 seller=1 price=120 quantity=1
placed 3 buy price=125 offered=4 matched=4 canceled=0 waiting=0
END

expect_exit 0 "$PROGRAM" bikes levels
echo 'level sell price=120 quantity=4' | diff - out
expect_exit 1 "$PROGRAM" bikes cancel 9

# An answer that can't be printed is reported, and the offer stands.
code=0
"$PROGRAM" bikes buy 4 120 1 > /dev/full 2> err || code=$?
[ "$code" = 3 ]
expect_exit 0 "$PROGRAM" bikes matches 2
echo 'match 3 buyer=4 seller=1 price=120 quantity=1' | diff - out

expect_exit 0 "$PROGRAM" --help
grep -q usage out

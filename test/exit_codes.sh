#!/bin/sh
# Checks each exit code of the built program.
set -eu

expect_exit() {
  expected=$1
  shift
  code=0
  "$PROGRAM" "$@" || code=$?
  [ "$code" = "$expected" ] || { echo "$*: expected $expected, but got $code" >&2; exit 1; }
}

printf 'floor\n==\n..\n..\nend\nbooth A; 2x2; open 1\n' > hall
expect_exit 0 plan hall > out
expect_exit 0 --help > out
expect_exit 2 plan missing 2> err
expect_exit 2 2> err
if [ -w /dev/full ]; then
  expect_exit 3 confirm hall > /dev/full 2> err
  expect_exit 3 --help > /dev/full 2> err
fi

echo 'booth B; 2x2; open 1' >> hall
expect_exit 1 plan - < hall > out
grep -qF 'The only place that suits it, A2:B3, is taken by A.' out

#!/bin/sh
# Checks that a long waiting list doesn't make a plan slow to print.
set -eu

awk 'BEGIN {
  print "floor"
  for (y = 0; y < 300; y++) {
    row = ""
    for (x = 0; x < 300; x++) row = row (y % 9 < 3 || x % 33 < 3 ? "=" : ".")
    print row
  }
  print "end"
  for (n = 1; n <= 10000; n++) print "booth B" n "; 3x3; open 4"
}' > hall

timeout 10 "$PROGRAM" plan hall > plan || [ $? = 1 ]
[ "$(grep -c 'can only have' plan)" = 10000 ]

#!/bin/sh
# Checks that a plan takes about as long whether or not the booths divide their blocks evenly.
set -eu

# Prints a hall of 300x300 whose blocks are $1 deep, with $2 requests and a `smallest` of $3.
# The row behind each block is $4, which is an aisle unless it's given.
hall() {
  awk -v depth="$1" -v count="$2" -v smallest="$3" -v back="${4:-=}" 'BEGIN {
    print "smallest " smallest
    print "floor"
    for (y = 0; y < 300; y++) {
      row = ""
      for (x = 0; x < 300; x++) row = row (y % (depth + 3) < 3 || x % 43 < 3 ? "=" : ".")
      if (y % (depth + 3) == 0) gsub("=", back, row)
      print row
    }
    print "end"
    for (n = 0; n < count; n++) print "booth B" n "; " (n % 3 == 2 ? "6x3" : "3x3") "; open 1"
  }'
}

hall 6 3000 3x3 > hall
start=$(date +%s)
"$PROGRAM" plan hall > plan
limit=$((4 * ($(date +%s) - start) + 10))

check() {
  hall "$1" "$2" "$3" "${5:-}" > hall
  timeout "$limit" "$PROGRAM" plan hall > plan || [ $? = 1 ] || { echo "$*: no plan within $limit s"; return 1; }
  grep -q "^Placed $4 of " plan || { echo "$*: but: $(grep '^Placed' plan)"; return 1; }
}

failed=0
check 4 3000 2x2 2,612 || failed=1
check 4 3000 3x3 2,612 || failed=1
check 4 2000 3x3 2,000 || failed=1 # Everybody fits.

# Whatever the booths leave behind them, and whether or not an aisle reaches it.
check 5 3000 3x3 2,367 || failed=1
for depth in 7 8 10 11; do check $depth 3000 3x3 3,000 || failed=1; done
check 20 3000 3x3 2,929 || failed=1
check 5 3000 2x2 2,367 '#' || failed=1
exit $failed

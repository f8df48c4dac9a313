#!/bin/sh
# Checks that a plan takes about as long whether or not the booths divide their blocks evenly.
set -eu

# Prints a hall of 300x300 whose blocks are $1 deep, with $2 requests and a `smallest` of $3.
hall() {
  awk -v depth="$1" -v count="$2" -v smallest="$3" 'BEGIN {
    print "smallest " smallest
    print "floor"
    for (y = 0; y < 300; y++) {
      row = ""
      for (x = 0; x < 300; x++) row = row (y % (depth + 3) < 3 || x % 43 < 3 ? "=" : ".")
      print row
    }
    print "end"
    for (n = 0; n < count; n++) print "booth B" n "; " (n % 3 == 2 ? "6x3" : "3x3") "; open 1"
  }'
}

hall 6 3000 3x3 > hall
start=$(date +%s)
"$PROGRAM" plan hall > plan
limit=$((4 * ($(date +%s) - start) + 10))

check() {
  hall "$1" "$2" "$3" > hall
  timeout "$limit" "$PROGRAM" plan hall > plan || [ $? = 1 ] || { echo "$*: no plan within $limit s"; return 1; }
  grep -q "^Placed $4 of " plan || { echo "$*: but: $(grep '^Placed' plan)"; return 1; }
}

failed=0
check 4 3000 2x2 2,612 || failed=1
check 4 3000 3x3 2,612 || failed=1
check 4 2000 3x3 2,000 || failed=1 # Everybody fits.
exit $failed

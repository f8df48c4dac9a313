#!/bin/sh
# Checks that making room takes only a few times as long as a plan in which everybody fits.
set -eu

# Prints a hall of 300x300 with $1 requests, of which every fifth asks to be $2 from another.
hall() {
  awk -v count="$1" -v distance="$2" 'BEGIN {
    print "smallest 2x2"
    print "floor"
    for (y = 0; y < 300; y++) {
      row = ""
      for (x = 0; x < 300; x++) {
        is_aisle = y % 9 < 3 || x % 33 < 3 || (y % 45 > 36 && x % 11 < 3)
        row = row (is_aisle ? "=" : x % 20 == 7 && y % 18 == 5 ? "#" : ".")
      }
      print row
    }
    print "end"
    kinds = split("3x3; open 1,3x3; open 1,3x2; open 1,6x3; open 1,4x3; open 1+,3x3; open 2+", kind, ",")
    for (n = 1; n <= count; n++) {
      wish = n % 50 == 0 ? "8x6; open 4" : n % 50 == 1 ? "6x6; open 3" : kind[n % kinds + 1]
      print "booth B" n "; " wish (n % 5 == 0 ? "; " distance " from B" (n - 3) : "")
    }
  }'
}

hall 3000 30 > hall
start=$(date +%s)
"$PROGRAM" plan hall > plan
limit=$((5 * ($(date +%s) - start) + 10))

check() {
  hall "$1" "$2" > hall
  timeout "$limit" "$PROGRAM" plan hall > plan || [ $? = 1 ] || { echo "$1 at $2: no plan within $limit s"; return 1; }
  grep -q "^Placed $3 of " plan || { echo "$1 at $2: expected $3, but: $(grep '^Placed' plan)"; return 1; }
}

failed=0
check 4500 30 4,051 || failed=1  # The hall is full.
check 3000 500 2,400 || failed=1 # The distance is too great for the hall.
check 3000 340 2,511 || failed=1 # It's too great for all but the corners.
check 3000 280 2,954 || failed=1 # Dozens of rivals move.
exit $failed

#!/bin/sh
# Checks that explaining a long waiting list costs little more than planning it, for each reason.
set -eu

# Prints a hall whose first $1 blocks of 30x6 are sold, with 10,000 requests for the booth $2.
hall() {
  awk -v sold="$1" -v wish="$2" '
    function column(x) { return (x < 26 ? "" : column(int(x / 26) - 1)) sprintf("%c", 65 + x % 26) }
    BEGIN {
      print "floor"
      for (y = 0; y < 300; y++) {
        row = ""
        for (x = 0; x < 300; x++) row = row (y % 9 < 3 || x % 33 < 3 ? "=" : ".")
        print row
      }
      print "end"
      for (n = 0; n < sold; n++) {
        x = n % 9 * 33 + 3
        y = int(n / 9) * 9 + 4
        print "booth S" n "; 30x6; open 4; at " column(x) y ":" column(x + 29) (y + 5)
      }
      for (n = 1; n <= 10000; n++) print "booth B" n "; " wish
    }'
}

# `confirm` finds the same plan as `plan`, but explains nothing. So it sets the time limit.
check() {
  hall "$1" "$2" > hall
  start=$(date +%s)
  "$PROGRAM" confirm hall > confirmed || [ $? = 1 ]
  limit=$((2 * ($(date +%s) - start) + 5))
  timeout "$limit" "$PROGRAM" plan hall > plan || [ $? = 1 ] || { echo "$3: no plan within $limit s"; return 1; }
  [ "$(grep -c "$3" plan)" = 10000 ] || { echo "$3: not the reason for every request"; return 1; }
}

failed=0
check 0 '9x9; open 1' 'has no clear' || failed=1
check 0 '3x3; open 4' 'can only have' || failed=1
check 297 '20x5; open 1+' 'are taken' || failed=1
check 1 '6x6; open 3; 500 from S0' 'too near a rival' || failed=1
exit $failed

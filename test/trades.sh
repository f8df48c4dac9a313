#!/bin/sh
# Checks that a plan in which each trade's booths keep apart stays quick when they don't all fit.
set -eu

# Prints a hall of 300x300 with 3,000 requests and a `smallest` of $3. They come in runs of $1, and
# each asks to be $2 from every earlier one in its run. If $4 is given, the runs are dealt out
# through the file, and every $4th request is a sponsor.
hall() {
  awk -v run="$1" -v distance="$2" -v smallest="$3" -v every="${4:-0}" 'BEGIN {
    print "smallest " smallest
    print "floor"
    for (y = 0; y < 300; y++) {
      row = ""
      for (x = 0; x < 300; x++) row = row (y % 9 < 3 || x % 33 < 3 ? "=" : ".")
      print row
    }
    print "end"
    for (line = 0; line < 3000; line++) {
      n = every ? line * run % 3000 + int(line * run / 3000) : line
      rivals = ""
      for (rival = n - n % run; rival < n; rival++) rivals = rivals "; " distance " from B" rival
      print "booth B" n "; " (n % 3 == 2 ? "6x3" : "3x3") "; open 1" rivals (every && line % every == 0 ? "; sponsor" : "")
    }
  }'
}

# README.md promises 30 seconds. A hall with no rivals takes a tenth of that, unless the machine is
# slow or busy.
hall 1 0 3x3 > hall
start=$(date +%s)
"$PROGRAM" plan hall > plan
limit=$((10 * ($(date +%s) - start)))
[ "$limit" -gt 30 ] || limit=30

check() {
  hall "$1" "$2" "$3" "${5:-}" > hall
  timeout "$limit" "$PROGRAM" plan hall > plan || [ $? = 1 ] || { echo "$*: no plan within $limit s"; return 1; }
  grep -q "^Placed $4 of " plan || { echo "$*: but: $(grep '^Placed' plan)"; return 1; }
}

failed=0
check 50 40 2x2 2,318 || failed=1
check 50 40 3x3 2,343 || failed=1
check 30 60 2x2 2,049 || failed=1

# However great the distance, and wherever a trade's booths are in the file.
check 50 60 3x3 1,273 || failed=1
check 50 120 3x3 458 || failed=1
check 50 45 3x3 1,995 7 || failed=1
exit $failed

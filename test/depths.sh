#!/bin/sh
# Checks that a plan takes about as long whether or not the booths divide their blocks evenly.
set -eu
. "$(dirname "$0")/support/halls.sh"
. "$(dirname "$0")/support/checks.sh"

hall() {
  local depth smallest walled=0 requests=3000 "$@"
  echo "smallest $smallest"
  floor width=40 depth="$depth" walled="$walled"
  trade_booths requests="$requests"
}

hall depth=6 smallest=3x3 > hall
timed placing_all plan hall > plan
limit=$((4 * seconds + 10))

check depth=4 smallest=2x2 placed=2,612
check depth=4 smallest=3x3 placed=2,612
check depth=4 smallest=3x3 requests=2000 placed=2,000 # Everybody fits.

# Whatever the booths leave behind them, and whether or not an aisle reaches it.
check depth=5 smallest=3x3 placed=2,367
for deep in 7 8 10 11; do check depth=$deep smallest=3x3 placed=3,000; done
check depth=20 smallest=3x3 placed=2,929
check depth=5 smallest=2x2 walled=1 placed=2,367

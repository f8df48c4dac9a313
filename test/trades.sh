#!/bin/sh
# Checks that a plan in which each trade's booths keep apart stays quick when they don't all fit.
set -eu
. "$(dirname "$0")/support/halls.sh"
. "$(dirname "$0")/support/checks.sh"

# With `scattered=1`, each trade is dealt out through the file, and every seventh line is a sponsor.
hall() {
  local trade_size smallest scattered=0 "$@"
  echo "smallest $smallest"
  floor
  trade_booths "$@" | if [ "$scattered" = 1 ]; then scatter "$trade_size"; else cat; fi
}

scatter() {
  awk -v trade_size="$1" '
    { booth[NR - 1] = $0 }
    END {
      for (line = 0; line < NR; line++) {
        print booth[line * trade_size % NR + int(line * trade_size / NR)] (line % 7 ? "" : "; sponsor")
      }
    }'
}

# README.md promises 30 seconds. A hall with no rivals takes a tenth of that, unless the machine is
# slow or busy.
hall trade_size=1 smallest=3x3 > hall
timed placing_all plan hall > plan
limit=$((10 * seconds))
[ "$limit" -gt 30 ] || limit=30

check trade_size=50 distance=40 smallest=2x2 placed=2,318
check trade_size=50 distance=40 smallest=3x3 placed=2,343
check trade_size=30 distance=60 smallest=2x2 placed=2,049

# However great the distance, and wherever a trade's booths are in the file.
check trade_size=50 distance=60 smallest=3x3 placed=1,273
check trade_size=50 distance=120 smallest=3x3 placed=458
check trade_size=50 distance=45 smallest=3x3 scattered=1 placed=1,995

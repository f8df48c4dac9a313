#!/bin/sh
# Checks that making room takes only a few times as long as a plan in which everybody fits.
set -eu
. "$(dirname "$0")/support/halls.sh"
. "$(dirname "$0")/support/checks.sh"

hall() {
  echo "smallest 2x2"
  floor irregular=1
  mixed_booths "$@"
}

hall requests=3000 distance=30 > hall
timed placing_all plan hall > plan
limit=$((5 * seconds + 10))

check requests=4500 distance=30 placed=4,051  # The hall is full.
check requests=3000 distance=500 placed=2,400 # The distance is too great for the hall.
check requests=3000 distance=340 placed=2,511 # It's too great for all but the corners.
check requests=3000 distance=280 placed=2,954 # Dozens of rivals move.

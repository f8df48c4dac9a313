#!/bin/sh
# Checks sponsors in a full hall of 300x300, against placing them by hand with `options`.
set -eu
. "$(dirname "$0")/support/halls.sh"
. "$(dirname "$0")/support/checks.sh"

hall() {
  local sponsor_every "$@"
  echo "smallest 2x2"
  floor irregular=1
  mixed_booths "$@" | awk -v every="$sponsor_every" '{ print $0 (NR % every ? "" : "; sponsor") }'
}

hall requests=4500 distance=30 sponsor_every=433 > hall
sed 's/; sponsor$//' hall > by_hand
for name in $(awk -F '[ ;]' '/; sponsor$/ { print $2 }' hall); do
  place=$("$PROGRAM" options by_hand "$name" --top 1 | awk 'END { print $2 }')
  sed "s/^booth $name;.*/&; at $place/" by_hand > next
  mv next by_hand
done

timed placing_some plan by_hand > expected
limit=$((5 * seconds + 10))

# No sponsor has to move here, so the two plans differ only in the sponsors' status.
plan_in_time "10 sponsors"
[ "$(grep -c ' sponsor ' plan)" = 10 ]
sed 's/ (confirmed)//g; s/ confirmed / sponsor /' expected | tr -s ' ' > renamed
tr -s ' ' < plan | cmp - renamed

# It stays quick when everybody is a sponsor, and hundreds are left out or moved.
check requests=3000 distance=340 sponsor_every=1 placed=2,514

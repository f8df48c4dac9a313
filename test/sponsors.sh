#!/bin/sh
# Checks sponsors in a full hall of 300x300, against placing them by hand with `options`.
set -eu

# Prints a hall with $1 requests. Each fifth asks to be $2 from another, and 1 in $3 is a sponsor.
hall() {
  awk -v count="$1" -v distance="$2" -v every="$3" 'BEGIN {
    print "smallest 2x2"
    print "floor"
    for (y = 0; y < 300; y++) {
      row = ""
      for (x = 0; x < 300; x++) {
        is_aisle = y % 9 < 3 || x % 33 < 3 || (y % 45 > 36 && x % 11 < 3)
        row = row (is_aisle ? "=" : x % 20 == 7 && y % 18 == 5 ? "#" : ".")
      }
      print row
    }
    print "end"
    kinds = split("3x3; open 1,3x3; open 1,3x2; open 1,6x3; open 1,4x3; open 1+,3x3; open 2+", kind, ",")
    for (n = 1; n <= count; n++) {
      wish = n % 50 == 0 ? "8x6; open 4" : n % 50 == 1 ? "6x6; open 3" : kind[n % kinds + 1]
      if (n % 5 == 0) wish = wish "; " distance " from B" (n - 3)
      print "booth B" n "; " wish (n % every == 0 ? "; sponsor" : "")
    }
  }'
}

hall 4500 30 433 > hall
sed 's/; sponsor$//' hall > by_hand
for name in $(awk -F '[ ;]' '/; sponsor$/ { print $2 }' hall); do
  place=$("$PROGRAM" options by_hand "$name" --top 1 | awk 'END { print $2 }')
  sed "s/^booth $name;.*/&; at $place/" by_hand > next
  mv next by_hand
done

start=$(date +%s)
"$PROGRAM" plan by_hand > expected || [ $? = 1 ]
limit=$((5 * ($(date +%s) - start) + 10))

# No sponsor has to move here, so the two plans differ only in the sponsors' status.
timeout "$limit" "$PROGRAM" plan hall > plan || [ $? = 1 ]
[ "$(grep -c ' sponsor ' plan)" = 10 ]
sed 's/ (confirmed)//g; s/ confirmed / sponsor /' expected | tr -s ' ' > renamed
tr -s ' ' < plan | cmp - renamed

# It stays quick when everybody is a sponsor, and hundreds are left out or moved.
hall 3000 340 1 > hall
timeout "$limit" "$PROGRAM" plan hall > plan || [ $? = 1 ]
grep -q '^Placed 2,514 of ' plan

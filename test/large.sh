#!/bin/sh
# Plans a hall as large as a big convention center's, and checks the plan without the program's help.
set -eu
. "$(dirname "$0")/support/halls.sh"

floor irregular=1 > hall
mixed_booths >> hall

"$PROGRAM" plan hall > plan
grep -q '^Placed 3,000 of 3,000 booths\.$' plan

# In the drawing, every booth has all of its squares, and each of them was plain floor.
awk '
  FILENAME == "hall" && /^booth/ { split($3, size, /[x;]/); area[++count] = size[1] * size[2] }
  FILENAME == "hall" && /^[.=#]/ { floor[++rows] = $0 }
  FILENAME == "plan" && FNR > 1 && FNR <= rows + 1 {
    for (x = 1; x < NF; x++) {
      shown = $(x + 1)
      if (shown ~ /^[0-9]/) area[shown]--
      if ((shown ~ /^[0-9x]/ ? "." : shown) != substr(floor[$1], x, 1)) { print "wrong square"; exit 1 }
    }
  }
  END { for (n = 1; n <= count; n++) if (area[n] != 0) { print "wrong area for " n; exit 1 } }
' hall plan

# The totals are those of the drawing.
totals=$(awk '
  NR > 1 && NR <= 301 { for (x = 2; x <= NF; x++) count[$x ~ /^[0-9]/ ? "booked" : $x]++ }
  END {
    printf "Of %d squares of floor: ", count["booked"] + count["."] + count["x"]
    printf "%d booked %d usable %d scrap", count["booked"], count["."], count["x"]
  }
' plan)
tail -n 1 plan | tr -d , | grep -qF "$totals ("

# Once it's confirmed, the plan stays the same.
"$PROGRAM" confirm hall > confirmed
"$PROGRAM" plan confirmed > replanned
head -n 301 plan > drawing
head -n 301 replanned | cmp - drawing

"$PROGRAM" options hall B2 --top 1000000 > options
awk 'NR > 3 { gsub(",", "", $3); if (NR > 4 && $3 + 0 > last) exit 1; last = $3 + 0 } END { if (NR < 1000) exit 1 }' options

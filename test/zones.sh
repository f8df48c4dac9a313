#!/bin/sh
# Plans halls of 300x300 with 3,000 requests and 30 zones, half of them reserved. Checks that each
# takes only a few times as long as one without zones, and checks its plan without the program's help.
set -eu

# Prints a hall with $1 zones of each kind. A request names up to $2 of the open ones, which are
# squares of side $3, drawn as strips that are $4 wide.
hall() {
  awk -v zones="$1" -v named="$2" -v side="$3" -v strip="$4" '
    function column(x) { return (x < 26 ? "" : column(int(x / 26) - 1)) sprintf("%c", 65 + x % 26) }
    function rect(x, y, width, height) { return "; " column(x) (y + 1) ":" column(x + width - 1) (y + height) }
    BEGIN {
      print "smallest 2x2"
      print "floor"
      for (y = 0; y < 300; y++) {
        row = ""
        for (x = 0; x < 300; x++) {
          is_aisle = y % 9 < 3 || x % 33 < 3 || (y % 45 > 36 && x % 11 < 3)
          row = row (is_aisle ? "=" : x % 20 == 7 && y % 18 == 5 ? "#" : ".")
        }
        print row
      }
      print "end"
      for (z = 0; z < zones; z++) {
        x = z % 5 * 60 + 5
        y = int(z / 5) * 100 + 4
        print "zone R" z rect(x, y, 37, 30) rect(x, y + 20, 20, 40) "; reserved"
        x = int(z % 5 * (300 - side) / 4)
        y = int(z / 5) * (300 - side) / 2
        printf "zone P%d", z
        for (left = x; left < x + side; left += strip) printf "%s", rect(left, y, strip, side)
        print ""
      }
      kinds = split("3x3; open 1,3x3; open 1,3x2; open 1,6x3; open 1,4x3; open 1+,3x3; open 2+", kind, ",")
      for (n = 1; n <= 3000; n++) {
        wish = n % 50 == 0 ? "8x6; open 4" : n % 50 == 1 ? "6x6; open 3" : kind[n % kinds + 1]
        if (zones > 0 && n % 7 < 2) wish = wish "; in R" int(n / 7) % zones
        for (z = 0; z < named && n % 7 > 0; z++) wish = wish "; in P" int(n / 14 ^ z) % zones
        print "booth B" n "; " wish (n % 5 == 0 ? "; 30 from B" (n - 3) : "")
      }
    }'
}

# In the drawing, each booth's squares keep to the zones, and each zone has the totals that are given.
audit() {
  awk '
    function column(name,  at, x) {
      for (at = 1; substr(name, at, 1) ~ /[A-Z]/; at++) x = x * 26 + index("ABCDEFGHIJKLMNOPQRSTUVWXYZ", substr(name, at, 1))
      return x
    }
    function row(name) { sub(/[A-Z]+/, "", name); return name + 0 }
    function fail(why) { print why; exit 1 }
    FILENAME == "hall" { gsub(";", "") }
    FILENAME == "hall" && /^zone/ {
      for (part = 3; part <= NF && split($part, ends, ":") == 2; part++) {
        right = column(ends[2]); bottom = row(ends[2]); top = row(ends[1])
        for (x = column(ends[1]); x <= right; x++) for (y = top; y <= bottom; y++) {
          if (!index(zones[x, y], " " $2 " ")) zones[x, y] = zones[x, y] " " $2 " "
        }
      }
    }
    FILENAME == "hall" && /^booth/ {
      count++
      for (part = 3; part < NF; part++) if ($part == "in") named[count] = named[count] " " $(part + 1) " "
    }
    FILENAME == "plan" && FNR > 1 && FNR <= 301 {
      for (x = 1; x < NF; x++) {
        shown = $(x + 1)
        for (at = split(named[shown], own, " "); at > 0; at--) {
          if (!index(zones[x, $1], " " own[at] " ")) fail("booth " shown " is outside " own[at])
        }
        for (at = split(zones[x, $1], here, " "); at > 0; at--) {
          is_booked = shown ~ /^[0-9]/
          if (is_booked && here[at] ~ /^R/ && !index(named[shown], " " here[at] " ")) fail("booth " shown " is in " here[at])
          squares[here[at], is_booked ? "booked" : shown]++
        }
      }
    }
    FILENAME == "plan" && /^Zone/ {
      gsub(/,|:| \(reserved\)/, "")
      if ($7 != squares[$2, "booked"] + 0 || $9 != squares[$2, "."] + 0 || $11 != squares[$2, "x"] + 0 || $3 != $7 + $9 + $11) fail("wrong totals: " $0)
    }
  ' hall plan
}

hall 0 0 0 0 > hall
start=$(date +%s)
"$PROGRAM" plan hall > plan
limit=$((5 * ($(date +%s) - start) + 10))

check() {
  hall 15 "$1" "$2" "$3" > hall
  timeout "$limit" "$PROGRAM" plan hall > plan || [ $? = 1 ] || { echo "$*: no plan within $limit s"; return 1; }
  [ "$(grep -c '^Zone' plan)" = 30 ] || { echo "$*: expected 30 zones"; return 1; }
  grep -q "^Placed $4 of " plan || { echo "$*: but: $(grep '^Placed' plan)"; return 1; }
  audit
}

failed=0
check 1 100 100 2,531 || failed=1 # A few zones overlap.
check 3 280 1 2,979 || failed=1   # Hardly two requests are alike, and a zone has hundreds of rectangles.
exit $failed

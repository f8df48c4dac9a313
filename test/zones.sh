#!/bin/sh
# Plans halls of 300x300 with 3,000 requests and 30 zones, half of them reserved. Checks that each
# takes only a few times as long as one without zones, and checks its plan without the program's help.
set -eu
. "$(dirname "$0")/support/halls.sh"
. "$(dirname "$0")/support/checks.sh"

# The reserved zones are R0 to R14. The open ones, P0 to P14, are squares of `zone_side` that are
# drawn as strips of `strip_width`, and a request names up to `zones_named` of them.
hall() {
  local zone_side strip_width zones_named "$@"
  echo "smallest 2x2"
  floor irregular=1
  awk -v side="$zone_side" -v strip="$strip_width" "$awk_places"'
    BEGIN {
      for (z = 0; z < 15; z++) {
        x = z % 5 * 60 + 5
        y = int(z / 5) * 100 + 4
        print "zone R" z "; " rect(x, y, 37, 30) "; " rect(x, y + 20, 20, 40) "; reserved"
        x = int(z % 5 * (300 - side) / 4)
        y = int(z / 5) * (300 - side) / 2
        printf "zone P%d", z
        for (left = x; left < x + side; left += strip) printf "; %s", rect(left, y, strip, side)
        print ""
      }
    }'

  # The zones go straight after `open`.
  mixed_booths | awk -F ';' -v OFS=';' -v named="$zones_named" '{
    if (NR % 7 < 2) $3 = $3 "; in R" int(NR / 7) % 15
    for (z = 0; z < named && NR % 7 > 0; z++) $3 = $3 "; in P" int(NR / 14 ^ z) % 15
    print
  }'
}

# In the drawing, each booth's squares keep to the zones, and each zone has the totals that are given.
audit() {
  [ "$(grep -c '^Zone' plan)" = 30 ] || fail "expected 30 zones"
  awk '
    function column(name,  at, x) {
      for (at = 1; substr(name, at, 1) ~ /[A-Z]/; at++) x = x * 26 + index("ABCDEFGHIJKLMNOPQRSTUVWXYZ", substr(name, at, 1))
      return x
    }
    function row(name) { sub(/[A-Z]+/, "", name); return name + 0 }
    function fail(why) { print why; exit 1 }
    FILENAME == "hall" { gsub(";", "") }
    FILENAME == "hall" && /^zone/ {
      for (part = 3; part <= NF && split($part, ends, ":") == 2; part++) {
        right = column(ends[2]); bottom = row(ends[2]); top = row(ends[1])
        for (x = column(ends[1]); x <= right; x++) for (y = top; y <= bottom; y++) {
          if (!index(zones[x, y], " " $2 " ")) zones[x, y] = zones[x, y] " " $2 " "
        }
      }
    }
    FILENAME == "hall" && /^booth/ {
      count++
      for (part = 3; part < NF; part++) if ($part == "in") named[count] = named[count] " " $(part + 1) " "
    }
    FILENAME == "plan" && FNR > 1 && FNR <= 301 {
      for (x = 1; x < NF; x++) {
        shown = $(x + 1)
        for (at = split(named[shown], own, " "); at > 0; at--) {
          if (!index(zones[x, $1], " " own[at] " ")) fail("booth " shown " is outside " own[at])
        }
        for (at = split(zones[x, $1], here, " "); at > 0; at--) {
          is_booked = shown ~ /^[0-9]/
          if (is_booked && here[at] ~ /^R/ && !index(named[shown], " " here[at] " ")) fail("booth " shown " is in " here[at])
          squares[here[at], is_booked ? "booked" : shown]++
        }
      }
    }
    FILENAME == "plan" && /^Zone/ {
      gsub(/,|:| \(reserved\)/, "")
      if ($7 != squares[$2, "booked"] + 0 || $9 != squares[$2, "."] + 0 || $11 != squares[$2, "x"] + 0 || $3 != $7 + $9 + $11) fail("wrong totals: " $0)
    }
  ' hall plan
}

{ echo "smallest 2x2"; floor irregular=1; mixed_booths; } > hall
timed placing_all plan hall > plan
limit=$((5 * seconds + 10))

# A few zones overlap.
check zones_named=1 zone_side=100 strip_width=100 placed=2,531
audit

# Hardly two requests are alike, and a zone has hundreds of rectangles.
check zones_named=3 zone_side=280 strip_width=1 placed=2,979
audit

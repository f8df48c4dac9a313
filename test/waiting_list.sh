#!/bin/sh
# Checks that explaining a long waiting list costs little more than planning it, for each reason.
set -eu
. "$(dirname "$0")/support/halls.sh"
. "$(dirname "$0")/support/checks.sh"

# The first `sold_blocks` of the floor's 297 are sold, and 10,000 requests ask for `wish`.
hall() {
  local wish sold_blocks=0 "$@"
  floor
  awk -v sold="$sold_blocks" -v wish="$wish" "$awk_places"'
    BEGIN {
      for (n = 0; n < sold; n++) {
        print "booth S" n "; 30x6; open 4; at " rect(n % 9 * 33 + 3, int(n / 9) * 9 + 3, 30, 6)
      }
      for (n = 1; n <= 10000; n++) print "booth B" n "; " wish
    }'
}

# `confirm` finds the same plan as `plan`, but explains nothing. So it sets the time limit.
check_reason() {
  local reason "$@"
  hall "$@" > hall
  timed placing_some confirm hall > confirmed
  limit=$((2 * seconds + 5))
  plan_in_time "$@"
  [ "$(grep -c "$reason" plan)" = 10000 ] || fail "$*: not the reason for every request"
}

check_reason wish='9x9; open 1' reason='has no clear'
check_reason wish='3x3; open 4' reason='can only have'
check_reason wish='20x5; open 1+' sold_blocks=297 reason='are taken'
check_reason wish='6x6; open 3; 500 from S0' sold_blocks=1 reason='too near a rival'

# Times the built program. A script that uses `check` defines `hall`, which prints a hall's file,
# and sets `limit`, which is how many seconds a plan may take.

fail() {
  echo "$*" >&2
  exit 1
}

# Runs the program, which has to place every request.
placing_all() { "$PROGRAM" "$@"; }

# Runs the program, which may leave some requests out.
placing_some() { "$PROGRAM" "$@" || [ $? = 1 ]; }

# Runs a command, and sets `seconds` to how long it took. Limits are worked out from that, so that
# they allow for a slow or busy machine.
timed() {
  local start
  start=$(date +%s)
  "$@"
  seconds=$(($(date +%s) - start))
}

# Plans the file named hall into the file named plan. The arguments name the case if that fails.
plan_in_time() {
  timeout "$limit" "$PROGRAM" plan hall > plan || [ $? = 1 ] || fail "$*: no plan within $limit s"
}

# Passes its options to `hall`, and expects a plan in time that has `placed` booths.
check() {
  local placed "$@"
  hall "$@" > hall
  plan_in_time "$@"
  grep -q "^Placed $placed of " plan || fail "$*: but: $(grep '^Placed' plan)"
}

#!/bin/sh
# Checks by the clock that rehearsing a show takes at most five times as long as performing it, with
# the build that $PROGRAM names. Some of the shows have a line for nearly every frame.
set -eu
. "$(dirname "$0")/../test/common.sh"
use_empty_folder

# Takes the number of passages that have to be slowed, and then awk's arguments for printing the show.
compare() {
  slowed=$1
  shift
  awk "$@" > show.dance
  expect_exit 1 env time -q -f %e -o performing "$PROGRAM" perform show.dance
  expect_exit 0 env time -q -f %e -o rehearsing "$PROGRAM" rehearse show.dance --write safe.dance
  mv out answer

  performing=$(cat performing) rehearsing=$(cat rehearsing)
  echo "$(wc -l < show.dance) lines: perform $performing s, rehearse $rehearsing s"
  awk "BEGIN { exit !($rehearsing <= 5 * $performing) }" || fail "rehearsing took too long"

  [ "$(grep -c '^Slowed' answer)" -eq "$slowed" ]
  expect_exit 0 "$PROGRAM" perform safe.dance
  grep -v '^Slowed' answer | cmp - out
}

for steps in 1 250 5000; do compare 20 -v cast=8 -v steps=$steps -f "$project/test/twenty_leaps.awk"; done

compare 125 -v leaps=125 -v step=1 -f "$project/slow/many_leaps.awk"
half=$rehearsing
compare 250 -v leaps=250 -v step=1 -f "$project/slow/many_leaps.awk"
awk "BEGIN { exit !($rehearsing <= 2.5 * $half) }" || fail "doubling the show cost too much"
compare 1000 -v leaps=1000 -v step=10 -f "$project/slow/many_leaps.awk"

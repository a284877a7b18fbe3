#!/bin/sh
# Checks by the clock that rehearsing a show takes at most five times as long as performing it, with
# the build that $PROGRAM names. Some of the shows have a line for nearly every frame.
set -eu

project=$(dirname "$0")/..
scratch=$(mktemp -d)
trap 'rm -r "$scratch"' EXIT

# Takes the number of passages that have to be slowed, and then awk's arguments for printing the show.
compare() {
  slowed=$1
  shift
  awk "$@" > "$scratch/show.dance"
  env time -q -f %e -o "$scratch/perform" "$PROGRAM" perform "$scratch/show.dance" > /dev/null ||
    [ $? -eq 1 ]
  env time -q -f %e -o "$scratch/rehearse" "$PROGRAM" rehearse "$scratch/show.dance" \
    --write "$scratch/safe.dance" > "$scratch/answer"

  performing=$(cat "$scratch/perform") rehearsing=$(cat "$scratch/rehearse")
  echo "$(wc -l < "$scratch/show.dance") lines: perform $performing s, rehearse $rehearsing s"
  awk "BEGIN { exit !($rehearsing <= 5 * $performing) }"

  [ "$(grep -c '^Slowed' "$scratch/answer")" -eq "$slowed" ]
  "$PROGRAM" perform "$scratch/safe.dance" > "$scratch/report"
  grep -v '^Slowed' "$scratch/answer" | cmp - "$scratch/report"
}

for steps in 1 250 5000; do compare 20 -v cast=8 -v steps=$steps -f "$project/test/leaps.awk"; done

compare 125 -v leaps=125 -v step=1 -f "$project/slow/export.awk"
half=$rehearsing
compare 250 -v leaps=250 -v step=1 -f "$project/slow/export.awk"
awk "BEGIN { exit !($rehearsing <= 2.5 * $half) }" || { echo "doubling the show cost too much"; exit 1; }
compare 1000 -v leaps=1000 -v step=10 -f "$project/slow/export.awk"

#!/bin/sh
# Checks by the clock that rehearsing a two-minute show takes at most five times as long as performing
# it, with the build that $PROGRAM names. The last show has a line for nearly every frame.
set -eu

scratch=$(mktemp -d)
trap 'rm -r "$scratch"' EXIT

for steps in 1 500 5000; do
  awk -v cast=8 -v steps=$steps -f "$(dirname "$0")/../test/leaps.awk" > "$scratch/show.dance"
  for command in perform rehearse; do
    env time -q -f %e -o "$scratch/$command" "$PROGRAM" $command "$scratch/show.dance" \
      > "$scratch/answer" || [ $? -eq 1 ]
  done

  [ "$(grep -c '^Slowed' "$scratch/answer")" -eq 20 ]
  performing=$(cat "$scratch/perform") rehearsing=$(cat "$scratch/rehearse")
  echo "$(wc -l < "$scratch/show.dance") lines: perform $performing s, rehearse $rehearsing s"
  awk "BEGIN { exit !($rehearsing <= 5 * $performing) }"
done

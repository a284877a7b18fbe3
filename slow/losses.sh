#!/bin/sh
# Measures README.md's table of losses with the build that $PROGRAM names, in about five minutes. It
# prints each dance that lost a crumb, and then the counts. It fails if a solo was among them.
set -eu

scratch=$(mktemp -d)
trap 'rm -r "$scratch"' EXIT

awk -f "$(dirname "$0")/losses.awk" | while IFS=: read -r group choreography; do
  code=0
  echo "$choreography" | tr ';' '\n' | "$PROGRAM" perform /dev/stdin > "$scratch/report" || code=$?
  [ "$code" -le 1 ]
  echo "$group:$code" >> "$scratch/outcomes"
  [ "$code" -eq 0 ] || { echo "$group: $choreography"; grep 'left its trap' "$scratch/report"; }
done

awk -F: '{ all[$1]++; lost[$1] += $2 } END { for (g in all) print g ": " lost[g] " of " all[g] }' \
  "$scratch/outcomes" | sort
! grep -q '^solos.*:1$' "$scratch/outcomes"

#!/bin/sh
# Measures README.md's table of losses with the build that $PROGRAM names, in about five minutes. It
# prints each dance that lost a crumb, and then the counts. It fails if a solo was among them.
set -eu
. "$(dirname "$0")/../test/common.sh"
use_empty_folder

awk -f "$project/slow/losses.awk" | while IFS=: read -r group choreography; do
  echo "$choreography" | tr ';' '\n' > dance
  keep_exit "$PROGRAM" perform dance > report
  [ "$code" -le 1 ] || fail "$choreography: exit code $code"
  echo "$group:$code" >> outcomes
  [ "$code" -eq 0 ] || { echo "$group: $choreography"; grep 'left its trap' report; }
done

awk -F: '{ all[$1]++; lost[$1] += $2 } END { for (g in all) print g ": " lost[g] " of " all[g] }' outcomes |
  sort
! grep -q '^solos.*:1$' outcomes

#!/bin/sh
# Performs and replays the show that the program is tuned on, with the build that $PROGRAM names.
# It prints the time and memory that each took, and checks all that they wrote.
set -eu

scratch=$(mktemp -d)
trap 'rm -r "$scratch"' EXIT
awk -f "$(dirname "$0")/show.awk" > "$scratch/show.dance"

# One crumb falls, so the exit code has to be 1.
measure() {
  code=0
  env time -q -f "$1: %e s, %M KB" "$PROGRAM" "$@" > "$scratch/$1.txt" || code=$?
  [ "$code" -eq 1 ]
}

measure perform "$scratch/show.dance" --save "$scratch/phases" --trace "$scratch/trace.csv"
measure replay "$scratch/phases"
cmp "$scratch/perform.txt" "$scratch/replay.txt"
grep -qxF '7 of 8 crumbs held through 120,000 frames (120.000 s) and 1 s after.' "$scratch/replay.txt"

# This checksum of the phases and the trace leaves out the second after the dance.
dance_lines=$(($(wc -l < "$scratch/trace.csv") - 8 * 1000))
actual=$(head -n "$dance_lines" "$scratch/trace.csv" | cat "$scratch/phases" - | cksum)
[ "$actual" = '1860736306 109559318' ] || { echo "the phases or the trace have changed"; exit 1; }

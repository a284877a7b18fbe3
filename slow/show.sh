#!/bin/sh
# Performs and replays the show that the program is tuned on, with the build that $PROGRAM names.
# It prints the time and memory that each took, and checks all that they wrote.
set -eu
. "$(dirname "$0")/../test/common.sh"
use_empty_folder

# First, a short show: these 6,000 frames of six crumbs take well under a tenth of a second.
expect_exit 0 timeout 2 "$PROGRAM" perform "$project/dances/carousel.dance"

# One crumb falls, so the exit code has to be 1.
measure() {
  expect_exit 1 env time -q -f "$1: %e s, %M KB" "$PROGRAM" "$@"
  cat err
}

awk -f "$project/slow/show.awk" > show.dance
measure perform show.dance --save phases --trace trace.csv
mv out report
measure replay phases
cmp report out
expect_line report '7 of 8 crumbs held through 120,000 frames (120.000 s) and 1 s after.'
expect_checksum report phases trace.csv '1860736306 109559318'

#!/bin/sh
# A thousand crumbs share one trap, and both counts of them have a comma.
set -eu
. "$(dirname "$0")/common.sh"
use_optimized_build

awk 'BEGIN { for (i = 0; i < 1000; i++) print "dancer d" i " at 0 0 0\nhold 2ms" }' > crowd.dance
expect_exit 0 "$PROGRAM" perform crowd.dance
tail -n 1 out > last
expect_line last '1,000 of 1,000 crumbs held through 2 frames (0.002 s) and 1 s after.'

#!/bin/sh
# Two dancers are picked from a show of 800,000 lines, and dance as they do with the rest deleted.
set -eu
. "$(dirname "$0")/common.sh"
use_optimized_build

awk -v cast=8 -v steps=5000 -f "$project/test/twenty_leaps.awk" > long.dance
awk '$1 == "dancer" { is_kept = $2 == "d2" || $2 == "d7" } is_kept' long.dance > pair.dance
expect_exit 1 "$PROGRAM" perform pair.dance --save pair.phases
mv out report
expect_exit 1 timeout 60 "$PROGRAM" perform long.dance --only d7,d2 --save phases
expect_text out 'of 2 crumbs held through 120,000 frames'
cmp out report
cmp phases pair.phases

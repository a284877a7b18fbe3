#!/bin/sh
# The array is only strong enough for so many crumbs. Of 400, most fall, and a replay agrees.
set -eu
. "$(dirname "$0")/../test/common.sh"
use_empty_folder

awk 'BEGIN {
  for (i = 0; i < 400; i++) {
    print "dancer d" i " at", i % 20 * 8 - 76, int(i / 20) * 8 - 76, 0
    print "hold 300ms"
  }
}' > crowd.dance
expect_exit 1 "$PROGRAM" perform crowd.dance --save phases
mv out report
[ "$(grep -c ' fell ' report)" -gt 200 ]
expect_exit 1 "$PROGRAM" replay phases
cmp report out

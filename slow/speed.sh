#!/bin/sh
# Times an optimized build, which $PROGRAM names. It takes about 15 s, and 600 MB of disk.
set -eu
. "$(dirname "$0")/../test/common.sh"
use_empty_folder

# These 6,000 frames of six crumbs take well under a tenth of a second.
expect_exit 0 timeout 2 "$PROGRAM" perform "$project/dances/carousel.dance"

# Over twenty minutes of circling, the wobble mustn't build up until a crumb is shaken out.
awk 'BEGIN {
  for (i = 0; i < 6; i++) {
    print "dancer d" i " at", 35 * cos(i * 1.0472), 35 * sin(i * 1.0472), 0
    for (lap = 0; lap < 200; lap++) print "circle 720 around 0 0 in 6s"
  }
}' > long.dance
expect_exit 0 timeout 300 "$PROGRAM" perform long.dance --save phases
mv out report
expect_exit 0 timeout 300 "$PROGRAM" replay phases
cmp report out
cat report

# The array is only strong enough for so many crumbs.
awk 'BEGIN {
  for (i = 0; i < 400; i++) {
    print "dancer d" i " at", i % 20 * 8 - 76, int(i / 20) * 8 - 76, 0
    print "hold 300ms"
  }
}' > crowd.dance
expect_exit 1 "$PROGRAM" perform crowd.dance --save phases
mv out report
[ "$(grep -c ' fell ' report)" -gt 200 ]
expect_exit 1 "$PROGRAM" replay phases
cmp report out

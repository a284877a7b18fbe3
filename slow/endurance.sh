#!/bin/sh
# Over twenty minutes of circling, the wobble mustn't build up until a crumb is shaken out. This takes
# about 15 s, and 600 MB of disk.
set -eu
. "$(dirname "$0")/../test/common.sh"
use_empty_folder

awk 'BEGIN {
  for (i = 0; i < 6; i++) {
    print "dancer d" i " at", 35 * cos(i * 1.0472), 35 * sin(i * 1.0472), 0
    for (lap = 0; lap < 200; lap++) print "circle 720 around 0 0 in 6s"
  }
}' > long.dance
expect_exit 0 timeout 300 "$PROGRAM" perform long.dance --save phases
mv out report
expect_exit 0 timeout 300 "$PROGRAM" replay phases
cmp report out
cat report

#!/bin/sh
# Checks that a few thousand frames with half a dozen crumbs take seconds at most. The carousel has
# 6,000 frames, and takes about 0.2 s on one core.
set -eu

project=$(dirname "$0")/..
carousel=$project/dances/carousel.dance

# Unless the tests are run with --thorough, $PROGRAM isn't optimized, and is about 80 times slower.
stet build "$project/src/main.stet" -o crumbs > build.log 2>&1 || { cat build.log; exit 1; }

# Other tests run beside this one, so the tight limit is on processor time. The loose one, on the
# clock, is for a run that's slow because it waits.
expect_quick() {
  (ulimit -t 3 && exec timeout 10 ./crumbs "$@" > report) ||
    { echo "$*: failed or ran out of time, with STET_CORES=$STET_CORES"; exit 1; }
  grep -qxF '6 of 6 crumbs held through 6,000 frames (6.000 s) and 1 s after.' report
}

for STET_CORES in 1 4; do
  export STET_CORES
  expect_quick perform "$carousel" --save phases --trace live.csv
  expect_quick replay phases --trace again.csv
done

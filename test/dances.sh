#!/bin/sh
# Flies the sample dances at full size through the built program, $PROGRAM, and replays them.
set -eu
. "$(dirname "$0")/common.sh"

dances=$project/dances

# Performs a dance and replays it, and checks that both give this exit code, and the same report and
# trace.
fly() {
  expect_exit "$2" "$PROGRAM" perform "$1" --save phases --trace live.csv
  mv out report
  expect_exit "$2" "$PROGRAM" replay phases --trace again.csv
  cmp report out
  cmp live.csv again.csv
}

# A recording only replays as it was performed while the arithmetic stays the same to the last bit.
# The checksums are from the first version of the program, unless the dance has a pause.
fly "$dances/carousel.dance" 0
expect_checksum report phases live.csv '3542114807 4838101'
expect_line report '6 of 6 crumbs held through 6,000 frames (6.000 s) and 1 s after.'

# A worse solver would shake the crumbs well before it dropped one.
awk -F, 'NR > 1 && $6 > 1 { print "over 1 mm from its mark: " $0; exit 1 }' live.csv

# Every byte of the 6,000 frames, which end just before the checksum, is one of the 32 steps.
[ "$(tail -c $((6000 * 512 + 4)) phases | head -c $((6000 * 512)) | tr -d '\000-\037' | wc -c)" -eq 0 ]

fly "$dances/pas-de-deux.dance" 0
expect_checksum report phases live.csv '1241410296 3682388'
expect_line report '2 of 2 crumbs held through 6,000 frames (6.000 s) and 1 s after.'

fly "$dances/lurch.dance" 1
expect_checksum report phases live.csv '2860893656 1318229'
expect_line report 'Grace  held     within 0.4 mm of its mark'
expect_line report 'Hasty  fell     left its trap at 1.004 s and hit the floor at 1.162 s'
expect_line report 'Dozy   strayed  left its trap at 1.501 s and ended in the air, 4.7 mm from its mark'

# The duets and the solver share the cores, and however many there are, the answers are the same.
for cores in 1 2 3 7; do
  expect_exit 1 env STET_CORES=$cores "$PROGRAM" perform "$dances/lurch.dance" --save phases --trace live.csv
  cmp report out
  expect_checksum report phases live.csv '2860893656 1318229'
done

# A gentle cast that keeps far apart can still lose a crumb.
fly "$dances/ring.dance" 1
expect_text report 'C  strayed  left its trap at 5.727 s'

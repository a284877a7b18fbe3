#!/bin/sh
# Flies the sample dances at full size through the built program, $PROGRAM, and replays them.
set -eu

dances=$(dirname "$0")/../dances

# Performs a dance and replays it, and checks that both give the same exit code, report and trace.
fly() {
  live=0 again=0
  "$PROGRAM" perform "$1" --save phases --trace live.csv > report || live=$?
  "$PROGRAM" replay phases --trace again.csv > again || again=$?
  [ "$live $again" = "$2 $2" ] || { echo "$1: exited with $live and $again, not $2"; cat report; exit 1; }
  cmp report again
  cmp live.csv again.csv
}

expect_line() {
  grep -qxF -- "$1" report || { echo "expected '$1', but got:"; cat report; exit 1; }
}

# A recording only replays as it was performed while the arithmetic stays the same to the last bit.
# These checksums of the phases and the trace are from the first version of the program, unless the
# dance has a pause. They leave out the second after the dance, which has to have 1,000 rows for each
# crumb.
expect_checksum() {
  crumbs=$(($(wc -l < report) - 1))
  dance_lines=$(($(wc -l < live.csv) - 1000 * crumbs))
  actual=$(head -n "$dance_lines" live.csv | cat phases - | cksum)
  [ "$actual" = "$1" ] || { echo "expected the checksum $1, but got $actual"; exit 1; }
}

fly "$dances/carousel.dance" 0
expect_checksum '3542114807 4838101'
expect_line '6 of 6 crumbs held through 6,000 frames (6.000 s) and 1 s after.'

# A worse solver would shake the crumbs well before it dropped one.
awk -F, 'NR > 1 && $6 > 1 { print "over 1 mm from its mark: " $0; exit 1 }' live.csv

# Every byte of the 6,000 frames, which end just before the checksum, is one of the 32 steps.
[ "$(tail -c $((6000 * 512 + 4)) phases | head -c $((6000 * 512)) | tr -d '\000-\037' | wc -c)" -eq 0 ]

fly "$dances/pas-de-deux.dance" 0
expect_checksum '1241410296 3682388'
expect_line '2 of 2 crumbs held through 6,000 frames (6.000 s) and 1 s after.'

fly "$dances/lurch.dance" 1
expect_checksum '2860893656 1318229'
expect_line 'Grace  held     within 0.4 mm of its mark'
expect_line 'Hasty  fell     left its trap at 1.004 s and hit the floor at 1.162 s'
expect_line 'Dozy   strayed  left its trap at 1.501 s and ended in the air, 4.7 mm from its mark'

# The duets and the solver share the cores, and however many there are, the answers are the same.
for cores in 1 2 3 7; do
  STET_CORES=$cores "$PROGRAM" perform "$dances/lurch.dance" --save phases --trace live.csv > again || [ $? -eq 1 ]
  cmp report again
  expect_checksum '2860893656 1318229'
done

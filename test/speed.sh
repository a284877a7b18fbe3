#!/bin/sh
# Checks how long it takes to perform, replay and rehearse.
set -eu
. "$(dirname "$0")/common.sh"
use_optimized_build

# Other tests run beside this one, so the tight limit is on processor time. The loose one, on the
# clock, is for a run that's slow because it waits.
expect_quick() (
  ulimit -t 3
  expect_exit 0 timeout 10 "$PROGRAM" "$@"
  expect_line out '6 of 6 crumbs held through 6,000 frames (6.000 s) and 1 s after.'
)

# A few thousand frames with half a dozen crumbs take seconds at most. The carousel has 6,000, and
# takes about 0.2 s on one core.
for STET_CORES in 1 4; do
  export STET_CORES
  expect_quick perform "$project/dances/carousel.dance" --save phases --trace live.csv
  expect_quick replay phases --trace again.csv
done

# Prints the seconds of processor time that a command takes, if it has the expected exit code.
seconds_for() (
  wanted_code=$1
  shift
  expect_exit "$wanted_code" "$PROGRAM" "$@"
  times > used
  awk -F '[ms ]+' 'NR == 2 { print 60 * ($1 + $3) + $2 + $4 }' used
)

# A two-minute show with twenty passages to slow takes at most five times as long to rehearse as to
# perform.
awk -v cast=8 -v steps=1 -f "$project/test/twenty_leaps.awk" > leaps.dance
performing=$(seconds_for 1 perform leaps.dance)
rehearsing=$(seconds_for 0 rehearse leaps.dance --write safe.dance)
awk "BEGIN { exit !($rehearsing <= 5 * $performing) }" ||
  fail "rehearsing took $rehearsing s, and performing $performing s"

mv out answer
[ "$(grep -c '^Slowed' answer)" -eq 20 ]
expect_exit 0 "$PROGRAM" perform safe.dance
tail -n +21 answer | cmp - out

# A try costs the same however large the show is. So rehearsing many leaps in the middle of a bulky
# show takes about as long as the leaps alone and the bulk alone, whatever the bulk is made of.
show() {
  awk -v leaps="$1" -v bulk="$2" '
    function pad() { if (bulk != "") for (i = 0; i < 100000; i++) print bulk }
    BEGIN {
      print "dancer A at 0 0 0"
      pad()
      for (n = 0; n < leaps; n++) print "glide to", n % 2 ? 0 : 20, "0 0 in 20ms\nhold 100ms"
      pad()
      print "hold 1ms"
    }' > show.dance
}

export STET_CORES=1
show 500 ''
leaps_alone=$(seconds_for 0 rehearse show.dance)
for bulk in 'hold 1ms' 'dash to 0 0 0 in 1ms' "# $(printf '%0200d' 0)"; do
  show 0 "$bulk"
  bulk_alone=$(seconds_for 0 rehearse show.dance)
  show 500 "$bulk"
  together=$(seconds_for 0 rehearse show.dance)
  [ "$(grep -c '^Slowed' out)" -eq 500 ]
  awk "BEGIN { exit !($together <= 2 * ($leaps_alone + $bulk_alone)) }" ||
    fail "leaps took $leaps_alone s, '$bulk' $bulk_alone s, and both $together s"
done

#!/bin/sh
# Checks that a few thousand frames with half a dozen crumbs take seconds at most. The carousel has
# 6,000 frames, and takes about 0.2 s on one core.
set -eu

project=$(dirname "$0")/..
carousel=$project/dances/carousel.dance

# Unless the tests are run with --thorough, $PROGRAM isn't optimized, and is about 80 times slower.
stet build "$project/src/main.stet" -o crumbs > build.log 2>&1 || { cat build.log; exit 1; }

# Other tests run beside this one, so the tight limit is on processor time. The loose one, on the
# clock, is for a run that's slow because it waits.
expect_quick() {
  (ulimit -t 3 && exec timeout 10 ./crumbs "$@" > report) ||
    { echo "$*: failed or ran out of time, with STET_CORES=$STET_CORES"; exit 1; }
  grep -qxF '6 of 6 crumbs held through 6,000 frames (6.000 s) and 1 s after.' report
}

for STET_CORES in 1 4; do
  export STET_CORES
  expect_quick perform "$carousel" --save phases --trace live.csv
  expect_quick replay phases --trace again.csv
done

# Prints the seconds of processor time that a command takes, if it has the expected exit code.
seconds_for() (
  expected_code=$1 code=0
  shift
  ./crumbs "$@" > answer || code=$?
  [ "$code" -eq "$expected_code" ] || { echo "$*: exited with $code" >&2; exit 1; }
  times > used
  awk -F '[ms ]+' 'NR == 2 { print 60 * ($1 + $3) + $2 + $4 }' used
)

# A two-minute show with twenty passages to slow takes at most five times as long to rehearse as to
# perform.
awk -v cast=8 -v steps=1 -f "$project/test/leaps.awk" > leaps.dance
performing=$(seconds_for 1 perform leaps.dance)
rehearsing=$(seconds_for 0 rehearse leaps.dance --write safe.dance)
awk "BEGIN { exit !($rehearsing <= 5 * $performing) }" ||
  { echo "rehearsing took $rehearsing s, and performing $performing s"; exit 1; }

[ "$(grep -c '^Slowed' answer)" -eq 20 ]
./crumbs perform safe.dance > report
tail -n +21 answer | cmp - report

# Two dancers are picked from a show of 800,000 lines, and dance as they do with the rest deleted.
awk -v cast=8 -v steps=5000 -f "$project/test/leaps.awk" > long.dance
awk '$1 == "dancer" { is_kept = $2 == "d2" || $2 == "d7" } is_kept' long.dance > pair.dance
./crumbs perform pair.dance --save pair.phases > report || [ $? -eq 1 ]
timeout 60 ./crumbs perform long.dance --only d7,d2 --save phases > answer || [ $? -eq 1 ]
grep -qF 'of 2 crumbs held through 120,000 frames' answer
cmp answer report
cmp phases pair.phases

# README.md's example of a gentle cast that keeps far apart, and still loses a crumb.
printf 'dancer %s at %s -50\ncircle 360 around 0 0 in 10s\n' A '50 0' B '0 50' C '-50 0' D '0 -50' > ring.dance
./crumbs perform ring.dance > report || [ $? -eq 1 ]
grep -q '^C  strayed  left its trap at 5.727 s' report

# A thousand crumbs share one trap, and both counts of them have a comma.
awk 'BEGIN { for (i = 0; i < 1000; i++) print "dancer d" i " at 0 0 0\nhold 2ms" }' > crowd.dance
./crumbs perform crowd.dance > report
tail -n 1 report | grep -xF '1,000 of 1,000 crumbs held through 2 frames (0.002 s) and 1 s after.' ||
  { echo "the crowd's report ends: $(tail -n 1 report)"; exit 1; }

# A try costs the same however large the show is. So rehearsing many leaps in the middle of a bulky
# show takes about as long as the leaps alone and the bulk alone, whatever the bulk is made of.
show() {
  awk -v leaps="$1" -v bulk="$2" '
    function pad() { if (bulk != "") for (i = 0; i < 100000; i++) print bulk }
    BEGIN {
      print "dancer A at 0 0 0"
      pad()
      for (n = 0; n < leaps; n++) print "glide to", n % 2 ? 0 : 20, "0 0 in 20ms\nhold 100ms"
      pad()
      print "hold 1ms"
    }' > show.dance
}

export STET_CORES=1
show 500 ''
leaps_alone=$(seconds_for 0 rehearse show.dance)
for bulk in 'hold 1ms' 'dash to 0 0 0 in 1ms' "# $(printf '%0200d' 0)"; do
  show 0 "$bulk"
  bulk_alone=$(seconds_for 0 rehearse show.dance)
  show 500 "$bulk"
  together=$(seconds_for 0 rehearse show.dance)
  [ "$(grep -c '^Slowed' answer)" -eq 500 ]
  awk "BEGIN { exit !($together <= 2 * ($leaps_alone + $bulk_alone)) }" ||
    { echo "leaps took $leaps_alone s, '$bulk' $bulk_alone s, and both $together s"; exit 1; }
done

#!/bin/sh
# Tests the output and exit codes of the built program, $PROGRAM. It runs in an empty folder.
set -eu
. "$(dirname "$0")/common.sh"

printf 'dancer A at 0 0 0\nglide to 20 0 0 in 1s\n' > gentle.dance
expect_exit 0 "$PROGRAM" perform gentle.dance
expect_text out '1 of 1 crumb held through 1,000 frames'

printf 'dancer A at 0 0 0\ndash to 60 0 0 in 10ms\nhold 1s\n' > sharp.dance
expect_exit 1 "$PROGRAM" perform sharp.dance
expect_text out 'A  fell  left its trap at 0.001 s'

expect_exit 2 "$PROGRAM" perform missing
expect_text err 'no such file or folder'

# The limits in package.stet let any of the command's files be a link.
ln -s gentle.dance to_dance
ln -s show to_show
ln -s trace.csv to_trace
expect_exit 2 "$PROGRAM" replay to_show --trace to_trace
expect_text err 'to_show: no such file or folder'
expect_exit 2 "$PROGRAM" perform to_dance --save show --trace to_show
expect_text err 'to_show would overwrite show'
expect_exit 0 "$PROGRAM" perform to_dance --save to_show --trace to_trace

# Any of them can be a pipe, too. These are the names that a shell's <(…) and >(…) give.
cat gentle.dance | expect_exit 0 "$PROGRAM" perform /dev/fd/3 --save from_pipe 3<&0 < /dev/null
cmp show from_pipe
cat show | expect_exit 0 "$PROGRAM" replay /dev/fd/3 --trace from_pipe 3<&0 < /dev/null
cmp trace.csv from_pipe
"$PROGRAM" perform gentle.dance --save /dev/fd/3 --trace new.csv 3>&1 > out | cmp - show
"$PROGRAM" perform gentle.dance --save new.show --trace /dev/fd/3 3>&1 > out | cmp - trace.csv
"$PROGRAM" replay show --trace /dev/fd/3 3>&1 > out | cmp - trace.csv

# A recording can be piped straight into a replay.
"$PROGRAM" perform gentle.dance --save /dev/stdout 2> live | expect_exit 0 "$PROGRAM" replay /dev/stdin
cmp live out

# Whichever output shares standard output, and by whichever name, neither it nor the report changes.
expect_exit 0 "$PROGRAM" perform gentle.dance
mv out report
ln -s /dev/stdout to_stdout

expect_kept_apart() {
  expected_output=$1
  shift
  for name in /dev/stdout /dev/fd/1 to_stdout; do
    "$PROGRAM" "$@" "$name" 2> err | cmp - "$expected_output"
    cmp err report
  done

  for name in /dev/stdout /dev/fd/1 to_stdout out; do
    expect_exit 0 "$PROGRAM" "$@" "$name"
    cmp out "$expected_output"
    cmp err report
  done

  "$PROGRAM" "$@" /dev/null > /dev/null 2> err
  cmp err /dev/null
}

expect_kept_apart show perform gentle.dance --save
expect_kept_apart trace.csv perform gentle.dance --trace
expect_kept_apart trace.csv replay show --trace
expect_kept_apart gentle.dance rehearse gentle.dance --write

# If a dance can't be mended, nothing goes where the new one would have.
printf 'dancer A at 0 0 0\ndash to 60 0 0 in 1ms\n' > hopeless.dance
expect_exit 1 "$PROGRAM" rehearse hopeless.dance --write /dev/stdout
cmp out /dev/null
expect_text err "Can't mend 0.000 s to 0.001 s: A slipped on line 2."

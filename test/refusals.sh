#!/bin/sh
# Replays a recording with each kind of damage, from a file and from a pipe, and with each kind of
# place for its trace. That place gets the whole trace if the recording is good, and else no byte.
set -eu
. "$(dirname "$0")/common.sh"

printf 'dancer A at 0 0 0\nglide to 5 0 0 in 600ms\n' > dance
"$PROGRAM" perform dance --save good --trace whole > report
size=$(wc -c < good)

# Prints the good recording with these bytes in place of those at an offset.
overwritten() {
  head -c "$1" good
  printf "$2"
  tail -c +$(($1 + $(printf "$2" | wc -c) + 1)) good
}

overwritten 0 X > bad.signature
overwritten 14 '\001' > bad.size
overwritten 16 X > bad.choreography
overwritten 52 '9000y' > bad.length
overwritten $((size - 5)) '\040' > bad.phase
overwritten $((size - 4)) oops > bad.checksum
head -c $((size - 1)) good > bad.short
cat good good > bad.long
: > bad.empty

# Prints the words that a recording has to be refused with.
reason_for() {
  case $1 in
    bad.signature | bad.empty) echo "isn't a recording" ;;
    bad.size | bad.length | bad.short) echo 'cut short' ;;
    bad.choreography) echo 'choreography is damaged' ;;
    bad.phase) echo "a phase that the array doesn't accept" ;;
    bad.checksum) echo 'checksum is wrong' ;;
    bad.long) echo 'more data after the end' ;;
    missing) echo 'no such file' ;;
  esac
}

mkfifo fifo
ln -s /dev/stdout to_stdout
ln -s /dev/stderr to_stderr
ln -s got to_got

# Replays $recording with a trace.
replay() {
  if [ "$source" = pipe ]; then
    cat "$recording" | keep_exit "$PROGRAM" replay /dev/stdin --trace "$1"
  else
    keep_exit "$PROGRAM" replay "$recording" --trace "$1"
  fi
}

# Leaves all that reached the trace's place in the file `got`.
trace_to() {
  : > got
  case $1 in
    file) replay got > out 2> err ;;
    link_to_file) replay to_got > out 2> err ;;
    stdout_file) replay /dev/stdout > got 2> err ;;
    stdout_pipe) replay /dev/stdout 2> err | cat > got ;;
    link_to_stdout) replay to_stdout > got 2> err ;;
    stderr_file) replay /dev/stderr > out 2> err; grep -v '^crumbs: ' err > got || true ;;
    link_to_stderr) replay to_stderr > out 2> err; grep -v '^crumbs: ' err > got || true ;;
    descriptor_file) replay /dev/fd/3 3> got > out 2> err ;;
    descriptor_pipe) replay /dev/fd/3 3>&1 > out 2> err | cat > got ;;
    named_pipe)
      # Its reader would wait forever if the pipe were never opened.
      timeout 60 cat fifo > got &
      replay fifo > out 2> err
      wait $! || fail "$recording: the named pipe wasn't opened and closed"
      ;;
  esac
}

for place in file link_to_file stdout_file stdout_pipe link_to_stdout stderr_file link_to_stderr \
    descriptor_file descriptor_pipe named_pipe; do
  for source in file pipe; do
    for recording in good bad.* missing; do
      [ "$source $recording" != 'pipe missing' ] || continue
      : > out
      trace_to $place
      if [ $recording = good ]; then
        [ "$(cat code)" -eq 0 ] && cmp -s got whole
      else
        [ "$(cat code)" -eq 2 ] && [ ! -s got ] && [ ! -s out ] && ! grep -qv '^crumbs: ' err &&
          expect_text err "$(reason_for $recording)"
      fi || fail "$recording, from a $source to $place: exit code $(cat code), $(wc -c < got) bytes of trace"
    done
  done
done

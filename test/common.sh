# What the scripts here and in slow/ share. These helpers keep their files in the working folder.

project=$(cd "$(dirname "$0")/.." && pwd)

fail() {
  echo "$*" >&2
  exit 1
}

# Runs a command, and keeps its exit code in the file `code`, where it outlasts a pipeline.
keep_exit() {
  code=0
  "$@" || code=$?
  echo "$code" > code
}

# Runs a command, keeps what it prints in the files `out` and `err`, and checks its exit code.
expect_exit() {
  expected_code=$1
  shift
  keep_exit "$@" > out 2> err
  [ "$code" -eq "$expected_code" ] ||
    fail "$*: expected exit code $expected_code, but got $code: $(tail -n 20 out err)"
}

# Each of these takes a file, and then what has to be in it.
expect_text() { grep -qF -- "$2" "$1" || fail "expected '$2' in $1, but got: $(tail -n 20 "$1")"; }
expect_line() { grep -qxF -- "$2" "$1" || fail "expected '$2' in $1, but got: $(tail -n 20 "$1")"; }

# Takes a run's report, recording and trace, and then the checksum of the last two. That leaves out
# the second after the dance, which has to have 1,000 rows for each crumb.
expect_checksum() {
  crumbs=$(($(wc -l < "$1") - 1))
  dance_lines=$(($(wc -l < "$3") - 1000 * crumbs))
  checksum=$(head -n "$dance_lines" "$3" | cat "$2" - | cksum)
  [ "$checksum" = "$4" ] || fail "expected the checksum $4, but got $checksum"
}

# Unless the tests are run with --thorough, $PROGRAM isn't optimized, and is about 80 times slower.
use_optimized_build() {
  expect_exit 0 stet build "$project/src/main.stet" -o crumbs
  PROGRAM=$PWD/crumbs
}

# The scripts in test/ start in an empty folder. Those in slow/ are run by hand, and move to one.
use_empty_folder() {
  PROGRAM=$(realpath "$(command -v "$PROGRAM")")
  folder=$(mktemp -d)
  trap 'rm -r "$folder"' EXIT
  cd "$folder"
}

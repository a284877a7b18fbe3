#!/bin/sh
# Runs README.md's examples in order, and checks that each prints just what's shown below it.
set -eu
. "$(dirname "$0")/common.sh"
use_optimized_build

mkdir tmp
ln -s "$PROGRAM" tmp/crumbs
cp -R "$project/dances" dances

# An example is an indented line that begins with $, and the indented lines that follow it.
awk '/^    \$ / { is_example = 1 } !/^    / { is_example = 0 } is_example { print substr($0, 5) }' \
  "$project/README.md" > shown
expect_text shown '$ tmp/crumbs perform'

sed -n 's/^\$ //p' shown | while read -r command; do
  echo "\$ $command"
  keep_exit sh -c "$command" 2>&1
done > printed
diff shown printed

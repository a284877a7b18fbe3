#!/bin/sh
# Times an optimized build, which $PROGRAM names. It takes about 15 s, and 600 MB of disk.
set -eu

dances=$(dirname "$0")/../dances
scratch=$(mktemp -d)
trap 'rm -r "$scratch"' EXIT

# These 6,000 frames of six crumbs take well under a tenth of a second.
timeout 2 "$PROGRAM" perform "$dances/carousel.dance"

# Over twenty minutes of circling, the wobble mustn't build up until a crumb is shaken out.
awk 'BEGIN {
  for (i = 0; i < 6; i++) {
    print "dancer d" i " at", 35 * cos(i * 1.0472), 35 * sin(i * 1.0472), 0
    for (lap = 0; lap < 200; lap++) print "circle 720 around 0 0 in 6s"
  }
}' > "$scratch/long.dance"
timeout 300 "$PROGRAM" perform "$scratch/long.dance" --save "$scratch/phases" > "$scratch/live"
timeout 300 "$PROGRAM" replay "$scratch/phases" > "$scratch/again"
cmp "$scratch/live" "$scratch/again"
cat "$scratch/live"

# The array is only strong enough for so many crumbs.
awk 'BEGIN {
  for (i = 0; i < 400; i++) {
    print "dancer d" i " at", i % 20 * 8 - 76, int(i / 20) * 8 - 76, 0
    print "hold 300ms"
  }
}' > "$scratch/crowd.dance"
code=0
"$PROGRAM" perform "$scratch/crowd.dance" --save "$scratch/phases" > "$scratch/live" || code=$?
[ "$code" -eq 1 ]
[ "$(grep -c ' fell ' "$scratch/live")" -gt 200 ]
"$PROGRAM" replay "$scratch/phases" | cmp - "$scratch/live"

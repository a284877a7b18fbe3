# Each dancer's moves follow its name, and all dancers start together.
dancer Odette at -20 0 0
  hold 200ms
  glide to 20 0 10 in 1s
  circle 360 around 0 0 rising -30 in 2s
  dash to 30 0 -20 in 100ms

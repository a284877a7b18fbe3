# Six crumbs circle in a ring, rise and dip by turns, draw in, and spin back the other way.

dancer Brioche at 40 0 0
  circle 180 around 0 0 rising 20 in 1.5s
  circle 180 around 0 0 rising -40 in 1.5s
  glide to 22 0 0 in 800ms
  circle -360 around 0 0 rising 30 in 2.2s

dancer Crouton at 20 34.6 0
  circle 180 around 0 0 rising -20 in 1.5s
  circle 180 around 0 0 rising 40 in 1.5s
  glide to 11 19.1 0 in 800ms
  circle -360 around 0 0 rising 30 in 2.2s

dancer Panko at -20 34.6 0
  circle 180 around 0 0 rising 20 in 1.5s
  circle 180 around 0 0 rising -40 in 1.5s
  glide to -11 19.1 0 in 800ms
  circle -360 around 0 0 rising 30 in 2.2s

dancer Scone at -40 0 0
  circle 180 around 0 0 rising -20 in 1.5s
  circle 180 around 0 0 rising 40 in 1.5s
  glide to -22 0 0 in 800ms
  circle -360 around 0 0 rising 30 in 2.2s

dancer Rusk at -20 -34.6 0
  circle 180 around 0 0 rising 20 in 1.5s
  circle 180 around 0 0 rising -40 in 1.5s
  glide to -11 -19.1 0 in 800ms
  circle -360 around 0 0 rising 30 in 2.2s

dancer Matzo at 20 -34.6 0
  circle 180 around 0 0 rising -20 in 1.5s
  circle 180 around 0 0 rising 40 in 1.5s
  glide to 11 -19.1 0 in 800ms
  circle -360 around 0 0 rising 30 in 2.2s

# Two crumbs meet and wind upward around each other. He dives under her, and they bow.

dancer Odette at -60 0 -40
  glide to -15 0 -40 in 1s
  circle 720 around 0 0 rising 70 in 2.5s
  glide to 40 0 45 in 1.2s
  glide to 20 0 0 in 700ms
  glide to 20 0 -10 in 300ms
  glide to 20 0 0 in 300ms

dancer Siegfried at 60 0 -40
  glide to 15 0 -40 in 1s
  circle 720 around 0 0 rising 70 in 2.5s
  glide to 15 0 -10 in 400ms
  glide to -40 0 -10 in 800ms
  glide to -20 0 0 in 700ms
  glide to -20 0 -10 in 300ms
  glide to -20 0 0 in 300ms

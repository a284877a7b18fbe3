dancer Al at -30 0 0
  hold 0.1s
  glide to 30 0 0 in 45ms  # This leap is too quick.
  glide to 30 0 20 in 0.5s
  dash to -30 0 20 in 30ms  # So is this one.
dancer Bo at 0 50 0
  hold 123ms
  glide to 0 50 5 in 22ms
  hold 1s

dancer Al at 0 0 0
  hold 1s
dancer Bo at -30 0 6
  glide to 30 0 6 in 500ms  # Bo passes only 6 mm above Al.

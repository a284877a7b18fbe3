# Three crumbs wait for their cues. One move is gentle, and two are too sharp.

dancer Grace at -30 40 0
  hold 500ms
  glide to 30 40 0 in 1.5s

# The trap sets off at 1.2 m/s, and the crumb doesn't.
dancer Hasty at -30 0 0
  hold 1s
  dash to 30 0 0 in 50ms

# The trap jumps up by one node, and the crumb stays in the one below.
dancer Dozy at 0 -40 0
  hold 1.5s
  dash to 0 -40 5 in 1ms

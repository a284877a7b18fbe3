# Four crumbs turn slowly in a ring, 71 mm apart. The others' sound still shakes one of them out.

dancer A at 50 0 -50
  circle 360 around 0 0 in 10s

dancer B at 0 50 -50
  circle 360 around 0 0 in 10s

dancer C at -50 0 -50
  circle 360 around 0 0 in 10s

dancer D at 0 -50 -50
  circle 360 around 0 0 in 10s

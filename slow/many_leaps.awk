# Prints a show for five dancers, with a line for every `step` ms of a slow turn, as an export from an
# animation might have. One of them leaps too quickly every 1.23 s, `leaps` times in all.
function at() { return sprintf("%.3f %.3f 0", r * cos(a), r * sin(a)) }

BEGIN {
  for (i = 0; i < 5; i++) {
    a = 1.256637 * i; r = 50; print "dancer d" i, "at", at()
    for (n = 0; n < leaps; n++) {
      for (t = 0; t < 900; t += step) { a += step / 10000; print "dash to", at(), "in", step "ms" }
      if (n % 5 != i) print "hold 330ms"
      else { r = 120 - r; print "glide to", at(), "in 30ms\nhold 300ms" }
    }
  }
}

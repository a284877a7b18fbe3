# Prints a two-minute show with twenty short passages that are too quick. In each verse a ring of
# `cast` crumbs turns, and then one of them leaps out or back in. The turn is cut into `steps` lines.
function x(radius, degrees) { return sprintf("%.3f", radius * cos(degrees * 3.14159265358979 / 180)) }
function y(radius, degrees) { return sprintf("%.3f", radius * sin(degrees * 3.14159265358979 / 180)) }

BEGIN {
  for (i = 0; i < cast; i++) {
    angle = 360 * i / cast
    radius = 50
    print "dancer d" i, "at", x(radius, angle), y(radius, angle), 0
    for (verse = 0; verse < 20; verse++) {
      for (step = 0; step < steps; step++) {
        angle += 30 / steps
        print "  dash to", x(radius, angle), y(radius, angle), 0, "in", 5000 / steps "ms"
      }
      print "  hold 188ms"
      if (verse % cast == i) {
        radius = 120 - radius
        print "  dash to", x(radius, angle), y(radius, angle), 0, "in 16ms\n  hold 796ms"
      } else print "  hold 812ms"
    }
  }
}

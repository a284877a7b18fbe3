# Prints the show that the program is tuned on: eight crumbs for two minutes, with a hundred moves
# each. They keep to their own spokes of a ring, over 20 mm apart, until one lurches near the end.
function x(radius, degrees) { return sprintf("%.3f", radius * cos(degrees * 3.14159265358979 / 180)) }
function y(radius, degrees) { return sprintf("%.3f", radius * sin(degrees * 3.14159265358979 / 180)) }

BEGIN {
  split("Brioche Crouton Panko Scone Rusk Matzo Bagel Crumpet", names)
  for (i = 0; i < 8; i++) {
    angle = 45 * i
    print "dancer", names[i + 1], "at", x(45, angle), y(45, angle), 0
    for (verse = 0; verse < 20; verse++) {
      turn = verse % 3 == 2 ? -90 : 90
      rise = (i + verse) % 2 ? 12 : -12
      radius = verse % 2 ? 45 : 52
      print "  circle", turn, "around 0 0 rising", rise, "in 1.5s"
      print "  circle", turn, "around 0 0 rising", -2 * rise, "in 1.5s"
      angle += 2 * turn
      print "  glide to", x(radius, angle), y(radius, angle), rise / 2, "in 1.1s"
      print "  glide to", x(radius, angle), y(radius, angle), 0, "in 1s"
      if (i == 5 && verse == 19) print "  dash to 0 0 0 in 20ms\n  hold 880ms"
      else print "  hold 900ms"
    }
  }
}

# Prints the dances that slow/losses.sh performs. Each is one line: its group, a colon, and then its
# choreography with semicolons for line breaks. No two marks ever come within 40 mm.

# Every awk gives the same numbers with this, unlike with rand().
function below(n) { seed = seed * 16807 % 2147483647; return int(seed / 2147483647 * n) }
function on_grid(step, limit) { return step * (below(2 * int(limit / step) + 1) - int(limit / step)) }
function far_out() { return (70 + 5 * below(3)) * (below(2) ? 1 : -1) }

# Chooses dancer i's place, at the start or the end of its move.
function pick(grid, i, end) {
  if (grid == "corners") { x[i, end] = far_out(); y[i, end] = far_out(); z[i, end] = on_grid(5, 100) }
  else if (grid == 20) { x[i, end] = on_grid(20, 80); y[i, end] = on_grid(20, 80); z[i, end] = on_grid(20, 100) }
  else { x[i, end] = on_grid(grid, grid); y[i, end] = on_grid(grid, grid); z[i, end] = on_grid(45, 90) }
}

function place(i, end) { return x[i, end] " " y[i, end] " " z[i, end] }
function gap(a, i, j, t) { return (a[i, 0] - a[j, 0]) * (1 - t) + (a[i, 1] - a[j, 1]) * t }

function keeps_apart(cast,  i, j, t) {
  for (i = 0; i < cast; i++) for (j = 0; j < i; j++) for (t = 0; t <= 1; t += 1 / 128)
    if (gap(x, i, j, t) ^ 2 + gap(y, i, j, t) ^ 2 + gap(z, i, j, t) ^ 2 <= 40.1 ^ 2) return 0
  return 1
}

function draw(group, grid, cast, glides,  i, text) {
  do for (i = 0; i < cast; i++) {
    pick(grid, i, 0)
    if (glides) pick(grid, i, 1)
    else { x[i, 1] = x[i, 0]; y[i, 1] = y[i, 0]; z[i, 1] = z[i, 0] }
  } while (!keeps_apart(cast))

  for (i = 0; i < cast; i++)
    text = text "dancer d" i " at " place(i, 0) ";" (glides ? "glide to " place(i, 1) " in" : "hold") " 3s;"
  print group ":" text
}

function ring(cast, radius, height,  i, angle, text) {
  for (i = 0; i < cast; i++) {
    angle = 2 * pi * i / cast
    text = text sprintf("dancer d%d at %.9f %.9f %d;", i, radius * cos(angle), radius * sin(angle), height)
    text = text "circle 360 around 0 0 in 10s;"
  }
  print "turning rings, radius " (radius < 75 ? "up to 70" : "75 or 80") ":" text
}

BEGIN {
  seed = 20270107
  pi = atan2(0, -1)
  for (n = 0; n < 1000; n++) {
    draw("solos, still, in the corners", "corners", 1, 0)
    draw("solos, gliding between the corners", "corners", 1, 1)
    draw("solos, gliding on a grid of 20", 20, 1, 1)
    draw("still poses, on a grid of 20", 20, 2 + n % 4, 0)
    draw("still poses, in the corners", "corners", 2 + n % 4, 0)
    draw("glides on a grid of 45, two or three", 45, 2 + n % 2, 1)
    draw("glides on a grid of 45, four or five", 45, 4 + n % 2, 1)
    draw("glides on a grid of 60, two or three", 60, 2 + n % 2, 1)
    draw("glides on a grid of 60, four or five", 60, 4 + n % 2, 1)
  }

  for (cast = 2; cast <= 5; cast++) for (radius = 25; radius <= 80; radius += 5)
    for (height = -100; height <= 100; height += 10)
      if (2 * radius * sin(pi / cast) > 40) ring(cast, radius, height)
}

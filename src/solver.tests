import vectors { vec3 }
import ./plain { Spot }

fn steps_for(marks: [Point]) -> List<Int> {
  var solver = Solver(marks.size)
  solver.solve(marks).map(phase => Int(phase))
}

// Whether the direct sum pushes a crumb back toward the mark from just beside it, on all six sides,
// and can lift twice its weight.
fn has_trap(steps: [Int], mark: Point) -> Bool {
  for offset in [vec3(0.3, 0.0, 0.0), vec3(0.0, 0.3, 0.0), vec3(0.0, 0.0, 0.1)] {
    if plain.flat_wave_force(steps, mark + offset).dot(offset) >= 0.0 { return false }
    if plain.flat_wave_force(steps, mark - offset).dot(offset) <= 0.0 { return false }
  }

  plain.flat_wave_force(steps, mark - vec3(0.0, 0.0, 1.2)).z > 2.0 * 250.0 * 9.81
}

const scattered = [
  vec3(30.0, 0.0, 0.0),
  vec3(12.0, 25.0, 9.0),
  vec3(-15.0, 31.0, -14.0),
  vec3(-40.0, 2.0, 3.0),
  vec3(-11.0, -20.0, 22.0),
  vec3(20.0, -33.0, -30.0),
]

test "a lone mark gets a trap" (spot: Spot) {
  mark = spot.point() * 0.7
  expect has_trap(steps_for([mark]), mark)
}

test "six marks each get a trap, and the traps are about equally loud" {
  steps = steps_for(scattered)
  expect scattered.all(mark => has_trap(steps, mark))

  antinodes = scattered.map(mark => plain.pressure(steps, mark + vec3(0.0, 0.0, 2.5)).length())
  expect antinodes.all(pressure => 2500.0 < pressure < 3800.0)
}

test "traps follow their marks from frame to frame" {
  var solver = Solver(scattered.size), marks = scattered.map(mark => mark)
  for _ in 0..100 {
    _ = solver.solve(marks)
    for edit mark in marks { mark += vec3(-mark.y, mark.x, 10.0) * 0.002 }
  }

  steps = solver.solve(marks).map(phase => Int(phase))
  expect marks.all(mark => has_trap(steps, mark))
}

test "two marks that coincide or contradict each other don't cost a third its trap" {
  gap = each(0.0, 2.5)
  apart = vec3(0.0, 40.0, 0.0)
  expect has_trap(steps_for([vec3(0.0, 0.0, 0.0), vec3(0.0, 0.0, gap), apart]), apart)
}

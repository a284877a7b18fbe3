import random
import vectors { vec3 }
import ./dance
import ./original
import ./plain { Spot }

fn steps_for(marks: [Point]) -> List<Int> {
  var solver = Solver(marks.size)
  solver.solve(marks).map(phase => Int(phase))
}

// Whether the direct sum pushes a crumb back toward the mark from just beside it, on all six sides,
// and can lift twice its weight.
fn has_trap(steps: [Int], mark: Point) -> Bool {
  for offset in [vec3(0.3, 0.0, 0.0), vec3(0.0, 0.3, 0.0), vec3(0.0, 0.0, 0.1)] {
    if plain.flat_wave_force(steps, mark + offset).dot(offset) >= 0.0 { return false }
    if plain.flat_wave_force(steps, mark - offset).dot(offset) <= 0.0 { return false }
  }

  plain.flat_wave_force(steps, mark - vec3(0.0, 0.0, 1.2)).z > 2.0 * 250.0 * 9.81
}

const scattered = [
  vec3(30.0, 0.0, 0.0),
  vec3(12.0, 25.0, 9.0),
  vec3(-15.0, 31.0, -14.0),
  vec3(-40.0, 2.0, 3.0),
  vec3(-11.0, -20.0, 22.0),
  vec3(20.0, -33.0, -30.0),
]

test "a lone mark gets a trap" (spot: Spot) {
  mark = spot.point() * 0.7
  expect has_trap(steps_for([mark]), mark)
}

test "six marks each get a trap, and the traps are about equally loud" {
  steps = steps_for(scattered)
  expect scattered.all(mark => has_trap(steps, mark))

  antinodes = scattered.map(mark => plain.pressure(steps, mark + vec3(0.0, 0.0, 2.5)).length())
  expect antinodes.all(pressure => 2500.0 < pressure < 3800.0)
}

test "traps follow their marks from frame to frame" {
  var solver = Solver(scattered.size), marks = scattered.map(mark => mark)
  for _ in 0..100 {
    _ = solver.solve(marks)
    for edit mark in marks { mark += vec3(-mark.y, mark.x, 10.0) * 0.002 }
  }

  steps = solver.solve(marks).map(phase => Int(phase))
  expect marks.all(mark => has_trap(steps, mark))
}

test "two marks that coincide or contradict each other don't cost a third its trap" {
  gap = each(0.0, 2.5)
  apart = vec3(0.0, 40.0, 0.0)
  expect has_trap(steps_for([vec3(0.0, 0.0, 0.0), vec3(0.0, 0.0, gap), apart]), apart)
}

fn anywhere(edit rng: random.Rng) -> Point {
  vec3(rng.float() * 160.0 - 80.0, rng.float() * 160.0 - 80.0, rng.float() * 200.0 - 100.0)
}

// Between frames, each mark stays put, creeps, leaps or lands on the first one.
fn expect_original_answers(count: Size, seed: u64) {
  var rng = random.new(seed), solver = Solver(count), model = original.Solver(count)
  var marks = List.filled_by(count, _ => anywhere(edit rng))
  for _ in 0..8 {
    expect solver.solve(marks) == model.solve(marks)
    phases = List.filled_by(count, i => solver.banks[i / bank_size].phase[i % bank_size])
    expect phases == model.trap_phases()
    for i in 0..count {
      marks[i] = match rng.below(8) {
        0..=2 => marks[i]
        3..=5 => marks[i].mix(anywhere(edit rng), 0.001)
        6 => anywhere(edit rng)
        else => marks[0]
      }
    }
  }
}

type FewTraps = Size where 1 <= it <= 4

test "a few marks get exactly the original's phases" (count: FewTraps, seed: u64) {
  expect_original_answers(count, seed)
}

test "many marks get exactly the original's phases" {
  set_time_limit(120s)
  expect_original_answers(each(7, 8, 9, 17), 1)
}

test "batches of any size have the phases for each frame's marks" {
  choreography = dance.parse("""
    dancer A at 0 30 0
      circle 20 around 0 0 in 45ms
    dancer B at -30 -20 0
      hold 9ms
      glide to -28 -20 1 in 70ms
    """)

  var solver = Solver(2), model = Solver(2), frames = List<Phases>(), solved = 0
  for count in [1, 40, 0, 33, 5] {
    solver.solve_batch(choreography, solved, count, edit frames)
    expect frames == List.filled_by(count, n => model.solve(choreography.marks(solved + n + 1)))
    solved += count
  }
}

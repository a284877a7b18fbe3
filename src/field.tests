import random
import ./device { Phase, random_phases }
import ./original
import ./plain { Spot }

// README.md states these.
const pressure_tolerance = 0.25  // Pa
const force_tolerance = 10.0     // N/m³

fn sample_of(steps: [Int], point: Point) -> Sample {
  var phases: Phases = [0; transducer_count], scratch = Scratch()
  for t, step in steps { phases[t] = Phase(step) }
  Field(phases).sample(point, edit scratch)
}

fn pressure_error(steps: [Int], point: Point) -> F64 {
  (sample_of(steps, point).pressure - plain.pressure(steps, point)).length()
}

test "the pressure of any phases agrees with the direct sum" (seed: u64, spot: Spot) {
  var rng = random.new(seed)
  steps = random_phases(edit rng).map(Int)
  expect pressure_error(steps, spot.point()) <= pressure_tolerance
}

test "the pressure at a focus or a trap agrees with the direct sum" (spot: Spot, upper: Phase) {
  expect pressure_error(plain.focus(spot.point(), upper), spot.point()) <= pressure_tolerance
}

// The worst phases for a point would line up the errors of all of its waves.
test "no choice of phases can add the waves' errors up to the tolerance" (spot: Spot) {
  var phases: Phases = [0; transducer_count], scratch = Scratch(), worst = 0.0
  _ = Field(phases).sample(spot.point(), edit scratch)
  for t in 0..transducer_count {
    wave =
      vec2(scratch.sets[t / width].re[t % width], scratch.sets[t / width].im[t % width]).to_f64()
    worst += (wave - plain.contribution(t, 0, spot.point())).length()
  }

  expect worst <= pressure_tolerance
}

test "the pressure agrees in the corners, and for a crumb that's flung far out" {
  point = vec3(each(-84.0, 78.75, 300.0, 5000.0), each(-78.75, 0.0), each(-110.0, 0.0, 110.0))
  expect pressure_error(plain.focus(point, 0), point) <= pressure_tolerance
}

test "the force agrees with the direct sum" (spot: Spot, upper: Phase) {
  steps = plain.focus(spot.point() + vec3(1.0, -0.5, 0.7), upper)
  error = sample_of(steps, spot.point()).force - plain.flat_wave_force(steps, spot.point())
  expect error.length() <= force_tolerance
}

// Waves are more curved near their source, so taking them to be flat costs more near a board.
test "around a trap, the force is close to the slope of Gor'kov's potential" {
  trap = each(vec3(0.0, 0.0, 0.0), vec3(40.0, -25.0, 60.0), vec3(-80.0, 80.0, -100.0))
  allowed = if trap.z.abs() <= 60.0 { 0.03 } else { 0.06 }
  steps = plain.focus(trap, 16)
  strongest = plain.force(steps, trap + vec3(0.0, 0.0, 1.2)).length()
  for offset in [vec3(0.0, 0.0, -1.0), vec3(2.0, 0.0, 0.0), vec3(-1.0, 3.0, 0.5)] {
    error = sample_of(steps, trap + offset).force - plain.force(steps, trap + offset)
    expect error.length() <= allowed * strongest
  }
}

test "a trap pulls toward its center from every side" {
  trap = vec3(10.0, -20.0, 5.0)
  offset = each(vec3(1.0, 0.0, 0.0), vec3(0.0, 1.0, 0.0), vec3(0.0, 0.0, 1.0)) * each(-1.0, 1.0)
  expect sample_of(plain.focus(trap, 16), trap + offset).force.dot(offset) < -5000.0
}

test "every wave's direction is right" (spot: Spot) {
  var scratch = Scratch()
  _ = Field([0; transducer_count]).sample(spot.point(), edit scratch)
  for t in 0..transducer_count {
    (along, k) = (scratch.sets[t / width].along, t % width)
    path = spot.point() - plain.transducer_position(t)
    expect (vec3(along[0][k], along[1][k], along[2][k]).to_f64() - path / path.length()).length()
      <= 1e-5
  }
}

test "samples are exactly the original's" (seed: u64, spot: Spot, other: Spot, is_flung: Bool) {
  var rng = random.new(seed), scratch = Scratch()
  phases = random_phases(edit rng)
  points = [
    if is_flung { spot.point() * vec3(60.0, 7.0, 1.0) } else { spot.point() },
    other.point(),
  ]
  field = Field(phases)
  for i, sample in field.sample_both(points, edit scratch) {
    expect (sample.pressure, sample.force) == original.sample(phases, points[i])
    expect field.sample(points[i], edit scratch) == sample
  }
}

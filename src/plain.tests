// The physics written the slow and obvious way, in F64, for the tests to compare against. It has
// its own copy of every constant and calls nothing of the program's, so that one slip can't change
// both.
import math { pi }
import vectors { Vec2, Vec3, vec2, vec3 }

// A complex number, with x as its real part.
pub type Complex = Vec2<F64>

const wavenumber = 2.0 * pi * 40_000.0 / 343_000.0  // radians per mm

pub fn transducer_position(t: Int) -> Vec3<F64> {
  vec3(
    10.5 * F64(t % 16) - 78.75,
    10.5 * F64(t / 16 % 16) - 78.75,
    if t < 256 { -120.0 } else { 120.0 },
  )
}

// Returns 2 J1(x) / x, as the average of the waves from each strip across a disk.
fn piston(x: F64) -> F64 {
  var total = 0.0
  for strip in 1..10 {
    angle = pi * F64(strip) / 10.0
    total += (x * angle.cos()).cos() * angle.sin().powi(2)
  }

  total / 5.0
}

// Returns the pressure in Pa that one transducer causes at a point.
pub fn contribution(t: Int, phase: Int, point: Vec3<F64>) -> Complex {
  path = point - transducer_position(t)
  distance = path.length()
  amplitude = 3400.0 / distance * piston(wavenumber * 4.5 * path.xy().length() / distance)
  angle = wavenumber * distance + 2.0 * pi * F64(phase) / 32.0
  vec2(amplitude * angle.cos(), amplitude * angle.sin())
}

pub fn pressure(phases: [Int], point: Vec3<F64>) -> Complex {
  var total = vec2(0.0, 0.0)
  for t, phase in phases { total += contribution(t, phase, point) }
  total
}

fn times_ik(a: Complex) -> Complex { vec2(-a.y, a.x) * (1000.0 * wavenumber) }

// Returns the force in N/m³ under the simplified model, in which each wave is flat. It sums the
// pressure's first and second derivatives in full, and applies the chain rule to the potential.
pub fn flat_wave_force(phases: [Int], point: Vec3<F64>) -> Vec3<F64> {
  var slope = [vec2(0.0, 0.0); 3], curve = [[vec2(0.0, 0.0); 3]; 3]
  for t, phase in phases {
    path = point - transducer_position(t)
    along = [path.x / path.length(), path.y / path.length(), path.z / path.length()]
    wave = contribution(t, phase, point)
    for i in 0..3 {
      slope[i] += times_ik(wave) * along[i]
      for j in 0..3 {
        curve[i][j] += times_ik(times_ik(wave)) * (along[i] * along[j])
      }
    }
  }

  total = pressure(phases, point)
  var parts = [0.0; 3]
  for i in 0..3 {
    parts[i] = -2.0 * total.dot(slope[i]) / (4.0 * 1.2 * 343.0 * 343.0)
    for j in 0..3 {
      parts[i] += 0.75 * slope[j].dot(curve[i][j]) / (1.2 * (2.0 * pi * 40_000.0).powi(2))
    }
  }

  vec3(parts[0], parts[1], parts[2])
}

const axes = [vec3(1.0, 0.0, 0.0), vec3(0.0, 1.0, 0.0), vec3(0.0, 0.0, 1.0)]
const nudge = 0.01  // mm

// Returns Gor'kov's potential in J/m³, with the air's velocity taken from finite differences.
fn potential(phases: [Int], point: Vec3<F64>) -> F64 {
  var speed_squared = 0.0
  for axis in axes {
    change = pressure(phases, point + axis * nudge) - pressure(phases, point - axis * nudge)
    speed_squared += (change / (2e-3 * nudge) / (1.2 * 2.0 * pi * 40_000.0)).length_squared()
  }

  pressure(phases, point).length_squared() / (4.0 * 1.2 * 343.0 * 343.0)
    - 3.0 / 8.0 * 1.2 * speed_squared
}

// Returns the force in N/m³, as the slope of the potential. Unlike the program's, it's not
// simplified.
pub fn force(phases: [Int], point: Vec3<F64>) -> Vec3<F64> {
  var total = vec3(0.0, 0.0, 0.0)
  for axis in axes {
    drop = potential(phases, point - axis * nudge) - potential(phases, point + axis * nudge)
    total += axis * (drop / (2e-3 * nudge))
  }

  total
}

// Returns the phases with which every wave arrives at a point in step, except that the upper
// board's are late by `upper_steps`. With 0 that's the loudest that a point can be, and with 16
// it's a trap.
pub fn focus(point: Vec3<F64>, upper_steps: Int) -> List<Int> {
  List.filled_by(512, t => {
    steps = -wavenumber * (point - transducer_position(t)).length() * 32.0 / (2.0 * pi)
    nearest = steps.round().to_int() else panic("the point is too far away")
    (nearest + if t < 256 { 0 } else { upper_steps }).floor_mod(32)
  })
}

// A point for a test to generate, in hundredths of a millimeter. It's anywhere that a crumb can be
// while it's over the boards.
pub data Spot { x: Across, y: Across, z: Height }
pub type Across = Int where -8400 <= it <= 8400
pub type Height = Int where -11_000 <= it <= 11_000

pub fn Spot.point(self) -> Vec3<F64> { vec3(F64(@x), F64(@y), F64(@z)) / 100.0 }

test "the piston's pattern has the published values of J1" {
  expect piston(0.0).is_near(1.0, 1e-9)
  expect piston(1.0).is_near(2.0 * 0.4400505857, 1e-9)
  expect piston(3.0).is_near(2.0 * 0.3390589585 / 3.0, 1e-9)
}

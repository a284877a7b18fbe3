// The physics written the slow and obvious way, in F64, for the tests to compare against. It has
// its own copy of every constant and calls nothing of the program's, so that one slip can't change
// both.
import math { pi }
import vectors { Vec2, Vec3, vec2, vec3 }

// A complex number, with x as its real part.
pub type Complex = Vec2<F64>

const wavenumber = 2.0 * pi * 40_000.0 / 343_000.0  // radians per mm

pub fn transducer_position(t: Int) -> Vec3<F64> {
  vec3(
    10.5 * F64(t % 16) - 78.75,
    10.5 * F64(t / 16 % 16) - 78.75,
    if t < 256 { -120.0 } else { 120.0 },
  )
}

// Returns 2 J1(x) / x, as the average of the waves from each strip across a disk.
fn piston(x: F64) -> F64 {
  var total = 0.0
  for strip in 1..10 {
    angle = pi * F64(strip) / 10.0
    total += (x * angle.cos()).cos() * angle.sin().powi(2)
  }

  total / 5.0
}

// Returns the pressure in Pa that one transducer causes at a point.
pub fn contribution(t: Int, phase: Int, point: Vec3<F64>) -> Complex {
  path = point - transducer_position(t)
  distance = path.length()
  amplitude = 3400.0 / distance * piston(wavenumber * 4.5 * path.xy().length() / distance)
  angle = wavenumber * distance + 2.0 * pi * F64(phase) / 32.0
  vec2(amplitude * angle.cos(), amplitude * angle.sin())
}

// A point for a test to generate, in hundredths of a millimeter. It's anywhere that a crumb can be
// while it's over the boards.
pub data Spot { x: Across, y: Across, z: Height }
pub type Across = Int where -8400 <= it <= 8400
pub type Height = Int where -11_000 <= it <= 11_000

pub fn Spot.point(self) -> Vec3<F64> { vec3(F64(@x), F64(@y), F64(@z)) / 100.0 }

test "the piston's pattern has the published values of J1" {
  expect piston(0.0).is_near(1.0, 1e-9)
  expect piston(1.0).is_near(2.0 * 0.4400505857, 1e-9)
  expect piston(3.0).is_near(2.0 * 0.3390589585 / 3.0, 1e-9)
}

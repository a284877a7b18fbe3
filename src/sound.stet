// How sound travels from each transducer to a point.
//
// A transducer is a circular piston. At a distance d and an angle θ from its axis, its pressure is
//
//   strength × 2 J1(ka sin θ) / (ka sin θ) × exp(i (kd + phase)) / d
//
// where k is the wavenumber and a is the piston's radius. Nothing echoes or casts a shadow.
must not panic

import math { pi, tau }
import vectors { Vec3 }
import ./device { Phasors, per_board, side, transducer_count }

// A position in millimeters from the center of the stage.
pub type Point = Vec3<F64>

pub const air_density = 1.2                                 // kg/m³
pub const speed_of_sound = 343.0                            // m/s
const frequency = 40_000.0                                  // Hz
pub const wavelength = 1000.0 * speed_of_sound / frequency  // mm
pub const wavenumber = tau / wavelength                     // radians per mm

const strength = 3400.0    // Pa at 1 mm, which is 3.4 Pa at a meter
const piston_radius = 4.5  // mm

type Column = [F32; transducer_count]

// What each transducer sends to one point while its phase is zero. These are the propagation terms.
pub data Waves {
  pressure: Phasors = Phasors {},  // Pa

  // The unit vector along which each wave travels.
  along_x: Column = [0.0; transducer_count],
  along_y: Column = [0.0; transducer_count],
  along_z: Column = [0.0; transducer_count],
}

const source_x = column(offset_in_row)
const source_y = column(offset_of_row)
const source_z = column(height)

fn column(coordinate: fn(Size) -> F64) -> Column {
  var values: Column = [0.0; transducer_count]
  for t in 0..transducer_count { values[t] = F32(coordinate(t)) }
  values
}

fn offset(place: Size) -> F64 { (F64(place) - F64(side - 1) / 2.0) * device.pitch }
fn offset_in_row(t: Size) -> F64 { offset(t % side) }
fn offset_of_row(t: Size) -> F64 { offset(t % per_board / side) }

fn height(t: Size) -> F64 {
  if t < per_board { -device.board_height } else { device.board_height }
}

// Works out the waves at a point between the boards. It fills in place since a Waves is 10 KB.
pub simd fn Waves.aim_at(edit self, point: Point) {
  at = point.to_f32()
  for t in 0..transducer_count {
    x = at.x - source_x[t]
    y = at.y - source_y[t]
    z = at.z - source_z[t]
    off_axis_squared = x.mul_add(x, y * y)
    distance = z.mul_add(z, off_axis_squared).sqrt()
    inverse = 1.0 / distance

    amplitude = F32(strength) * inverse * directivity(off_axis_squared * inverse * inverse)
    (cos, sin) = cos_sin_of_cycles(distance * F32(1.0 / wavelength))
    @pressure.re[t] = amplitude * cos
    @pressure.im[t] = amplitude * sin
    @along_x[t] = x * inverse
    @along_y[t] = y * inverse
    @along_z[t] = z * inverse
  }
}

// Returns 2 J1(ka sin θ) / (ka sin θ) by its power series. The first term left out is under 3e-7.
inline fn directivity(sin_squared: F32) -> F32 {
  u = sin_squared * F32(wavenumber * wavenumber * piston_radius * piston_radius / 4.0)
  u
    .mul_add(-1.0 / 203_212_800.0, 1.0 / 3_628_800.0)
    .mul_add(u, -1.0 / 86_400.0)
    .mul_add(u, 1.0 / 2880.0)
    .mul_add(u, -1.0 / 144.0)
    .mul_add(u, 1.0 / 12.0)
    .mul_add(u, -1.0 / 2.0)
    .mul_add(u, 1.0)
}

// The library's sin and cos don't vectorize. This sums their series for half of the angle, which is
// within a quarter cycle of zero, and then doubles it. The error is about 1e-6.
inline fn cos_sin_of_cycles(cycles: F32) -> (F32, F32) {
  half = (cycles - cycles.round_half_even()) * F32(pi)
  u = half * half
  sin = half
    * u
      .mul_add(-1.0 / 39_916_800.0, 1.0 / 362_880.0)
      .mul_add(u, -1.0 / 5040.0)
      .mul_add(u, 1.0 / 120.0)
      .mul_add(u, -1.0 / 6.0)
      .mul_add(u, 1.0)
  cos = u
    .mul_add(-1.0 / 3_628_800.0, 1.0 / 40_320.0)
    .mul_add(u, -1.0 / 720.0)
    .mul_add(u, 1.0 / 24.0)
    .mul_add(u, -1.0 / 2.0)
    .mul_add(u, 1.0)

  twice_sin = sin + sin
  (twice_sin.mul_add(-sin, 1.0), twice_sin * cos)
}

// The field as a direct sum, one transducer and one point at a time. This is only for proofs, which
// show that the vector code in field.stet gives the same answers to the last bit.
//
// It's in F32, and its sines and Bessel function are series. How close that comes to the exact
// physics is tested, against plain.tests.
import math { pi }
import vectors { Vec2, Vec3, vec2, vec3 }
import ./device { Phase, Phases, per_board, side, transducer_count }
import ./field { Sample }
import ./sound { Point, wavelength }

// Returns the pressure at a point, and the force on a crumb there.
pub spec fn sample(phases: Phases, point: Point) -> Sample {
  opaque
  at = point.to_f32()
  (re, im) = (moments(phases, at, :re), moments(phases, at, :im))
  push = moments(phases, at, :push(re, im))
  Sample {
    pressure: vec2(F64(re[0]), F64(im[0])),
    force: vec3(F64(push[1]), F64(push[2]), F64(push[3])) * field.force_scale,
  }
}

// The sum of some term over all the waves, and then of that term times each wave's x, y and z.
pub type Moments = [F32; 4]

// What's summed. A wave's push depends on the moments of the pressure's two parts.
pub type Term = re | im | push(Moments, Moments)

pub spec fn moments(phases: Phases, at: Vec3<F32>, term: Term) -> Moments {
  [
    total(phases, at, term, 0),
    total(phases, at, term, 1),
    total(phases, at, term, 2),
    total(phases, at, term, 3),
  ]
}

// Rounding makes the order of a sum matter. The transducers are taken as 64 rows of 8, which are
// summed down each column, and then the columns are added in pairs.
pub const columns = 8
pub const rows = transducer_count / columns

pub spec fn total(phases: Phases, at: Vec3<F32>, term: Term, moment: Int) -> F32 {
  require 0 <= moment < 4

  sums = range_list(0, columns).map(column => column_sum(phases, at, term, moment, column, rows))
  ((sums[0] + sums[4]) + (sums[2] + sums[6])) + ((sums[1] + sums[5]) + (sums[3] + sums[7]))
}

// Sums the first `count` rows of a column.
pub spec fn column_sum(
  phases: Phases,
  at: Vec3<F32>,
  term: Term,
  moment: Int,
  column: Int,
  count: Int,
) -> F32 {
  require 0 <= moment < 4, 0 <= column < columns, 0 <= count <= rows

  if count == 0 { return 0.0 }
  earlier = column_sum(phases, at, term, moment, column, count - 1)
  last = wave(phases, at, (count - 1) * columns + column)
  if moment == 0 {
    earlier + value(term, last)
  } else {
    value(term, last).mul_add(last.along[moment - 1], earlier)
  }
}

pub spec fn value(term: Term, of: Wave) -> F32 {
  match term {
    :re => of.re
    :im => of.im
    :push(re, im) => plus_flow(re, of) * of.im - plus_flow(im, of) * of.re
  }
}

// One part of p - 1.5 g·n. field.stet derives it.
pub spec fn plus_flow(sums: Moments, of: Wave) -> F32 {
  with_z = (sums[3] * -1.5).mul_add(of.along[2], sums[0])
  (sums[1] * -1.5).mul_add(of.along[0], (sums[2] * -1.5).mul_add(of.along[1], with_z))
}

// What one transducer sends to a point, and the direction in which that travels.
pub spec data Wave { re: F32, im: F32, along: [F32; 3] }

pub spec fn wave(phases: Phases, at: Vec3<F32>, t: Int) -> Wave {
  opaque

  require 0 <= t < transducer_count

  path = path_from(t, at)
  sent = turned(pressure(ray(path)), phases[t])
  Wave { re: sent.x, im: sent.y, along: direction(path) }
}

pub spec fn turned(unturned: Vec2<F32>, phase: Phase) -> Vec2<F32> {
  (cos, sin) = (field.step_cos[phase], field.step_sin[phase])
  vec2(unturned.x.mul_add(cos, -(unturned.y * sin)), unturned.x.mul_add(sin, unturned.y * cos))
}

pub spec fn path_from(t: Int, at: Vec3<F32>) -> Vec3<F32> {
  require 0 <= t < transducer_count

  vec3(
    at.x - sound.offsets[t % side],
    at.y - sound.offsets[t / side % side],
    at.z - sound.heights[t / per_board],
  )
}

pub spec fn off_axis_squared(path: Vec3<F32>) -> F32 { path.x.mul_add(path.x, path.y * path.y) }

pub spec fn distance(path: Vec3<F32>) -> F32 {
  path.z.mul_add(path.z, off_axis_squared(path)).sqrt()
}

pub spec fn direction(path: Vec3<F32>) -> [F32; 3] {
  inverse = 1.0 / distance(path)
  [path.x * inverse, path.y * inverse, path.z * inverse]
}

// One lane of a sound.Ray.
pub spec data Ray { twice_peak: F32, sin_squared: F32, half_angle: F32 }

pub spec fn ray(path: Vec3<F32>) -> Ray {
  (inverse, cycles) = (1.0 / distance(path), distance(path) * F32(1.0 / wavelength))
  Ray {
    twice_peak: F32(2.0 * sound.strength) * inverse,
    sin_squared: off_axis_squared(path) * inverse * inverse,
    half_angle: (cycles - cycles.round_half_even()) * F32(pi),
  }
}

// A wave's pressure while its transducer's phase is zero.
pub spec fn pressure(of: Ray) -> Vec2<F32> {
  opaque
  u = of.sin_squared * sound.piston_scale
  twice_amplitude = of.twice_peak * series(sound.directivity_series, u)
  squared = of.half_angle * of.half_angle
  sin = of.half_angle * series(sound.sinc_series, squared)
  cos = series(sound.cos_series, squared)
  vec2(twice_amplitude * sin.mul_add(-sin, 0.5), twice_amplitude * (sin * cos))
}

// Horner's rule, with the highest power first.
pub spec fn series(factors: [F32], x: F32) -> F32 {
  require factors.size >= 1

  if factors.size == 1 { return factors[0] }
  series(factors[..factors.size - 1], x).mul_add(x, factors[factors.size - 1])
}

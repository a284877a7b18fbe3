// How sound travels from each transducer to a point.
//
// A transducer is a circular piston. At a distance d and an angle θ from its axis, its pressure is
//
//   strength × 2 J1(ka sin θ) / (ka sin θ) × exp(i (kd + phase)) / d
//
// where k is the wavenumber and a is the piston's radius. Nothing echoes or casts a shadow.
must not panic

import math { pi, tau }
import vectors { Vec3, vec2 }
import cpu/simd512
import ./device { Board, side }
import ./direct

// A position in millimeters from the center of the stage.
pub type Point = Vec3<F64>

pub const air_density = 1.2                                 // kg/m³
pub const speed_of_sound = 343.0                            // m/s
const frequency = 40_000.0                                  // Hz
pub const wavelength = 1000.0 * speed_of_sound / frequency  // mm
pub const wavenumber = tau / wavelength                     // radians per mm

pub const strength = 3400.0  // Pa at 1 mm, which is 3.4 Pa at a meter
const piston_radius = 4.5    // mm

// This is (ka)² / 4.
pub const piston_scale = F32(wavenumber * wavenumber * piston_radius * piston_radius / 4.0)

// A vector with a number for each transducer in a row.
pub type Row = [F32; side]

// Waves are worked out two vectors at a time, which gives the processor enough to get on with.
pub const width = 2 * side

pub type Wide = [F32; width]

pub inline fn row_of(value: fn(Size) -> F32) -> Row {
  claim every k in 0..side { identical(result[k], value(k)) }

  var row: Row = [0.0; side]
  for k in 0..side { row[k] = value(k) }
  row
}

pub inline fn wide_of(value: fn(Size) -> F32) -> Wide {
  claim every k in 0..width { identical(result[k], value(k)) }

  var wide: Wide = [0.0; width]
  for k in 0..width { wide[k] = value(k) }
  wide
}

// The x of each column of transducers, and also the y of each row.
pub const offsets: Row = row_of(place => F32((F64(place) - F64(side - 1) / 2.0) * device.pitch))

// The z of the lower board and the upper.
pub const heights: [F32; 2] = [F32(-device.board_height), F32(device.board_height)]

// Waves are worked out in four stages: a Path, a Span, a Ray, and its pressure. Each is a long
// chain of operations, and the first two wait for the divider. So a fast loop keeps four sets of
// waves under way, one in each stage.
pub data Path { off_axis_squared: Wide, distance: Wide }

pub inline fn Path.new(off_axis_squared: Wide, z: Wide) -> Path {
  claim identical(result.off_axis_squared, off_axis_squared)
  claim every k in 0..width {
    identical(result.distance[k], z[k].mul_add(z[k], off_axis_squared[k]).sqrt())
  }

  Path { off_axis_squared, distance: wide_of(k => z[k].mul_add(z[k], off_axis_squared[k]).sqrt()) }
}

pub data Span { path: Path, inverse: Wide }  // 1 / d

pub inline fn Span.new(path: Path) -> Span {
  Span { path, inverse: wide_of(k => 1.0 / path.distance[k]) }
}

pub data Ray {
  twice_peak: Wide,   // twice the amplitude that it would have on the piston's axis
  sin_squared: Wide,  // of θ
  half_angle: Wide,   // half of kd, brought within a quarter cycle of zero
}

pub inline fn Ray.new(span: Span) -> Ray {
  cycles = wide_of(k => span.path.distance[k] * F32(1.0 / wavelength))
  Ray {
    twice_peak: wide_of(k => F32(2.0 * strength) * span.inverse[k]),
    sin_squared: wide_of(k => span.path.off_axis_squared[k] * span.inverse[k] * span.inverse[k]),
    half_angle: wide_of(k => (cycles[k] - cycles[k].round_half_even()) * F32(pi)),
  }
}

pub spec fn Ray.lane(self, k: Int) -> direct.Ray {
  require 0 <= k < width

  direct.Ray {
    twice_peak: @twice_peak[k],
    sin_squared: @sin_squared[k],
    half_angle: @half_angle[k],
  }
}

// Each wave in Pa, while its transducer's phase is zero.
pub data Pressure { re: Wide, im: Wide }

// Doubles the half angle, as cos 2a = 2 (1/2 - sin² a) and sin 2a = 2 sin a cos a. The error is
// about 1e-6.
pub inline fn Ray.pressure(self) -> Pressure {
  claim every k in 0..width {
    identical(vec2(result.re[k], result.im[k]), direct.pressure(@lane(k)))
  }

  u = wide_of(k => @sin_squared[k] * piston_scale)
  squared = wide_of(k => @half_angle[k] * @half_angle[k])
  directivity = series(directivity_series, u)
  sinc = series(sinc_series, squared)
  cos = series(cos_series, squared)
  twice_amplitude = wide_of(k => @twice_peak[k] * directivity[k])
  sin = wide_of(k => @half_angle[k] * sinc[k])

  Pressure {
    re: wide_of(k => twice_amplitude[k] * sin[k].mul_add(-sin[k], 0.5)),
    im: wide_of(k => twice_amplitude[k] * (sin[k] * cos[k])),
  }
}

// 2 J1(x) / x, in powers of x² / 4, highest first. The first term left out is under 3e-7.
pub const directivity_series: [F32; 8] = [
  -1.0 / 203_212_800.0,
  1.0 / 3_628_800.0,
  -1.0 / 86_400.0,
  1.0 / 2880.0,
  -1.0 / 144.0,
  1.0 / 12.0,
  -1.0 / 2.0,
  1.0,
]

// sin(x) / x and cos(x), in powers of x². They take far fewer operations than the library's.
pub const sinc_series: [F32; 6] = [
  -1.0 / 39_916_800.0,
  1.0 / 362_880.0,
  -1.0 / 5040.0,
  1.0 / 120.0,
  -1.0 / 6.0,
  1.0,
]

pub const cos_series: [F32; 6] = [
  -1.0 / 3_628_800.0,
  1.0 / 40_320.0,
  -1.0 / 720.0,
  1.0 / 24.0,
  -1.0 / 2.0,
  1.0,
]

inline fn series<n>(factors: [F32; n], x: Wide) -> Wide {
  claim every k in 0..width { identical(result[k], direct.series(factors, x[k])) }

  var sum = wide_of(_ => factors[0])
  for i in 1..n {
    invariant every k in 0..width { identical(sum[k], direct.series(factors[..i], x[k])) }

    sum = wide_of(k => sum[k].mul_add(x[k], factors[i]))
  }

  sum
}

// What two rows of transducers send to one point while their phases are zero, and the sideways part
// of the unit vector along which each wave travels. These are the solver's propagation terms.
pub data Terms {
  re: Wide = [0.0; width],  // Pa
  im: Wide = [0.0; width],
  along_x: Wide = [0.0; width],
  along_y: Wide = [0.0; width],
}

pub const row_pairs = side / 2

pub type BoardTerms = [Terms; row_pairs]

// Where a point between the boards is, as seen from each column, row and board.
pub type Sight { x: Row, y: Row, y_squared: Row, z: Row }

pub simd fn Sight.new(at: Vec3<F32>) -> Sight {
  y = row_of(k => at.y - offsets[k])
  Sight {
    x: row_of(k => at.x - offsets[k]),
    y,
    y_squared: row_of(k => y[k] * y[k]),
    z: row_of(k => at.z - heights[k % 2]),  // A whole row keeps a list of these aligned.
  }
}

inline fn Sight.path(self, board: Board, pair: Size) -> Path {
  require pair < row_pairs

  x = wide_of(k => @x[k % side])
  Path(wide_of(k => x[k].mul_add(x[k], @y_squared[2 * pair + k / side])), wide_of(_ => @z[board]))
}

// Works out a board's terms for the sights with these indexes. The stages run on from each sight
// into the next.
pub simd fn aim(edit terms: [BoardTerms], board: Board, sights: [Sight], indexes: [Size]) {
  require terms.size == sights.size
  require every index in indexes { index < sights.size }

  simd512.enable()
  first = indexes.first() else return
  var early = Span(sights[first].path(board, 0))
  var span = Span(sights[first].path(board, 1)), path = sights[first].path(board, 2)
  var ray = Ray(early)
  point_along(edit terms[first][0], sights[first], 0, early)
  steps = indexes.size * row_pairs
  for step in 0..steps {
    pressure = ray.pressure()
    edit done = terms[indexes[step / row_pairs]][step % row_pairs]
    done.re = pressure.re
    done.im = pressure.im

    // Near the end, the early stages just repeat the last step.
    (soon, later) = (min(step + 1, steps - 1), min(step + 3, steps - 1))
    ray = Ray(span)
    index = indexes[soon / row_pairs]
    point_along(edit terms[index][soon % row_pairs], sights[index], soon % row_pairs, span)
    span = Span(path)
    path = sights[indexes[later / row_pairs]].path(board, later % row_pairs)
  }
}

inline fn point_along(edit terms: Terms, sight: Sight, pair: Size, span: Span) {
  require pair < row_pairs

  terms.along_x = wide_of(k => sight.x[k % side] * span.inverse[k])
  terms.along_y = wide_of(k => sight.y[2 * pair + k / side] * span.inverse[k])
}

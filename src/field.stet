// The sound that one frame of phases makes, and the force that it puts on a crumb.
must not panic

part proofs/field

import math { tau }
import vectors { Vec2, Vec3, vec2, vec3 }
import cpu/simd512
import ./device { Phases, Phasors, phase_steps, side, transducer_count }
import ./direct { Term }
import ./sound { Point, Ray, Row, Span, Wide, row_of, wide_of, width }

// A point's sums run in this many separate lanes, which are added up at the end. That only fills
// half of the widest vectors, so the field can be sampled at two points at once.
const lanes = 8
const both_lanes = 2 * lanes

pub const step_cos = of_each_step(F64.cos)
pub const step_sin = of_each_step(F64.sin)

fn of_each_step(f: fn(F64) -> F64) -> [F32; phase_steps] {
  var values = [F32(0); phase_steps]
  for step in 0..phase_steps { values[step] = F32(f(F64(step) * tau / F64(phase_steps))) }
  values
}

// The fields are private, so there's no way to make a Field from phases that haven't been rounded.
pub type Field { pub readonly phases: Phases, drive: Phasors }
  // Each transducer is driven at exactly the step that it was sent.
  claim every t in 0..transducer_count {
    identical(@drive.re[t], step_cos[@phases[t]]) and identical(@drive.im[t], step_sin[@phases[t]])
  }

pub simd fn Field.new(phases: Phases) -> Field {
  claim result.phases == phases

  simd512.enable()
  var drive = Phasors {}
  for first in 0..transducer_count by side {
    var steps = [u32(0); side]
    for k in 0..side { steps[k] = u32(phases[first + k]) }
    (re, im) = (row_of(k => step_cos[steps[k]]), row_of(k => step_sin[steps[k]]))
    for k in 0..side { drive.re[first + k] = re[k] }
    for k in 0..side { drive.im[first + k] = im[k] }
  }

  Field { phases, drive }
}

// The field at one point.
pub data Sample {
  pressure: Vec2<F64>,  // Pa, as a complex amplitude whose real part is x
  force: Vec3<F64>,     // N for each m³ of a crumb
}

// A set of waves, each turned by the phase that its transducer was sent, and their directions.
type Waves {
  re: Wide = [0.0; width],
  im: Wide = [0.0; width],
  along: [Wide; 3] = [[0.0; width]; 3],
}

const most_sets = 2 * transducer_count / width

// Working space for sampling, which is too large to clear each time. It has a spare set at the end.
// Loops take their length from it, since with a constant they'd be unrolled, and run 15% slower.
pub type Scratch { sets: List<Waves> } where 1 <= sets.size <= most_sets + 1
  claim @sets.size == most_sets + 1

pub fn Scratch.new() -> Scratch { Scratch { sets: List.filled(most_sets + 1, Waves {}) } }

pub fn Field.sample(self, point: Point, edit scratch: Scratch) -> Sample {
  claim identical(result, direct.sample(@phases, point))

  @sample_in<lanes>([point; 2], edit scratch)[0]
}

// Gives the same samples as two calls of `sample`, in less time.
pub fn Field.sample_both(self, points: [Point; 2], edit scratch: Scratch) -> [Sample; 2] {
  claim identical(result[0], direct.sample(@phases, points[0]))
  claim identical(result[1], direct.sample(@phases, points[1]))

  @sample_in<both_lanes>(points, edit scratch)
}

// The force is minus the gradient of Gor'kov's potential for a small, hard, heavy sphere:
//
//   U = (|p|² / 4 - 3 |∇p|² / 8k²) / ρc²
//
// It's simplified by taking each wave w to be flat across a crumb, so that its gradient is ik n w,
// where n is its direction. With p = Σ w and g = Σ n w, that makes the force
//
//   F = k / 2ρc² × Σ n Im(conj(p - 1.5 g·n) w)
//
// So one pass over the waves finds p and g, and a second finds F.
//
// The sums have n lanes, which is enough for the first point or for both. A board has n sets.
simd fn Field.sample_in<n>(self, points: [Point; 2], edit scratch: Scratch) -> [Sample; 2] {
  require n == lanes or n == both_lanes

  claim identical(result[0], direct.sample(@phases, points[0]))
  claim if n == both_lanes { identical(result[1], direct.sample(@phases, points[1])) }

  simd512.enable()
  spec query = Query<n> { phases: @phases, first: points[0].to_f32(), second: points[1].to_f32() }
  sights = Sights.new<n>(points[0].to_f32(), points[1].to_f32())
  set_count = (scratch.sets.size - 1) * n / both_lanes

  // Sum 0 is p, and the others are g's x, y and z.
  var re_sums = [[F32(0); n]; 4], im_sums = [[F32(0); n]; 4]
  var early = Span(sights.path(0)), span = Span(sights.path(1)), path = sights.path(2)
  var ray = Ray(early)
  scratch.sets[0].point_along(sights, 0, early)
  for set in 0..set_count {
    invariant sights.has_ray(set, ray) and sights.has_directions(set, scratch.sets[set].along)
    invariant sights.has_span(set + 1, span) and sights.has_path(set + 2, path)
    invariant every done in 0..set { query.has_waves(done, scratch.sets[done]) }

    // Each lane has summed its own column of transducers, as far as this set.
    invariant query.has_sums(:re, set * (width / n), re_sums)
      and query.has_sums(:im, set * (width / n), im_sums)

    spec (this_ray, re_before, im_before) = (ray, re_sums, im_sums)
    pressure = ray.pressure()
    ray = Ray(span)
    scratch.sets[set + 1].point_along(sights, set + 1, span)

    edit waves = scratch.sets[set]
    waves.turn<n>(pressure, self, set)
    add_moments(edit re_sums, waves.re, waves)
    add_moments(edit im_sums, waves.im, waves)
    proof {
      waves_are_right(query, sights, set, this_ray, pressure, waves)
      set_adds_up(query, :re, set, waves.re, waves, re_before, re_sums)
      set_adds_up(query, :im, set, waves.im, waves, im_before, im_sums)
    }

    span = Span(path)
    path = sights.path(set + 3)
  }

  (p_re, p_im) = (totals(re_sums[0]), totals(im_sums[0]))
  (flow_re, flow_im) = (flow(re_sums), flow(im_sums))
  proof sums_are_complete(query, :re, re_sums)
  proof sums_are_complete(query, :im, im_sums)
  prove query.has_flow(:re, p_re, flow_re) and query.has_flow(:im, p_im, flow_im)
  var push_sums = [[F32(0); n]; 4]
  for set, waves in scratch.sets[..set_count] {
    spec before = push_sums
    push = wide_of(k => {
      plus_along(p_re, flow_re, waves, k) * waves.im[k]
        - plus_along(p_im, flow_im, waves, k) * waves.re[k]
    })

    add_moments(edit push_sums, push, waves)
    proof set_adds_up(query, :push, set, push, waves, before, push_sums)
  }

  proof sums_are_complete(query, :push, push_sums)
  force = [totals(push_sums[1]), totals(push_sums[2]), totals(push_sums[3])]
  [sample_in_lane(0, p_re, p_im, force), sample_in_lane(n - 1, p_re, p_im, force)]
}

// A set's lanes go by eights of transducers, then by the point, and then by the transducer.
inline fn transducer<n>(set: Size, k: Size) -> Int {
  set * (width / n * lanes) + k / n * lanes + k % lanes
}

inline fn either<n>(k: Size, first: F32, second: F32) -> F32 {
  if k % n < lanes { first } else { second }
}

// Returns the row of its board that a lane's transducer is in.
inline fn row_in_board<n>(set: Size, k: Size) -> Int {
  set % n * (side / n) + transducer<n>(0, k) / side
}

// Where the points are, as seen from each column, row and board, and from each of a board's sets.
type Sights<n> { x: Wide, y: [Row; side], z: [Row; 2], off_axis_squared: [Wide; n] }
  claim every set in 0..n {
    every k in 0..width {
      identical(
        @off_axis_squared[set][k],
        direct.off_axis_squared(vec3(@x[k], @y[row_in_board<n>(set, k)][k % side], 0.0)),
      )
    }
  }

inline fn Sights.new<n>(first: Vec3<F32>, second: Vec3<F32>) -> Sights<n> {
  claim result.are_of(first, second)

  x = wide_of(k => either<n>(k, first.x, second.x) - sound.offsets[transducer<n>(0, k) % side])
  var y = [[F32(0); side]; side], z = [[F32(0); side]; 2], off_axis_squared = [[F32(0); width]; n]
  for board in 0..2 {
    z[board] = row_of(k => either<n>(k, first.z, second.z) - sound.heights[board])
  }

  for row in 0..side {
    y[row] = row_of(k => either<n>(k, first.y, second.y) - sound.offsets[row])
  }

  for set in 0..n {
    set_y = wide_of(k => y[row_in_board<n>(set, k)][k % side])
    off_axis_squared[set] = wide_of(k => x[k].mul_add(x[k], set_y[k] * set_y[k]))
  }

  Sights { x, y, z, off_axis_squared }
}

// The early stages run a few sets past the last, and so wrap around to the first.
inline fn Sights.path<n>(self, set: Size) -> sound.Path {
  claim if set <= 3 * n { @has_path(set, result) }

  sound.Path(@off_axis_squared[set % n], wide_of(k => @z[set / n % 2][k % side]))
}

inline fn Waves.point_along<n>(edit self, sights: Sights<n>, set: Size, span: Span) {
  claim if sights.has_span(set, span) { sights.has_directions(set, @along) }

  for k in 0..width { @along[0][k] = sights.x[k] * span.inverse[k] }
  for k in 0..width {
    @along[1][k] = sights.y[row_in_board<n>(set, k)][k % side] * span.inverse[k]
  }

  for k in 0..width {
    @along[2][k] = sights.z[set / n % 2][k % side] * span.inverse[k]
  }
}

// Turns each of a set's waves by the phase that its transducer was sent.
inline fn Waves.turn<n>(edit self, pressure: sound.Pressure, field: Field, set: Size) {
  require set < 2 * n

  claim @are_turned<n>(pressure, field.phases, set) and identical(@along, old @along)

  for k in 0..width {
    t = transducer<n>(set, k)
    @re[k] = pressure.re[k].mul_add(field.drive.re[t], -(pressure.im[k] * field.drive.im[t]))
    @im[k] = pressure.re[k].mul_add(field.drive.im[t], pressure.im[k] * field.drive.re[t])
  }
}

// Returns start + v·n, where n is the direction of a wave.
inline fn plus_along<n>(start: [F32; n], v: [[F32; n]; 3], waves: Waves, k: Size) -> F32 {
  with_z = v[2][k % n].mul_add(waves.along[2][k], start[k % n])
  v[0][k % n].mul_add(waves.along[0][k], v[1][k % n].mul_add(waves.along[1][k], with_z))
}

// Adds each value to sum 0, and the value times its wave's direction to the other three.
inline fn add_moments<n>(edit sums: [[F32; n]; 4], values: Wide, waves: Waves) {
  claim are_added(old sums, values, waves, width / n, sums)

  for part in 0..width / n {
    invariant are_added(old sums, values, waves, part, sums)

    for k in 0..n { sums[0][k] += values[part * n + k] }
    for axis in 0..3 {
      for k in 0..n {
        sums[axis + 1][k] =
          values[part * n + k].mul_add(waves.along[axis][part * n + k], sums[axis + 1][k])
      }
    }
  }
}

// Returns -1.5 g.
inline fn flow<n>(sums: [[F32; n]; 4]) -> [[F32; n]; 3] {
  claim every axis in 0..3 {
    every k in 0..n {
      identical(result[axis][k], lane_total(sums[axis + 1], k) * -1.5)
    }
  }

  var g = [totals(sums[1]), totals(sums[2]), totals(sums[3])]
  for axis in 0..3 {
    for k in 0..n { g[axis][k] *= -1.5 }
  }

  g
}

// Adds up each point's lanes, and gives the total to all of them.
inline fn totals<n>(sum: [F32; n]) -> [F32; n] {
  claim every k in 0..n { identical(result[k], lane_total(sum, k)) }

  var fours = [F32(0); n], twos = [F32(0); n], ones = [F32(0); n]
  for k in 0..n { fours[k] = sum[k] + sum[k ^ 4] }
  for k in 0..n { twos[k] = fours[k] + fours[k ^ 2] }
  for k in 0..n { ones[k] = twos[k] + twos[k ^ 1] }
  ones
}

inline fn sample_in_lane<n>(k: Size, re: [F32; n], im: [F32; n], force: [[F32; n]; 3]) -> Sample {
  Sample {
    pressure: vec2(F64(re[k]), F64(im[k])),
    force: vec3(F64(force[0][k]), F64(force[1][k]), F64(force[2][k])) * force_scale,
  }
}

// This is k / 2ρc², with k in radians per meter.
pub const force_scale = 1000.0 * sound.wavenumber
  / (2.0 * sound.air_density * sound.speed_of_sound * sound.speed_of_sound)

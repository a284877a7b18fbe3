// The sound that one frame of phases makes, and the force that it puts on a crumb.
must not panic

import math { tau }
import vectors { Vec2, Vec3, vec2, vec3 }
import ./device { Phases, Phasors, phase_steps, transducer_count }
import ./sound { Point, Waves }

// Sums run in this many separate lanes, which are added up at the end.
const lanes = 8

type Row = [F32; lanes]

const step_cos = of_each_step(F64.cos)
const step_sin = of_each_step(F64.sin)

fn of_each_step(f: fn(F64) -> F64) -> [F32; phase_steps] {
  var values = [F32(0); phase_steps]
  for step in 0..phase_steps { values[step] = F32(f(F64(step) * tau / F64(phase_steps))) }
  values
}

// The fields are private, so there's no way to make a Field from phases that haven't been rounded.
pub type Field { pub readonly phases: Phases, drive: Phasors }
  // Each transducer is driven at exactly the step that it was sent.
  claim every t in 0..transducer_count {
    identical(@drive.re[t], step_cos[@phases[t]]) and identical(@drive.im[t], step_sin[@phases[t]])
  }

pub fn Field.new(phases: Phases) -> Field {
  claim result.phases == phases

  var drive = Phasors {}
  for t in 0..transducer_count {
    drive.re[t] = step_cos[phases[t]]
    drive.im[t] = step_sin[phases[t]]
  }

  Field { phases, drive }
}

// The field at one point.
pub data Sample {
  pressure: Vec2<F64>,  // Pa, as a complex amplitude whose real part is x
  force: Vec3<F64>,     // N for each m³ of a crumb
}

// The force is minus the gradient of Gor'kov's potential for a small, hard, heavy sphere:
//
//   U = (|p|² / 4 - 3 |∇p|² / 8k²) / ρc²
//
// It's simplified by taking each wave w to be flat across a crumb, so that its gradient is ik n w,
// where n is its direction. With p = Σ w and g = Σ n w, that makes the force
//
//   F = k / 2ρc² × Σ n Im(conj(p - 1.5 g·n) w)
//
// So one pass over the waves finds p and g, and a second finds F. `waves` is only scratch space.
pub simd fn Field.sample(self, point: Point, edit waves: Waves) -> Sample {
  waves.aim_at(point)

  // Row 0 is p, and the others are g's x, y and z.
  var re_rows = [[F32(0); lanes]; 4], im_rows = [[F32(0); lanes]; 4]
  for first in 0..transducer_count by lanes {
    var re = [F32(0); lanes], im = [F32(0); lanes]
    for k in 0..lanes { (re[k], im[k]) = @driven(waves, first + k) }
    add_moments(edit re_rows, re, waves, first)
    add_moments(edit im_rows, im, waves, first)
  }

  (p_re, g_re) = totals(re_rows)
  (p_im, g_im) = totals(im_rows)
  (flow_re, flow_im) = (g_re * -1.5, g_im * -1.5)

  var push_rows = [[F32(0); lanes]; 4]
  for first in 0..transducer_count by lanes {
    var push = [F32(0); lanes]
    for k in 0..lanes {
      (re, im) = @driven(waves, first + k)
      push[k] = plus_along(p_re, flow_re, waves, first + k) * im
        - plus_along(p_im, flow_im, waves, first + k) * re
    }

    add_moments(edit push_rows, push, waves, first)
  }

  Sample { pressure: vec2(p_re, p_im).to_f64(), force: totals(push_rows).1.to_f64() * force_scale }
}

// This is k / 2ρc², with k in radians per meter.
const force_scale = 1000.0 * sound.wavenumber
  / (2.0 * sound.air_density * sound.speed_of_sound * sound.speed_of_sound)

// Returns a transducer's wave, turned by the phase that it was sent.
inline fn Field.driven(self, waves: Waves, t: Size) -> (F32, F32) {
  require t < transducer_count

  (re, im) = (waves.pressure.re[t], waves.pressure.im[t])
  (re.mul_add(@drive.re[t], -(im * @drive.im[t])), re.mul_add(@drive.im[t], im * @drive.re[t]))
}

// Returns start + v·n, where n is the direction of a transducer's wave.
inline fn plus_along(start: F32, v: Vec3<F32>, waves: Waves, t: Size) -> F32 {
  require t < transducer_count

  v.x.mul_add(waves.along_x[t], v.y.mul_add(waves.along_y[t], v.z.mul_add(waves.along_z[t], start)))
}

// Adds each value to row 0, and the value times its wave's direction to the other three.
inline fn add_moments(edit rows: [Row; 4], values: Row, waves: Waves, first: Size) {
  require first + lanes <= transducer_count

  for k in 0..lanes {
    rows[0][k] += values[k]
    rows[1][k] = values[k].mul_add(waves.along_x[first + k], rows[1][k])
    rows[2][k] = values[k].mul_add(waves.along_y[first + k], rows[2][k])
    rows[3][k] = values[k].mul_add(waves.along_z[first + k], rows[3][k])
  }
}

inline fn totals(rows: [Row; 4]) -> (F32, Vec3<F32>) {
  (total(rows[0]), vec3(total(rows[1]), total(rows[2]), total(rows[3])))
}

inline fn total(row: Row) -> F32 {
  ((row[0] + row[4]) + (row[2] + row[6])) + ((row[1] + row[5]) + (row[3] + row[7]))
}

// The simulated hardware: where its transducers are, and which phases it accepts.
//
// Two square boards face each other, one below the stage and one above it. Lengths are in
// millimeters from the center of the stage, and z points up. Transducers are numbered from the
// lower board to the upper, row by row along y, and within a row along x.
must not panic

import math { tau }
import cpu/simd512

pub const side = 16
pub const per_board = side * side
pub const transducer_count = 2 * per_board

// The lower board is 0, and the upper is 1.
pub type Board = Size where it < 2

pub const pitch = 10.5          // between the centers of neighboring transducers
pub const board_height = 120.0  // from the center of the stage to either board

pub const frames_per_second = 1000

// The hardware divides a cycle of the sound into this many steps.
pub const phase_steps = 32

pub type Phase = u8 where it < phase_steps

// All that the array is told in one frame. Every transducer always runs at full strength.
pub type Phases = [Phase; transducer_count]

// A complex number for each transducer, with the parts kept apart for vector code.
pub data Phasors {
  re: [F32; transducer_count] = [0.0; transducer_count],
  im: [F32; transducer_count] = [0.0; transducer_count],
}

// Rounds the angle of each phasor to the nearest step.
pub simd fn round_phases(wanted: Phasors) -> Phases {
  simd512.enable()
  var phases: Phases = [0; transducer_count]
  for t in 0..transducer_count { phases[t] = nearest_phase(wanted.re[t], wanted.im[t]) }
  phases
}

// The tangents of the angles that are halfway between steps, in the first eighth of a cycle.
const halfway_slopes: [F32; 4] = [slope(0.5), slope(1.5), slope(2.5), slope(3.5)]

fn slope(steps: F64) -> F32 { F32((steps * tau / F64(phase_steps)).tan()) }

// Folds the angle into the first eighth of a cycle, counts the halfway slopes below it, and unfolds
// the count. Unlike an arctangent this vectorizes, and it gives a valid step even for zero or NaN.
inline fn nearest_phase(re: F32, im: F32) -> Phase {
  is_steep = im.abs() > re.abs()
  rise = if is_steep { re.abs() } else { im.abs() }
  run = if is_steep { im.abs() } else { re.abs() }
  in_eighth = i32(rise > run * halfway_slopes[0])
    + i32(rise > run * halfway_slopes[1])
    + i32(rise > run * halfway_slopes[2])
    + i32(rise > run * halfway_slopes[3])

  in_quarter = if is_steep { phase_steps / 4 - in_eighth } else { in_eighth }
  in_half = if re < 0.0 { phase_steps / 2 - in_quarter } else { in_quarter }
  Phase(if im < 0.0 and in_half > 0 { phase_steps - in_half } else { in_half })
}

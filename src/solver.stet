// Finds phases that put a trap at each mark, by a weighted Gerchberg-Saxton iteration.
//
// A trap is a node of a standing wave: each board focuses a beam on the mark, and the two arrive
// half a cycle apart. An iteration sends a wave back from every trap to the array, keeps only its
// phase at each transducer, and sends that forward to see what the traps get. Each trap then
// corrects what it asks for. The propagation terms are worked out once a frame, and both directions
// of every iteration reuse them.
import math { pi }
import vectors { Vec2, vec2 }
import ./device { Phases, Phasors, per_board, transducer_count }
import ./sound { Point, Waves }

// A frame starts from the last one's answer, so only the first needs many iterations.
const iterations = 4
const first_iterations = 200

// How much of each error an iteration corrects. These were tuned for the least wobble. The phase
// moves slowly, since a sudden change in one trap jolts its neighbors.
const phase_gain = 0.06
const skew_gain = 0.25
const tilt_gain = 3.0
const weight_gain = 0.25

// Two marks can be too close for both to have a trap. Corrections fade, and weights are limited, so
// that such a pair doesn't take ever more of the array from the rest.
const fade = 0.98
const max_weight = 3.0

// This is added to divisors, in case a trap gets no sound at all.
const faint = 1.0

const lanes = 16

// A complex number, with x as its real part. `rotate` multiplies two of them.
type Complex = Vec2<F64>

type Trap {
  waves: Waves = Waves {},
  phase: F64,  // of the lower beam at the mark. Any will do, so it drifts to what comes easiest
  skew: F64 = 0.0,  // turns the beams against each other, which moves the node up or down
  weight: F64 = 1.0,  // its share of the array's effort
  lower: Beam = Beam {},
  upper: Beam = Beam {},
}

// One board's part in a trap.
type Beam {
  // Steers the beam sideways. Without it, the other traps' sound pushes a trap a millimeter or two
  // off its mark, by an amount that keeps changing, and that shakes crumbs out.
  tilt: Vec2<F64> = Vec2.zero(),

  // What the last iteration gave: the pressure at the mark, and how far off center the beam was.
  pressure: Complex = Vec2.zero(),
  miss: Vec2<F64> = Vec2.zero(),
}

pub type Solver { traps: List<Trap>, drive: Phasors = Phasors {}, has_run: Bool = false }

pub fn Solver.new(trap_count: Size) -> Solver {
  // Traps that began in step would stay so in a symmetric dance, and crowd a few transducers.
  golden_angle = pi * (3.0 - F64(5).sqrt())
  Solver { traps: List.filled_by(trap_count, i => Trap { phase: golden_angle * F64(i) * F64(i) }) }
}

// Returns the phases for the next frame.
pub fn Solver.solve(edit self, marks: [Point]) -> Phases {
  require marks.size == @traps.size

  for i, mark in marks { @traps[i].waves.aim_at(mark) }
  rounds = if @has_run { iterations } else { first_iterations }
  for _ in 0..rounds {
    send_back(@traps, edit @drive)
    send_forward(@drive, edit @traps)
    mean_strength = math.sum_of(@traps, trap => trap.strength()) / F64(@traps.size)
    for edit trap in @traps { trap.correct(mean_strength) }
  }

  @has_run = true
  device.round_phases(@drive)
}

simd fn send_back(traps: [Trap], edit drive: Phasors) {
  drive.re.fill(0.0)
  drive.im.fill(0.0)
  for trap in traps {
    trap.lower.ask(polar(trap.weight, trap.phase + trap.skew), trap.waves, 0, edit drive)
    trap.upper.ask(-polar(trap.weight, trap.phase - trap.skew), trap.waves, per_board, edit drive)
  }

  // A transducer can't be turned down, so only the angle counts. Where there's none, any will do.
  for t in 0..transducer_count {
    (re, im) = (drive.re[t], drive.im[t])
    length = re.mul_add(re, im * im).sqrt()
    scale = 1.0 / length
    drive.re[t] = if length > 0.0 { re * scale } else { 1.0 }
    drive.im[t] = if length > 0.0 { im * scale } else { 0.0 }
  }
}

// Adds wanted × (1 + i tilt·n) × conj(wave) to each transducer of the board that begins at `first`.
inline fn Beam.ask(self, wanted: Complex, waves: Waves, first: Size, edit drive: Phasors) {
  require first <= per_board

  (plain, tilt) = (wanted.to_f32(), @tilt.to_f32())
  for t in first..first + per_board {
    turn = tilt.x.mul_add(waves.along_x[t], tilt.y * waves.along_y[t])
    (re, im) = (turn.mul_add(-plain.y, plain.x), turn.mul_add(plain.x, plain.y))
    drive.re[t] = re.mul_add(waves.pressure.re[t], im.mul_add(waves.pressure.im[t], drive.re[t]))
    drive.im[t] = im.mul_add(waves.pressure.re[t], (-re).mul_add(waves.pressure.im[t], drive.im[t]))
  }
}

simd fn send_forward(drive: Phasors, edit traps: [Trap]) {
  for edit trap in traps {
    trap.lower.listen(trap.waves, 0, drive)
    trap.upper.listen(trap.waves, per_board, drive)
  }
}

// Sums the waves w of the board that begins at `first`. A beam is centered if it gets no louder to
// either side, and its slope along x is in proportion to Im(Σ n_x w / Σ w).
inline fn Beam.listen(edit self, waves: Waves, first: Size, drive: Phasors) {
  require first <= per_board

  // The rows are for Σ w, Σ n_x w and Σ n_y w.
  var re_rows = [[F32(0); lanes]; 3], im_rows = [[F32(0); lanes]; 3]
  for row in 0..per_board by lanes {
    for k in 0..lanes {
      t = first + row + k
      re = waves.pressure.re[t].mul_add(drive.re[t], -(waves.pressure.im[t] * drive.im[t]))
      im = waves.pressure.re[t].mul_add(drive.im[t], waves.pressure.im[t] * drive.re[t])
      re_rows[0][k] += re
      im_rows[0][k] += im
      re_rows[1][k] = re.mul_add(waves.along_x[t], re_rows[1][k])
      im_rows[1][k] = im.mul_add(waves.along_x[t], im_rows[1][k])
      re_rows[2][k] = re.mul_add(waves.along_y[t], re_rows[2][k])
      im_rows[2][k] = im.mul_add(waves.along_y[t], im_rows[2][k])
    }
  }

  @pressure = total(re_rows[0], im_rows[0])
  slope_x = @pressure.cross(total(re_rows[1], im_rows[1]))
  slope_y = @pressure.cross(total(re_rows[2], im_rows[2]))
  @miss = vec2(slope_x, slope_y) / (@pressure.length_squared() + faint)
}

inline fn total(re: [F32; lanes], im: [F32; lanes]) -> Complex {
  vec2(math.sum(re), math.sum(im)).to_f64()
}

// Moves the trap toward being as strong as the rest, with its node on the mark.
fn Trap.correct(edit self, mean_strength: F64) {
  shortfall = (mean_strength - @strength()) / (mean_strength + @strength() + faint)
  @weight = (@weight * (1.0 + weight_gain * shortfall)).clamp(1.0 / max_weight, max_weight)
  @phase += phase_gain * angle_between(polar(1.0, @phase), @lower.pressure - @upper.pressure)
  @skew = fade * @skew + skew_gain * angle_between(@lower.pressure, -@upper.pressure)
  @lower.tilt = @lower.tilt * fade - @lower.miss * tilt_gain
  @upper.tilt = @upper.tilt * fade - @upper.miss * tilt_gain
}

// A standing wave's force is in proportion to the product of its two beams.
fn Trap.strength(self) -> F64 { (@lower.pressure.length() * @upper.pressure.length()).sqrt() }

fn polar(length: F64, angle: F64) -> Complex { vec2(angle.cos(), angle.sin()) * length }

fn angle_between(from: Complex, to: Complex) -> F64 { from.cross(to).atan2(from.dot(to)) }

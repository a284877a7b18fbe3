// The geometry of one move: where its mark is along the way, and whether it stays on the stage.
import math { pi }
import vectors { Vec2, Vec3, vec2, vec3 }
import cpu/simd512
import ./sound { Point }

// Marks have to be this close to the center, in mm. That's over the boards and clear of the meshes.
const stage_reach = 80.0
const stage_height = 100.0

pub type MoveKind =
  | hold
  | glide(Point)  // in a straight line, starting and stopping gently
  | dash(Point)   // in a straight line at one speed, starting and stopping at once
  | circle(Turn)  // about an upright axis, starting and stopping gently

// A positive angle is counterclockwise, seen from above.
pub data Turn { axis: Vec2<F64>, radians: F64, rise: F64 }

pub data Move {
  from: Point,
  kind: MoveKind,
  is_pause: Bool = false,  // whether its dancer's mark stays put throughout
}

pub fn MoveKind.is_pause_from(self, place: Point) -> Bool {
  match self {
    :hold => true
    :glide(to) | :dash(to) => to == place
    :circle(turn) => turn.rise == 0.0 and (turn.radians == 0.0 or turn.axis == place.xy())
  }
}

// `progress` is the share of the move's time that has passed, from 0 to 1.
pub inline fn Move.mark(self, progress: F64) -> Point {
  match @kind {
    :hold => @from
    :glide(to) => @from.mix(to, eased(progress))
    :dash(to) => @from.mix(to, progress)
    :circle(turn) => turn.mark(@from, eased(progress))
  }
}

// The mark after `elapsed` frames, if the move takes `frames` in all.
pub spec fn Move.mark_at(self, elapsed: Int, frames: Int) -> Point {
  @mark(F64(elapsed) / F64(frames))
}

// A circle's sines and cosines are worked out for this many frames at once.
const lanes = 8

// Gives the marks after `elapsed` frames and those that follow, in less time than `mark` would.
pub simd fn Move.fill_marks(self, elapsed: Size, frames: Size, edit marks: [Point]) {
  proved require elapsed + marks.size <= frames

  claim every i, mark in marks { identical(mark, @mark_at(elapsed + i, frames)) }

  simd512.enable()
  :circle(turn) = @kind else {
    for i, edit mark in marks { mark = @mark(F64(elapsed + i) / F64(frames)) }
    return
  }

  for start in 0..marks.size by lanes {
    invariant every i in 0..min(start, marks.size) {
      identical(marks[i], @mark_at(elapsed + i, frames))
    }

    var shares = [0.0; lanes], xs = [0.0; lanes], ys = [0.0; lanes], zs = [0.0; lanes]
    for k in 0..lanes { shares[k] = F64(elapsed + start + k) }
    for k in 0..lanes {
      mark = turn.mark(@from, eased(shares[k] / F64(frames)))
      (xs[k], ys[k], zs[k]) = (mark.x, mark.y, mark.z)
    }

    for k in 0..min(lanes, marks.size - start) { marks[start + k] = vec3(xs[k], ys[k], zs[k]) }
  }
}

// The curve of least jerk, whose speed and acceleration are both zero at each end.
fn eased(t: F64) -> F64 { t * t * t * (10.0 + t * (6.0 * t - 15.0)) }

inline fn Turn.mark(self, from: Point, share: F64) -> Point {
  angle = @radians * share
  arm = (from.xy() - @axis).rotate(vec2(angle.cos(), angle.sin()))
  Vec3.of(@axis + arm, from.z + @rise * share)
}

// The stage is a box, so a line stays on it if its end does. An arc also has to be checked wherever
// it's due east, north, west or south of its axis.
pub fn Move.stays_on_stage(self) -> Bool {
  if not is_on_stage(@mark(1.0)) { return false }
  :circle(turn) = @kind else return true

  arm = @from.xy() - turn.axis
  for quarter in 0..4 {
    ahead = F64(quarter) * pi / 2.0 - arm.y.atan2(arm.x)
    needed = (ahead * turn.radians.sign()).floor_mod(2.0 * pi)
    if needed < turn.radians.abs()
        and not is_on_stage(turn.mark(@from, needed / turn.radians.abs())) {
      return false
    }
  }

  true
}

// The slack keeps rounding from refusing a circle that just touches the edge. NaN is off the stage.
pub fn is_on_stage(point: Point) -> Bool {
  slack = 1e-6
  point.x.abs() <= stage_reach + slack
    and point.y.abs() <= stage_reach + slack
    and point.z.abs() <= stage_height + slack
}

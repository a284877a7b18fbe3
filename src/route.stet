// The route that a dancer is meant to follow, as a mark for each frame.
import math { pi }
import vectors { Vec2, Vec3, vec2 }
import ./sound { Point }

// Marks have to be this close to the center, in mm. That's over the boards and clear of the meshes.
pub const stage_reach = 80.0
pub const stage_height = 100.0

pub type Move =
  | hold
  | glide(Point)  // in a straight line, starting and stopping gently
  | dash(Point)   // in a straight line at one speed, starting and stopping at once
  | circle(Turn)  // about an upright axis, starting and stopping gently

// A positive angle is counterclockwise, seen from above.
pub data Turn { axis: Vec2<F64>, radians: F64, rise: F64 }

pub type Refusal = off_stage | too_long

pub type Length = Size where it >= 1

data Leg { from: Point, move: Move, first_frame: Size, frames: Length }

pub type Route {
  legs: List<Leg> = [],
  pub readonly end: Point,
  pub readonly frames: Size = 0,  // how long it takes to reach the end
}

pub fn Route.new(start: Point) -> Route {
  if not is_on_stage(start) { fail Refusal.off_stage }
  Route { end: start }
}

pub fn Route.add(edit self, move: Move, frames: Length) {
  if not move.stays_on_stage(@end) { fail Refusal.off_stage }
  total = Size.of(@frames + frames) else fail Refusal.too_long

  @legs.push(Leg { from: @end, move, first_frame: @frames, frames })
  @end = move.mark(@end, 1.0)
  @frames = total
}

// Returns where the dancer should be after this many frames. Once the route is over, that's its
// end.
pub fn Route.mark(self, frame: Size) -> Point {
  if frame >= @frames { return @end }
  current = @legs[@legs.partition_point(leg => leg.first_frame <= frame) - 1]
  current.move.mark(current.from, F64(frame - current.first_frame) / F64(current.frames))
}

// `progress` is the share of the move's time that has passed, from 0 to 1.
fn Move.mark(self, from: Point, progress: F64) -> Point {
  match self {
    :hold => from
    :glide(to) => from.mix(to, eased(progress))
    :dash(to) => from.mix(to, progress)
    :circle(turn) => turn.mark(from, eased(progress))
  }
}

// The curve of least jerk, whose speed and acceleration are both zero at each end.
fn eased(t: F64) -> F64 { t * t * t * (10.0 + t * (6.0 * t - 15.0)) }

fn Turn.mark(self, from: Point, share: F64) -> Point {
  angle = @radians * share
  arm = (from.xy() - @axis).rotate(vec2(angle.cos(), angle.sin()))
  Vec3.of(@axis + arm, from.z + @rise * share)
}

// The stage is a box, so a line stays on it if its end does. An arc also has to be checked wherever
// it's due east, north, west or south of its axis.
fn Move.stays_on_stage(self, from: Point) -> Bool {
  if not is_on_stage(@mark(from, 1.0)) { return false }
  :circle(turn) = self else return true

  arm = from.xy() - turn.axis
  for quarter in 0..4 {
    ahead = F64(quarter) * pi / 2.0 - arm.y.atan2(arm.x)
    needed = (ahead * turn.radians.sign()).floor_mod(2.0 * pi)
    if needed < turn.radians.abs()
        and not is_on_stage(turn.mark(from, needed / turn.radians.abs())) {
      return false
    }
  }

  true
}

// The slack keeps rounding from refusing a circle that just touches the edge. NaN is off the stage.
fn is_on_stage(point: Point) -> Bool {
  slack = 1e-6
  point.x.abs() <= stage_reach + slack
    and point.y.abs() <= stage_reach + slack
    and point.z.abs() <= stage_height + slack
}

// The route that a dancer is meant to follow, as a mark for each frame.
import math { pi }
import vectors { Vec2, Vec3, vec2, vec3 }
import cpu/simd512
import ./sound { Point }
import ./timing { Passage, Timing, keeps_apart }

// Marks have to be this close to the center, in mm. That's over the boards and clear of the meshes.
pub const stage_reach = 80.0
pub const stage_height = 100.0

pub type Move =
  | hold
  | glide(Point)  // in a straight line, starting and stopping gently
  | dash(Point)   // in a straight line at one speed, starting and stopping at once
  | circle(Turn)  // about an upright axis, starting and stopping gently

// A positive angle is counterclockwise, seen from above.
pub data Turn { axis: Vec2<F64>, radians: F64, rise: F64 }

pub type Refusal = off_stage | too_long

pub type Length = Size where it >= 1

data Figure { from: Point, move: Move, goes_nowhere: Bool }

// A figure with its times.
data Leg { from: Point, move: Move, first_frame: Size, frames: Length }

spec fn Leg.end_frame(self) -> Int { @first_frame + @frames }

// A rehearsal retimes a route for every try. So the tries share its lists, and a time is only
// worked out when it's needed.
pub type Route {
  figures: Frozen<List<Figure>>,

  // When each figure starts, and then when the last one ends, before any slowing.
  written_cues: Frozen<List<Size>>,
  timing: Frozen<Timing>,

  pub readonly end: Point,
  written_end: Point,  // the last place that was written, which `end` can miss by a rounding error
  pub readonly frames: Size = 0,  // how long it takes to reach the end
}
  // The figures follow each other with no gap, and fill the route's time.
  claim @written_cues.size == @figures.size + 1
  claim @written_cues[0] == 0 and @cue_at(0) == 0 and @cue_at(@moves()) == @frames
  claim every j in 0..=@moves() {
    every i in 0..j {
      @written_cues[i] < @written_cues[j] and @cue_at(i) < @cue_at(j)
    }
  }

// When a figure starts. The number after the last figure's gives the route's end.
pub spec fn Route.cue_at(self, number: Int) -> Int {
  require 0 <= number <= @moves()

  @timing.retimed(@written_cues[number])
}

fn Route.cue(self, number: Size) -> Size {
  require number <= @moves()

  claim result == @cue_at(number)

  @timing.retime(@written_cues[number])
}

// Returns how many cues have come by a frame, including one that's at it.
fn Route.cues_until(self, frame: Size) -> Size {
  claim 1 <= result <= @moves() + 1
  claim every number in 0..=@moves() { (number < result) == (@cue_at(number) <= frame) }

  // This is partition_point, whose proof can't follow a test that may panic.
  var passed: Size = 1, ahead = @moves() + 1
  while passed < ahead {
    // The cues before `passed` have come, and those from `ahead` on haven't.
    invariant 1 <= passed <= ahead <= @moves() + 1 and @cue_at(passed - 1) <= frame
    invariant ahead > @moves() or frame < @cue_at(ahead)

    middle = (passed + ahead) / 2
    if @cue(middle) <= frame { passed = middle + 1 } else { ahead = middle }
  }

  passed
}

pub fn Route.moves(self) -> Size { @figures.size }

pub fn Route.new(start: Point) -> Route {
  if not is_on_stage(start) { fail Refusal.off_stage }
  Route {
    figures: Frozen.of(List<Figure>()),
    written_cues: Frozen.of(List<Size>.filled(1, 0)),
    timing: Frozen.of(Timing()),
    end: start,
    written_end: start,
  }
}

pub fn Route.add(edit self, move: Move, frames: Length) {
  require @timing.slowed.is_empty()

  if not move.stays_on_stage(@end) { fail Refusal.off_stage }
  total = Size.of(@frames + frames) else fail Refusal.too_long

  figure = Figure { from: @end, move, goes_nowhere: move.goes_nowhere(@written_end) }
  @figures.edit_value(figures => figures.push(figure))
  @written_cues.edit_value(cues => cues.push(total))
  @end = move.mark(@end, 1.0)
  @frames = total
  match move {
    :glide(to) | :dash(to) => @written_end = to
    :circle(_) | :hold => if not figure.goes_nowhere { @written_end = @end }
  }
}

// One dancer's moves never overlap, so each glide, dash and circle is a passage of its own.
pub fn Route.passages(self) -> List<Passage> {
  var passages = List<Passage>()
  for i, figure in @figures.value {
    if figure.move is not :hold { passages.push(Passage { start: @cue(i), end: @cue(i + 1) }) }
  }

  passages
}

// Moves are counted from 0, holds included.
pub fn Route.length_of(self, move: Size) -> Length {
  require move < @moves()

  @cue(move + 1) - @cue(move)
}

pub fn Route.moves_begun_before(self, frame: Length) -> Size {
  min(@cues_until(frame - 1), @moves())
}

// Whether the mark stays put during a frame, counting from 1. This goes by the moves and not by the
// marks, since rounding can nudge a mark that's still, or hide the start of a very slow glide.
pub fn Route.is_still_in(self, frame: Length) -> Bool {
  claim result != @travels_in(frame)

  frame > @frames or @figures.value[@moves_begun_before(frame) - 1].goes_nowhere
}

pub spec fn Route.travels_in(self, frame: Int) -> Bool {
  opaque
  any number, figure in @figures.value { @covers(number, frame - 1) and not figure.goes_nowhere }
}

// Whether two routes differ in nothing but how they're slowed.
pub spec fn Route.has_moves_of(self, other: Route) -> Bool {
  identical(@figures.value, other.figures.value)
    and identical(@end, other.end)
    and @written_cues.value == other.written_cues.value
}

// Whether two routes have the same moves at the same times, whether or not they were written so.
pub fn Route.matches(self, other: Route) -> Bool {
  @figures == other.figures
    and @end == other.end
    and every number in 0..=@moves() { @cue(number) == other.cue(number) }
}

// Returns the same moves, with each start and end where the timing puts it.
pub fn Route.retimed(self, timing: Frozen<Timing>) -> Route {
  require @timing.slowed.is_empty()

  claim if succeeds { result.has_moves_of(self) }
  claim if succeeds {
    every number in 0..=@moves() { result.cue_at(number) == timing.retimed(@cue_at(number)) }
  }

  prove every a: Int, b: Int {
    if a < b { timing.retimed(a) < timing.retimed(b) }
  } by {
    keeps_apart(timing.value, a, b)
  }

  proof keeps_apart(timing.value, 0, 0)
  frames = Size.of(timing.retime(@frames)) else fail Refusal.too_long
  Route { ..self, timing, frames }
}

// Whether a route with the same moves is sure to have the same marks, up to and including a frame.
pub fn Route.agrees_until(self, other: Route, frame: Size) -> Bool {
  proved require @has_moves_of(other)

  claim if result {
    every time in 0..=frame { identical(@mark_at(time), other.mark_at(time)) }
  }

  move = @cues_until(frame) - 1
  @timing.agrees_until(other.timing.value, @written_cues[move])
    and @agrees_in_move(other, move, frame)
}

// A move that starts at the same time in both routes may have another length, so long as that
// hasn't shown by this frame. The wait after the last move counts as one more.
fn Route.agrees_in_move(self, other: Route, move: Size, frame: Size) -> Bool {
  require move <= @moves(), other.moves() == @moves()

  if move == @moves() or @cue(move + 1) == other.cue(move + 1) { return true }
  if other.cue(move + 1) <= frame { return false }
  if @figures.value[move].move is :hold { return true }

  // A move has made no progress as it starts, but the prover doesn't know that 0 / n is always 0.
  @cue(move) == frame
    and (0.0 / F64(@length_of(move))).bits() == (0.0 / F64(other.length_of(move))).bits()
}

// A frame's mark comes from the leg that the frame falls in.
pub spec fn Route.mark_at(self, frame: Int) -> Point {
  opaque
  number = range_list(0, @figures.value.size).find_where(i => @covers(i, frame)) else return @end
  Figure { from, move, .. } = @figures.value[number]
  move.mark(from, F64(frame - @cue_at(number)) / F64(@cue_at(number + 1) - @cue_at(number)))
}

spec fn Route.covers(self, number: Int, frame: Int) -> Bool {
  0 <= number < @moves() and @cue_at(number) <= frame < @cue_at(number + 1)
}

spec fn Leg.mark_at(self, elapsed: Int) -> Point { @move.mark(@from, F64(elapsed) / F64(@frames)) }

// Returns where the dancer should be after this many frames. Once the route is over, that's its
// end.
pub fn Route.mark(self, frame: Size) -> Point {
  claim identical(result, @mark_at(frame))

  if frame >= @frames { return @end }
  current = @leg_at(frame)
  current.move.mark(current.from, F64(frame - current.first_frame) / F64(current.frames))
}

fn Route.leg_at(self, frame: Size) -> Leg {
  proved require frame < @frames

  claim result.first_frame <= frame < result.end_frame()
  claim every at in result.first_frame..result.end_frame() {
    identical(@mark_at(at), result.mark_at(at - result.first_frame))
  }

  number = @cues_until(frame) - 1
  Figure { from, move, .. } = @figures.value[number]
  Leg { from, move, first_frame: @cue(number), frames: @length_of(number) }
}

// Gives the same marks as `mark` does for `first` and the frames after it, in less time.
pub fn Route.fill_marks(self, first: Size, edit marks: [Point]) {
  claim every i, mark in marks { identical(mark, @mark_at(first + i)) }

  var done: Size = 0
  while done < marks.size and first + done < @frames {
    leg = @leg_at(first + done)
    elapsed = first + done - leg.first_frame
    end = min(marks.size, done + leg.frames - elapsed)
    leg.fill_marks(elapsed, edit marks[done..end])
    done = end
  }

  marks[done..].fill(@end)
}

// A circle's sines and cosines are worked out for this many frames at once.
const lanes = 8

simd fn Leg.fill_marks(self, elapsed: Size, edit marks: [Point]) {
  proved require elapsed + marks.size <= @frames

  claim every i, mark in marks { identical(mark, @mark_at(elapsed + i)) }

  simd512.enable()
  :circle(turn) = @move else {
    for i, edit mark in marks { mark = @move.mark(@from, F64(elapsed + i) / F64(@frames)) }
    return
  }

  for start in 0..marks.size by lanes {
    invariant every i in 0..min(start, marks.size) { identical(marks[i], @mark_at(elapsed + i)) }

    var shares = [0.0; lanes], xs = [0.0; lanes], ys = [0.0; lanes], zs = [0.0; lanes]
    for k in 0..lanes { shares[k] = F64(elapsed + start + k) }
    for k in 0..lanes {
      mark = turn.mark(@from, eased(shares[k] / F64(@frames)))
      (xs[k], ys[k], zs[k]) = (mark.x, mark.y, mark.z)
    }

    for k in 0..min(lanes, marks.size - start) { marks[start + k] = vec3(xs[k], ys[k], zs[k]) }
  }
}

// `progress` is the share of the move's time that has passed, from 0 to 1.
inline fn Move.mark(self, from: Point, progress: F64) -> Point {
  match self {
    :hold => from
    :glide(to) => from.mix(to, eased(progress))
    :dash(to) => from.mix(to, progress)
    :circle(turn) => turn.mark(from, eased(progress))
  }
}

fn Move.goes_nowhere(self, from: Point) -> Bool {
  match self {
    :hold => true
    :glide(to) | :dash(to) => to == from
    :circle(turn) => turn.rise == 0.0 and (turn.radians == 0.0 or turn.axis == from.xy())
  }
}

// The curve of least jerk, whose speed and acceleration are both zero at each end.
fn eased(t: F64) -> F64 { t * t * t * (10.0 + t * (6.0 * t - 15.0)) }

inline fn Turn.mark(self, from: Point, share: F64) -> Point {
  angle = @radians * share
  arm = (from.xy() - @axis).rotate(vec2(angle.cos(), angle.sin()))
  Vec3.of(@axis + arm, from.z + @rise * share)
}

// The stage is a box, so a line stays on it if its end does. An arc also has to be checked wherever
// it's due east, north, west or south of its axis.
fn Move.stays_on_stage(self, from: Point) -> Bool {
  if not is_on_stage(@mark(from, 1.0)) { return false }
  :circle(turn) = self else return true

  arm = from.xy() - turn.axis
  for quarter in 0..4 {
    ahead = F64(quarter) * pi / 2.0 - arm.y.atan2(arm.x)
    needed = (ahead * turn.radians.sign()).floor_mod(2.0 * pi)
    if needed < turn.radians.abs()
        and not is_on_stage(turn.mark(from, needed / turn.radians.abs())) {
      return false
    }
  }

  true
}

// The slack keeps rounding from refusing a circle that just touches the edge. NaN is off the stage.
fn is_on_stage(point: Point) -> Bool {
  slack = 1e-6
  point.x.abs() <= stage_reach + slack
    and point.y.abs() <= stage_reach + slack
    and point.z.abs() <= stage_height + slack
}

// The route that a dancer is meant to follow at some timing, as a mark for each frame.
import ./dancer { Dancer, Length }
import ./sound { Point }
import ./timing { Timing, keeps_apart }

// A rehearsal makes a route for every try. So the tries share the dancer, and a cue is only retimed
// when it's needed.
pub type Route {
  pub readonly dancer: Frozen<Dancer>,
  pub readonly timing: Frozen<Timing>,
  pub readonly frames: Size,  // how long it takes to reach the end
}
  // The moves follow each other with no gap, and fill the route's time.
  claim @cue_at(0) == 0 and @cue_at(@move_count()) == @frames
  claim every j in 0..=@move_count() {
    every i in 0..j { @cue_at(i) < @cue_at(j) }
  }

// Returns the route at the dancer's written times.
pub fn Route.new(dancer: Frozen<Dancer>) -> Route {
  Route { dancer, timing: Frozen.of(Timing()), frames: dancer.frames() }
}

// Returns the route with each start and end where the timing puts it, or none if that gives too
// many frames to count.
pub fn Route.retimed(dancer: Frozen<Dancer>, timing: Frozen<Timing>) -> Route? {
  claim if result is some(route) {
    identical(route.dancer.value, dancer.value)
      and every number, cue in dancer.cues { route.cue_at(number) == timing.retimed(cue) }
  }

  prove every a: Int, b: Int {
    if a < b { timing.retimed(a) < timing.retimed(b) }
  } by {
    keeps_apart(timing.value, a, b)
  }

  proof keeps_apart(timing.value, 0, 0)
  Route { dancer, timing, frames: try Size.of(timing.retime(dancer.frames())) }
}

pub fn Route.move_count(self) -> Size { @dancer.moves.size }

// When a move starts. The number after the last move's gives the route's end.
pub spec fn Route.cue_at(self, number: Int) -> Int {
  require 0 <= number <= @move_count()

  @timing.retimed(@dancer.cues[number])
}

pub fn Route.cue(self, number: Size) -> Size {
  require number <= @move_count()

  claim result == @cue_at(number)

  @timing.retime(@dancer.cues[number])
}

// Returns how many cues have come by a frame, including one that's at it.
pub fn Route.cues_until(self, frame: Size) -> Size {
  claim 1 <= result <= @move_count() + 1
  claim every number in 0..=@move_count() { (number < result) == (@cue_at(number) <= frame) }

  // This is partition_point, whose proof can't follow a test that may panic.
  var passed: Size = 1, ahead = @move_count() + 1
  while passed < ahead {
    // The cues before `passed` have come, and those from `ahead` on haven't.
    invariant 1 <= passed <= ahead <= @move_count() + 1 and @cue_at(passed - 1) <= frame
    invariant ahead > @move_count() or frame < @cue_at(ahead)

    middle = (passed + ahead) / 2
    if @cue(middle) <= frame { passed = middle + 1 } else { ahead = middle }
  }

  passed
}

// Moves are counted from 0, holds included.
pub fn Route.length_of(self, number: Size) -> Length {
  require number < @move_count()

  @cue(number + 1) - @cue(number)
}

pub fn Route.moves_begun_before(self, frame: Length) -> Size {
  min(@cues_until(frame - 1), @move_count())
}

// Whether the mark stays put during a frame, counting from 1. This goes by the moves and not by the
// marks, since rounding can nudge a mark that's still, or hide the start of a very slow glide.
pub fn Route.pauses_in(self, frame: Length) -> Bool {
  claim result == @is_paused_at(frame)

  frame > @frames or @dancer.moves[@moves_begun_before(frame) - 1].is_pause
}

pub spec fn Route.is_paused_at(self, frame: Int) -> Bool {
  opaque
  every number, move in @dancer.moves {
    if @covers(number, frame - 1) { move.is_pause }
  }
}

// A frame's mark comes from the move that the frame falls in.
pub spec fn Route.mark_at(self, frame: Int) -> Point {
  opaque
  number =
    range_list(0, @dancer.moves.size).find_where(i => @covers(i, frame)) else return @dancer.end
  @dancer.moves[number].mark_at(frame - @cue_at(number), @cue_at(number + 1) - @cue_at(number))
}

spec fn Route.covers(self, number: Int, frame: Int) -> Bool {
  0 <= number < @move_count() and @cue_at(number) <= frame < @cue_at(number + 1)
}

// Returns where the dancer should be after this many frames. Once the route is over, that's its
// end.
pub fn Route.mark(self, frame: Size) -> Point {
  claim identical(result, @mark_at(frame))

  if frame >= @frames { return @dancer.end }
  number = @move_covering(frame)
  @dancer.moves[number].mark(F64(frame - @cue(number)) / F64(@length_of(number)))
}

// Returns the number of the move that a frame falls in.
fn Route.move_covering(self, frame: Size) -> Size {
  proved require frame < @frames

  spec start = @cue_at(result)
  spec end = @cue_at(result + 1)
  claim @covers(result, frame)
  claim every at in start..end {
    identical(@mark_at(at), @dancer.moves[result].mark_at(at - start, end - start))
  }

  @cues_until(frame) - 1
}

// Returns the same marks as `mark` does for `first` and the frames after it, in less time.
pub fn Route.marks(self, first: Size, count: Size) -> List<Point> {
  claim result.size == count and every i, mark in result { identical(mark, @mark_at(first + i)) }

  var marks = List.filled(count, @dancer.end)
  var done: Size = 0
  while done < count and first + done < @frames {
    number = @move_covering(first + done)
    (elapsed, length) = (first + done - @cue(number), @length_of(number))
    end = min(count, done + length - elapsed)
    @dancer.moves[number].fill_marks(elapsed, length, edit marks[done..end])
    done = end
  }

  marks
}

// One dancer's moves, at the times that were written for them. route.stet follows them at any
// timing.
import ./move { Move, MoveKind, is_on_stage }
import ./sound { Point }
import ./timing { Passage }

pub type Refusal = off_stage | too_long

// A number of frames.
pub type Length = Size where it >= 1

pub type Dancer {
  pub readonly name: Text,
  pub readonly moves: List<Move> = [],

  // When each move starts, and then when the last one ends.
  pub readonly cues: List<Size> = [0],

  // The number of its `dancer` line, and then of each move's line.
  pub readonly lines: List<Int>,

  pub readonly end: Point,
  written_end: Point,  // the last place that was written, which `end` can miss by a rounding error
}
  // The moves follow each other from the start, with no gap.
  claim @cues.size == @moves.size + 1 and @cues[0] == 0
  claim every j, later in @cues {
    every i in 0..j { @cues[i] < later }
  }

pub fn Dancer.new(take name: Text, start: Point, line: Int) -> Dancer {
  if not is_on_stage(start) { fail Refusal.off_stage }
  Dancer { name, lines: [line], end: start, written_end: start }
}

// How long it takes to reach the end.
pub fn Dancer.frames(self) -> Size { @cues[@moves.size] }

pub fn Dancer.add(edit self, kind: MoveKind, frames: Length, line: Int) {
  move = Move { from: @end, kind, is_pause: kind.is_pause_from(@written_end) }
  if not move.stays_on_stage() { fail Refusal.off_stage }
  total = Size.of(@frames() + frames) else fail Refusal.too_long

  @moves.push(move)
  @cues.push(total)
  @lines.push(line)
  @end = move.mark(1.0)
  match kind {
    :glide(to) | :dash(to) => @written_end = to
    :circle(_) | :hold => if not move.is_pause { @written_end = @end }
  }
}

// Moves are counted from 0, holds included.
pub fn Dancer.length_of(self, number: Size) -> Length {
  require number < @moves.size

  @cues[number + 1] - @cues[number]
}

// One dancer's moves never overlap, so each glide, dash and circle is a passage of its own.
pub fn Dancer.passages(self) -> List<Passage> {
  var passages = List<Passage>()
  for i, move in @moves {
    if move.kind is not :hold {
      passages.push(Passage { start: @cues[i], end: @cues[i + 1] })
    }
  }

  passages
}

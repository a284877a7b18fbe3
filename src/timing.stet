// A dance's passages, how much each is slowed, and where that moves each moment. Times are counts
// of frames.

// How much a passage can be slowed, in the order that a rehearsal tries.
pub table Factor | quarters: Int {
  as_written     | 4
  quarter_more   | 5
  half_more      | 6
  twofold        | 8
  threefold      | 12
  fourfold       | 16
  sixfold        | 24
  eightfold      | 32
}

pub fn Factor.value(self) -> F64 { F64(@quarters) / 4.0 }

pub fn Factor.next(self) -> Factor? { Factor.all.get(Int(self) + 1) }

// Returns how many frames this adds to so many. A part of a frame is rounded up.
fn Factor.added_to(self, frames: Size) -> Int { (frames * @quarters).ceil_div(4) - frames }

pub data Span { start: Size, end: Size } where start < end

pub type Passage {
  pub readonly span: Span,  // as it was written
  pub readonly factor: Factor = :as_written,
  delay: Int = 0,  // all that's been added to the passages before it
}

// Returns how late a moment comes, if it's between this passage's start and the next one's.
fn Passage.delay_at(self, time: Size) -> Int {
  require time >= @span.start

  @delay + @factor.added_to(min(time, @span.end) - @span.start)
}

pub type Timing { pub readonly passages: List<Passage> }

// Joins the moves that overlap into passages, and slows none.
pub fn Timing.new(moves: [Span]) -> Timing {
  var passages = List<Passage>()
  for move in moves.sorted_by(move => move.start) {
    if passages.last() is some(last) and move.start < last.span.end {
      span = Span { start: last.span.start, end: max(last.span.end, move.end) }
      passages[passages.size - 1] = Passage { span }
    } else {
      passages.push(Passage { span: move })
    }
  }

  Timing { passages }
}

// The factor replaces the passage's old one.
pub fn Timing.slow(edit self, passage: Size, factor: Factor) {
  require passage < @passages.size

  frames = @passages[passage].span.end - @passages[passage].span.start
  added = factor.added_to(frames) - @passages[passage].factor.added_to(frames)
  @passages[passage].factor = factor
  for edit later in @passages[passage + 1..] { later.delay += added }
}

// Returns when these moments of the written dance come in the slowed one.
pub fn Timing.move_all(self, times: [Size]) -> List<Int> {
  require times.is_sorted()

  var moved = List<Int>(), begun: Size = 0
  for time in times {
    while begun < @passages.size and @passages[begun].span.start < time { begun += 1 }
    moved.push(if begun == 0 { time } else { time + @passages[begun - 1].delay_at(time) })
  }

  moved
}

// Finds the last passage that starts strictly before a moment of the slowed dance.
pub fn Timing.passage_before(self, time: Size) -> Size? {
  Size.of(@passages.partition_point(passage => passage.span.start + passage.delay < time) - 1)
}

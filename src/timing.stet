// A dance's passages, how much each is slowed, and where that moves each moment. Times are counts
// of frames.

// How much a passage can be slowed, in the order that a rehearsal tries.
pub table Factor | quarters: Int {
  as_written     | 4
  quarter_more   | 5
  half_more      | 6
  twofold        | 8
  threefold      | 12
  fourfold       | 16
  sixfold        | 24
  eightfold      | 32
}

pub fn Factor.value(self) -> F64 { F64(@quarters) / 4.0 }

pub fn Factor.next(self) -> Factor? { Factor.all.get(Int(self) + 1) }

// Returns how many frames this adds to so many. A part of a frame is rounded up.
fn Factor.added_to(self, frames: Size) -> Int { (frames * @quarters).ceil_div(4) - frames }

pub data Span { start: Size, end: Size } where start < end

pub type Passage {
  pub readonly span: Span,  // as it was written
  pub readonly factor: Factor = :as_written,
  delay: Int = 0,  // all that's been added to the passages before it
}

// Returns how late a moment comes, if it's between this passage's start and the next one's.
fn Passage.delay_at(self, time: Size) -> Int {
  require time >= @span.start

  @delay + @factor.added_to(min(time, @span.end) - @span.start)
}

// README.md's rule: the moment t into a passage goes to t × F, rounded up, and later ones shift
// along.
spec fn Passage.shift(self, time: Int) -> Int {
  into = time.clamp(@span.start, @span.end) - @span.start
  (into * @factor.quarters).ceil_div(4) - into
}

pub type Timing { pub readonly passages: List<Passage> }
  claim every j, later in @passages {
    every i in 0..j { @passages[i].span.end <= later.span.start }
  }
  claim every i, passage in @passages {
    passage.delay
      == if i == 0 {
        0
      } else {
        @passages[i - 1].delay + @passages[i - 1].shift(@passages[i - 1].span.end)
      }
  }

// When a moment of the written dance comes in the slowed one.
pub spec fn Timing.moved(self, time: Int) -> Int { time + @shift(@passages.size, time) }

// How far the first few passages shift a moment.
spec fn Timing.shift(self, count: Int, time: Int) -> Int {
  require count <= @passages.size
  decreases count

  if count <= 0 { 0 } else { @shift(count - 1, time) + @passages[count - 1].shift(time) }
}

// Slowing never brings two moments closer, or swaps them.
pub proof fn keeps_apart(timing: Timing, earlier: Int, later: Int) {
  claim timing.moved(0) == 0
  claim if earlier <= later {
    timing.moved(later) - timing.moved(earlier) >= later - earlier
  }

  shift_grows(timing, timing.passages.size, earlier, later)
}

proof fn shift_grows(timing: Timing, count: Size, earlier: Int, later: Int) {
  require count <= timing.passages.size

  claim timing.shift(count, 0) == 0
  claim if earlier <= later { timing.shift(count, earlier) <= timing.shift(count, later) }

  if count > 0 { shift_grows(timing, count - 1, earlier, later) }
}

// The last passage that has begun knows the shift of all the others.
proof fn shift_is_stored(timing: Timing, count: Size, begun: Size, time: Int) {
  require count <= timing.passages.size, begun <= timing.passages.size
  require begun == 0 or timing.passages[begun - 1].span.start < time
  require begun == timing.passages.size or time <= timing.passages[begun].span.start

  spec last = min(count, begun) - 1
  claim timing.shift(count, time)
    == if last < 0 {
      0
    } else {
      timing.passages[last].delay + timing.passages[last].shift(time)
    }

  if count > 0 { shift_is_stored(timing, count - 1, begun, time) }
}

// Joins the moves that overlap into passages, and slows none.
pub fn Timing.new(moves: [Span]) -> Timing {
  var passages = List<Passage>()
  for move in moves.sorted_by(move => move.start) {
    invariant every passage in passages { passage.delay == 0 and passage.factor == :as_written }

    if passages.last() is some(last) and move.start < last.span.end {
      span = Span { start: last.span.start, end: max(last.span.end, move.end) }
      passages[passages.size - 1] = Passage { span }
    } else {
      passages.push(Passage { span: move })
    }
  }

  Timing { passages }
}

// The factor replaces the passage's old one.
pub fn Timing.slow(edit self, passage: Size, factor: Factor) {
  require passage < @passages.size

  claim @passages.size == old @passages.size and every i, was in old @passages {
    @passages[i].span == was.span
      and @passages[i].factor == if i == passage { factor } else { was.factor }
  }

  frames = @passages[passage].span.end - @passages[passage].span.start
  added = factor.added_to(frames) - @passages[passage].factor.added_to(frames)
  @passages[passage].factor = factor
  for edit later in @passages[passage + 1..] { later.delay += added }
}

// Returns when these moments of the written dance come in the slowed one.
pub fn Timing.move_all(self, times: [Size]) -> List<Int> {
  require times.is_sorted()

  claim result.size == times.size and every i, time in times { result[i] == @moved(time) }

  var moved = List<Int>(), begun: Size = 0
  for at, time in times {
    invariant moved.size == at and every i in 0..at { moved[i] == @moved(times[i]) }
    invariant begun == 0
      or (at > 0 and begun <= @passages.size and @passages[begun - 1].span.start < times[at - 1])

    while begun < @passages.size and @passages[begun].span.start < time { begun += 1 }
    proof shift_is_stored(self, @passages.size, begun, time)
    moved.push(if begun == 0 { time } else { time + @passages[begun - 1].delay_at(time) })
  }

  moved
}

// Finds the last passage that starts strictly before a moment of the slowed dance.
pub fn Timing.passage_before(self, time: Size) -> Size? {
  Size.of(@passages.partition_point(passage => passage.span.start + passage.delay < time) - 1)
}

// A dance's passages, how much each is slowed, and where that moves each moment. Times are counts
// of frames.

// How much a passage can be slowed, in the order that a rehearsal tries.
pub table Factor | quarters: Int {
  as_written     | 4
  quarter_more   | 5
  half_more      | 6
  twofold        | 8
  threefold      | 12
  fourfold       | 16
  sixfold        | 24
  eightfold      | 32
}

pub fn Factor.value(self) -> F64 { F64(@quarters) / 4.0 }

pub fn Factor.next(self) -> Factor? { Factor.all.get(Int(self) + 1) }

// Returns how many frames this adds to so many. A part of a frame is rounded up.
fn Factor.added_to(self, frames: Size) -> Int { (frames * @quarters).ceil_div(4) - frames }

pub data Span { start: Size, end: Size } where start < end

pub type Passage {
  pub readonly span: Span,  // as it was written
  pub readonly factor: Factor,
  delay: Int,  // all that's been added to the passages before it
}

// Returns how late a moment comes, if it's between this passage's start and the next one's.
fn Passage.delay_at(self, time: Size) -> Int {
  require time >= @span.start

  @delay + @factor.added_to(min(time, @span.end) - @span.start)
}

// README.md's rule: the moment t into a passage goes to t × F, rounded up, and later ones shift
// along.
spec fn Passage.shift(self, time: Int) -> Int {
  into = time.clamp(@span.start, @span.end) - @span.start
  (into * @factor.quarters).ceil_div(4) - into
}

// Just the passages that have been slowed, since a dance can have one for every frame.
pub type Timing { pub readonly passages: List<Passage> = [] }
  claim every j, later in @passages {
    every i in 0..j { @passages[i].span.end <= later.span.start }
  }
  claim every i, passage in @passages {
    passage.delay
      == if i == 0 {
        0
      } else {
        @passages[i - 1].delay + @passages[i - 1].shift(@passages[i - 1].span.end)
      }
  }

// When a moment of the written dance comes in the slowed one.
pub spec fn Timing.moved(self, time: Int) -> Int { time + @shift(@passages.size, time) }

// How far the first few passages shift a moment.
spec fn Timing.shift(self, count: Int, time: Int) -> Int {
  require count <= @passages.size
  decreases count

  if count <= 0 { 0 } else { @shift(count - 1, time) + @passages[count - 1].shift(time) }
}

// Slowing never brings two moments closer, or swaps them.
pub proof fn keeps_apart(timing: Timing, earlier: Int, later: Int) {
  claim timing.moved(0) == 0
  claim if earlier <= later {
    timing.moved(later) - timing.moved(earlier) >= later - earlier
  }

  shift_grows(timing, timing.passages.size, earlier, later)
}

proof fn shift_grows(timing: Timing, count: Size, earlier: Int, later: Int) {
  require count <= timing.passages.size

  claim timing.shift(count, 0) == 0
  claim if earlier <= later { timing.shift(count, earlier) <= timing.shift(count, later) }

  if count > 0 { shift_grows(timing, count - 1, earlier, later) }
}

// The last passage that has begun knows the shift of all the others.
proof fn shift_is_stored(timing: Timing, count: Size, begun: Size, time: Int) {
  require count <= timing.passages.size, begun <= timing.passages.size
  require begun == 0 or timing.passages[begun - 1].span.start < time
  require begun == timing.passages.size or time <= timing.passages[begun].span.start

  spec last = min(count, begun) - 1
  claim timing.shift(count, time)
    == if last < 0 {
      0
    } else {
      timing.passages[last].delay + timing.passages[last].shift(time)
    }

  if count > 0 { shift_is_stored(timing, count - 1, begun, time) }
}

// Joins the moves that overlap into passages, in time order.
pub fn passages_of(moves: [Span]) -> List<Span> {
  var passages = List<Span>()
  for move in moves.sorted_by(move => move.start) {
    if passages.last() is some(last) and move.start < last.end {
      passages[passages.size - 1] = Span { start: last.start, end: max(last.end, move.end) }
    } else {
      passages.push(move)
    }
  }

  passages
}

pub fn Timing.new() -> Timing { Timing {} }

pub fn Timing.factor_of(self, span: Span) -> Factor {
  if @begun_before(span.end).last() is some(last) and last.span == span {
    last.factor
  } else {
    :as_written
  }
}

// Passages have to be slowed in time order. The factor replaces the passage's old one.
pub fn Timing.slow(edit self, span: Span, factor: Factor) {
  require if @passages.last() is some(last) { last.span == span or last.span.end <= span.start }

  claim @passages.last() is some(last) and last.span == span and last.factor == factor
  claim @passages[..@passages.size - 1] == (old @passages).filter(was => was.span != span)

  if @passages.last()?.span == span { _ = @passages.pop() }
  delay = if @passages.last() is some(last) { last.delay_at(last.span.end) } else { 0 }
  @passages.push(Passage { span, factor, delay })
}

// Returns the slowed passages that start strictly before a moment of the written dance.
fn Timing.begun_before(self, time: Size) -> [Passage] {
  @passages[..@passages.partition_point(passage => passage.span.start < time)]
}

// Returns when a moment of the written dance comes in the slowed one.
pub fn Timing.move(self, time: Size) -> Int {
  claim result == @moved(time)

  begun = @begun_before(time)
  proof shift_is_stored(self, @passages.size, begun.size, time)
  if begun.last() is some(last) { time + last.delay_at(time) } else { time }
}

// Whether two timings are sure to agree, up to and including a moment of the written dance.
pub fn Timing.agrees_until(self, other: Timing, time: Size) -> Bool {
  claim if result {
    every earlier in 0..=time { @moved(earlier) == other.moved(earlier) }
  }

  @begun_before(time) == other.begun_before(time)
}

// Finds the last of a dance's passages that starts strictly before a moment of the slowed dance.
pub fn Timing.passage_before(self, passages: [Span], time: Size) -> Span? {
  passages[..passages.partition_point(passage => @move(passage.start) < time)].last()
}

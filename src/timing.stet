// A dance's passages, how much each is slowed, and when each moment then comes. Times are counts
// of frames.

// How much a passage can be slowed, in the order that a rehearsal tries.
pub table Factor | quarters: Int {
  as_written     | 4
  quarter_more   | 5
  half_more      | 6
  twofold        | 8
  threefold      | 12
  fourfold       | 16
  sixfold        | 24
  eightfold      | 32
}

pub fn Factor.value(self) -> F64 { F64(@quarters) / 4.0 }

pub fn Factor.next(self) -> Factor? { Factor.all.get(Int(self) + 1) }

// Returns how many frames this adds to so many. A part of a frame is rounded up.
fn Factor.added_to(self, frames: Size) -> Int { (frames * @quarters).ceil_div(4) - frames }

// Glides, dashes and circles that overlap in time. Its start and end are as they were written.
pub data Passage { start: Size, end: Size } where start < end

pub type SlowedPassage {
  pub readonly passage: Passage,
  pub readonly factor: Factor,
  delay: Int,  // all that's been added to the passages before it
}

// Returns how late a moment comes, if it's between this passage's start and the next one's.
fn SlowedPassage.delay_at(self, time: Size) -> Int {
  require time >= @passage.start

  @delay + @factor.added_to(min(time, @passage.end) - @passage.start)
}

// README.md's rule: the moment t into a passage goes to t × F, rounded up, and later ones shift
// along.
spec fn SlowedPassage.shift(self, time: Int) -> Int {
  into = time.clamp(@passage.start, @passage.end) - @passage.start
  (into * @factor.quarters).ceil_div(4) - into
}

// Just the passages that have been slowed, since a dance can have one for every frame.
pub type Timing { pub readonly slowed: List<SlowedPassage> = [] }
  claim every j, later in @slowed {
    every i in 0..j { @slowed[i].passage.end <= later.passage.start }
  }
  claim every i, each in @slowed {
    each.delay
      == if i == 0 {
        0
      } else {
        @slowed[i - 1].delay + @slowed[i - 1].shift(@slowed[i - 1].passage.end)
      }
  }

// When a moment of the written dance comes in the slowed one.
pub spec fn Timing.retimed(self, time: Int) -> Int { time + @shift(@slowed.size, time) }

// How far the first few passages shift a moment.
spec fn Timing.shift(self, count: Int, time: Int) -> Int {
  require count <= @slowed.size
  decreases count

  if count <= 0 { 0 } else { @shift(count - 1, time) + @slowed[count - 1].shift(time) }
}

// Slowing never brings two moments closer, or swaps them.
pub proof fn keeps_apart(timing: Timing, earlier: Int, later: Int) {
  claim timing.retimed(0) == 0
  claim if earlier <= later {
    timing.retimed(later) - timing.retimed(earlier) >= later - earlier
  }

  shift_grows(timing, timing.slowed.size, earlier, later)
}

proof fn shift_grows(timing: Timing, count: Size, earlier: Int, later: Int) {
  require count <= timing.slowed.size

  claim timing.shift(count, 0) == 0
  claim if earlier <= later { timing.shift(count, earlier) <= timing.shift(count, later) }

  if count > 0 { shift_grows(timing, count - 1, earlier, later) }
}

// The last passage that has begun knows the shift of all the others.
proof fn shift_is_stored(timing: Timing, count: Size, begun: Size, time: Int) {
  require count <= timing.slowed.size, begun <= timing.slowed.size
  require begun == 0 or timing.slowed[begun - 1].passage.start < time
  require begun == timing.slowed.size or time <= timing.slowed[begun].passage.start

  spec last = min(count, begun) - 1
  claim timing.shift(count, time)
    == if last < 0 { 0 } else { timing.slowed[last].delay + timing.slowed[last].shift(time) }

  if count > 0 { shift_is_stored(timing, count - 1, begun, time) }
}

// Joins the dancers' own passages where they overlap, and returns the dance's in time order.
pub fn join_overlapping(separate: [Passage]) -> List<Passage> {
  var joined = List<Passage>()
  for next in separate.sorted_by(passage => passage.start) {
    if joined.last() is some(last) and next.start < last.end {
      joined[joined.size - 1] = Passage { start: last.start, end: max(last.end, next.end) }
    } else {
      joined.push(next)
    }
  }

  joined
}

pub fn Timing.new() -> Timing { Timing {} }

pub fn Timing.factor_of(self, passage: Passage) -> Factor {
  if @begun_before(passage.end).last() is some(last) and last.passage == passage {
    last.factor
  } else {
    :as_written
  }
}

// Passages have to be slowed in time order. The factor replaces the passage's old one.
pub fn Timing.slow(edit self, passage: Passage, factor: Factor) {
  require if @slowed.last() is some(last) {
    last.passage == passage or last.passage.end <= passage.start
  }

  claim @slowed.last() is some(last) and last.passage == passage and last.factor == factor
  claim @slowed[..@slowed.size - 1] == (old @slowed).filter(was => was.passage != passage)

  if @slowed.last()?.passage == passage { _ = @slowed.pop() }
  delay = if @slowed.last() is some(last) { last.delay_at(last.passage.end) } else { 0 }
  @slowed.push(SlowedPassage { passage, factor, delay })
}

// Returns the slowed passages that start strictly before a moment of the written dance.
fn Timing.begun_before(self, time: Size) -> [SlowedPassage] {
  @slowed[..@slowed.partition_point(each => each.passage.start < time)]
}

// Returns when a moment of the written dance comes in the slowed one.
pub fn Timing.retime(self, time: Size) -> Int {
  claim result == @retimed(time)

  begun = @begun_before(time)
  proof shift_is_stored(self, @slowed.size, begun.size, time)
  if begun.last() is some(last) { time + last.delay_at(time) } else { time }
}

// Whether two timings are sure to agree, up to and including a moment of the written dance.
pub fn Timing.agrees_until(self, other: Timing, time: Size) -> Bool {
  claim if result {
    every earlier in 0..=time { @retimed(earlier) == other.retimed(earlier) }
  }

  @begun_before(time) == other.begun_before(time)
}

// Finds the last of a dance's passages that starts strictly before a moment of the slowed dance.
pub fn Timing.passage_before(self, passages: [Passage], time: Size) -> Passage? {
  passages[..passages.partition_point(passage => @retime(passage.start) < time)].last()
}

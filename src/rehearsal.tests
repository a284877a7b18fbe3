// Compares a rehearsal with a plain model of README.md's rules, which writes out each try, reads it
// and flies it from the start.
import random
import ./comparison { describes }
import ./dance { read_dance }
import ./device { Phases }
import ./revision { rewritten }

// A line of choreography, without its time.
data Line { words: Text, start: Size, end: Size }

// Each passage's start, end and factor.
type PlainPassages = List<(Size, Size, F64)>

// Two frames are in one passage if a single move covers both.
fn plain_passages(lines: [Line]) -> PlainPassages {
  moves = lines.filter(line => line.words != "hold" and line.start < line.end)
  var passages: PlainPassages = []
  for time in 0..(lines.map(line => line.end).max() else 0) {
    if moves.any(move => move.start < time < move.end) {
      passages[passages.size - 1].1 = time + 1
    } else if moves.any(move => move.start == time) {
      passages.push((time, time + 1, 1.0))
    }
  }

  passages
}

fn plain_time(time: Size, passages: PlainPassages) -> Int {
  time + passages.sum(((start, end, factor)) => {
    into = time.clamp(start, end) - start
    ((F64(into) * factor).ceil().to_int() else panic("not a number")) - into
  })
}

fn plain_text(lines: [Line], passages: PlainPassages) -> Text {
  lines
    .map(line => {
      length = plain_time(line.end, passages) - plain_time(line.start, passages)
      if line.start == line.end { "{line.words}\n" } else { "{line.words} {length}ms\n" }
    })
    .join("")
}

fn plain_try(text: Str, within: F64?) -> (Performance, Slip?) {
  var performance = Performance(read_dance(text)), solver = Solver(performance.performers.size)
  var sent: Phases? = none
  while not performance.is_over() {
    if performance.is_dancing() {
      before = performance.dance.marks(performance.frames_played)
      marks = performance.dance.marks(performance.frames_played + 1)

      // In these dances, a mark that moves at all goes much further than this.
      is_still = every i in 0..marks.size { (marks[i] - before[i]).length() < 1e-12 }
      phases = if is_still and sent is some(last) { last } else { solver.solve(marks) }
      performance.play([phases])
      sent = phases
    } else {
      performance.linger()
    }

    if slip.find(performance, within) is some(found) { return (performance, found) }
  }

  (performance, none)
}

fn plain_mend(lines: [Line], within: F64?) -> (Performance, List<Slowing>) {
  var passages = plain_passages(lines), blames = List<(Int, Slip)>()
  loop {
    (performance, found) = plain_try(plain_text(lines, passages), within)
    some(slip) = found else {
      var slowings = List<Slowing>()
      for number, (start, end, value) in passages {
        some((_, first)) = blames.first_where(blame => blame.0 == number) else continue
        factor = Factor.all.first_where(factor => factor.value() == value) else panic("no factor")
        slowings.push(Slowing { passage: Passage { start, end }, factor, slip: first })
      }

      return (performance, slowings)
    }

    blamed = passages.find_last_where(passage => plain_time(passage.0, passages) < slip.frame)
      else fail Unmendable { passage: none, slip }
    (start, end, factor) = passages[blamed]
    passages[blamed].2 = [1.25, 1.5, 2.0, 3.0, 4.0, 6.0, 8.0].first_where(next => next > factor)
      else fail Unmendable { passage: Passage { start, end }, slip }
    blames.push((blamed, slip))
  }
}

// Short moves, some of them too quick, and holds that spread them over several batches.
fn random_lines(seed: u64, max_cast: Int = 2) -> List<Line> {
  var rng = random.new(seed), lines = List<Line>()
  for dancer in 0..1 + rng.below(max_cast) {
    y = 60 * (dancer % 2) - 30
    lines.push(Line { words: "dancer d{dancer} at 0 {y} 0", start: 0, end: 0 })
    var time: Size = 0
    for _ in 0..2 + rng.below(4) {
      (words, longest): (Text, Int) = match rng.below(4) {
        0 => ("hold", 4 * try_batch_frames)
        1 => ("glide to {rng.below(8)} {y} {rng.below(5)} in", 20)
        2 => ("dash to {rng.below(8)} {y} {rng.below(5)} in", 30)
        else => ("circle {rng.below(15)} around 0 0 in", 20)
      }

      end = time + 1 + rng.below(longest)
      lines.push(Line { words, start: time, end })
      time = end
    }
  }

  lines
}

fn expect_as_model(lines: [Line], within: F64?) {
  written = Choreography.parse(plain_text(lines, []))
  (performance, slowings) = plain_mend(lines, within) catch Unmendable(expected) {
    _ = mend(written, within) catch Unmendable(actual) {
      expect actual == expected
      return
    }

    panic("only the model gave up")
  }

  actual = mend(written, within)
  expect actual.slowings == slowings
  expect describes(performance.dance.written, actual.performance.dance.value)
  expect rewritten(actual.performance.dance.value) == performance.dance.written.source.value
  expect actual.performance.performers == performance.performers
}

test "passages, new times and blame agree with the model" (
  seed: u64,
  slowings: List<(u8, Factor)>,
) {
  lines = random_lines(seed, max_cast: 6)
  written = Choreography.parse(plain_text(lines, []))
  actual = written.passages()
  var timing = Timing(), passages = plain_passages(lines)
  if not passages.is_empty() {
    chosen = slowings.map(((choice, factor)) => (Int(choice) % passages.size, factor))
    for (number, factor) in chosen.sorted_by(slowing => slowing.0) {
      timing.slow(actual[number], factor)
      passages[number].2 = factor.value()
    }
  }

  expect actual.map(found => (found.start, found.end, timing.factor_of(found).value())) == passages

  slowed = Dance.retimed(written, timing)
  expect describes(Choreography.parse(plain_text(lines, passages)), slowed)
  expect rewritten(slowed) == plain_text(lines, passages)

  starts = passages.map(passage => plain_time(passage.0, passages))
  for time in 0..=slowed.frames {
    expect timing.passage_before(actual, time)
      == starts.find_last_where(start => start < time).map(number => actual[number])
  }
}

test "a rehearsal agrees with the model to the last bit" {
  set_time_limit(120s)
  seed = each(0..24)
  expect_as_model(random_lines(u64(seed)), if seed % 3 == 0 { 2.5 } else { none })
}

test "a rehearsal agrees with the model when passages start at or beside the end of a batch" {
  set_time_limit(120s)
  cue = try_batch_frames + each(-11, -10, -1, 0, 1)
  lines = [
    Line { words: "dancer A at 0 0 0", start: 0, end: 0 },
    Line { words: "circle 5 around 20 0 in", start: 0, end: cue },
    Line { words: "dash to 15 0 0 in", start: cue, end: cue + 10 },
    Line { words: "glide to 0 0 0 in", start: cue + 10, end: cue + 22 },
  ]

  expect_as_model(lines, none)
}

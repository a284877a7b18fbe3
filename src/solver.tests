import random
import vectors { vec3 }
import ./dance { read_dance }
import ./original
import ./plain { Spot }

fn steps_for(marks: [Point]) -> List<Int> {
  var solver = Solver(marks.size)
  solver.solve(marks).map(phase => Int(phase))
}

// Whether the direct sum pushes a crumb back toward the mark from just beside it, on all six sides,
// and can lift twice its weight.
fn has_trap(steps: [Int], mark: Point) -> Bool {
  for offset in [vec3(0.3, 0.0, 0.0), vec3(0.0, 0.3, 0.0), vec3(0.0, 0.0, 0.1)] {
    if plain.flat_wave_force(steps, mark + offset).dot(offset) >= 0.0 { return false }
    if plain.flat_wave_force(steps, mark - offset).dot(offset) <= 0.0 { return false }
  }

  plain.flat_wave_force(steps, mark - vec3(0.0, 0.0, 1.2)).z > 2.0 * 250.0 * 9.81
}

const scattered = [
  vec3(30.0, 0.0, 0.0),
  vec3(12.0, 25.0, 9.0),
  vec3(-15.0, 31.0, -14.0),
  vec3(-40.0, 2.0, 3.0),
  vec3(-11.0, -20.0, 22.0),
  vec3(20.0, -33.0, -30.0),
]

test "a lone mark gets a trap" (spot: Spot) {
  mark = spot.point() * 0.7
  expect has_trap(steps_for([mark]), mark)
}

test "six marks each get a trap, and the traps are about equally loud" {
  steps = steps_for(scattered)
  expect scattered.all(mark => has_trap(steps, mark))

  antinodes = scattered.map(mark => plain.pressure(steps, mark + vec3(0.0, 0.0, 2.5)).length())
  expect antinodes.all(pressure => 2500.0 < pressure < 3800.0)
}

test "traps follow their marks from frame to frame" {
  var solver = Solver(scattered.size), marks = scattered.map(mark => mark)
  for _ in 0..100 {
    _ = solver.solve(marks)
    for edit mark in marks { mark += vec3(-mark.y, mark.x, 10.0) * 0.002 }
  }

  steps = solver.solve(marks).map(phase => Int(phase))
  expect marks.all(mark => has_trap(steps, mark))
}

test "two marks that coincide or contradict each other don't cost a third its trap" {
  gap = each(0.0, 2.5)
  apart = vec3(0.0, 40.0, 0.0)
  expect has_trap(steps_for([vec3(0.0, 0.0, 0.0), vec3(0.0, 0.0, gap), apart]), apart)
}

fn anywhere(edit rng: random.Rng) -> Point {
  vec3(rng.float() * 160.0 - 80.0, rng.float() * 160.0 - 80.0, rng.float() * 200.0 - 100.0)
}

// Between frames, each mark stays put, creeps, leaps or lands on the first one.
fn expect_original_answers(count: Size, seed: u64) {
  var rng = random.new(seed), solver = Solver(count), model = original.Solver(count)
  var marks = List.filled_by(count, _ => anywhere(edit rng))
  for _ in 0..8 {
    expect solver.solve(marks) == model.solve(marks)
    phases = List.filled_by(count, i => solver.banks[i / bank_size].phase[i % bank_size])
    expect phases == model.trap_phases()
    for i in 0..count {
      marks[i] = match rng.below(8) {
        0..=2 => marks[i]
        3..=5 => marks[i].mix(anywhere(edit rng), 0.001)
        6 => anywhere(edit rng)
        else => marks[0]
      }
    }
  }
}

type FewTraps = Size where 1 <= it <= 4

test "a few marks get exactly the original's phases" (count: FewTraps, seed: u64) {
  expect_original_answers(count, seed)
}

test "many marks get exactly the original's phases" {
  set_time_limit(120s)
  expect_original_answers(each(7, 8, 9, 17), 1)
}

test "batches of any size have the phases for each frame's marks" {
  dance = read_dance("""
    dancer A at 0 30 0
      circle 20 around 0 0 in 45ms
    dancer B at -30 -20 0
      hold 9ms
      glide to -28 -20 1 in 70ms
    """)

  var solver = Solver(2), model = Solver(2), frames = List<Phases>(), solved = 0
  for count in [1, 40, 0, 33, 5] {
    solver.solve_batch(dance, solved, count, edit frames)
    expect frames == List.filled_by(count, n => model.solve(dance.marks(solved + n + 1)))
    solved += count
  }
}

// A stretch of a dance, with a line for each dancer. It's a pause if they all go nowhere.
data Beat { lines: List<Text>, frames: Size, is_pause: Bool }

// Coordinates are in tenths of a millimeter, so that arithmetic on them has to round.
fn tenths(edit rng: random.Rng) -> F64 { F64(rng.below(401) - 200) / 10.0 }

fn written(place: Point) -> Text { "{place.x} {place.y} {place.z}" }

// There's no way to write the exact place where a turn has ended.
fn going_nowhere(place: Point?, edit rng: random.Rng) -> Text {
  some(at) = place else return "hold"
  match rng.below(5) {
    0 => "hold"
    1 => "glide to {written(at)} in"
    2 => "dash to {written(at)} in"
    3 => "circle 0 around {tenths(edit rng)} {tenths(edit rng)} in"
    else => "circle 90 around {at.x} {at.y} in"
  }
}

fn going_somewhere(edit place: Point?, edit rng: random.Rng) -> Text {
  if rng.below(4) == 0 {
    place = none
    return "circle {if rng.below(2) == 0 { "5 around 0 0.05" } else { "0 around 0 0 rising 1" }} in"
  }

  // The shortest nudge is too short for most of its frames to show in an F64.
  to = if place is some(at) and rng.below(2) == 0 {
    at + vec3(F64(10).powi(-rng.below(15)), 0.0, 0.0)
  } else {
    vec3(tenths(edit rng), tenths(edit rng), 20.0 * rng.float())
  }

  place = to
  "{if rng.below(2) == 0 { "glide" } else { "dash" }} to {written(to)} in"
}

fn random_beats(starts: [Point], edit rng: random.Rng) -> List<Beat> {
  var places: List<Point?> = starts.map(start => some(start))
  var beats = List<Beat>()
  for _ in 0..1 + rng.below(8) {
    mover = rng.below(2 * starts.size)
    var lines = List<Text>()
    for i, edit place in places {
      lines.push(
        if i == mover {
          going_somewhere(edit place, edit rng)
        } else {
          going_nowhere(place, edit rng)
        }
      )
    }

    is_pause = mover >= starts.size
    beats.push(Beat { lines, frames: 1 + rng.below(if is_pause { 80 } else { 5 }), is_pause })
  }

  beats
}

fn dance_of(starts: [Point], beats: [Beat]) -> Dance {
  var text = ""
  for i, start in starts {
    text.add("dancer d{i} at {written(start)}\n")
    for beat in beats { text.add("{beat.lines[i]} {beat.frames}ms\n") }
  }

  read_dance(text)
}

test "a pause repeats the frame before it, and the rest is as if it were cut out" (
  cast: FewTraps,
  seed: u64,
) {
  var rng = random.new(seed)
  starts = List.filled_by(cast, _ => vec3(tenths(edit rng), tenths(edit rng), tenths(edit rng)))
  beats = random_beats(starts, edit rng)

  // The dance's first frame is never part of a pause.
  var kept = beats.filter(beat => not beat.is_pause)
  if beats[0].is_pause { kept.insert(0, Beat { ..beats[0], frames: 1 }) }
  uncut = dance_of(starts, beats)
  cut = dance_of(starts, kept)

  var model = Solver(cast), expected = List<Phases>(), solved = 0
  for beat in beats {
    for _ in 0..beat.frames {
      if beat.is_pause and expected.last() is some(last) {
        expected.push(last)
      } else {
        solved += 1
        expected.push(model.solve(cut.marks(solved)))
      }
    }
  }

  var solver = Solver(cast), actual = List<Phases>(), frames = List<Phases>()
  while actual.size < uncut.frames {
    count = min(rng.below(50), uncut.frames - actual.size)
    solver.solve_batch(uncut, actual.size, count, edit frames)
    actual.extend(frames)
  }

  expect actual == expected
}

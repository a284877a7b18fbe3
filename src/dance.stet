// Reads choreography. README.md describes the format.
import time
import vectors { vec2, vec3 }
import ./device
import ./move { MoveKind, Turn }
import ./route { Length, Route }
import ./sound { Point }
import ./timing { Passage, Timing, keeps_apart, join_overlapping }

pub type Dancer {
  pub readonly name: Text,
  pub readonly route: Route,

  // The number of its `dancer` line, and then of each move's line.
  pub readonly lines: Frozen<List<Int>>,
}

pub type Dance {
  pub readonly source: Frozen<Text>,  // the choreography as it was written, before any retiming
  pub readonly dancers: List<Dancer>,
  pub readonly frames: Length,  // as many as the longest route has
}

pub table Problem | message: Str {
  not_utf8        | "this isn't UTF-8 text"
  unknown_word    | "expected dancer, hold, glide, dash or circle"
  bad_dancer      | "expected: dancer NAME at X Y Z"
  bad_hold        | "expected: hold TIME"
  bad_glide       | "expected: glide to X Y Z in TIME"
  bad_dash        | "expected: dash to X Y Z in TIME"
  bad_circle      | "expected: circle DEGREES around X Y [rising Z] in TIME"
  bad_name        | "a name can't have a comma, a double quote or a control character"
  repeated_name   | "another dancer has that name"
  bad_number      | "expected a number, such as -12.5"
  bad_time        | "expected a time in whole milliseconds and above zero, such as 250ms or 1.5s"
  no_dancer_yet   | "a move has to come after a dancer"
  off_stage       | "this leaves the stage, where x and y are within 80 mm and z is within 100 mm"
  too_long        | "the dance has too many frames to count"
  nothing_to_do   | "a dance needs a dancer with a move"
}

// There's no line if the problem is with the dance as a whole.
pub data Mistake { line: Int?, problem: Problem }

pub fn Mistake.message(self) -> Text {
  if @line is some(line) { "line {line}: {@problem.message}" } else { @problem.message }
}

pub fn parse(bytes: [u8]) -> Dance {
  claim if succeeds { result.source.bytes == bytes }

  source = bytes.utf8() else fail Mistake { line: none, problem: :not_utf8 }
  var dancers = List<Dancer>()
  for index, line in source.trim_prefix("\u{feff}").lines() {
    read_line(line.cut('#').0.words().list(), index + 1, edit dancers) catch e {
      problem: Problem = match e {
        Problem(found) => found
        route.Refusal(:off_stage) => :off_stage
        route.Refusal(:too_long) => :too_long
      }

      fail Mistake { line: index + 1, problem }
    }
  }

  longest = dancers.map(dancer => dancer.route.frames).max() else 0
  frames = Length.of(longest) else fail Mistake { line: none, problem: :nothing_to_do }
  Dance { source: Frozen.of(source), dancers, frames }
}

// Whether a dance is just what its own choreography reads as.
pub spec fn Dance.is_as_written(self) -> Bool {
  identical(parse(@source) catch _ { return false }, self)
}

// Returns where each dancer should be after this many frames.
pub fn Dance.marks(self, frame: Size) -> List<Point> {
  claim result.size == @dancers.size

  @dancers.map(dancer => dancer.route.mark(frame))
}

// Whether a frame, counting from 1, is part of a pause. The first never is.
pub fn Dance.pauses_in(self, frame: Size) -> Bool {
  claim result == @is_paused_at(frame)

  frame > 1 and @dancers.all(dancer => dancer.route.pauses_in(frame))
}

pub spec fn Dance.is_paused_at(self, frame: Int) -> Bool {
  opaque
  frame > 1 and every dancer in @dancers { dancer.route.is_paused_at(frame) }
}

pub fn Dance.passages(self) -> List<Passage> {
  join_overlapping(@dancers.flat_map(dancer => dancer.route.passages()))
}

// Whether two dances have the same dancers and moves, however they're slowed.
pub spec fn Dance.has_moves_of(self, other: Dance) -> Bool {
  @dancers.size == other.dancers.size and every i, dancer in @dancers {
    dancer.name == other.dancers[i].name and dancer.route.has_moves_of(other.dancers[i].route)
  }
}

// Whether only times have changed, and every line's start and end is where the timing puts it.
pub spec fn Dance.is_retiming_of(self, written: Dance, timing: Timing) -> Bool {
  @has_moves_of(written) and every i, dancer in written.dancers {
    every n in 0..=dancer.route.move_count() {
      @dancers[i].route.cue_at(n) == timing.retimed(dancer.route.cue_at(n))
    }
  }
}

// Take any two starts or ends of lines, of one dancer or of two. Retiming leaves them in order and
// at least as far apart, and together if they were.
pub proof fn retiming_keeps_order(
  written: Dance,
  slowed: Dance,
  timing: Timing,
  first: Size,
  m: Size,
  second: Size,
  n: Size,
) {
  require slowed.is_retiming_of(written, timing)
  require first < written.dancers.size, m <= written.dancers[first].route.move_count()
  require second < written.dancers.size, n <= written.dancers[second].route.move_count()

  spec gap = written.dancers[second].route.cue_at(n) - written.dancers[first].route.cue_at(m)
  spec new_gap = slowed.dancers[second].route.cue_at(n) - slowed.dancers[first].route.cue_at(m)
  claim if gap >= 0 { new_gap >= gap }
  claim if gap == 0 { new_gap == 0 }

  keeps_apart(
    timing,
    written.dancers[first].route.cue_at(m),
    written.dancers[second].route.cue_at(n),
  )
}

// Returns the slowed dance. A rehearsal does this for every try, so it mustn't take longer for a
// dance with more lines or text.
pub fn Dance.retimed(self, timing: Timing) -> Dance {
  claim if succeeds { result.is_retiming_of(self, timing) }

  shared_timing = Frozen.of(timing)
  var dancers = List<Dancer>()
  for dancer in @dancers {
    slowed = dancer.route.retimed(shared_timing) catch _ {
      fail Mistake { line: none, problem: :too_long }
    }

    dancers.push(Dancer { name: dancer.name, route: slowed, lines: dancer.lines })
  }

  Dance { source: @source, dancers, frames: timing.retime(@frames) }
}

// Whether two dances have the same dancers, lines, moves and times, whatever their text.
pub fn Dance.matches(self, other: Dance) -> Bool {
  @frames == other.frames and @dancers.size == other.dancers.size and every i, dancer in @dancers {
    Dancer { name, route, lines } = other.dancers[i]
    dancer.name == name and dancer.lines == lines and dancer.route.matches(route)
  }
}

fn read_line(words: [Str], line: Int, edit dancers: List<Dancer>) {
  match words {
    [] => {}
    ["dancer", name, "at", x, y, z] => {
      if name.chars.any(c => c.is_unsafe_to_print() or c is ',' | '"') { fail Problem.bad_name }
      if dancers.any(dancer => dancer.name == name) { fail Problem.repeated_name }
      dancers.push(Dancer {
        name,
        route: Route(point(x, y, z)),
        lines: Frozen.of(List.filled(1, line)),
      })
    }
    ["dancer", ..] => fail Problem.bad_dancer
    else => {
      (kind, frames) = read_move(words)
      if dancers.is_empty() { fail Problem.no_dancer_yet }
      edit dancer = dancers[dancers.size - 1]
      dancer.route.add(kind, frames)
      dancer.lines.edit_value(lines => lines.push(line))
    }
  }
}

fn read_move(words: [Str]) -> (MoveKind, Length) {
  match words {
    ["hold", duration] => (:hold, length(duration))
    ["glide", "to", x, y, z, "in", duration] => (:glide(point(x, y, z)), length(duration))
    ["dash", "to", x, y, z, "in", duration] => (:dash(point(x, y, z)), length(duration))
    ["circle", degrees, "around", x, y, "in", duration] =>
      (circle(degrees, x, y, "0"), length(duration))
    ["circle", degrees, "around", x, y, "rising", rise, "in", duration] =>
      (circle(degrees, x, y, rise), length(duration))
    ["hold", ..] => fail Problem.bad_hold
    ["glide", ..] => fail Problem.bad_glide
    ["dash", ..] => fail Problem.bad_dash
    ["circle", ..] => fail Problem.bad_circle
    else => fail Problem.unknown_word
  }
}

fn circle(degrees: Str, x: Str, y: Str, rise: Str) -> MoveKind {
  axis = vec2(number(x), number(y))
  :circle(Turn { axis, radians: number(degrees).to_radians(), rise: number(rise) })
}

fn point(x: Str, y: Str, z: Str) -> Point { vec3(number(x), number(y), number(z)) }

fn number(word: Str) -> F64 { word.to_float() else fail Problem.bad_number }

fn length(word: Str) -> Length {
  micros_per_frame = 1_000_000 / device.frames_per_second
  duration = time.parse_duration(word) else fail Problem.bad_time
  if duration.micros() % micros_per_frame != 0 { fail Problem.bad_time }
  Length.of(duration.micros() / micros_per_frame) else fail Problem.bad_time
}

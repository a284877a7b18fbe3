// Reads choreography. README.md describes the format.
import time
import vectors { vec2, vec3 }
import ./device
import ./dancer { Dancer, Length, Refusal }
import ./move { MoveKind, Turn }
import ./sound { Point }
import ./timing { Passage, join_overlapping }

// A dance as it was written. A copy shares the text and the dancers, so it's cheap however long
// they are.
pub type Choreography {
  pub readonly source: Frozen<Text>,
  pub readonly dancers: List<Frozen<Dancer>>,
  pub readonly frames: Length,  // as many as the last dancer to finish takes
}

pub table Problem | message: Str {
  not_utf8        | "this isn't UTF-8 text"
  unknown_word    | "expected dancer, hold, glide, dash or circle"
  bad_dancer      | "expected: dancer NAME at X Y Z"
  bad_hold        | "expected: hold TIME"
  bad_glide       | "expected: glide to X Y Z in TIME"
  bad_dash        | "expected: dash to X Y Z in TIME"
  bad_circle      | "expected: circle DEGREES around X Y [rising Z] in TIME"
  bad_name        | "a name can't have a comma, a double quote or a control character"
  repeated_name   | "another dancer has that name"
  bad_number      | "expected a number, such as -12.5"
  bad_time        | "expected a time in whole milliseconds and above zero, such as 250ms or 1.5s"
  no_dancer_yet   | "a move has to come after a dancer"
  off_stage       | "this leaves the stage, where x and y are within 80 mm and z is within 100 mm"
  too_long        | "the dance has too many frames to count"
  nothing_to_do   | "a dance needs a dancer with a move"
}

// There's no line if the problem is with the dance as a whole.
pub data Mistake { line: Int?, problem: Problem }

pub fn Mistake.message(self) -> Text {
  if @line is some(line) { "line {line}: {@problem.message}" } else { @problem.message }
}

pub fn Choreography.parse(bytes: [u8]) -> Choreography {
  claim if succeeds { result.source.bytes == bytes }

  source = bytes.utf8() else fail Mistake { line: none, problem: :not_utf8 }
  var dancers = List<Dancer>()
  for index, line in source.trim_prefix("\u{feff}").lines() {
    read_line(line.cut('#').0.words().list(), index + 1, edit dancers) catch e {
      problem: Problem = match e {
        Problem(found) => found
        Refusal(:off_stage) => :off_stage
        Refusal(:too_long) => :too_long
      }

      fail Mistake { line: index + 1, problem }
    }
  }

  longest = dancers.map(dancer => dancer.frames()).max() else 0
  frames = Length.of(longest) else fail Mistake { line: none, problem: :nothing_to_do }
  var shared_dancers = List<Frozen<Dancer>>()
  for dancer in take dancers { shared_dancers.push(Frozen.of(dancer)) }
  Choreography { source: Frozen.of(source), dancers: shared_dancers, frames }
}

// Whether it's just what its own text reads as.
pub spec fn Choreography.is_as_read(self) -> Bool {
  identical(Choreography.parse(@source) catch _ { return false }, self)
}

pub fn Choreography.passages(self) -> List<Passage> {
  join_overlapping(@dancers.flat_map(dancer => dancer.passages()))
}

fn read_line(words: [Str], line: Int, edit dancers: List<Dancer>) {
  match words {
    [] => {}
    ["dancer", name, "at", x, y, z] => {
      if name.chars.any(c => c.is_unsafe_to_print() or c is ',' | '"') { fail Problem.bad_name }
      if dancers.any(dancer => dancer.name == name) { fail Problem.repeated_name }
      dancers.push(Dancer(name, point(x, y, z), line))
    }
    ["dancer", ..] => fail Problem.bad_dancer
    else => {
      (kind, frames) = read_move(words)
      if dancers.is_empty() { fail Problem.no_dancer_yet }
      dancers[dancers.size - 1].add(kind, frames, line)
    }
  }
}

fn read_move(words: [Str]) -> (MoveKind, Length) {
  match words {
    ["hold", duration] => (:hold, length(duration))
    ["glide", "to", x, y, z, "in", duration] => (:glide(point(x, y, z)), length(duration))
    ["dash", "to", x, y, z, "in", duration] => (:dash(point(x, y, z)), length(duration))
    ["circle", degrees, "around", x, y, "in", duration] =>
      (circle(degrees, x, y, "0"), length(duration))
    ["circle", degrees, "around", x, y, "rising", rise, "in", duration] =>
      (circle(degrees, x, y, rise), length(duration))
    ["hold", ..] => fail Problem.bad_hold
    ["glide", ..] => fail Problem.bad_glide
    ["dash", ..] => fail Problem.bad_dash
    ["circle", ..] => fail Problem.bad_circle
    else => fail Problem.unknown_word
  }
}

fn circle(degrees: Str, x: Str, y: Str, rise: Str) -> MoveKind {
  axis = vec2(number(x), number(y))
  :circle(Turn { axis, radians: number(degrees).to_radians(), rise: number(rise) })
}

fn point(x: Str, y: Str, z: Str) -> Point { vec3(number(x), number(y), number(z)) }

fn number(word: Str) -> F64 { word.to_float() else fail Problem.bad_number }

fn length(word: Str) -> Length {
  micros_per_frame = 1_000_000 / device.frames_per_second
  duration = time.parse_duration(word) else fail Problem.bad_time
  if duration.micros() % micros_per_frame != 0 { fail Problem.bad_time }
  Length.of(duration.micros() / micros_per_frame) else fail Problem.bad_time
}

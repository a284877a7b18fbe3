import ./dance { Dance }

pub const every_move = """
  # A comment, and then a blank line.

  dancer Zoë at -20 0 5.5
    hold 100ms  # wait
    glide to 0 10 0 in 0.4s
    circle 90 around 0 0 in 250ms
    circle -180 around 0 0 rising -7 in 1s
  dancer Bo at 30 30 0
    dash to 40 30 0 in 10ms
  dancer Idle at 0 -50 0
  """

fn are_near(marks: [Point], expected: [Point]) -> Bool {
  marks.size == expected.size
    and every i in 0..marks.size { (marks[i] - expected[i]).length() < 1e-9 }
}

test "a dance with every kind of move" {
  written = Choreography.parse(every_move)
  expect written.dancers.map(dancer => dancer.name) == ["Zoë", "Bo", "Idle"]
  expect written.frames == 1750

  dance = Dance(written)
  (bo, idle) = (vec3(40.0, 30.0, 0.0), vec3(0.0, -50.0, 0.0))
  expect are_near(dance.marks(1), [vec3(-20.0, 0.0, 5.5), vec3(31.0, 30.0, 0.0), idle])
  expect are_near(dance.marks(500), [vec3(0.0, 10.0, 0.0), bo, idle])
  expect are_near(dance.marks(750), [vec3(-10.0, 0.0, 0.0), bo, idle])
  expect are_near(dance.marks(1250), [vec3(0.0, 10.0, -3.5), bo, idle])
  expect are_near(dance.marks(1750), [vec3(10.0, 0.0, -7.0), bo, idle])
}

test "a file from Windows is read like any other" {
  expect Choreography.parse("\u{feff}dancer A at 0 0 0\r\n\thold 2s\r\n").frames == 2000
}

fn second_line_problem(line: Str) -> Problem? {
  _ = Choreography.parse(
    "dancer A at 0 0 0\n{line}\nhold 1s"
  ) catch Mistake { line: some(2), problem } {
    return problem
  }

  none
}

test second_line_problem {
  "hold 1ms"                     => none
  "twirl"                        => :unknown_word
  "dancer B"                     => :bad_dancer
  "hold"                         => :bad_hold
  "glide 1 2 3 in 1s"            => :bad_glide
  "dash to 1 2 in 1s"            => :bad_dash
  "circle 90 around 0 0 0 in 1s" => :bad_circle
  "dancer B,C at 0 0 0"          => :bad_name
  "dancer B\u{1b}[2J at 0 0 0"   => :bad_name
  "dancer A at 9 9 9"            => :repeated_name
  "dancer B at 0 nan 0"          => :bad_number
  "glide to 1e999 0 0 in 1s"     => :bad_number
  "hold 5"                       => :bad_time
  "hold 0s"                      => :bad_time
  "hold -1s"                     => :bad_time
  "hold 1.5ms"                   => :bad_time
  "dancer B at 81 0 0"           => :off_stage
  "circle 360 around 41 0 in 1s" => :off_stage
}

test "mistakes that need no bad line" {
  expect Choreography.parse("hold 1s") fails Mistake { line: some(1), problem: :no_dancer_yet }
  expect Choreography.parse(each("", "dancer A at 0 0 0")) fails Mistake {
    line: none,
    problem: :nothing_to_do,
  }

  expect Choreography.parse([0xff]) fails Mistake { line: none, problem: :not_utf8 }
  expect Choreography.parse("dancer A at 0 0 0" + "\nhold 9000y".repeat(300)) fails Mistake {
    problem: :too_long,
    ..,
  }
}

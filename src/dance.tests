import ./timing { Factor }

const every_move = """
  # A comment, and then a blank line.

  dancer Zoë at -20 0 5.5
    hold 100ms  # wait
    glide to 0 10 0 in 0.4s
    circle 90 around 0 0 in 250ms
    circle -180 around 0 0 rising -7 in 1s
  dancer Bo at 30 30 0
    dash to 40 30 0 in 10ms
  dancer Idle at 0 -50 0
  """

fn are_near(marks: [Point], expected: [Point]) -> Bool {
  marks.size == expected.size
    and every i in 0..marks.size { (marks[i] - expected[i]).length() < 1e-9 }
}

test "a dance with every kind of move" {
  dance = parse(every_move)
  expect dance.dancers.map(dancer => dancer.name) == ["Zoë", "Bo", "Idle"]
  expect dance.frames == 1750

  (bo, idle) = (vec3(40.0, 30.0, 0.0), vec3(0.0, -50.0, 0.0))
  expect are_near(dance.marks(1), [vec3(-20.0, 0.0, 5.5), vec3(31.0, 30.0, 0.0), idle])
  expect are_near(dance.marks(500), [vec3(0.0, 10.0, 0.0), bo, idle])
  expect are_near(dance.marks(750), [vec3(-10.0, 0.0, 0.0), bo, idle])
  expect are_near(dance.marks(1250), [vec3(0.0, 10.0, -3.5), bo, idle])
  expect are_near(dance.marks(1750), [vec3(10.0, 0.0, -7.0), bo, idle])
}

test "a file from Windows is read like any other" {
  expect parse("\u{feff}dancer A at 0 0 0\r\n\thold 2s\r\n").frames == 2000
}

fn second_line_problem(line: Str) -> Problem? {
  _ = parse("dancer A at 0 0 0\n{line}\nhold 1s") catch Mistake { line: some(2), problem } {
    return problem
  }

  none
}

test second_line_problem {
  "hold 1ms"                     => none
  "twirl"                        => :unknown_word
  "dancer B"                     => :bad_dancer
  "hold"                         => :bad_hold
  "glide 1 2 3 in 1s"            => :bad_glide
  "dash to 1 2 in 1s"            => :bad_dash
  "circle 90 around 0 0 0 in 1s" => :bad_circle
  "dancer B,C at 0 0 0"          => :bad_name
  "dancer B\u{1b}[2J at 0 0 0"   => :bad_name
  "dancer A at 9 9 9"            => :repeated_name
  "dancer B at 0 nan 0"          => :bad_number
  "glide to 1e999 0 0 in 1s"     => :bad_number
  "hold 5"                       => :bad_time
  "hold 0s"                      => :bad_time
  "hold -1s"                     => :bad_time
  "hold 1.5ms"                   => :bad_time
  "dancer B at 81 0 0"           => :off_stage
  "circle 360 around 41 0 in 1s" => :off_stage
}

test "mistakes that need no bad line" {
  expect parse("hold 1s") fails Mistake { line: some(1), problem: :no_dancer_yet }
  expect parse(each("", "dancer A at 0 0 0")) fails Mistake { line: none, problem: :nothing_to_do }
  expect parse([0xff]) fails Mistake { line: none, problem: :not_utf8 }
  expect parse("dancer A at 0 0 0" + "\nhold 9000y".repeat(300)) fails Mistake {
    problem: :too_long,
    ..,
  }
}

test "retiming rewrites the times that changed, and no other byte" {
  written = parse(
    "\u{feff}# 1s\r\ndancer Zoë at 0 0 0\r\n\thold 0.1s\n\n"
      + "  glide to 1 0 0 in\t0.01s \t# in 0.01s # é\r\n"
      + "  dash to 2 0 0 in 1s\r\n"
      + "dancer 1s at 50 0 0\nhold PT0.105S#1s\nhold\u{c}2ms\r\nhold 1s"
  )

  var timing = Timing()
  expect written.retimed(timing) == written
  expect written.rewritten(written) == written.source.value

  timing.slow(written.passages()[0], :threefold)
  expect written.rewritten(written.retimed(timing))
    == "\u{feff}# 1s\r\ndancer Zoë at 0 0 0\r\n\thold 0.1s\n\n"
      + "  glide to 1 0 0 in\t30ms \t# in 0.01s # é\r\n"
      + "  dash to 2 0 0 in 1s\r\n"
      + "dancer 1s at 50 0 0\nhold 115ms#1s\nhold\u{c}6ms\r\nhold 1006ms"
}

test "a retimed dance is what its new choreography reads as" (factors: [Factor; 4]) {
  written = parse(every_move)
  passages = written.passages()
  expect passages.size == 4

  var timing = Timing()
  for i, passage in passages { timing.slow(passage, factors[i]) }

  slowed = written.retimed(timing)
  expect parse(written.rewritten(slowed)).matches(slowed)
  expect written.matches(slowed) == factors.all(factor => factor is :as_written)
}

test "a dance can't be slowed beyond counting" {
  written = parse("dancer A at 0 0 0" + "\nglide to 1 0 0 in 9000y".repeat(250))
  var timing = Timing()
  timing.slow(written.passages()[0], :eightfold)
  expect written.retimed(timing) fails Mistake { line: none, problem: :too_long }
}

test "leaving dancers out deletes their lines, and no other byte" {
  written = parse(
    "\u{feff}dancer Zoë at 0 0 0 # é\r\n\thold 2s\r\n\r\n# dancer Bo\n"
      + "dancer hold at 50 0 0\n  # wait\n  hold 3ms # dancer Zoë\n"
      + "dancer Bo at 0 50 0\nhold 1ms"
  )

  expect written.only(["Zoë"]).source.value
    == "\u{feff}dancer Zoë at 0 0 0 # é\r\n\thold 2s\r\n\r\n# dancer Bo\n  # wait\n"
  expect written.only(["Bo", "hold"]).source.value
    == "\r\n# dancer Bo\ndancer hold at 50 0 0\n  # wait\n  hold 3ms # dancer Zoë\n"
      + "dancer Bo at 0 50 0\nhold 1ms"
  expect written.only(["Bo", "Zoë", "hold", "Bo"]) == written
}

test "a name has to be a dancer's, whole and exactly" {
  written = parse(every_move)
  name = each("bo", "B", "Bob", " Bo", "Zoe", "Zoe\u{308}")
  expect written.only(["Bo", name, "Cy"]) fails BadName.unknown(name)
  expect written.only(["", name]) fails BadName.unknown(name)
  expect written.only(["Bo", ""]) fails BadName.empty
}

type Role = od | odile | odette | hold

table Ending | text: Str {
  plain      | "\n"
  windows    | "\r\n"
  comment    | " # dancer od at 0 0 0\n"
  gap        | "\n\n  # é\rhold 9s\n"
}

data Part { role: Role, moves: List<u8>, ending: Ending }

fn choreography_of(parts: [Part]) -> Text {
  var text = "\u{feff}"
  for part in parts {
    text.add("dancer {part.role.name} at {Int(part.role)} 0 0{part.ending.text}")
    for move in part.moves {
      text.add("  glide to 0 {move % 80} 0 in {Int(move) + 1}ms{part.ending.text}")
    }
  }

  text.trim_suffix("\n").trim_suffix("\r")
}

test "the named dancers dance as if no others had been written" (
  drawn: List<Part>,
  picks: List<u8>,
) {
  var parts = List<Part>()
  for part in drawn {
    if not parts.any(other => other.role == part.role) { parts.push(part) }
  }

  if parts.all(part => part.moves.is_empty()) { return }
  written = parse(choreography_of(parts))
  names = picks.map(pick => parts[Int(pick) % parts.size].role.name)
  named = parts.filter(part => names.has(part.role.name))
  if named.all(part => part.moves.is_empty()) {
    expect written.only(names) fails Mistake { line: none, problem: :nothing_to_do }
    return
  }

  (actual, expected) = (written.only(names), parse(choreography_of(named)))
  expect actual.frames == expected.frames
  expect actual.dancers.map(dancer => (dancer.name, dancer.route))
    == expected.dancers.map(dancer => (dancer.name, dancer.route))
  if named.size == parts.size { expect actual == written }
}

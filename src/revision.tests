import ./choreography { Mistake, every_move }
import ./comparison { describes }
import ./timing { Factor, Timing }

test "retiming rewrites the times that changed, and no other byte" {
  written = Choreography.parse(
    "\u{feff}# 1s\r\ndancer Zoë at 0 0 0\r\n\thold 0.1s\n\n"
      + "  glide to 1 0 0 in\t0.01s \t# in 0.01s # é\r\n"
      + "  dash to 2 0 0 in 1s\r\n"
      + "dancer 1s at 50 0 0\nhold PT0.105S#1s\nhold\u{c}2ms\r\nhold 1s"
  )

  var timing = Timing()
  expect Dance.retimed(written, timing) == Dance(written)
  expect rewritten(Dance(written)) == written.source.value

  timing.slow(written.passages()[0], :threefold)
  expect rewritten(Dance.retimed(written, timing))
    == "\u{feff}# 1s\r\ndancer Zoë at 0 0 0\r\n\thold 0.1s\n\n"
      + "  glide to 1 0 0 in\t30ms \t# in 0.01s # é\r\n"
      + "  dash to 2 0 0 in 1s\r\n"
      + "dancer 1s at 50 0 0\nhold 115ms#1s\nhold\u{c}6ms\r\nhold 1006ms"
}

test "a retimed dance is what its new choreography reads as" (factors: [Factor; 4]) {
  written = Choreography.parse(every_move)
  passages = written.passages()
  expect passages.size == 4

  var timing = Timing()
  for i, passage in passages { timing.slow(passage, factors[i]) }

  slowed = Dance.retimed(written, timing)
  expect describes(Choreography.parse(rewritten(slowed)), slowed)
  expect describes(written, slowed) == factors.all(factor => factor is :as_written)
}

test "leaving dancers out deletes their lines, and no other byte" {
  written = Choreography.parse(
    "\u{feff}dancer Zoë at 0 0 0 # é\r\n\thold 2s\r\n\r\n# dancer Bo\n"
      + "dancer hold at 50 0 0\n  # wait\n  hold 3ms # dancer Zoë\n"
      + "dancer Bo at 0 50 0\nhold 1ms"
  )

  expect only(written, ["Zoë"]).source.value
    == "\u{feff}dancer Zoë at 0 0 0 # é\r\n\thold 2s\r\n\r\n# dancer Bo\n  # wait\n"
  expect only(written, ["Bo", "hold"]).source.value
    == "\r\n# dancer Bo\ndancer hold at 50 0 0\n  # wait\n  hold 3ms # dancer Zoë\n"
      + "dancer Bo at 0 50 0\nhold 1ms"
  expect only(written, ["Bo", "Zoë", "hold", "Bo"]) == written
}

test "a name has to be a dancer's, whole and exactly" {
  written = Choreography.parse(every_move)
  name = each("bo", "B", "Bob", " Bo", "Zoe", "Zoe\u{308}")
  expect only(written, ["Bo", name, "Cy"]) fails BadName.unknown(name)
  expect only(written, ["", name]) fails BadName.unknown(name)
  expect only(written, ["Bo", ""]) fails BadName.empty
}

type Role = od | odile | odette | hold

table Ending | text: Str {
  plain      | "\n"
  windows    | "\r\n"
  comment    | " # dancer od at 0 0 0\n"
  gap        | "\n\n  # é\rhold 9s\n"
}

data Part { role: Role, moves: List<u8>, ending: Ending }

fn choreography_of(parts: [Part]) -> Text {
  var text = "\u{feff}"
  for part in parts {
    text.add("dancer {part.role.name} at {Int(part.role)} 0 0{part.ending.text}")
    for move in part.moves {
      text.add("  glide to 0 {move % 80} 0 in {Int(move) + 1}ms{part.ending.text}")
    }
  }

  text.trim_suffix("\n").trim_suffix("\r")
}

test "the named dancers dance as if no others had been written" (
  drawn: List<Part>,
  picks: List<u8>,
) {
  var parts = List<Part>()
  for part in drawn {
    if not parts.any(other => other.role == part.role) { parts.push(part) }
  }

  if parts.all(part => part.moves.is_empty()) { return }
  written = Choreography.parse(choreography_of(parts))
  names = picks.map(pick => parts[Int(pick) % parts.size].role.name)
  named = parts.filter(part => names.has(part.role.name))
  if named.all(part => part.moves.is_empty()) {
    expect only(written, names) fails Mistake { line: none, problem: :nothing_to_do }
    return
  }

  (actual, expected) = (only(written, names), Choreography.parse(choreography_of(named)))
  expect actual.frames == expected.frames
  expect actual.dancers.map(dancer => (dancer.name, dancer.moves, dancer.cues, dancer.end))
    == expected.dancers.map(dancer => (dancer.name, dancer.moves, dancer.cues, dancer.end))
  if named.size == parts.size { expect actual == written }
}

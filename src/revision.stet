// Makes new choreography from old, for `--only` and for `rehearse --write`. Some lines are deleted
// or given new times, and every other byte stays.
import ./choreography { Choreography }
import ./dance { Dance }
import ./dancer { Length }
import ./device

// What can be wrong with a list of dancers' names.
pub type BadName = unknown(Text) | empty

// Deletes every other dancer. They're deleted from the text, since that's what a recording holds
// and a replay reads.
pub fn only(written: Choreography, names: [Str]) -> Choreography {
  claim if succeeds { result.is_as_read() }

  // No name is passed over.
  spec are_known = every name in names {
    name != "" and any dancer in written.dancers { dancer.name == name }
  }

  claim if succeeds { are_known }

  // Naming every dancer changes nothing.
  spec names_all = every dancer in written.dancers { names.has(dancer.name) }
  claim if written.is_as_read() and are_known and names_all {
    succeeds and identical(result, written)
  }

  (cast, wanted) = (Set.of(written.dancers.map(dancer => dancer.name[..])), Set.of(names))
  if names.first_where(name => name != "" and not cast.has(name)) is some(name) {
    fail BadName.unknown(name)
  }

  if wanted.has("") { fail BadName.empty }

  var changes = List<(Int, Change)>()
  for dancer in written.dancers {
    if wanted.has(dancer.name) { continue }
    for line in dancer.lines { changes.push((line, :delete)) }
  }

  Choreography.parse(revised(written.source, changes))
}

// Returns a retimed dance's choreography, with the new times in place of the written ones.
pub fn rewritten(retimed: Dance) -> Text {
  var changes = List<(Int, Change)>()
  for route in retimed.routes {
    for number, line in route.dancer.lines[1..] {
      frames = route.length_of(number)
      if frames != route.dancer.length_of(number) { changes.push((line, :retime(frames))) }
    }
  }

  revised(retimed.written.source, changes)
}

type Change = delete | retime(Length)

// Each change comes with the number of its line, and they're in the order of the lines.
fn revised(source: Str, changes: [(Int, Change)]) -> Text {
  claim if changes.is_empty() { result == source }

  var text = "", rest = source, next_line = 1
  for (number, change) in changes {
    while next_line <= number {
      line = if rest.find('\n') is some(end) { rest[..end + 1] } else { rest }
      if next_line < number {
        text.add(line)
      } else if change is :retime(frames) {
        add_retimed(edit text, line, frames)
      }

      rest = rest[line.size..]
      next_line += 1
    }
  }

  text.add(rest)
  text
}

// Every move has its time as its last word.
fn add_retimed(edit text: Text, line: Str, frames: Length) {
  words = line.cut('#').0.trim_end()
  old_time = words.words().last() else panic("a move's line is blank")
  text.add(line[..words.size - old_time.size])
  text.add("{frames * (1000 / device.frames_per_second)}ms")
  text.add(line[words.size..])
}

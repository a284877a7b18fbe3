// Puts a performance or a rehearsal into words.
import unicode
import ./choreography { Choreography }
import ./device
import ./flight { Flight }
import ./performance { Fate, Performance, Performer }
import ./rehearsal { Mended, Unmendable }
import ./slip { Slip }
import ./timing { Passage }

pub fn summary(performance: Performance) -> Text {
  proved require performance.can_be_judged()

  frames = performance.dance.frames
  held = performance.performers.count(performer => performer.fate is :held)
  cast = performance.performers.size.with_noun("crumb", "crumbs")
  length = "{frames.with_noun("frame", "frames")} ({seconds(frames)} s)"
  unicode.format_table(cast_rows(performance), [])
    + "{held.with_commas()} of {cast} held through {length} and 1 s after.\n"
}

// Returns each dancer's name, and what became of its crumb.
fn cast_rows(performance: Performance) -> List<List<Text>> {
  claim result.size == performance.dance.routes.size
  claim every i, row in result {
    tells_of(row, performance.dance.routes[i].dancer.name, performance.flight(i))
  }

  var rows = List<List<Text>>()
  for i, performer in performance.performers {
    row: List<Text> = [
      performance.dance.routes[i].dancer.name,
      verdict(performer.fate),
      details(performer),
    ]
    prove tells_of(row, performance.dance.routes[i].dancer.name, performance.flight(i))

    rows.push(row)
  }

  rows
}

// Whether a row has this name, the right word for this flight, and the times of its mishaps.
spec fn tells_of(row: [Text], name: Str, flight: Flight) -> Bool {
  [who, word, rest] = row else return false
  who == name and match (flight.left(), flight.landed()) {
    (none, none) => word == "held"
    (some(left), none) => word == "strayed" and rest.bytes.starts_with(leaving(left))
    (some(left), some(landed)) => word == "fell" and rest.bytes == leaving(left) + landing(landed)
    (none, some(_)) => false
  }
}

spec fn leaving(time: Int) -> [u8] { "left its trap at " + seconds_of(time) + " s" }

spec fn landing(time: Int) -> [u8] { " and hit the floor at " + seconds_of(time) + " s" }

spec fn seconds_of(frames: Int) -> [u8] { (F64(frames) / 1000.0).to_fixed(3).bytes }

pub table verdict(fate: Fate) -> Str {
  :held       => "held"
  :strayed(_) => "strayed"
  :fell(_, _) => "fell"
}

fn details(performer: Performer) -> Text {
  match performer.fate {
    :held => "within {performer.worst_miss.to_fixed(1)} mm of its mark"
    :strayed(left) => "left its trap at {seconds(left)} s and ended in the air, "
      + "{performer.miss.to_fixed(1)} mm from its mark"
    :fell(left, landed) =>
      "left its trap at {seconds(left)} s and hit the floor at {seconds(landed)} s"
  }
}

pub fn mended_summary(mended: Mended) -> Text {
  proved require mended.performance.can_be_judged()

  var lines = ""
  for slowing in mended.slowings {
    cause = slip_details(slowing.slip, mended.performance.dance.written)
    lines.add("Slowed {times(slowing.passage)} by {slowing.factor.value()}: {cause}.\n")
  }

  lines + summary(mended.performance)
}

pub fn unmendable_line(unmendable: Unmendable, written: Choreography) -> Text {
  place = if unmendable.passage is some(passage) { times(passage) } else { "the opening" }
  "Can't mend {place}: {slip_details(unmendable.slip, written)}.\n"
}

fn times(passage: Passage) -> Text { "{seconds(passage.start)} s to {seconds(passage.end)} s" }

fn slip_details(slip: Slip, written: Choreography) -> Text {
  when = if slip.has_finished { "after" } else { "on" }
  slipped = "{written.dancers[slip.dancer].name} slipped {when} line {slip.line}"
  some(neighbor) = slip.neighbor else return slipped
  "{slipped}, {neighbor.printed_distance()} mm from {written.dancers[neighbor.dancer].name}"
}

pub fn seconds(frames: Size) -> Text { (F64(frames) / F64(device.frames_per_second)).to_fixed(3) }

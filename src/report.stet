// Puts a performance into words.
import unicode
import ./device
import ./performance { Fate, Performance, Performer }

pub fn summary(performance: Performance) -> Text {
  var rows = List<List<Text>>()
  for i, performer in performance.performers {
    rows.push([performance.dance.dancers[i].name, verdict(performer.fate), details(performer)])
  }

  frames = performance.frames_played
  held = performance.performers.count(performer => performer.fate is :held)
  cast = performance.performers.size.with_noun("crumb", "crumbs")
  unicode.format_table(rows, [])
    + "{held} of {cast} held through {frames.with_noun("frame", "frames")} ({seconds(frames)} s).\n"
}

table verdict(fate: Fate) -> Str {
  :held       => "held"
  :strayed(_) => "strayed"
  :fell(_, _) => "fell"
}

fn details(performer: Performer) -> Text {
  match performer.fate {
    :held => "within {performer.worst_miss.to_fixed(1)} mm of its mark"
    :strayed(left) => "left its trap at {seconds(left)} s and ended in the air, "
      + "{performer.miss.to_fixed(1)} mm from its mark"
    :fell(left, landed) =>
      "left its trap at {seconds(left)} s and hit the floor at {seconds(landed)} s"
  }
}

pub const trace_header = "seconds,dancer,x,y,z,miss,state\n"

// Returns a line of CSV for each crumb, as of the latest frame. No name needs quoting.
pub fn trace_rows(performance: Performance) -> Text {
  var rows = ""
  time = seconds(performance.frames_played)
  for i, performer in performance.performers {
    rows.add("{time},{performance.dance.dancers[i].name}")
    at = performer.crumb.position
    for length in [at.x, at.y, at.z, performer.miss] { rows.add(",{length.to_fixed(4)}") }
    rows.add(",{verdict(performer.fate)}\n")
  }

  rows
}

fn seconds(frames: Size) -> Text { (F64(frames) / F64(device.frames_per_second)).to_fixed(3) }

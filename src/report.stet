// Puts a performance into words.
import unicode
import ./device
import ./performance { Performance, Performer }

pub fn summary(performance: Performance) -> Text {
  var rows = List<List<Text>>()
  for i, performer in performance.performers {
    (verdict, details) = describe(performer)
    rows.push([performance.dance.dancers[i].name, verdict, details])
  }

  frames = performance.frames_played
  held = performance.performers.count(performer => performer.fate is :held)
  cast = performance.performers.size.with_noun("crumb", "crumbs")
  unicode.format_table(rows, [])
    + "{held} of {cast} held through {frames.with_noun("frame", "frames")} ({seconds(frames)} s).\n"
}

fn describe(performer: Performer) -> (Str, Text) {
  match performer.fate {
    :held => ("held", "within {performer.worst_miss.to_fixed(1)} mm of its mark")
    :strayed(left) => {
      ending = "ended in the air, {performer.miss.to_fixed(1)} mm from its mark"
      ("strayed", "left its trap at {seconds(left)} s and {ending}")
    }
    :fell(left, landed) =>
      ("fell", "left its trap at {seconds(left)} s and hit the floor at {seconds(landed)} s")
  }
}

fn seconds(frames: Size) -> Text { (F64(frames) / F64(device.frames_per_second)).to_fixed(3) }

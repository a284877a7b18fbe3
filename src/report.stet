// Puts a performance into words.
import unicode
import ./device
import ./performance { Fate, Performance, Performer }

pub fn summary(performance: Performance) -> Text {
  var rows = List<List<Text>>()
  for i, performer in performance.performers {
    rows.push([performance.dance.dancers[i].name, verdict(performer.fate), details(performer)])
  }

  frames = performance.frames_played
  held = performance.performers.count(performer => performer.fate is :held)
  cast = performance.performers.size.with_noun("crumb", "crumbs")
  unicode.format_table(rows, [])
    + "{held} of {cast} held through {frames.with_noun("frame", "frames")} ({seconds(frames)} s).\n"
}

table verdict(fate: Fate) -> Str {
  :held       => "held"
  :strayed(_) => "strayed"
  :fell(_, _) => "fell"
}

fn details(performer: Performer) -> Text {
  match performer.fate {
    :held => "within {performer.worst_miss.to_fixed(1)} mm of its mark"
    :strayed(left) => "left its trap at {seconds(left)} s and ended in the air, "
      + "{performer.miss.to_fixed(1)} mm from its mark"
    :fell(left, landed) =>
      "left its trap at {seconds(left)} s and hit the floor at {seconds(landed)} s"
  }
}

pub const trace_header = "seconds,dancer,x,y,z,miss,state\n"

// Replaces `rows` with a line of CSV for each crumb in each frame of the latest batch. No name
// needs quoting.
pub fn trace_rows(performance: Performance, edit rows: List<u8>) {
  rows.clear()
  for frame in 0..performance.latest_frames {
    time = seconds(performance.frames_played - performance.latest_frames + frame + 1)
    for i, dancer in performance.dance.dancers {
      pose = performance.pose(i, frame)
      rows.extend("{time},{dancer.name}")
      at = pose.position
      for length in [at.x, at.y, at.z, pose.miss] { rows.extend(",{length.to_fixed(4)}") }
      rows.extend(",{verdict(pose.fate)}\n")
    }
  }
}

fn seconds(frames: Size) -> Text { (F64(frames) / F64(device.frames_per_second)).to_fixed(3) }

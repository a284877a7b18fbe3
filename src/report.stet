// Puts a performance or a rehearsal into words.
import unicode
import ./choreography { Choreography }
import ./device
import ./flight { Flight }
import ./performance { Fate, Performance, Performer }
import ./rehearsal { Mended, Unmendable }
import ./slip { Slip }
import ./timing { Passage }

pub fn summary(performance: Performance) -> Text {
  proved require performance.can_be_judged()

  frames = performance.dance.frames
  held = performance.performers.count(performer => performer.fate is :held)
  cast = performance.performers.size.with_noun("crumb", "crumbs")
  length = "{frames.with_noun("frame", "frames")} ({seconds(frames)} s)"
  unicode.format_table(cast_rows(performance), [])
    + "{held.with_commas()} of {cast} held through {length} and 1 s after.\n"
}

// Returns each dancer's name, and what became of its crumb.
fn cast_rows(performance: Performance) -> List<List<Text>> {
  claim result.size == performance.dance.routes.size
  claim every i, row in result {
    tells_of(row, performance.dance.routes[i].dancer.name, performance.flight(i))
  }

  var rows = List<List<Text>>()
  for i, performer in performance.performers {
    row: List<Text> = [
      performance.dance.routes[i].dancer.name,
      verdict(performer.fate),
      details(performer),
    ]
    prove tells_of(row, performance.dance.routes[i].dancer.name, performance.flight(i))

    rows.push(row)
  }

  rows
}

// Whether a row has this name, the right word for this flight, and the times of its mishaps.
spec fn tells_of(row: [Text], name: Str, flight: Flight) -> Bool {
  [who, word, rest] = row else return false
  who == name and match (flight.left(), flight.landed()) {
    (none, none) => word == "held"
    (some(left), none) => word == "strayed" and rest.bytes.starts_with(leaving(left))
    (some(left), some(landed)) => word == "fell" and rest.bytes == leaving(left) + landing(landed)
    (none, some(_)) => false
  }
}

spec fn leaving(time: Int) -> [u8] { "left its trap at " + seconds_of(time) + " s" }

spec fn landing(time: Int) -> [u8] { " and hit the floor at " + seconds_of(time) + " s" }

spec fn seconds_of(frames: Int) -> [u8] { (F64(frames) / 1000.0).to_fixed(3).bytes }

table verdict(fate: Fate) -> Str {
  :held       => "held"
  :strayed(_) => "strayed"
  :fell(_, _) => "fell"
}

fn details(performer: Performer) -> Text {
  match performer.fate {
    :held => "within {performer.worst_miss.to_fixed(1)} mm of its mark"
    :strayed(left) => "left its trap at {seconds(left)} s and ended in the air, "
      + "{performer.miss.to_fixed(1)} mm from its mark"
    :fell(left, landed) =>
      "left its trap at {seconds(left)} s and hit the floor at {seconds(landed)} s"
  }
}

pub fn mended_summary(mended: Mended) -> Text {
  proved require mended.performance.can_be_judged()

  var lines = ""
  for slowing in mended.slowings {
    cause = slip_details(slowing.slip, mended.performance.dance.written)
    lines.add("Slowed {times(slowing.passage)} by {slowing.factor.value()}: {cause}.\n")
  }

  lines + summary(mended.performance)
}

pub fn unmendable_line(unmendable: Unmendable, written: Choreography) -> Text {
  place = if unmendable.passage is some(passage) { times(passage) } else { "the opening" }
  "Can't mend {place}: {slip_details(unmendable.slip, written)}.\n"
}

fn times(passage: Passage) -> Text { "{seconds(passage.start)} s to {seconds(passage.end)} s" }

fn slip_details(slip: Slip, written: Choreography) -> Text {
  when = if slip.has_finished { "after" } else { "on" }
  slipped = "{written.dancers[slip.dancer].name} slipped {when} line {slip.line}"
  some(neighbor) = slip.neighbor else return slipped
  "{slipped}, {neighbor.printed_distance()} mm from {written.dancers[neighbor.dancer].name}"
}

pub const trace_header = "seconds,dancer,x,y,z,miss,state\n"

// Replaces `rows` with a line of CSV for each crumb in each frame of the latest batch. No name
// needs quoting.
pub simd fn trace_rows(performance: Performance, edit rows: List<u8>) {
  rows.clear()
  labels = performance.dance.routes.map(route => ",{route.dancer.name}")
  for frame in 0..performance.latest_frames {
    time = seconds(performance.frames_played - performance.latest_frames + frame + 1)
    for i, label in labels {
      pose = performance.pose(i, frame)
      rows.extend(time)
      rows.extend(label)
      for length in [pose.position.x, pose.position.y, pose.position.z, pose.miss] {
        add_length(edit rows, length)
      }

      rows.push(',')
      rows.extend(verdict(pose.fate))
      rows.push('\n')
    }
  }
}

// Adds a comma and `length.to_fixed(4)`, several times faster than calling that.
inline fn add_length(edit rows: List<u8>, length: F64) {
  // The product is rounded, but never across a half. So only one that lands on a half is in doubt.
  scaled = length.abs() * 10_000.0
  nearest = scaled.round_half_even()
  if (scaled - nearest).abs() < 0.5 and nearest.to_int(0, 99_999_999) is some(number) {
    digits = eight_digits(u64(number))
    leading_zeros = (digits | (1 << 24)).trailing_zeros() / 8
    ascii = digits | 0x3030_3030_3030_3030
    rows.put_le16(0x2d2c)  // ",-"
    rows.truncate(rows.size - Int(length >= 0.0))
    rows.put_le64(((ascii & 0xffff_ffff) | (u64('.') << 32)) >> (8 * leading_zeros))
    rows.truncate(rows.size - 3 - leading_zeros)
    rows.put_le32(u32(ascii >> 32))
  } else {
    rows.extend(",{length.to_fixed(4)}")
  }
}

// Returns a byte for each decimal digit, with the first in the lowest. It splits the number in two,
// and then splits all the parts at once, twice. The products stand for dividing by 100 and by 10.
inline fn eight_digits(number: u64) -> u64 {
  require number < 100_000_000

  fours = (number / 10_000) | ((number % 10_000) << 32)
  hundreds = ((fours * 5243) >> 19) & 0x7f_0000_007f
  twos = hundreds | ((fours - hundreds * 100) << 16)
  tens = ((twos * 103) >> 10) & 0x000f_000f_000f_000f
  tens | ((twos - tens * 10) << 8)
}

fn seconds(frames: Size) -> Text { (F64(frames) / F64(device.frames_per_second)).to_fixed(3) }

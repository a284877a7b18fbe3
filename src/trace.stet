// The CSV that `--trace` writes, with a row for each crumb after each frame.
import cli
import ./failure { Failure }
import ./output { with_output }
import ./performance { Performance }
import ./report { seconds, verdict }

const header = "seconds,dancer,x,y,z,miss,state\n"

// Making rows and writing them are separate steps, so that a live run can make them while the
// solver is at work. If no trace is wanted, neither does anything.
pub type Trace { is_wanted: Bool, unwritten: List<u8> }

fn Trace.new(is_wanted: Bool) -> Trace {
  Trace { is_wanted, unwritten: if is_wanted { copy header.bytes } else { [] } }
}

// Gives `play` a new trace, and the function that its `flush` needs, which a record can't hold.
pub fn with_trace(file: cli.File?, play: fn(edit Trace, fn([u8]) fails Failure) fails Failure) {
  var trace = Trace(file is not none)
  with_output(file, add => {
    play(edit trace, bytes => {
      add(bytes) catch e { fail Failure.lost_output(e.unquoted()) }
    })
  })
}

// Writes the rows that have been made since the last flush. The first one writes the header too.
pub fn Trace.flush(edit self, write: fn([u8]) fails Failure) {
  write(@unwritten)
  @unwritten.clear()
}

// Makes the rows for the latest batch.
pub fn Trace.add_batch(edit self, performance: Performance) {
  if @is_wanted { add_rows(edit @unwritten, performance) }
}

pub fn Trace.write_batch(edit self, performance: Performance, write: fn([u8]) fails Failure) {
  @add_batch(performance)
  @flush(write)
}

// No name needs quoting.
simd fn add_rows(edit rows: List<u8>, performance: Performance) {
  labels = performance.dance.routes.map(route => ",{route.dancer.name}")
  for frame in 0..performance.latest_frames {
    time = seconds(performance.frames_played - performance.latest_frames + frame + 1)
    for i, label in labels {
      pose = performance.pose(i, frame)
      rows.extend(time)
      rows.extend(label)
      for length in [pose.position.x, pose.position.y, pose.position.z, pose.miss] {
        add_length(edit rows, length)
      }

      rows.push(',')
      rows.extend(verdict(pose.fate))
      rows.push('\n')
    }
  }
}

// Adds a comma and `length.to_fixed(4)`, several times faster than calling that.
inline fn add_length(edit rows: List<u8>, length: F64) {
  // The product is rounded, but never across a half. So only one that lands on a half is in doubt.
  scaled = length.abs() * 10_000.0
  nearest = scaled.round_half_even()
  if (scaled - nearest).abs() < 0.5 and nearest.to_int(0, 99_999_999) is some(number) {
    digits = eight_digits(u64(number))
    leading_zeros = (digits | (1 << 24)).trailing_zeros() / 8
    ascii = digits | 0x3030_3030_3030_3030
    rows.put_le16(0x2d2c)  // ",-"
    rows.truncate(rows.size - Int(length >= 0.0))
    rows.put_le64(((ascii & 0xffff_ffff) | (u64('.') << 32)) >> (8 * leading_zeros))
    rows.truncate(rows.size - 3 - leading_zeros)
    rows.put_le32(u32(ascii >> 32))
  } else {
    rows.extend(",{length.to_fixed(4)}")
  }
}

// Returns a byte for each decimal digit, with the first in the lowest. It splits the number in two,
// and then splits all the parts at once, twice. The products stand for dividing by 100 and by 10.
inline fn eight_digits(number: u64) -> u64 {
  require number < 100_000_000

  fours = (number / 10_000) | ((number % 10_000) << 32)
  hundreds = ((fours * 5243) >> 19) & 0x7f_0000_007f
  twos = hundreds | ((fours - hundreds * 100) << 16)
  tens = ((twos * 103) >> 10) & 0x000f_000f_000f_000f
  tens | ((twos - tens * 10) << 8)
}

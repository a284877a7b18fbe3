// Saved phases. A recording has:
//
//   8 bytes   "CRUMBS", a zero, and the format's version, which is 1
//   8 bytes   the size of the choreography, lowest byte first
//   that many the choreography, which gives the crumbs' names and marks, and the number of frames
//   512 bytes for each frame, one phase for each transducer in device.stet's order
//   4 bytes   the CRC-32 of all that comes before, lowest byte first
//
// It's written and read a few frames at a time, so a long one needs no more memory than a short
// one.
import crc
import io
import ./dance { Dance }
import ./device { Phase, Phases, transducer_count }

const signature: [u8] = "CRUMBS\0\u{1}".bytes

pub table Damage   | message: Str {
  not_a_recording  | "this isn't a recording"
  cut_short        | "the recording is cut short"
  bad_choreography | "the recording's choreography is damaged"
  bad_phase        | "the recording has a phase that the array doesn't accept"
  bad_checksum     | "the recording is damaged, since its checksum is wrong"
  trailing_bytes   | "there's more data after the end of the recording"
}

fn encode_frame(phases: Phases) -> [u8; transducer_count] {
  // A frame reads back as just what was saved.
  claim decode_frame(result) == phases

  var bytes = [u8(0); transducer_count]
  for t in 0..transducer_count { bytes[t] = phases[t] }
  bytes
}

fn decode_frame(bytes: [u8]) -> Phases? {
  require bytes.size == transducer_count

  // It refuses just the frames that the array would, and never alters a phase to make it fit.
  claim (result is none) == any byte in bytes { byte >= 32 }
  claim if result is some(phases) {
    every t in 0..transducer_count { phases[t] == bytes[t] }
  }

  var phases: Phases = [0; transducer_count]
  for t in 0..transducer_count { phases[t] = try Phase.of(bytes[t]) }
  phases
}

// Each method passes the next bytes of the recording to `add`.
pub unique type Writer { checksum: u32 = 0 }

pub fn Writer.begin<E>(choreography: Dance, add: fn([u8]) fails E) -> Writer {
  var writer = Writer {}
  writer.write(concat([signature, u64(choreography.source.size).le_bytes()]), add)
  writer.write(choreography.source, add)
  writer
}

pub fn Writer.add_frames<E>(edit self, frames: [Phases], add: fn([u8]) fails E) {
  for phases in frames { @write(encode_frame(phases), add) }
}

pub fn Writer.finish<E>(take self, add: fn([u8]) fails E) { add(@checksum.le_bytes()) }

fn Writer.write<E>(edit self, bytes: [u8], add: fn([u8]) fails E) {
  @checksum = crc.crc32(@checksum, bytes)
  add(bytes)
}

// Nothing that this returns can be trusted until `finish` has succeeded.
pub type Reader { input: io.Reader, checksum: u32 = 0 }

pub fn Reader.begin(take input: io.Reader) -> (Reader, Dance) {
  var reader = Reader { input }
  start = reader.read(signature.size) catch Damage(_) { fail Damage.not_a_recording }
  if start != signature { fail Damage.not_a_recording }

  size = Size.of(reader.read(8).load_le64(0)) else fail Damage.bad_choreography
  source = reader.read(size)
  choreography = dance.parse(source) catch _ { fail Damage.bad_choreography }
  (reader, choreography)
}

pub fn Reader.next_frames(edit self, count: Size) -> List<Phases> {
  claim if succeeds { result.size == count }

  var frames = List<Phases>()
  frames.reserve(count)
  for _ in 0..count {
    frames.push(decode_frame(@read(transducer_count)) else fail Damage.bad_phase)
  }

  frames
}

pub fn Reader.finish(edit self) {
  expected = @checksum
  if @read(4).load_le32(0) != expected { fail Damage.bad_checksum }
  if @input.fill(1) > 0 { fail Damage.trailing_bytes }
}

fn Reader.read(edit self, size: Size) -> List<u8> {
  if @input.fill(size) < size { fail Damage.cut_short }
  bytes = copy @input.buffered()[..size]
  @input.skip(size)
  @checksum = crc.crc32(@checksum, bytes)
  bytes
}

// Saved phases. A recording has:
//
//   8 bytes   "CRUMBS", a zero, and the format's version, which is 1
//   8 bytes   the size of the choreography, lowest byte first
//   that many the choreography, which gives the crumbs' names and marks, and the number of frames
//   512 bytes for each frame, one phase for each transducer in device.stet's order
//   4 bytes   the CRC-32 of all that comes before, lowest byte first
//
// It can be written and read a few frames at a time, so a long one needs no more memory than a
// short one. But the choreography is read whole, at whatever size is given for it, even a damaged
// one.
part proofs/recording

import crc
import io
import system
import ./choreography { Choreography }
import ./device { Phase, Phases, transducer_count }

const signature: [u8] = "CRUMBS\0\u{1}".bytes

pub table Damage   | message: Str {
  not_a_recording  | "this isn't a recording"
  cut_short        | "the recording is cut short"
  bad_choreography | "the recording's choreography is damaged"
  bad_phase        | "the recording has a phase that the array doesn't accept"
  bad_checksum     | "the recording is damaged, since its checksum is wrong"
  trailing_bytes   | "there's more data after the end of the recording"
}

// The whole of a recording, as it's laid out above.
pub spec fn file_of(source: Str, frames: [Phases]) -> [u8] {
  body = body_of(source, frames)
  body + crc.crc32_of(0, body).le_bytes()
}

spec fn body_of(source: Str, frames: [Phases]) -> [u8] {
  signature + u64(source.size).le_bytes() + source.bytes + all_bytes_of(frames)
}

spec fn all_bytes_of(frames: [Phases]) -> [u8] { frames.flat_map(phases => bytes_of(phases)) }

spec fn bytes_of(phases: Phases) -> [u8] { phases.map(phase => u8(phase)) }

fn encode_frame(phases: Phases) -> [u8; transducer_count] {
  claim result == bytes_of(phases)

  // A frame reads back as just what was saved.
  claim decode_frame(result) == phases

  var bytes = [u8(0); transducer_count]
  for t in 0..transducer_count { bytes[t] = phases[t] }
  bytes
}

fn decode_frame(bytes: [u8]) -> Phases? {
  require bytes.size == transducer_count

  // It refuses just the frames that the array would, and never alters a phase to make it fit.
  claim (result is none) == any byte in bytes { byte >= 32 }
  claim if result is some(phases) {
    every t in 0..transducer_count { phases[t] == bytes[t] }
  }

  claim if result is some(phases) { bytes == bytes_of(phases) }

  var phases: Phases = [0; transducer_count]
  for t in 0..transducer_count { phases[t] = try Phase.of(bytes[t]) }
  phases
}

// Each method passes the next bytes of the recording to `add`.
pub unique type Writer { checksum: u32 = 0, written: ProofOnly<List<u8>> = proof_only([]) }
  claim @checksum == crc.crc32_of(0, @written)

// Whether it has written this choreography and these frames, and nothing else.
pub spec fn Writer.has_written(self, source: Str, frames: [Phases]) -> Bool {
  @written == body_of(source, frames)
}

pub fn Writer.begin<E>(choreography: Choreography, add: fn([u8]) fails E) -> Writer {
  claim if succeeds { result.written == body_of(choreography.source, []) }

  var writer = Writer {}
  writer.write(concat([signature, u64(choreography.source.size).le_bytes()]), add)
  writer.write(choreography.source, add)
  writer
}

pub fn Writer.add_frames<E>(edit self, frames: [Phases], add: fn([u8]) fails E) {
  claim if succeeds { @written == old @written + all_bytes_of(frames) }

  for n, phases in frames {
    invariant @written == old @written + all_bytes_of(frames[..n])

    @write(encode_frame(phases), add)
  }
}

// For proofs, this returns all that was written.
pub fn Writer.finish<E>(take self, add: fn([u8]) fails E) -> ProofOnly<List<u8>> {
  claim if succeeds { result == @written + crc.crc32_of(0, @written).le_bytes() }

  @write(@checksum.le_bytes(), add)
  @written
}

fn Writer.write<E>(edit self, bytes: [u8], add: fn([u8]) fails E) {
  claim @written == old @written + bytes

  @checksum = crc.crc32(@checksum, bytes)
  @written = proof_only(@written + bytes)
  add(bytes)
}

// Nothing that this returns can be trusted until `finish` has succeeded.
pub type Reader { input: io.Reader, checksum: u32 = 0, seen: ProofOnly<List<u8>> = proof_only([]) }
  claim @checksum == crc.crc32_of(0, @seen)

// Whether it has read this choreography and these frames, and nothing else.
pub spec fn Reader.has_read(self, source: Str, frames: [Phases]) -> Bool {
  @seen == body_of(source, frames)
}

// Whether all that it has read is the start of a file with these contents.
pub spec fn Reader.is_in(self, contents: [u8]) -> Bool {
  @input.end == system.no_limit and @input.position() == @seen.size and @seen.is_prefix_of(contents)
}

pub spec fn Reader.name(self) -> Str { @input.name }

pub spec fn is_unread(input: io.Reader) -> Bool {
  input.position() == 0 and input.end == system.no_limit
}

pub fn Reader.begin(take input: io.Reader) -> (Reader, Choreography) {
  claim if succeeds {
    result.0.has_read(result.1.source, []) and result.1.is_as_read()
  }

  claim if succeeds { result.0.name() == input.name }
  claim every contents: List<u8> {
    if succeeds and is_unread(input) and io.holds(input.name, contents) { result.0.is_in(contents) }
  }

  var reader = Reader { input }
  start = reader.read(signature.size) catch Damage(_) { fail Damage.not_a_recording }
  if start != signature { fail Damage.not_a_recording }

  size = Size.of(reader.read(8).load_le64(0)) else fail Damage.bad_choreography
  source = reader.read(size)
  choreography = Choreography.parse(source) catch _ { fail Damage.bad_choreography }
  (reader, choreography)
}

const max_reserved_frames = 256

pub fn Reader.next_frames(edit self, count: Size) -> List<Phases> {
  claim if succeeds { result.size == count }
  claim if succeeds { @seen == old @seen + all_bytes_of(result) }

  claim @name() == (old self).name()
  claim every contents: List<u8> {
    if succeeds and io.holds(@name(), contents) and (old self).is_in(contents) { @is_in(contents) }
  }

  // The count comes from the recording, so it may be damaged, and far more than the file holds.
  var frames = List<Phases>()
  frames.reserve(min(count, max_reserved_frames))
  for _ in 0..count {
    frames.push(decode_frame(@read(transducer_count)) else fail Damage.bad_phase)
  }

  frames
}

pub fn Reader.finish(edit self) {
  claim every contents: List<u8> {
    if succeeds and io.holds((old self).name(), contents) and (old self).is_in(contents) {
      contents == old @seen + crc.crc32_of(0, old @seen).le_bytes()
    }
  }

  expected = @checksum
  if @read(4).load_le32(0) != expected { fail Damage.bad_checksum }
  if @input.fill(1) > 0 { fail Damage.trailing_bytes }
}

fn Reader.read(edit self, size: Size) -> List<u8> {
  claim if succeeds { result.size == size and @seen == old @seen + result }
  claim @name() == (old self).name()
  claim every contents: List<u8> {
    if succeeds and io.holds(@name(), contents) and (old self).is_in(contents) { @is_in(contents) }
  }

  if @input.fill(size) < size { fail Damage.cut_short }
  bytes = copy @input.buffered()[..size]
  @input.skip(size)
  @checksum = crc.crc32(@checksum, bytes)
  @seen = proof_only(@seen + bytes)
  bytes
}

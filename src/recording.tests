import random
import system { FakeDisk }
import ./device { random_phases }

with Fs, Disk, FileInfo, FileControl = FakeDisk.new()

const two_frames = "dancer A at 0 0 0\nhold 2ms"

fn frames_from(seed: u64) -> List<Phases> {
  var rng = random.new(seed)
  List.filled_by(2, _ => random_phases(edit rng))
}

fn written(frames: [Phases]) -> List<u8> {
  var bytes = List<u8>()
  var writer = Writer.begin(Choreography.parse(two_frames), part => bytes.extend(part))
  writer.add_frames(frames, part => bytes.extend(part))
  _ = writer.finish(part => bytes.extend(part))
  bytes
}

fn read_back(bytes: [u8]) -> (Text, List<Phases>) {
  Fs.files["saved"] = bytes
  var (reader, choreography) = Reader.begin(io.reader("saved"))
  frames = reader.next_frames(choreography.frames)
  reader.finish()
  (choreography.source, frames)
}

test "the format, worked by hand" {
  body =
    concat(["CRUMBS", [0, 1, 26, 0, 0, 0, 0, 0, 0, 0], two_frames, [u8(7); 512], [u8(31); 512]])

  expect written([[7; 512], [31; 512]]) == concat([body, crc.crc32(0, body).le_bytes()])
}

test "reading undoes writing" (seed: u64) {
  frames = frames_from(seed)
  expect read_back(written(frames)) == (two_frames, frames)
}

test "a recording that's cut short anywhere is refused" {
  bytes = written(frames_from(1))
  for size in 0..8 { expect read_back(bytes[..size]) fails Damage.not_a_recording }
  for size in 8..bytes.size { expect read_back(bytes[..size]) fails Damage.cut_short }
}

test "a recording with a bit flipped in any byte is refused" {
  bytes = written(frames_from(2))
  for at in 0..bytes.size {
    var damaged = copy bytes
    damaged[at] ^= u8(1) << (at % 8)
    expect read_back(damaged) fails Damage(_)
  }
}

test "a phase that the array doesn't accept is refused, even under a good checksum" {
  var body = written(frames_from(3))
  body.truncate(body.size - 4)
  body[body.size - 1] = each(32, 255)
  expect read_back(concat([body, crc.crc32(0, body).le_bytes()])) fails Damage.bad_phase
}

test "nothing may follow the checksum" {
  expect read_back(written(frames_from(4)) + [0]) fails Damage.trailing_bytes
}

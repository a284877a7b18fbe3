// Facts about whole recordings.
part of recording

// The Writer's claims are about what it notes that it wrote. This shows that it's also what `add`
// is given.
pub fn collect(choreography: Choreography, frames: [Phases]) -> List<u8> {
  claim result == file_of(choreography.source, frames)

  var bytes = List<u8>()
  var writer = Writer.begin(choreography, part => bytes.extend(part))
  prove bytes == writer.written
  writer.add_frames(frames, part => bytes.extend(part))
  prove bytes == writer.written
  _ = writer.finish(part => bytes.extend(part))
  bytes
}

// A file can't be the recording of two different dances or sets of frames.
pub proof fn file_is_unambiguous(
  source: Str,
  frames: [Phases],
  other_source: Str,
  others: [Phases],
) {
  require file_of(source, frames) == file_of(other_source, others)

  claim source == other_source and frames == others

  (body, other_body) = (body_of(source, frames), body_of(other_source, others))
  prove body.size == other_body.size
  prove body == file_of(source, frames)[..body.size]
  prove body[8..16] == u64(source.size).le_bytes()
    and other_body[8..16] == u64(other_source.size).le_bytes()
  prove source.size == other_source.size
  frames_are_unambiguous(frames, others)
}

proof fn frames_are_unambiguous(frames: [Phases], others: [Phases]) {
  require all_bytes_of(frames) == all_bytes_of(others)

  claim frames == others

  bytes = all_bytes_of(frames)
  if frames.size > 0 {
    prove bytes == bytes_of(frames[0]) + all_bytes_of(frames[1..])
  }

  if others.size > 0 {
    prove bytes == bytes_of(others[0]) + all_bytes_of(others[1..])
  }

  if frames.size > 0 and others.size > 0 { frames_are_unambiguous(frames[1..], others[1..]) }
}

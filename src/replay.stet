// A replay, which plays the phases in a recording and has no solver.
import io
import ./dance { Dance }
import ./device { Phases }
import ./performance { Performance }
import ./recording { Reader }

// Plays a recording and the second after it, and calls `then` after each batch.
//
// Usually each batch is played as it's read, so whatever `then` made has to be thrown away if this
// fails. Where it couldn't be, pass `checks_first`. All the frames are then checked and kept in
// memory, since a pipe can't be read twice, and a file could change between two readings.
pub fn play<E>(
  take input: io.Reader,
  checks_first: Bool,
  then: fn(Performance) fails E,
) -> Performance {
  proved require recording.is_unread(input)

  // It only succeeds if the file is the recording of just the dance that it played.
  claim if succeeds {
    result.can_be_judged() and result.dance.value.is_as_written()
  }

  claim every contents: List<u8> {
    if succeeds and io.holds(input.name, contents) {
      contents == recording.file_of(result.dance.written.source, result.dance_phases())
    }
  }

  // It plays each batch that it reads, and only succeeds if the checksum was right.
  claim before Performance.play(_, played) {
    checks_first or (last Reader.next_frames returned read and read == played)
  }

  claim if succeeds and not checks_first {
    Performance.play.calls.size == Reader.next_frames.calls.size
  }

  claim if succeeds { Reader.finish returned _ }

  var (reader, written) = Reader.begin(input)
  var checked = List<Phases>()
  if checks_first {
    checked = reader.next_frames(written.frames)
    reader.finish()
  }

  var performance = Performance(Dance(written))
  while performance.is_dancing() {
    invariant if checks_first {
      performance.phases == checked[..performance.frames_played]
    } else {
      reader.has_read(performance.dance.written.source, performance.phases)
        and every contents: List<u8> {
          if io.holds(reader.name(), contents) { reader.is_in(contents) }
        }
    }

    played = performance.frames_played
    count = performance.batch_after(played)
    if checks_first {
      performance.play(checked[played..played + count])
    } else {
      performance.play(reader.next_frames(count))
    }

    then(performance)
  }

  if not checks_first { reader.finish() }
  performance.finish(then)
  performance
}

// A replay of a live run's recording leaves every crumb just as that run did. Apart from the
// length, the requirements are what `run_perform`, `live.play` and `play` claim.
pub proof fn replay_is_the_same(live: Performance, again: Performance) {
  require live.frames_played <= 1 << 48, again.frames_played <= 1 << 48  // over 8,000 years
  require live.dance.value.is_as_written(), again.dance.value.is_as_written()
  require live.can_be_judged(), again.can_be_judged()
  require recording.file_of(live.dance.written.source, live.dance_phases())
    == recording.file_of(again.dance.written.source, again.dance_phases())

  claim identical(again.dance.value, live.dance.value) and again.phases == live.phases
  claim identical(again.performers, live.performers)

  recording.file_is_unambiguous(
    live.dance.written.source,
    live.dance_phases(),
    again.dance.written.source,
    again.dance_phases(),
  )
}

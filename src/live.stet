// A live run, which works out each frame's phases, saves them and plays them.
import io
import ./failure { Failure }
import ./lookahead { Lookahead }
import ./performance { Performance }
import ./recording { Writer }
import ./solver { Solver, pauses_join, repeat_in_pauses }
import ./trace { Trace }

// For proofs, this returns all that was saved.
pub fn play(
  edit performance: Performance,
  save: fn([u8]) fails io.Error,
  edit trace: Trace,
  write_trace: fn([u8]) fails Failure,
) -> ProofOnly<List<u8>> {
  require performance.frames_played == 0

  // The whole dance is played, and the second after it. The file that's saved is the recording of
  // just the dance's frames.
  claim identical(performance.dance, old performance.dance)
  claim if succeeds { performance.can_be_judged() }
  claim if succeeds {
    result == recording.file_of(performance.dance.written.source, performance.dance_phases())
  }

  // While no mark moves, the phases don't change.
  claim if succeeds {
    repeat_in_pauses(performance.dance_phases(), performance.dance.value, 0, none)
  }

  // What's handed on to be played is what's saved: the same phases, once each.
  claim before Lookahead.play(playing, _, _) {
    last Writer.add_frames(_, saved, _) returned _ and saved == playing.frames
  }

  claim if succeeds { Lookahead.play.calls.size == Writer.add_frames.calls.size }

  var writer = Writer.begin(performance.dance.written, save)
  var ahead = Lookahead(performance, Solver(performance.performers.size))
  while performance.is_dancing() {
    invariant writer.has_written(performance.dance.written.source, performance.phases)
    invariant repeat_in_pauses(performance.phases, performance.dance.value, 0, none)
    invariant repeat_in_pauses(
      ahead.frames,
      performance.dance.value,
      performance.frames_played,
      performance.phases.last(),
    )

    proof pauses_join(performance.dance.value, performance.phases, ahead.frames)
    writer.add_frames(ahead.frames, save)
    ahead.play(edit performance, played => trace.add_batch(played))
    trace.flush(write_trace)
  }

  performance.finish(played => trace.write_batch(played, write_trace))
  writer.finish(save)
}

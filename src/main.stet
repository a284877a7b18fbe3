// The command line. README.md describes it.
import cli
import io
import system
import ./choreography { Choreography, Mistake }
import ./comparison { describes }
import ./dance { Dance }
import ./failure { Failure }
import ./lookahead { Lookahead }
import ./output { is_stream, refuse_overlap, refuse_shared_output, takes_stdout, with_output }
import ./performance { Performance }
import ./recording { Damage, Reader, Writer }
import ./rehearsal { Unmendable }
import ./report
import ./revision { BadName }
import ./solver { Solver, pauses_join, repeat_in_pauses }
import ./trace { Trace, with_trace }

// Flies crumbs in a simulated ultrasound array, and reports any that fall.
type Command =
  | perform(dance: cli.File, PerformOptions)    // work out the phases for a dance, and fly it
  | replay(recording: cli.File, ReplayOptions)  // fly the phases that were saved by perform --save
  | rehearse(dance: cli.File, RehearseOptions)  // slow the passages of a dance until nobody slips

data PerformOptions {
  save: cli.File?,     // save the phases, to replay them later
  trace: cli.File?,    // write where each crumb is after each frame, as CSV
  only: cli.AnyText?,  // perform just these dancers, with commas between their names
}

data ReplayOptions {
  trace: cli.File?,  // write where each crumb is after each frame, as CSV
}

data RehearseOptions {
  write: cli.File?,  // save the new dance
  within: Leeway?,   // count it as a slip when a crumb is further than this from its mark
}

type Leeway = F64 where 0.0 < it <= 4.2, "must be above 0 and at most 4.2"

Command is cli.Cli

PerformOptions is cli.Cli {
  save as "--save FILE", trace as "--trace FILE", only as "--only NAMES"
}

ReplayOptions is cli.Cli { trace as "--trace FILE" }
RehearseOptions is cli.Cli { write as "--write FILE", within as "--within MM" }

// What a run prints, and whether every crumb held.
data Answer { text: Text, is_flawless: Bool }

fn perform(file: cli.File, options: PerformOptions) -> Performance {
  claim if succeeds {
    result.dance.value.is_as_written() and result.can_be_judged()
  }

  refuse_overlap(file, options.save)
  refuse_overlap(file, options.trace)
  refuse_shared_output(options.save, options.trace)

  var choreography = read_choreography(file)
  if options.only is some(names) { choreography = keep_only(names.text(), choreography, file) }

  var performance = Performance(Dance(choreography))
  with_trace(options.trace, (edit trace, write) => {
    trace.flush(write)  // A stream gets the header even if the recording can't be opened.
    with_output(options.save, save => { _ = play_live(edit performance, save, edit trace, write) })
  })

  if not performance.is_over() { panic("with_output didn't run the dance") }
  performance
}

fn read_choreography(file: cli.File) -> Choreography {
  claim if succeeds { result.is_as_read() }

  source = io.read(file.path()) catch e { fail Failure.bad_input(e.unquoted()) }
  Choreography.parse(source) catch mistake { fail bad_choreography(file, mistake) }
}

fn keep_only(names: Str, written: Choreography, file: cli.File) -> Choreography {
  revision.only(written, names.split(',').list()) catch e {
    fail match e {
      Mistake(mistake) => bad_choreography(file, mistake)
      BadName(:unknown(name)) => Failure.bad_input("{file.text()}: no dancer is named \"{name}\"")
      BadName(:empty) => Failure.bad_input("--only has an empty name")
    }
  }
}

fn bad_choreography(file: cli.File, mistake: Mistake) -> Failure {
  :bad_input("{file.text()}: {mistake.message()}")
}

// For proofs, this returns all that was saved.
fn play_live(
  edit performance: Performance,
  save: fn([u8]) fails io.Error,
  edit trace: Trace,
  write_trace: fn([u8]) fails Failure,
) -> ProofOnly<List<u8>> {
  require performance.frames_played == 0

  // The whole dance is played, and the second after it. The file that's saved is the recording of
  // just the dance's frames.
  claim identical(performance.dance, old performance.dance)
  claim if succeeds { performance.can_be_judged() }
  claim if succeeds {
    result == recording.file_of(performance.dance.written.source, performance.dance_phases())
  }

  // While no mark moves, the phases don't change.
  claim if succeeds {
    repeat_in_pauses(performance.dance_phases(), performance.dance.value, 0, none)
  }

  // What's handed on to be played is what's saved: the same phases, once each.
  claim before Lookahead.play(playing, _, _) {
    last Writer.add_frames(_, saved, _) returned _ and saved == playing.frames
  }

  claim if succeeds { Lookahead.play.calls.size == Writer.add_frames.calls.size }

  var writer = Writer.begin(performance.dance.written, save)
  var ahead = Lookahead(performance, Solver(performance.performers.size))
  while performance.is_dancing() {
    invariant writer.has_written(performance.dance.written.source, performance.phases)
    invariant repeat_in_pauses(performance.phases, performance.dance.value, 0, none)
    invariant repeat_in_pauses(
      ahead.frames,
      performance.dance.value,
      performance.frames_played,
      performance.phases.last(),
    )

    proof pauses_join(performance.dance.value, performance.phases, ahead.frames)
    writer.add_frames(ahead.frames, save)
    ahead.play(edit performance, played => trace.add_batch(played))
    trace.flush(write_trace)
  }

  performance.finish(played => trace.write_batch(played, write_trace))
  writer.finish(save)
}

fn replay(file: cli.File, options: ReplayOptions) -> Performance {
  claim if succeeds { result.can_be_judged() }

  // No row is made for a stream until the whole recording has been accepted.
  claim before Trace.add_batch(_, _) {
    options.trace is none or is_stream returned false or Reader.finish returned _
  }

  refuse_overlap(file, options.trace)

  is_streamed = options.trace is some(place) and is_stream(place.path())
  var finished: Performance? = none
  with_trace(options.trace, (edit trace, write) => {
    finished = {
      input = io.reader(file.path())
      if is_streamed {
        check_and_play(input, played => trace.write_batch(played, write))
      } else {
        play_saved(input, played => trace.write_batch(played, write))
      }
    } catch e {
      fail match e {
        Damage(damage) => Failure.bad_input("{file.text()}: {damage.message}")
        io.Error(error) => Failure.bad_input(error.unquoted())
        Failure(failure) => failure
      }
    }
  })

  finished else panic("with_trace didn't run the replay")
}

// Plays each batch as it's read. So the trace has to be thrown away if this fails.
fn play_saved(take input: io.Reader, then: fn(Performance) fails Failure) -> Performance {
  proved require recording.is_unread(input)

  // It only succeeds if the file is the recording of just the dance that it played.
  claim if succeeds {
    result.can_be_judged() and result.dance.value.is_as_written()
  }

  claim every contents: List<u8> {
    if succeeds and io.holds(input.name, contents) {
      contents == recording.file_of(result.dance.written.source, result.dance_phases())
    }
  }

  // A replay plays the phases that it reads, and only succeeds if the checksum was right.
  claim before Performance.play(_, played) {
    last Reader.next_frames returned read and read == played
  }

  claim if succeeds { Performance.play.calls.size == Reader.next_frames.calls.size }
  claim if succeeds { Reader.finish returned _ }

  var (reader, choreography) = Reader.begin(input)
  var performance = Performance(Dance(choreography))
  while performance.is_dancing() {
    invariant reader.has_read(performance.dance.written.source, performance.phases)
    invariant every contents: List<u8> {
      if io.holds(reader.name(), contents) { reader.is_in(contents) }
    }

    performance.play(reader.next_frames(performance.batch_after(performance.frames_played)))
    then(performance)
  }

  reader.finish()
  performance.finish(then)
  performance
}

// Adds nothing to the trace until the whole recording is known to be good. It's kept in memory,
// since a pipe can't be read twice, and a file could change between two readings.
fn check_and_play(take input: io.Reader, then: fn(Performance) fails Failure) -> Performance {
  proved require recording.is_unread(input)

  // As with `play_saved`, it only succeeds if the file is the recording of just what it played.
  claim if succeeds {
    result.can_be_judged() and result.dance.value.is_as_written()
  }

  claim every contents: List<u8> {
    if succeeds and io.holds(input.name, contents) {
      contents == recording.file_of(result.dance.written.source, result.dance_phases())
    }
  }

  var (reader, choreography) = Reader.begin(input)
  frames = reader.next_frames(choreography.frames)
  reader.finish()

  var performance = Performance(Dance(choreography))
  while performance.is_dancing() {
    invariant performance.phases == frames[..performance.frames_played]

    played = performance.frames_played
    performance.play(frames[played..played + performance.batch_after(played)])
    then(performance)
  }

  performance.finish(then)
  performance
}

// A replay of a live run's recording leaves every crumb just as that run did. Apart from the
// length, the requirements are what `perform`, `play_live` and `replay`'s two players claim.
pub proof fn replay_is_the_same(live: Performance, again: Performance) {
  require live.frames_played <= 1 << 48, again.frames_played <= 1 << 48  // over 8,000 years
  require live.dance.value.is_as_written(), again.dance.value.is_as_written()
  require live.can_be_judged(), again.can_be_judged()
  require recording.file_of(live.dance.written.source, live.dance_phases())
    == recording.file_of(again.dance.written.source, again.dance_phases())

  claim identical(again.dance.value, live.dance.value) and again.phases == live.phases
  claim identical(again.performers, live.performers)

  recording.file_is_unambiguous(
    live.dance.written.source,
    live.dance_phases(),
    again.dance.written.source,
    again.dance_phases(),
  )
}

fn rehearse(file: cli.File, options: RehearseOptions) -> Answer {
  claim before io.save_or_print(_, _) { rehearsal.mend returned _ }

  refuse_overlap(file, options.write)

  written = read_choreography(file)
  mended = rehearsal.mend(written, options.within) catch e {
    match e {
      Mistake(mistake) => fail bad_choreography(file, mistake)
      Unmendable(unmendable) => return Answer {
        text: report.unmendable_line(unmendable, written),
        is_flawless: false,
      }
    }
  }

  // `perform` has to read the new text as just the dance that was flown.
  flown = mended.performance.dance.value
  text = revision.rewritten(flown)
  reread = Choreography.parse(text) catch _ { panic("the new dance can't be read") }
  if not describes(reread, flown) { panic("the new dance isn't the one that was flown") }

  with_output(options.write, add => add(text))
  Answer { text: report.mended_summary(mended), is_flawless: true }
}

fn judge(performance: Performance) -> Answer {
  proved require performance.can_be_judged()

  Answer { text: report.summary(performance), is_flawless: performance.is_flawless() }
}

fn run(command: Command) -> Answer {
  // This has to be asked before a save replaces the file.
  is_stdout_taken = match command {
    :perform(_, options) => takes_stdout(options.save) or takes_stdout(options.trace)
    :replay(_, options) => takes_stdout(options.trace)
    :rehearse(_, options) => takes_stdout(options.write)
  } catch e {
    fail Failure.lost_output(e.unquoted())
  }

  answer = match command {
    :perform(file, options) => judge(perform(file, options))
    :replay(file, options) => judge(replay(file, options))
    :rehearse(file, options) => rehearse(file, options)
  }

  if is_stdout_taken {
    if Stderr.write(answer.text) is not :done { fail Failure.lost_output("the report was lost") }
  } else {
    io.with_stdout(add => add(answer.text)) catch e { fail Failure.lost_output(e.unquoted()) }
  }

  answer
}

fn complain(exit_code: u8, message: Str) -> u8 {
  io.report(exit_code, "crumbs: {system.unquoted_line(message)}")
}

fn main() -> u8 {
  command = cli.read<Command>("crumbs") catch e { return cli.report(e) }
  answer = run(command) catch failure {
    return match failure {
      :bad_input(message) => complain(2, message)
      :lost_output(message) => complain(3, message)
    }
  }

  if answer.is_flawless { 0 } else { 1 }
}

// The command line. README.md describes it.
import cli
import io
import system
import ./choreography { Choreography, Mistake }
import ./comparison { describes }
import ./dance { Dance }
import ./failure { Failure }
import ./live
import ./output { is_stream, refuse_overlap, refuse_shared_output, takes_stdout, with_output }
import ./performance { Performance }
import ./recording { Damage, Reader }
import ./rehearsal { Unmendable }
import ./replay
import ./report
import ./revision { BadName }
import ./trace { Trace, with_trace }

// Flies crumbs in a simulated ultrasound array, and reports any that fall.
type Command =
  | perform(dance: cli.File, PerformOptions)    // work out the phases for a dance, and fly it
  | replay(recording: cli.File, ReplayOptions)  // fly the phases that were saved by perform --save
  | rehearse(dance: cli.File, RehearseOptions)  // slow the passages of a dance until nobody slips

data PerformOptions {
  save: cli.File?,     // save the phases, to replay them later
  trace: cli.File?,    // write where each crumb is after each frame, as CSV
  only: cli.AnyText?,  // perform just these dancers, with commas between their names
}

data ReplayOptions {
  trace: cli.File?,  // write where each crumb is after each frame, as CSV
}

data RehearseOptions {
  write: cli.File?,  // save the new dance
  within: Leeway?,   // count it as a slip when a crumb is further than this from its mark
}

type Leeway = F64 where 0.0 < it <= 4.2, "must be above 0 and at most 4.2"

Command is cli.Cli

PerformOptions is cli.Cli {
  save as "--save FILE", trace as "--trace FILE", only as "--only NAMES"
}

ReplayOptions is cli.Cli { trace as "--trace FILE" }
RehearseOptions is cli.Cli { write as "--write FILE", within as "--within MM" }

// What a run prints, and whether every crumb held.
data Answer { text: Text, is_flawless: Bool }

fn run_perform(file: cli.File, options: PerformOptions) -> Performance {
  claim if succeeds {
    result.dance.value.is_as_written() and result.can_be_judged()
  }

  refuse_overlap(file, options.save)
  refuse_overlap(file, options.trace)
  refuse_shared_output(options.save, options.trace)

  var choreography = read_choreography(file)
  if options.only is some(names) { choreography = keep_only(names.text(), choreography, file) }

  var performance = Performance(Dance(choreography))
  with_trace(options.trace, (edit trace, write) => {
    trace.flush(write)  // A stream gets the header even if the recording can't be opened.
    with_output(options.save, save => { _ = live.play(edit performance, save, edit trace, write) })
  })

  if not performance.is_over() { panic("with_output didn't run the dance") }
  performance
}

fn read_choreography(file: cli.File) -> Choreography {
  claim if succeeds { result.is_as_read() }

  source = io.read(file.path()) catch e { fail Failure.bad_input(e.unquoted()) }
  Choreography.parse(source) catch mistake { fail bad_choreography(file, mistake) }
}

fn keep_only(names: Str, written: Choreography, file: cli.File) -> Choreography {
  revision.only(written, names.split(',').list()) catch e {
    fail match e {
      Mistake(mistake) => bad_choreography(file, mistake)
      BadName(:unknown(name)) => Failure.bad_input("{file.text()}: no dancer is named \"{name}\"")
      BadName(:empty) => Failure.bad_input("--only has an empty name")
    }
  }
}

fn bad_choreography(file: cli.File, mistake: Mistake) -> Failure {
  :bad_input("{file.text()}: {mistake.message()}")
}

fn run_replay(file: cli.File, options: ReplayOptions) -> Performance {
  claim if succeeds { result.can_be_judged() }

  // No row is made for a stream until the whole recording has been accepted.
  claim before Trace.add_batch(_, _) {
    options.trace is none or is_stream returned false or Reader.finish returned _
  }

  refuse_overlap(file, options.trace)

  is_streamed = options.trace is some(place) and is_stream(place.path())
  var finished: Performance? = none
  with_trace(options.trace, (edit trace, write) => {
    finished = replay.play(io.reader(file.path()), is_streamed, played => {
      trace.write_batch(played, write)
    }) catch e {
      fail match e {
        Damage(damage) => Failure.bad_input("{file.text()}: {damage.message}")
        io.Error(error) => Failure.bad_input(error.unquoted())
        Failure(failure) => failure
      }
    }
  })

  finished else panic("with_trace didn't run the replay")
}

fn run_rehearse(file: cli.File, options: RehearseOptions) -> Answer {
  claim before io.save_or_print(_, _) { rehearsal.mend returned _ }

  refuse_overlap(file, options.write)

  written = read_choreography(file)
  mended = rehearsal.mend(written, options.within) catch e {
    match e {
      Mistake(mistake) => fail bad_choreography(file, mistake)
      Unmendable(unmendable) => return Answer {
        text: report.unmendable_line(unmendable, written),
        is_flawless: false,
      }
    }
  }

  // `perform` has to read the new text as just the dance that was flown.
  flown = mended.performance.dance.value
  text = revision.rewritten(flown)
  reread = Choreography.parse(text) catch _ { panic("the new dance can't be read") }
  if not describes(reread, flown) { panic("the new dance isn't the one that was flown") }

  with_output(options.write, add => add(text))
  Answer { text: report.mended_summary(mended), is_flawless: true }
}

fn judge(performance: Performance) -> Answer {
  proved require performance.can_be_judged()

  Answer { text: report.summary(performance), is_flawless: performance.is_flawless() }
}

fn run(command: Command) -> Answer {
  // This has to be asked before a save replaces the file.
  is_stdout_taken = match command {
    :perform(_, options) => takes_stdout(options.save) or takes_stdout(options.trace)
    :replay(_, options) => takes_stdout(options.trace)
    :rehearse(_, options) => takes_stdout(options.write)
  } catch e {
    fail Failure.lost_output(e.unquoted())
  }

  answer = match command {
    :perform(file, options) => judge(run_perform(file, options))
    :replay(file, options) => judge(run_replay(file, options))
    :rehearse(file, options) => run_rehearse(file, options)
  }

  if is_stdout_taken {
    if Stderr.write(answer.text) is not :done { fail Failure.lost_output("the report was lost") }
  } else {
    io.with_stdout(add => add(answer.text)) catch e { fail Failure.lost_output(e.unquoted()) }
  }

  answer
}

fn complain(exit_code: u8, message: Str) -> u8 {
  io.report(exit_code, "crumbs: {system.unquoted_line(message)}")
}

fn main() -> u8 {
  command = cli.read<Command>("crumbs") catch e { return cli.report(e) }
  answer = run(command) catch failure {
    return match failure {
      :bad_input(message) => complain(2, message)
      :lost_output(message) => complain(3, message)
    }
  }

  if answer.is_flawless { 0 } else { 1 }
}

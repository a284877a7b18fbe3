// The command line. README.md describes it.
import cli
import io
import system
import ./dance
import ./performance { Performance }
import ./report
import ./solver { Solver }

// Flies crumbs in a simulated ultrasound array, and reports any that fall.
type Command =
  | perform(dance: cli.File)  // work out the phases for a dance, and fly it

Command is cli.Cli

// The reasons that a run can end without a report. Each holds the message for the user.
type Failure = bad_input(Text) | lost_output(Text)

fn perform(file: cli.File) -> Performance {
  source = io.read(file.path()) catch e { fail Failure.bad_input("{e.unquoted()}") }
  choreography = dance.parse(source) catch mistake {
    fail Failure.bad_input("{file.text()}: {mistake.message()}")
  }

  var performance = Performance(choreography), solver = Solver(performance.performers.size)
  while not performance.is_over() { performance.play(solver.solve(performance.next_marks())) }
  performance
}

fn run(command: Command) -> Performance {
  performance = match command {
    :perform(file) => perform(file)
  }

  io.with_stdout(add => add(report.summary(performance))) catch e {
    fail Failure.lost_output("{e.unquoted()}")
  }

  performance
}

fn complain(exit_code: u8, message: Str) -> u8 {
  io.report(exit_code, "crumbs: {system.unquoted_line(message)}")
}

fn main() -> u8 {
  command = cli.read<Command>("crumbs") catch e { return cli.report(e) }
  performance = run(command) catch failure {
    return match failure {
      :bad_input(message) => complain(2, message)
      :lost_output(message) => complain(3, message)
    }
  }

  if performance.is_flawless() { 0 } else { 1 }
}

// The rules for the files that a command writes.
import cli
import file_details { metadata, resolve_link }
import io
import ./failure { Failure }

// Saves what `fill` adds, all or nothing. If there's no file, it's thrown away.
pub fn with_output<E>(file: cli.File?, fill: fn(fn([u8]) fails io.Error) fails E | io.Error) {
  {
    some(named) = file else return fill(_ => {})
    io.save_or_print(named.path(), fill)
  } catch io.Error(e) {
    fail Failure.lost_output(e.unquoted())
  }
}

// Keeps an output from replacing the command's input.
pub fn refuse_overlap(input: cli.File, output: cli.File?) {
  refuse_if_same(input, output, io.is_same_file)
}

// Keeps a command's two outputs from replacing each other.
pub fn refuse_shared_output(first: cli.File?, second: cli.File?) {
  if first is some(other) { refuse_if_same(other, second, is_same_output) }
}

fn refuse_if_same(
  other: cli.File,
  output: cli.File?,
  is_same: fn(Path, Path) -> Bool fails io.Error,
) {
  some(written) = output else return
  overlaps = is_same(written.path(), other.path()) catch e { fail Failure.bad_input(e.unquoted()) }

  if overlaps {
    fail Failure.bad_input("{written.text()} would overwrite {other.text()}")
  }
}

// Outputs that don't exist yet can only be compared by their paths. A save follows a link even if
// there's nothing at its end.
fn is_same_output(first: Path, second: Path) -> Bool {
  if io.stat(first) is not none or io.stat(second) is not none {
    return io.is_same_file(first, second)
  }

  io.is_within(resolve_link(first), resolve_link(second))
}

// Whether what's written to an output can't be taken back, as it can from a file that's saved
// whole. A descriptor, such as /dev/stdout, is a stream even if it leads to a file.
pub fn is_stream(output: Path) -> Bool {
  // These go by their names, whether or not there's anything there.
  name = output.display()
  if name.starts_with("/dev/") and not name.starts_with("/dev/shm/") { return name != "/dev/null" }

  // A link to a descriptor can't be resolved. Any other failure is reported by the write.
  found = metadata(resolve_link(output), follow: false) catch _ { return true }
  found is some(existing) and existing.kind != :file
}

// Whether this output goes to the same file or pipe as standard output. A terminal or /dev/null
// can take both.
pub fn takes_stdout(output: cli.File?) -> Bool {
  some(file) = output else return false
  stat = io.stat(file.path()) else return false
  stat.kind != :char_device and io.is_same_file(file.path(), "/dev/stdout")
}

// An output never replaces another of the command's files, and is saved whole or not at all.
import file_details
import server/scenarios { check_all_or_nothing, main_host, read_file, run_command, write_file }
import ../main { bytes_of, calm, complaint, with_tool }

test "saving never overwrites the dance, and says if it fails" with scenarios {
  with_tool(() => {
    expect run_command("perform calm --save ./calm") == complaint(2, "./calm would overwrite calm")
    expect read_file("calm") == calm
    expect run_command("perform calm --save nowhere/show")
      == complaint(3, "nowhere/show: no such file or folder")
  })
}

test "a trace that can't be written exits with 3" with scenarios {
  with_tool(() => {
    expect run_command("perform calm --trace nowhere/calm.csv")
      == complaint(3, "nowhere/calm.csv: no such file or folder")
  })
}

test "a trace can't replace another file of the command's" with scenarios {
  with_tool(() => {
    expect run_command("perform calm --save show").exit_code == 0
    arguments = each(
      "perform calm --trace calm",
      "perform calm --save a --trace ./a",
      "replay show --trace show",
    )
    outcome = run_command(arguments)
    expect outcome.exit_code == 2 and outcome.stderr.contains("would overwrite")
  })
}

fn make_link(target: Path, at: Path) {
  main_host().edit_disk(disk => {
    with Fs, Disk, FileInfo, FileControl = edit disk {
      file_details.make_symlink(target, at) catch e { panic("{e}") }
    }
  })
}

test "a trace can't replace the recording through a link to where it will be" with scenarios {
  with_tool(() => {
    make_link("show", "latest")
    expect run_command("perform calm --save show --trace latest")
      == complaint(2, "latest would overwrite show")
  })
}

test "a rehearsal can't replace its dance through a link" with scenarios {
  with_tool(() => {
    make_link("calm", "latest")
    expect run_command("rehearse calm --write latest")
      == complaint(2, "latest would overwrite calm")
  })
}

// Ways to name a file, each with the file that it leads to once `make_aliases` has run.
const aliases: List<(Text, Text)> = [
  ("to_calm", "calm"),
  ("show", "show"),
  ("to_show", "show"),
  ("to_here/show", "show"),
  ("sub/to_link", "show"),
  ("sub/show", "sub/show"),
  ("sub/to_show", "sub/show"),
]

fn make_aliases() {
  write_file("sub/other", "")
  make_link("calm", "to_calm")
  make_link("show", "to_show")
  make_link(".", "to_here")
  make_link("../to_show", "sub/to_link")
  make_link("show", "sub/to_show")
}

test "outputs are refused just if they share a file, however it's named" with scenarios {
  with_tool(() => {
    make_aliases()
    earlier: Text? = each(none, "an earlier show")
    if earlier is some(text) { write_file("show", text) }

    (save, saved_file) = each(aliases)
    (trace, traced_file) = each(aliases)
    outcome = run_command("perform calm --save {save} --trace {trace}")
    expect read_file("calm") == calm
    if saved_file == traced_file or saved_file == "calm" or traced_file == "calm" {
      expect outcome.exit_code == 2 and outcome.stderr.contains("would overwrite")
      expect read_file("show") == earlier and read_file("sub/show") is none
    } else {
      expect outcome.exit_code == 0
      expect bytes_of(saved_file).starts_with("CRUMBS")
      expect bytes_of(traced_file).starts_with("seconds,")
    }
  })
}

// check_all_or_nothing only insists on the new file after exit code 0, but a fall promises it too.
fn main_expecting_a_fall() -> u8 {
  match main.main() {
    0 => panic("nothing fell")
    1 => 0
    code => code
  }
}

test "whatever fails, a recording is the old one or the new one" with scenarios {
  // A crumb that soon lands is cheap to fly, which leaves time to try every fault.
  files = [("tumble", "dancer A at 0 0 -100\nhold 2ms\ndash to 80 80 100 in 1ms".bytes)]
  scenarios.run(main_expecting_a_fall, autostart: false, files: files, () => {
    write_file("show", "an earlier recording")
    check_all_or_nothing("perform tumble --save show")
  })
}

// Every run has to fly a crumb for a second, so the gate only tries 9 of this simulation's 28
// single faults. src/output.tests leaves out the flight and the report, and tries all of its own.
// For the rest, run `stet test src/end_to_end/outputs.tests --for 2m --only "a written dance"`.
test "whatever fails, a written dance is the old one or the new one" with scenarios {
  set_time_limit(120s)
  with_tool(() => {
    write_file("safe", "an earlier dance")
    check_all_or_nothing("rehearse calm --write safe")
  })
}

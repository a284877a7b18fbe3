// These tests run the real main on a simulated machine.
import crc
import file_details
import server/scenarios {
  CommandResult, check_all_or_nothing, main_host, read_file, read_file_bytes, run_command,
  write_file,
}

const calm = "dancer Odette at 0 0 0\nhold 3ms\n"

const last_dash = "dancer Hasty at 32 -8 32\n  dash to 52 -41 -19 in 66ms\n"

const mishaps = """
  dancer Odette at 0 40 0
  dancer Bo at -40 -10 0
    hold 4ms
    dash to 40 -10 0 in 1ms
    hold 245ms
  dancer Zoë at 0 -45 0
    hold 99ms
    dash to 0 -45 5 in 1ms
  """

fn with_tool(scene: fn()) {
  files = [("calm", calm.bytes), ("mishaps", mishaps.bytes), ("typo", "\ndancer A at 0 0".bytes)]
  scenarios.run(main, autostart: false, files: files, scene)
}

fn bytes_of(name: Str) -> List<u8> { read_file_bytes(name) else panic("{name} is missing") }

// A run that prints just these lines.
fn answer(exit_code: u8, lines: [Str]) -> CommandResult {
  CommandResult { exit_code, stdout: lines.join("\n") + "\n" }
}

// A run that prints just this message.
fn complaint(exit_code: u8, message: Str) -> CommandResult {
  CommandResult { exit_code, stderr: "crumbs: {message}\n" }
}

// Checks the report and the exit code, and that a replay has the same ones and the same trace.
fn expect_performance(source: Str, options: Str, exit_code: u8, lines: [Str]) {
  expected = answer(exit_code, lines)
  with_tool(() => {
    write_file("dance", source)
    expect run_command("perform dance {options} --save show --trace live.csv") == expected
    expect read_file("dance") == source
    expect run_command("replay show --trace again.csv") == expected
    expect bytes_of("again.csv") == bytes_of("live.csv")
  })
}

test "a dance that stays up exits with 0" with scenarios {
  with_tool(() => {
    expect run_command("perform calm") == CommandResult {
      stdout: "Odette  held  within 0.0 mm of its mark\n1 of 1 crumb held through 3 frames (0.003 s) and 1 s after.\n",
    }
  })
}

test "the report says who fell and when" with scenarios {
  expected = """
    Odette  held     within 0.1 mm of its mark
    Bo      fell     left its trap at 0.005 s and hit the floor at 0.162 s
    Zoë     strayed  left its trap at 0.100 s and ended in the air, 4.9 mm from its mark
    1 of 3 crumbs held through 250 frames (0.250 s) and 1 s after.

    """

  with_tool(() => {
    expect run_command("perform mishaps") == CommandResult { exit_code: 1, stdout: expected }
  })
}

test "a dash that ends the dance drops its crumb" with scenarios {
  expected = """
    Hasty  fell  left its trap at 0.067 s and hit the floor at 0.156 s
    0 of 1 crumb held through 66 frames (0.066 s) and 1 s after.

    """

  with_tool(() => {
    write_file("last", last_dash)
    expect run_command("perform last") == CommandResult { exit_code: 1, stdout: expected }
  })
}

test "a still pair holds, far apart" with scenarios {
  expect_performance("dancer A at 80 0 60\ndancer B at -80 0 60\nhold 3s", "", 0, [
    "A  held  within 0.8 mm of its mark",
    "B  held  within 0.7 mm of its mark",
    "2 of 2 crumbs held through 3,000 frames (3.000 s) and 1 s after.",
  ])
}

test "a still column holds" with scenarios {
  column = "dancer A at 0 0 -85\ndancer B at 0 0 -35\ndancer C at 0 0 15\nhold 2s"
  expect_performance(column, "", 0, [
    "A  held  within 0.1 mm of its mark",
    "B  held  within 0.0 mm of its mark",
    "C  held  within 0.0 mm of its mark",
    "3 of 3 crumbs held through 2,000 frames (2.000 s) and 1 s after.",
  ])
}

test "a square holds while it's still for a long time" with scenarios {
  set_time_limit(480s)
  square = """
    dancer A at 75 75 -30
      hold 20s
    dancer B at -75 75 -30
    dancer C at -75 -75 -30
    dancer D at 75 -75 -30
    """

  // This dance is too long to be worth replaying and tracing too.
  with_tool(() => {
    write_file("square", square)
    expect run_command("perform square") == answer(0, [
      "A  held  within 0.6 mm of its mark",
      "B  held  within 0.7 mm of its mark",
      "C  held  within 1.7 mm of its mark",
      "D  held  within 0.4 mm of its mark",
      "4 of 4 crumbs held through 20,000 frames (20.000 s) and 1 s after.",
    ])
  })
}

test "a pose that follows a move holds" with scenarios {
  pose = """
    dancer A at 60 0 60
      glide to 80 0 60 in 500ms
      hold 3s
    dancer B at -60 0 60
      glide to -80 0 60 in 500ms
    """

  expect_performance(pose, "", 0, [
    "A  held  within 0.6 mm of its mark",
    "B  held  within 0.4 mm of its mark",
    "2 of 2 crumbs held through 3,500 frames (3.500 s) and 1 s after.",
  ])
}

test "a still cast holds in a rehearsal" with scenarios {
  five = """
    dancer A at 0 0 -52
      hold 1s
    dancer B at 0 0 16
    dancer C at 0 0 58
    dancer D at 0 0 99
    dancer E at 0 0 -93
    """

  expect_rehearsal(five, "", 0, [
    "A  held  within 0.1 mm of its mark",
    "B  held  within 0.7 mm of its mark",
    "C  held  within 2.1 mm of its mark",
    "D  held  within 1.1 mm of its mark",
    "E  held  within 0.2 mm of its mark",
    "5 of 5 crumbs held through 1,000 frames (1.000 s) and 1 s after.",
  ])
}

test "a dance that can't be read exits with 2" with scenarios {
  with_tool(() => {
    expect run_command("perform x") == complaint(2, "x: no such file or folder")
    expect run_command("perform typo")
      == complaint(2, "typo: line 2: expected: dancer NAME at X Y Z")

    write_file("empty", "")
    expect run_command("perform empty") == complaint(2, "empty: a dance needs a dancer with a move")

    expect run_command("").exit_code == 2
    expect run_command("--help").stdout.contains("perform")
  })
}

test "a replay gives the same report, without the dance's file" with scenarios {
  with_tool(() => {
    live = run_command("perform mishaps --save show")
    write_file("mishaps", "")
    expect live.exit_code == 1
    expect run_command("replay show") == live
  })
}

test "a crumb that's in the air as the dance ends is followed to the floor" with scenarios {
  expect_performance("dancer Hasty at -30 0 0\nhold 100ms\ndash to 30 0 0 in 50ms", "", 1, [
    "Hasty  fell  left its trap at 0.105 s and hit the floor at 0.390 s",
    "0 of 1 crumb held through 150 frames (0.150 s) and 1 s after.",
  ])
}

test "a crumb that's still in the air a second later has strayed" with scenarios {
  expect_performance("dancer Dozy at 0 0 0\nhold 100ms\ndash to 0 0 4 in 1ms", "", 1, [
    "Dozy  strayed  left its trap at 0.101 s and ended in the air, 4.6 mm from its mark",
    "0 of 1 crumb held through 101 frames (0.101 s) and 1 s after.",
  ])
}

test "a gentle ending holds" with scenarios {
  expect_performance("dancer Grace at -30 0 0\nglide to 30 0 10 in 1s", "", 0, [
    "Grace  held  within 0.2 mm of its mark",
    "1 of 1 crumb held through 1,000 frames (1.000 s) and 1 s after.",
  ])
}

test "a dance of one frame gets its second too" with scenarios {
  expect_performance("dancer Still at 0 0 0\nhold 1ms", "", 0, [
    "Still  held  within 0.0 mm of its mark",
    "1 of 1 crumb held through 1 frame (0.001 s) and 1 s after.",
  ])
}

test "a dance that ends with a hold can lose a crumb afterward" with scenarios {
  expect_performance("dancer Al at 0 0 0\nhold 10ms\ndancer Bo at 3 0 6", "", 1, [
    "Al  strayed  left its trap at 0.033 s and ended in the air, 2.3 mm from its mark",
    "Bo  strayed  left its trap at 0.029 s and ended in the air, 2.6 mm from its mark",
    "0 of 2 crumbs held through 10 frames (0.010 s) and 1 s after.",
  ])
}

const close_pair = "dancer Low at 0 0 61.5\nhold 10ms\ndancer High at 0 0 78.5\nhold 10ms"

test "a close pair holds through a pause, and the second after it" with scenarios {
  expect_performance(close_pair, "", 0, [
    "Low   held  within 2.3 mm of its mark",
    "High  held  within 2.8 mm of its mark",
    "2 of 2 crumbs held through 10 frames (0.010 s) and 1 s after.",
  ])
}

test "an old recording, whose phases change in a pause, replays as it was performed"
    with scenarios {
  choreography = dance.parse(close_pair)
  var solver = Solver(2), saved = List<u8>()
  frames = List.filled_by(10, _ => solver.solve(choreography.marks(0)))
  var writer = Writer.begin(choreography, part => saved.extend(part))
  writer.add_frames(frames, part => saved.extend(part))
  _ = writer.finish(part => saved.extend(part))

  // This is the checksum of the file that earlier versions saved.
  expect saved.le32(saved.size - 4) == 0x4ac1_b25f

  expected = """
    Low   fell  left its trap at 0.012 s and hit the floor at 0.153 s
    High  held  within 2.3 mm of its mark
    1 of 2 crumbs held through 10 frames (0.010 s) and 1 s after.

    """

  with_tool(() => {
    write_file("show", saved)
    expect run_command("replay show") == CommandResult { exit_code: 1, stdout: expected }
  })
}

test "a dance that ends with a full batch has each of its crumbs judged" with scenarios {
  trio = """
    dancer Grace at -30 40 0
      glide to 30 40 0 in 256ms
    dancer Hasty at 32 -8 32
      hold 190ms
      dash to 52 -41 -19 in 66ms
    dancer Dozy at -30 -40 0
      hold 100ms
      dash to -30 -40 5 in 1ms
    """

  expect_performance(trio, "", 1, [
    "Grace  held     within 0.6 mm of its mark",
    "Hasty  fell     left its trap at 0.197 s and hit the floor at 0.324 s",
    "Dozy   strayed  left its trap at 0.101 s and ended in the air, 4.8 mm from its mark",
    "1 of 3 crumbs held through 256 frames (0.256 s) and 1 s after.",
  ])
}

test "the second after the dance is in the trace, and not in the recording" with scenarios {
  with_tool(() => {
    write_file("last", last_dash)
    expect run_command("perform last --save show --trace live.csv").exit_code == 1
    expect bytes_of("show").size == 16 + last_dash.size + 66 * 512 + 4

    trace = read_file("live.csv") else panic("there's no trace")
    lines = trace.lines()
    expect lines.size == 1 + 1066
    for frame in 1..=1066 {
      state = if frame < 67 { "held" } else if frame < 156 { "strayed" } else { "fell" }
      expect lines[frame].starts_with("{frame / 1000}.{(frame % 1000).zero_pad(3)},Hasty,")
      expect lines[frame].ends_with(",{state}")
    }
  })
}

test "a replay flies the saved phases, and doesn't solve the dance again" with scenarios {
  with_tool(() => {
    write_file("here", "dancer A at -40 0 0\nhold 200ms")
    expect run_command("perform here --save show").exit_code == 0

    // The crumb now starts 80 mm from the trap that was saved.
    saved = bytes_of("show")
    body = saved[..saved.size - 4].replace("at -40", "at +40")
    write_file("show", concat([body, crc.crc32(0, body).le_bytes()]))
    expect run_command("replay show").stdout.starts_with("A  fell")
  })
}

test "a damaged recording gets no report" with scenarios {
  with_tool(() => {
    expect run_command("perform calm --save show").exit_code == 0
    var saved = bytes_of("show")
    saved[100] ^= 1
    write_file("show", saved)
    expect run_command("replay show")
      == complaint(2, "show: the recording is damaged, since its checksum is wrong")

    expect run_command("replay calm") == complaint(2, "calm: this isn't a recording")
    expect run_command("replay x") == complaint(2, "x: no such file or folder")
  })
}

test "saving never overwrites the dance, and says if it fails" with scenarios {
  with_tool(() => {
    expect run_command("perform calm --save ./calm") == complaint(2, "./calm would overwrite calm")
    expect read_file("calm") == calm
    expect run_command("perform calm --save nowhere/show")
      == complaint(3, "nowhere/show: no such file or folder")
  })
}

// check_all_or_nothing only insists on the new file after exit code 0, but a fall promises it too.
fn main_expecting_a_fall() -> u8 {
  match main() {
    0 => panic("nothing fell")
    1 => 0
    code => code
  }
}

test "whatever fails, a recording is the old one or the new one" with scenarios {
  // A crumb that soon lands is cheap to fly, which leaves time to try every fault.
  files = [("tumble", "dancer A at 0 0 -100\nhold 2ms\ndash to 80 80 100 in 1ms".bytes)]
  scenarios.run(main_expecting_a_fall, autostart: false, files: files, () => {
    write_file("show", "an earlier recording")
    check_all_or_nothing("perform tumble --save show")
  })
}

test "a trace follows each crumb, and a replay's is the same" with scenarios {
  with_tool(() => {
    expect run_command("perform mishaps --save show --trace live.csv").exit_code == 1
    expect run_command("replay show --trace again.csv").exit_code == 1
    expect bytes_of("again.csv") == bytes_of("live.csv")

    trace = read_file("live.csv") else panic("there's no trace")
    lines = trace.lines()
    expect lines.size == 1 + 3 * 1250
    expect lines[0] == "seconds,dancer,x,y,z,miss,state"
    expect lines[1].starts_with("0.001,Odette,") and lines[1].ends_with(",held")

    // The report says that Bo lands at 0.162 s.
    expect lines.first_where(line => line.contains(",-110.0000,")) is some(landing)
      and landing.starts_with("0.162,Bo,")
    expect lines.all(line => line.ends_with(",fell") == line.contains(",-110.0000,"))
  })
}

test "a trace can't replace another file of the command's" with scenarios {
  with_tool(() => {
    expect run_command("perform calm --save show").exit_code == 0
    arguments = each(
      "perform calm --trace calm",
      "perform calm --save a --trace ./a",
      "replay show --trace show",
    )
    outcome = run_command(arguments)
    expect outcome.exit_code == 2 and outcome.stderr.contains("would overwrite")
  })
}

fn make_link(target: Path, at: Path) {
  main_host().edit_disk(disk => {
    with Fs, Disk, FileInfo, FileControl = edit disk {
      file_details.make_symlink(target, at) catch e { panic("{e}") }
    }
  })
}

test "a trace can't replace the recording through a link to where it will be" with scenarios {
  with_tool(() => {
    make_link("show", "latest")
    expect run_command("perform calm --save show --trace latest")
      == complaint(2, "latest would overwrite show")
  })
}

// Ways to name a file, each with the file that it leads to once `make_aliases` has run.
const aliases: List<(Text, Text)> = [
  ("to_calm", "calm"),
  ("show", "show"),
  ("to_show", "show"),
  ("to_here/show", "show"),
  ("sub/to_link", "show"),
  ("sub/show", "sub/show"),
  ("sub/to_show", "sub/show"),
]

fn make_aliases() {
  write_file("sub/other", "")
  make_link("calm", "to_calm")
  make_link("show", "to_show")
  make_link(".", "to_here")
  make_link("../to_show", "sub/to_link")
  make_link("show", "sub/to_show")
}

test "outputs are refused just if they share a file, however it's named" with scenarios {
  with_tool(() => {
    make_aliases()
    earlier: Text? = each(none, "an earlier show")
    if earlier is some(text) { write_file("show", text) }

    (save, saved_file) = each(aliases)
    (trace, traced_file) = each(aliases)
    outcome = run_command("perform calm --save {save} --trace {trace}")
    expect read_file("calm") == calm
    if saved_file == traced_file or saved_file == "calm" or traced_file == "calm" {
      expect outcome.exit_code == 2 and outcome.stderr.contains("would overwrite")
      expect read_file("show") == earlier and read_file("sub/show") is none
    } else {
      expect outcome.exit_code == 0
      expect bytes_of(saved_file).starts_with("CRUMBS")
      expect bytes_of(traced_file).starts_with("seconds,")
    }
  })
}

test "a damaged recording leaves no trace" with scenarios {
  with_tool(() => {
    expect run_command("perform calm --save show").exit_code == 0
    write_file("show", bytes_of("show") + [0])
    expect run_command("replay show --trace out.csv").exit_code == 2
    expect read_file("out.csv") is none
  })
}

test "a damaged recording sends no trace to standard output" with scenarios {
  damaged = concat([
    "CRUMBS",
    [0, 1, 29, 0, 0, 0, 0, 0, 0, 0],
    "dancer A at 0 0 0\n  hold 2ms\n",
    [u8(1); 1024],
    "oops",
  ])

  with_tool(() => {
    write_file("bad", damaged)
    expect run_command("replay bad --trace /dev/stdout")
      == complaint(2, "bad: the recording is damaged, since its checksum is wrong")
  })
}

const neighbors = """
  dancer Al at 0 0 0
    hold 1s
  dancer Bo at -30 0 6
    glide to 30 0 6 in 500ms

  """

const court = """
  # The court
  dancer Odette at -30 40 0
    glide to 30 40 0 in 1.5s

  dancer Odile at -30 0 0  # dancer Od
    hold 100ms
    dash to 30 0 0 in 50ms

  dancer Od at 0 -45 0
    glide to 0 -45 20 in 400ms
  dancer Page at 50 -50 0

  """

test "a crumb that's lost to a neighbor holds alone" with scenarios {
  expect_performance(neighbors, "--only Al", 0, [
    "Al  held  within 0.0 mm of its mark",
    "1 of 1 crumb held through 1,000 frames (1.000 s) and 1 s after.",
  ])
}

test "named dancers keep their order, and count once" with scenarios {
  expect_performance(neighbors, "--only Bo,Al,Bo", 1, [
    "Al  fell  left its trap at 0.236 s and hit the floor at 0.538 s",
    "Bo  fell  left its trap at 0.235 s and hit the floor at 0.556 s",
    "0 of 2 crumbs held through 1,000 frames (1.000 s) and 1 s after.",
  ])
}

test "the dance lasts until the last of the named dancers finishes" with scenarios {
  expect_performance(court, "--only Page,Od", 0, [
    "Od    held  within 0.4 mm of its mark",
    "Page  held  within 0.4 mm of its mark",
    "2 of 2 crumbs held through 400 frames (0.400 s) and 1 s after.",
  ])
}

test "a crumb that's lost to its own moves still falls" with scenarios {
  expect_performance(court, "--only Od,Odile", 1, [
    "Odile  fell  left its trap at 0.104 s and hit the floor at 0.268 s",
    "Od     held  within 0.2 mm of its mark",
    "1 of 2 crumbs held through 400 frames (0.400 s) and 1 s after.",
  ])
}

test "a name may start with a dash" with scenarios {
  expect_performance(calm + "dancer -h at 50 0 0\nhold 1ms", "--only -h", 0, [
    "-h  held  within 0.1 mm of its mark",
    "1 of 1 crumb held through 1 frame (0.001 s) and 1 s after.",
  ])
}

test "--only gives all that deleting the others does, even if there are none" with scenarios {
  (names, rest) = each(
    ("Zoë,Odette", "dancer Odette at 0 40 0\n" + mishaps.lines()[5..].join("\n")),
    ("Bo", mishaps.lines()[1..5].join("\n") + "\n"),
    ("Zoë,Bo,Odette", copy mishaps),
  )

  with_tool(() => {
    write_file("rest", rest)
    expected = run_command("perform rest --save rest.show --trace rest.csv")
    expect expected.exit_code == 1
    expect run_command("perform mishaps --only {names} --save show --trace only.csv") == expected
    expect bytes_of("only.csv") == bytes_of("rest.csv")
    expect bytes_of("show") == bytes_of("rest.show")
  })
}

fn expect_refusal(source: Str, names: Str, message: Str) {
  with_tool(() => {
    write_file("all", source)
    write_file("show", "an earlier show")
    expect run_command("perform all --only '{names}' --save show --trace only.csv")
      == complaint(2, message)
    expect read_file("show") == "an earlier show" and read_file("only.csv") is none
  })
}

test "--only refuses the first name that no dancer has" with scenarios {
  names = each("Od,odette", "odette,Al", "Page,odette")
  expect_refusal(court, names, `all: no dancer is named "odette"`)
}

test "--only refuses an empty name" with scenarios {
  expect_refusal(neighbors, each("Al,", ",Al", "Al,,Bo", ",", ""), "--only has an empty name")
}

test "--only refuses dancers with no move among them" with scenarios {
  expect_refusal(court, "Page", "all: a dance needs a dancer with a move")
}

test "a mistake in anyone's lines is reported, and before any bad name" with scenarios {
  expect_refusal(
    neighbors.replace("to 30", "to 90"),
    each("Al", "Bo", "Cy", "Al,", ""),
    "all: line 4: this leaves the stage, where x and y are within 80 mm and z is within 100 mm",
  )
}

test "only perform takes --only" with scenarios {
  with_tool(() => {
    expect run_command("perform --help").stdout.contains("--only NAMES")
    outcome = run_command("{each("replay", "rehearse")} calm --only Odette")
    expect outcome.exit_code == 2 and outcome.stderr.contains("unknown option")
  })
}

const leaps = """
  dancer Al at -30 0 0
    hold 0.1s
    glide to 30 0 0 in 45ms  # leap
    glide to 30 0 20 in 0.5s
    dash to -30 0 20 in 30ms
  dancer Bo at 0 50 0
    hold 123ms
    glide to 0 50 5 in 22ms
    hold 1s

  """

test "a rehearsal writes a dance that performs as it said" with scenarios {
  set_time_limit(120s)
  slowed = """
    Slowed 0.100 s to 0.145 s by 3: Al slipped on line 3, 55.5 mm from Bo.
    Slowed 0.645 s to 0.675 s by 4: Al slipped on line 5, 57.5 mm from Bo.

    """

  held = """
    Al  held  within 3.3 mm of its mark
    Bo  held  within 0.2 mm of its mark
    2 of 2 crumbs held through 1,325 frames (1.325 s) and 1 s after.

    """

  safe = """
    dancer Al at -30 0 0
      hold 0.1s
      glide to 30 0 0 in 135ms  # leap
      glide to 30 0 20 in 0.5s
      dash to -30 0 20 in 120ms
    dancer Bo at 0 50 0
      hold 169ms
      glide to 0 50 5 in 66ms
      hold 1090ms

    """

  with_tool(() => {
    write_file("duet", leaps)
    expect run_command("rehearse duet --write safe") == CommandResult { stdout: slowed + held }
    expect read_file("safe") == safe
    expect run_command("perform safe") == CommandResult { stdout: held }

    expect run_command("rehearse safe --write copy") == CommandResult { stdout: held }
    expect read_file("copy") == safe
  })
}

// Checks the answer, and that an earlier file is replaced just if the dance was mended.
fn expect_rehearsal(source: Str, options: Str, exit_code: u8, lines: [Str]) {
  with_tool(() => {
    write_file("draft", source)
    write_file("safe", "an earlier dance")
    expect run_command("rehearse draft --write safe {options}") == answer(exit_code, lines)
    expect (read_file("safe") == "an earlier dance") == (exit_code == 1)
  })
}

test "a slip in the second after the dance is blamed on its last passage" with scenarios {
  expect_rehearsal(last_dash, "", 0, [
    "Slowed 0.000 s to 0.066 s by 1.5: Hasty slipped after line 2.",
    "Hasty  held  within 3.7 mm of its mark",
    "1 of 1 crumb held through 99 frames (0.099 s) and 1 s after.",
  ])
}

test "--within slows a dance until its crumbs are that close" with scenarios {
  expect_rehearsal(last_dash, "--within 1.5", 0, [
    "Slowed 0.000 s to 0.066 s by 3: Hasty slipped on line 2.",
    "Hasty  held  within 1.0 mm of its mark",
    "1 of 1 crumb held through 198 frames (0.198 s) and 1 s after.",
  ])
}

test "a chain of overlapping moves is slowed as one" with scenarios {
  canon = """
    dancer Al at -30 0 0
      hold 10ms
      glide to 30 0 0 in 91ms
    dancer Bo at 0 50 0
      hold 70ms
      glide to 0 50 5 in 101ms
    dancer Cy at 0 -50 0
      hold 160ms
      glide to 0 -50 5 in 101ms
    """

  expect_rehearsal(canon, "", 0, [
    "Slowed 0.010 s to 0.261 s by 1.25: Al slipped on line 3, 54.7 mm from Bo.",
    "Al  held  within 3.0 mm of its mark",
    "Bo  held  within 0.3 mm of its mark",
    "Cy  held  within 0.4 mm of its mark",
    "3 of 3 crumbs held through 324 frames (0.324 s) and 1 s after.",
  ])
}

test "a passage that still slips at 8 can't be mended" with scenarios {
  set_time_limit(120s)
  expect_rehearsal(neighbors, "", 1, [
    "Can't mend 0.000 s to 0.500 s: Al slipped on line 2, 10.1 mm from Bo.",
  ])
}

test "a slip before any passage can't be mended" with scenarios {
  expect_rehearsal("dancer Al at 0 0 0\n  hold 1s\ndancer Bo at 3 0 6\n", "", 1, [
    "Can't mend the opening: Bo slipped after line 3, 6.7 mm from Al.",
  ])
}

test "a rehearsal's bad input exits with 2, and its lost output with 3" with scenarios {
  with_tool(() => {
    expect run_command("rehearse calm --write calm") == complaint(2, "calm would overwrite calm")
    expect run_command("rehearse typo") == run_command("perform typo")
    expect run_command("rehearse x") == run_command("perform x")
    expect run_command("rehearse calm --write nowhere/safe")
      == complaint(3, "nowhere/safe: no such file or folder")
  })
}

test "--within has to be above 0 and at most 4.2" with scenarios {
  with_tool(() => {
    expect run_command("rehearse calm --within 4.2").exit_code == 0
    for limit in ["0", "-1", "4.21", "nan", "inf", "1mm"] {
      outcome = run_command("rehearse calm --within {limit}")
      expect outcome.exit_code == 2 and outcome.stdout == "" and outcome.stderr.contains("--within")
    }
  })
}

test "a rehearsal can't replace its dance through a link" with scenarios {
  with_tool(() => {
    make_link("calm", "latest")
    expect run_command("rehearse calm --write latest")
      == complaint(2, "latest would overwrite calm")
  })
}

test "whatever fails, a written dance is the old one or the new one" with scenarios {
  set_time_limit(120s)
  with_tool(() => {
    write_file("safe", "an earlier dance")
    check_all_or_nothing("rehearse calm --write safe")
  })
}

// What `replay` plays, and what it refuses.
import crc
import server/scenarios { CommandResult, read_file, run_command, write_file }
import ../dance { read_dance }
import ../main { bytes_of, close_pair, complaint, with_tool }
import ../recording { Writer }
import ../solver { Solver }

test "a replay gives the same report, without the dance's file" with scenarios {
  with_tool(() => {
    live = run_command("perform mishaps --save show")
    write_file("mishaps", "")
    expect live.exit_code == 1
    expect run_command("replay show") == live
  })
}

test "a replay flies the saved phases, and doesn't solve the dance again" with scenarios {
  with_tool(() => {
    write_file("here", "dancer A at -40 0 0\nhold 200ms")
    expect run_command("perform here --save show").exit_code == 0

    // The crumb now starts 80 mm from the trap that was saved.
    saved = bytes_of("show")
    body = saved[..saved.size - 4].replace("at -40", "at +40")
    write_file("show", concat([body, crc.crc32(0, body).le_bytes()]))
    expect run_command("replay show").stdout.starts_with("A  fell")
  })
}

test "an old recording, whose phases change in a pause, replays as it was performed"
    with scenarios {
  dance = read_dance(close_pair)
  var solver = Solver(2), saved = List<u8>()
  frames = List.filled_by(10, _ => solver.solve(dance.marks(0)))
  var writer = Writer.begin(dance.written, part => saved.extend(part))
  writer.add_frames(frames, part => saved.extend(part))
  _ = writer.finish(part => saved.extend(part))

  // This is the checksum of the file that earlier versions saved.
  expect saved.le32(saved.size - 4) == 0x4ac1_b25f

  expected = """
    Low   fell  left its trap at 0.012 s and hit the floor at 0.153 s
    High  held  within 2.3 mm of its mark
    1 of 2 crumbs held through 10 frames (0.010 s) and 1 s after.

    """

  with_tool(() => {
    write_file("show", saved)
    expect run_command("replay show") == CommandResult { exit_code: 1, stdout: expected }
  })
}

test "a damaged recording gets no report, and sends no trace to standard output" with scenarios {
  with_tool(() => {
    expect run_command("perform calm --save show").exit_code == 0
    var saved = bytes_of("show")
    saved[100] ^= 1
    write_file("show", saved)
    expect run_command(each("replay show", "replay show --trace /dev/stdout"))
      == complaint(2, "show: the recording is damaged, since its checksum is wrong")

    expect run_command("replay calm") == complaint(2, "calm: this isn't a recording")
    expect run_command("replay x") == complaint(2, "x: no such file or folder")
  })
}

test "a damaged recording leaves no trace" with scenarios {
  with_tool(() => {
    expect run_command("perform calm --save show").exit_code == 0
    write_file("show", bytes_of("show") + [0])
    expect run_command("replay show --trace out.csv").exit_code == 2
    expect read_file("out.csv") is none
  })
}

test "a recording that ends within a frame sends no trace to standard output" with scenarios {
  with_tool(() => {
    write_file("brief", "dancer A at 0 0 0\n  hold 2ms\n")
    expect run_command("perform brief --save show").exit_code == 0
    write_file("show", bytes_of("show")[..645])
    expect run_command("replay show --trace /dev/stdout")
      == complaint(2, "show: the recording is cut short")
  })
}

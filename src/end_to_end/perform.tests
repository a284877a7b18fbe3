// The report, the exit code and the trace of `perform`.
import server/scenarios { CommandResult, read_file, run_command, write_file }
import ../main { answer, bytes_of, close_pair, complaint, expect_performance, last_dash, with_tool }

test "a dance that stays up exits with 0" with scenarios {
  with_tool(() => {
    expect run_command("perform calm") == CommandResult {
      stdout: "Odette  held  within 0.0 mm of its mark\n1 of 1 crumb held through 3 frames (0.003 s) and 1 s after.\n",
    }
  })
}

test "the report says who fell and when" with scenarios {
  expected = """
    Odette  held     within 0.1 mm of its mark
    Bo      fell     left its trap at 0.005 s and hit the floor at 0.162 s
    Zoë     strayed  left its trap at 0.100 s and ended in the air, 4.9 mm from its mark
    1 of 3 crumbs held through 250 frames (0.250 s) and 1 s after.

    """

  with_tool(() => {
    expect run_command("perform mishaps") == CommandResult { exit_code: 1, stdout: expected }
  })
}

test "a dance that can't be read exits with 2" with scenarios {
  with_tool(() => {
    expect run_command("perform x") == complaint(2, "x: no such file or folder")
    expect run_command("perform typo")
      == complaint(2, "typo: line 2: expected: dancer NAME at X Y Z")

    write_file("empty", "")
    expect run_command("perform empty") == complaint(2, "empty: a dance needs a dancer with a move")

    expect run_command("").exit_code == 2
    expect run_command("--help").stdout.contains("perform")
  })
}

test "a circle that leaves the stage midway is refused, by its line" with scenarios {
  arc = """
    dancer A at 60 -30 0
      circle -180 around 60 0 in 1s
      circle -180 around 60 0 in 1s
    """

  with_tool(() => {
    write_file("arc", arc)
    expect run_command("perform arc") == complaint(
      2,
      "arc: line 3: this leaves the stage, where x and y are within 80 mm and z is within 100 mm",
    )
  })
}

test "a spiral that was saved on Windows is performed" with scenarios {
  spiral = "\u{feff}# A spiral, saved on Windows\r\ndancer Zoë at 30 0 -20\r\n"
    + "\tcircle -270 around 0 0 rising 40 in 0.6s  # clockwise\r\n"
    + "\tglide to 0 20 20 in 200ms\r\n"

  expect_performance(spiral, "", 0, [
    "Zoë  held  within 0.4 mm of its mark",
    "1 of 1 crumb held through 800 frames (0.800 s) and 1 s after.",
  ])
}

test "a trace follows each crumb, and a replay's is the same" with scenarios {
  with_tool(() => {
    expect run_command("perform mishaps --save show --trace live.csv").exit_code == 1
    expect run_command("replay show --trace again.csv").exit_code == 1
    expect bytes_of("again.csv") == bytes_of("live.csv")

    trace = read_file("live.csv") else panic("there's no trace")
    lines = trace.lines()
    expect lines.size == 1 + 3 * 1250
    expect lines[0] == "seconds,dancer,x,y,z,miss,state"
    expect lines[1].starts_with("0.001,Odette,") and lines[1].ends_with(",held")

    // The report says that Bo lands at 0.162 s.
    expect lines.first_where(line => line.contains(",-110.0000,")) is some(landing)
      and landing.starts_with("0.162,Bo,")
    expect lines.all(line => line.ends_with(",fell") == line.contains(",-110.0000,"))
  })
}

test "a dash that ends the dance drops its crumb" with scenarios {
  expected = """
    Hasty  fell  left its trap at 0.067 s and hit the floor at 0.156 s
    0 of 1 crumb held through 66 frames (0.066 s) and 1 s after.

    """

  with_tool(() => {
    write_file("last", last_dash)
    expect run_command("perform last") == CommandResult { exit_code: 1, stdout: expected }
  })
}

test "a crumb that's in the air as the dance ends is followed to the floor" with scenarios {
  expect_performance("dancer Hasty at -30 0 0\nhold 100ms\ndash to 30 0 0 in 50ms", "", 1, [
    "Hasty  fell  left its trap at 0.105 s and hit the floor at 0.390 s",
    "0 of 1 crumb held through 150 frames (0.150 s) and 1 s after.",
  ])
}

test "a crumb that's still in the air a second later has strayed" with scenarios {
  expect_performance("dancer Dozy at 0 0 0\nhold 100ms\ndash to 0 0 4 in 1ms", "", 1, [
    "Dozy  strayed  left its trap at 0.101 s and ended in the air, 4.6 mm from its mark",
    "0 of 1 crumb held through 101 frames (0.101 s) and 1 s after.",
  ])
}

test "a gentle ending holds" with scenarios {
  expect_performance("dancer Grace at -30 0 0\nglide to 30 0 10 in 1s", "", 0, [
    "Grace  held  within 0.2 mm of its mark",
    "1 of 1 crumb held through 1,000 frames (1.000 s) and 1 s after.",
  ])
}

test "a dance of one frame gets its second too" with scenarios {
  expect_performance("dancer Still at 0 0 0\nhold 1ms", "", 0, [
    "Still  held  within 0.0 mm of its mark",
    "1 of 1 crumb held through 1 frame (0.001 s) and 1 s after.",
  ])
}

test "a dance that ends with a hold can lose a crumb afterward" with scenarios {
  expect_performance("dancer Al at 0 0 0\nhold 10ms\ndancer Bo at 3 0 6", "", 1, [
    "Al  strayed  left its trap at 0.033 s and ended in the air, 2.3 mm from its mark",
    "Bo  strayed  left its trap at 0.029 s and ended in the air, 2.6 mm from its mark",
    "0 of 2 crumbs held through 10 frames (0.010 s) and 1 s after.",
  ])
}

test "a dance that ends with a full batch has each of its crumbs judged" with scenarios {
  trio = """
    dancer Grace at -30 40 0
      glide to 30 40 0 in 256ms
    dancer Hasty at 32 -8 32
      hold 190ms
      dash to 52 -41 -19 in 66ms
    dancer Dozy at -30 -40 0
      hold 100ms
      dash to -30 -40 5 in 1ms
    """

  expect_performance(trio, "", 1, [
    "Grace  held     within 0.6 mm of its mark",
    "Hasty  fell     left its trap at 0.197 s and hit the floor at 0.324 s",
    "Dozy   strayed  left its trap at 0.101 s and ended in the air, 4.8 mm from its mark",
    "1 of 3 crumbs held through 256 frames (0.256 s) and 1 s after.",
  ])
}

test "the second after the dance is in the trace, and not in the recording" with scenarios {
  with_tool(() => {
    write_file("last", last_dash)
    expect run_command("perform last --save show --trace live.csv").exit_code == 1
    expect bytes_of("show").size == 16 + last_dash.size + 66 * 512 + 4

    trace = read_file("live.csv") else panic("there's no trace")
    lines = trace.lines()
    expect lines.size == 1 + 1066
    for frame in 1..=1066 {
      state = if frame < 67 { "held" } else if frame < 156 { "strayed" } else { "fell" }
      expect lines[frame].starts_with("{frame / 1000}.{(frame % 1000).zero_pad(3)},Hasty,")
      expect lines[frame].ends_with(",{state}")
    }
  })
}

test "a still pair holds, far apart" with scenarios {
  expect_performance("dancer A at 80 0 60\ndancer B at -80 0 60\nhold 3s", "", 0, [
    "A  held  within 0.8 mm of its mark",
    "B  held  within 0.7 mm of its mark",
    "2 of 2 crumbs held through 3,000 frames (3.000 s) and 1 s after.",
  ])
}

test "a pair holds through moves that go nowhere, as it does when still" with scenarios {
  idle = """
    dancer A at 80 0 60
      glide to 80 0 60 in 400ms
      circle 90 around 80 0 in 400ms
    dancer B at -80 0 60
      dash to -80 0 60 in 300ms
      circle 0 around 0 0 in 500ms
    """

  expect_performance(idle, "", 0, [
    "A  held  within 0.8 mm of its mark",
    "B  held  within 0.7 mm of its mark",
    "2 of 2 crumbs held through 800 frames (0.800 s) and 1 s after.",
  ])
}

test "a still column holds" with scenarios {
  column = "dancer A at 0 0 -85\ndancer B at 0 0 -35\ndancer C at 0 0 15\nhold 2s"
  expect_performance(column, "", 0, [
    "A  held  within 0.1 mm of its mark",
    "B  held  within 0.0 mm of its mark",
    "C  held  within 0.0 mm of its mark",
    "3 of 3 crumbs held through 2,000 frames (2.000 s) and 1 s after.",
  ])
}

test "a square holds while it's still for a long time" with scenarios {
  set_time_limit(480s)
  square = """
    dancer A at 75 75 -30
      hold 20s
    dancer B at -75 75 -30
    dancer C at -75 -75 -30
    dancer D at 75 -75 -30
    """

  // This dance is too long to be worth replaying and tracing too.
  with_tool(() => {
    write_file("square", square)
    expect run_command("perform square") == answer(0, [
      "A  held  within 0.6 mm of its mark",
      "B  held  within 0.7 mm of its mark",
      "C  held  within 1.7 mm of its mark",
      "D  held  within 0.4 mm of its mark",
      "4 of 4 crumbs held through 20,000 frames (20.000 s) and 1 s after.",
    ])
  })
}

test "a pose that follows a move holds" with scenarios {
  pose = """
    dancer A at 60 0 60
      glide to 80 0 60 in 500ms
      hold 3s
    dancer B at -60 0 60
      glide to -80 0 60 in 500ms
    """

  expect_performance(pose, "", 0, [
    "A  held  within 0.6 mm of its mark",
    "B  held  within 0.4 mm of its mark",
    "2 of 2 crumbs held through 3,500 frames (3.500 s) and 1 s after.",
  ])
}

test "a close pair holds through a pause, and the second after it" with scenarios {
  expect_performance(close_pair, "", 0, [
    "Low   held  within 2.3 mm of its mark",
    "High  held  within 2.8 mm of its mark",
    "2 of 2 crumbs held through 10 frames (0.010 s) and 1 s after.",
  ])
}

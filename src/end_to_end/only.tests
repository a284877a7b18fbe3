// Performing just some dancers, with `--only`.
import server/scenarios { read_file, run_command, write_file }
import ../main {
  answer, bytes_of, calm, complaint, expect_performance, mishaps, neighbors, with_tool,
}

const court = """
  # The court
  dancer Odette at -30 40 0
    glide to 30 40 0 in 1.5s

  dancer Odile at -30 0 0  # dancer Od
    hold 100ms
    dash to 30 0 0 in 50ms

  dancer Od at 0 -45 0
    glide to 0 -45 20 in 400ms
  dancer Page at 50 -50 0

  """

test "a crumb that's lost to a neighbor holds alone" with scenarios {
  expect_performance(neighbors, "--only Al", 0, [
    "Al  held  within 0.0 mm of its mark",
    "1 of 1 crumb held through 1,000 frames (1.000 s) and 1 s after.",
  ])
}

test "named dancers keep their order, and count once" with scenarios {
  expect_performance(neighbors, "--only Bo,Al,Bo", 1, [
    "Al  fell  left its trap at 0.236 s and hit the floor at 0.538 s",
    "Bo  fell  left its trap at 0.235 s and hit the floor at 0.556 s",
    "0 of 2 crumbs held through 1,000 frames (1.000 s) and 1 s after.",
  ])
}

test "the dance lasts until the last of the named dancers finishes" with scenarios {
  expect_performance(court, "--only Page,Od", 0, [
    "Od    held  within 0.4 mm of its mark",
    "Page  held  within 0.4 mm of its mark",
    "2 of 2 crumbs held through 400 frames (0.400 s) and 1 s after.",
  ])
}

test "a crumb that's lost to its own moves still falls" with scenarios {
  expect_performance(court, "--only Od,Odile", 1, [
    "Odile  fell  left its trap at 0.104 s and hit the floor at 0.268 s",
    "Od     held  within 0.2 mm of its mark",
    "1 of 2 crumbs held through 400 frames (0.400 s) and 1 s after.",
  ])
}

test "a recording of the named dancers replays with its trace thrown away" with scenarios {
  trio = """
    # A trio
    dancer Al at -30 40 0
      glide to 0 40 0 in 300ms
    dancer Bo at 0 0 0
      hold 2s
    dancer Cy at -30 -40 0
      hold 50ms
      dash to 30 -40 0 in 20ms
    """

  expected = answer(1, [
    "Al  held  within 0.3 mm of its mark",
    "Cy  fell  left its trap at 0.052 s and hit the floor at 0.210 s",
    "1 of 2 crumbs held through 300 frames (0.300 s) and 1 s after.",
  ])

  with_tool(() => {
    write_file("trio", trio)
    expect run_command("perform trio --only Cy,Al --save pair") == expected
    expect run_command("replay pair --trace /dev/null") == expected
  })
}

test "a name may start with a dash" with scenarios {
  expect_performance(calm + "dancer -h at 50 0 0\nhold 1ms", "--only -h", 0, [
    "-h  held  within 0.1 mm of its mark",
    "1 of 1 crumb held through 1 frame (0.001 s) and 1 s after.",
  ])
}

test "--only gives all that deleting the others does, even if there are none" with scenarios {
  (names, rest) = each(
    ("Zoë,Odette", "dancer Odette at 0 40 0\n" + mishaps.lines()[5..].join("\n")),
    ("Bo", mishaps.lines()[1..5].join("\n") + "\n"),
    ("Zoë,Bo,Odette", copy mishaps),
  )

  with_tool(() => {
    write_file("rest", rest)
    expected = run_command("perform rest --save rest.show --trace rest.csv")
    expect expected.exit_code == 1
    expect run_command("perform mishaps --only {names} --save show --trace only.csv") == expected
    expect bytes_of("only.csv") == bytes_of("rest.csv")
    expect bytes_of("show") == bytes_of("rest.show")
  })
}

fn expect_refusal(source: Str, names: Str, message: Str) {
  with_tool(() => {
    write_file("all", source)
    write_file("show", "an earlier show")
    expect run_command("perform all --only '{names}' --save show --trace only.csv")
      == complaint(2, message)
    expect read_file("show") == "an earlier show" and read_file("only.csv") is none
  })
}

test "--only refuses the first name that no dancer has" with scenarios {
  names = each("Od,odette", "odette,Al", "Page,odette")
  expect_refusal(court, names, `all: no dancer is named "odette"`)
}

test "--only refuses an empty name" with scenarios {
  expect_refusal(neighbors, each("Al,", ",Al", "Al,,Bo", ",", ""), "--only has an empty name")
}

test "--only refuses dancers with no move among them" with scenarios {
  expect_refusal(court, "Page", "all: a dance needs a dancer with a move")
}

test "a mistake in anyone's lines is reported, and before any bad name" with scenarios {
  expect_refusal(
    neighbors.replace("to 30", "to 90"),
    each("Al", "Bo", "Cy", "Al,", ""),
    "all: line 4: this leaves the stage, where x and y are within 80 mm and z is within 100 mm",
  )
}

test "only perform takes --only" with scenarios {
  with_tool(() => {
    expect run_command("perform --help").stdout.contains("--only NAMES")
    outcome = run_command("{each("replay", "rehearse")} calm --only Odette")
    expect outcome.exit_code == 2 and outcome.stderr.contains("unknown option")
  })
}

// The answers of `rehearse`, and the dances that it writes.
import server/scenarios { CommandResult, read_file, run_command, write_file }
import ../main { answer, complaint, last_dash, neighbors, with_tool }

const leaps = """
  dancer Al at -30 0 0
    hold 0.1s
    glide to 30 0 0 in 45ms  # leap
    glide to 30 0 20 in 0.5s
    dash to -30 0 20 in 30ms
  dancer Bo at 0 50 0
    hold 123ms
    glide to 0 50 5 in 22ms
    hold 1s

  """

test "a rehearsal writes a dance that performs as it said" with scenarios {
  set_time_limit(120s)
  slowed = """
    Slowed 0.100 s to 0.145 s by 3: Al slipped on line 3, 55.5 mm from Bo.
    Slowed 0.645 s to 0.675 s by 4: Al slipped on line 5, 57.5 mm from Bo.

    """

  held = """
    Al  held  within 3.3 mm of its mark
    Bo  held  within 0.2 mm of its mark
    2 of 2 crumbs held through 1,325 frames (1.325 s) and 1 s after.

    """

  safe = """
    dancer Al at -30 0 0
      hold 0.1s
      glide to 30 0 0 in 135ms  # leap
      glide to 30 0 20 in 0.5s
      dash to -30 0 20 in 120ms
    dancer Bo at 0 50 0
      hold 169ms
      glide to 0 50 5 in 66ms
      hold 1090ms

    """

  with_tool(() => {
    write_file("duet", leaps)
    expect run_command("rehearse duet --write safe") == CommandResult { stdout: slowed + held }
    expect read_file("safe") == safe
    expect run_command("perform safe") == CommandResult { stdout: held }

    expect run_command("rehearse safe --write copy") == CommandResult { stdout: held }
    expect read_file("copy") == safe
  })
}

// Checks the answer, and that an earlier file is replaced just if the dance was mended.
fn expect_rehearsal(source: Str, options: Str, exit_code: u8, lines: [Str]) {
  with_tool(() => {
    write_file("draft", source)
    write_file("safe", "an earlier dance")
    expect run_command("rehearse draft --write safe {options}") == answer(exit_code, lines)
    expect (read_file("safe") == "an earlier dance") == (exit_code == 1)
  })
}

test "a still cast holds in a rehearsal" with scenarios {
  five = """
    dancer A at 0 0 -52
      hold 1s
    dancer B at 0 0 16
    dancer C at 0 0 58
    dancer D at 0 0 99
    dancer E at 0 0 -93
    """

  expect_rehearsal(five, "", 0, [
    "A  held  within 0.1 mm of its mark",
    "B  held  within 0.7 mm of its mark",
    "C  held  within 2.1 mm of its mark",
    "D  held  within 1.1 mm of its mark",
    "E  held  within 0.2 mm of its mark",
    "5 of 5 crumbs held through 1,000 frames (1.000 s) and 1 s after.",
  ])
}

test "a slip in the second after the dance is blamed on its last passage" with scenarios {
  expect_rehearsal(last_dash, "", 0, [
    "Slowed 0.000 s to 0.066 s by 1.5: Hasty slipped after line 2.",
    "Hasty  held  within 3.7 mm of its mark",
    "1 of 1 crumb held through 99 frames (0.099 s) and 1 s after.",
  ])
}

test "--within slows a dance until its crumbs are that close" with scenarios {
  expect_rehearsal(last_dash, "--within 1.5", 0, [
    "Slowed 0.000 s to 0.066 s by 3: Hasty slipped on line 2.",
    "Hasty  held  within 1.0 mm of its mark",
    "1 of 1 crumb held through 198 frames (0.198 s) and 1 s after.",
  ])
}

test "a chain of overlapping moves is slowed as one" with scenarios {
  canon = """
    dancer Al at -30 0 0
      hold 10ms
      glide to 30 0 0 in 91ms
    dancer Bo at 0 50 0
      hold 70ms
      glide to 0 50 5 in 101ms
    dancer Cy at 0 -50 0
      hold 160ms
      glide to 0 -50 5 in 101ms
    """

  expect_rehearsal(canon, "", 0, [
    "Slowed 0.010 s to 0.261 s by 1.25: Al slipped on line 3, 54.7 mm from Bo.",
    "Al  held  within 3.0 mm of its mark",
    "Bo  held  within 0.3 mm of its mark",
    "Cy  held  within 0.4 mm of its mark",
    "3 of 3 crumbs held through 324 frames (0.324 s) and 1 s after.",
  ])
}

test "a glide that goes nowhere still joins two passages" with scenarios {
  bridge = """
    dancer Al at -30 0 0
      glide to 30 0 0 in 60ms
      hold 40ms
      glide to 30 0 5 in 100ms
    dancer Bo at 0 50 0
      hold 50ms
      glide to 0 50 0 in 60ms
    """

  expect_rehearsal(bridge, "", 0, [
    "Slowed 0.000 s to 0.200 s by 2: Al slipped on line 2, 55.4 mm from Bo.",
    "Al  held  within 1.9 mm of its mark",
    "Bo  held  within 0.3 mm of its mark",
    "2 of 2 crumbs held through 400 frames (0.400 s) and 1 s after.",
  ])
}

test "a passage that still slips at 8 can't be mended" with scenarios {
  set_time_limit(120s)
  expect_rehearsal(neighbors, "", 1, [
    "Can't mend 0.000 s to 0.500 s: Al slipped on line 2, 10.1 mm from Bo.",
  ])
}

test "a slip before any passage can't be mended" with scenarios {
  expect_rehearsal("dancer Al at 0 0 0\n  hold 1s\ndancer Bo at 3 0 6\n", "", 1, [
    "Can't mend the opening: Bo slipped after line 3, 6.7 mm from Al.",
  ])
}

test "a rehearsal's bad input exits with 2, and its lost output with 3" with scenarios {
  with_tool(() => {
    expect run_command("rehearse calm --write calm") == complaint(2, "calm would overwrite calm")
    expect run_command("rehearse typo") == run_command("perform typo")
    expect run_command("rehearse x") == run_command("perform x")
    expect run_command("rehearse calm --write nowhere/safe")
      == complaint(3, "nowhere/safe: no such file or folder")
  })
}

test "--within has to be above 0 and at most 4.2" with scenarios {
  with_tool(() => {
    expect run_command("rehearse calm --within 4.2").exit_code == 0
    for limit in ["0", "-1", "4.21", "nan", "inf", "1mm"] {
      outcome = run_command("rehearse calm --within {limit}")
      expect outcome.exit_code == 2 and outcome.stdout == "" and outcome.stderr.contains("--within")
    }
  })
}

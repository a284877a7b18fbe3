// These tests run the real main on a simulated machine.
import server/scenarios { CommandResult, run_command }

const calm = "dancer Odette at 0 0 0\nhold 3ms\n"

const mishaps = """
  dancer Odette at 0 40 0
  dancer Bo at -40 -10 0
    hold 4ms
    dash to 40 -10 0 in 1ms
    hold 245ms
  dancer Zoë at 0 -45 0
    hold 99ms
    dash to 0 -45 5 in 1ms
  """

fn with_tool(scene: fn()) {
  files = [("calm", calm.bytes), ("mishaps", mishaps.bytes), ("typo", "\ndancer A at 0 0".bytes)]
  scenarios.run(main, autostart: false, files: files, scene)
}

test "a dance that stays up exits with 0" with scenarios {
  with_tool(() => {
    expect run_command("perform calm") == CommandResult {
      stdout: "Odette  held  within 0.0 mm of its mark\n1 of 1 crumb held through 3 frames (0.003 s).\n",
    }
  })
}

test "the report says who fell and when" with scenarios {
  expected = """
    Odette  held     within 0.1 mm of its mark
    Bo      fell     left its trap at 0.005 s and hit the floor at 0.162 s
    Zoë     strayed  left its trap at 0.100 s and ended in the air, 4.8 mm from its mark
    1 of 3 crumbs held through 250 frames (0.250 s).

    """

  with_tool(() => {
    expect run_command("perform mishaps") == CommandResult { exit_code: 1, stdout: expected }
  })
}

test "a dance that can't be read exits with 2" with scenarios {
  with_tool(() => {
    expect run_command("perform x")
      == CommandResult { exit_code: 2, stderr: "crumbs: x: no such file or folder\n" }
    expect run_command("perform typo") == CommandResult {
      exit_code: 2,
      stderr: "crumbs: typo: line 2: expected: dancer NAME at X Y Z\n",
    }

    expect run_command("").exit_code == 2
    expect run_command("--help").stdout.contains("perform")
  })
}

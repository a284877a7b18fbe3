// What the tests in end_to_end/ share. They run the real main on a simulated machine.
import server/scenarios { CommandResult, read_file, read_file_bytes, run_command, write_file }

pub const calm = "dancer Odette at 0 0 0\nhold 3ms\n"

pub const last_dash = "dancer Hasty at 32 -8 32\n  dash to 52 -41 -19 in 66ms\n"

pub const mishaps = """
  dancer Odette at 0 40 0
  dancer Bo at -40 -10 0
    hold 4ms
    dash to 40 -10 0 in 1ms
    hold 245ms
  dancer Zoë at 0 -45 0
    hold 99ms
    dash to 0 -45 5 in 1ms
  """

pub const close_pair = "dancer Low at 0 0 61.5\nhold 10ms\ndancer High at 0 0 78.5\nhold 10ms"

pub const neighbors = """
  dancer Al at 0 0 0
    hold 1s
  dancer Bo at -30 0 6
    glide to 30 0 6 in 500ms

  """

pub fn with_tool(scene: fn()) {
  files = [("calm", calm.bytes), ("mishaps", mishaps.bytes), ("typo", "\ndancer A at 0 0".bytes)]
  scenarios.run(main, autostart: false, files: files, scene)
}

pub fn bytes_of(name: Str) -> List<u8> { read_file_bytes(name) else panic("{name} is missing") }

// A run that prints just these lines.
pub fn answer(exit_code: u8, lines: [Str]) -> CommandResult {
  CommandResult { exit_code, stdout: lines.join("\n") + "\n" }
}

// A run that prints just this message.
pub fn complaint(exit_code: u8, message: Str) -> CommandResult {
  CommandResult { exit_code, stderr: "crumbs: {message}\n" }
}

// Checks the report and the exit code, and that a replay has the same ones and the same trace.
pub fn expect_performance(source: Str, options: Str, exit_code: u8, lines: [Str]) {
  expected = answer(exit_code, lines)
  with_tool(() => {
    write_file("dance", source)
    expect run_command("perform dance {options} --save show --trace live.csv") == expected
    expect read_file("dance") == source
    expect run_command("replay show --trace again.csv") == expected
    expect bytes_of("again.csv") == bytes_of("live.csv")
  })
}

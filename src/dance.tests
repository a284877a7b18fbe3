// Reads a dance at its written times, for the tests of other modules.
pub fn read_dance(source: Str) -> Dance { Dance(Choreography.parse(source)) }

test "a dance can't be slowed beyond counting" {
  written = Choreography.parse("dancer A at 0 0 0" + "\nglide to 1 0 0 in 9000y".repeat(250))
  var timing = Timing()
  timing.slow(written.passages()[0], :eightfold)
  expect Dance.retimed(written, timing) fails Mistake { line: none, problem: :too_long }
}

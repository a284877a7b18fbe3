import vectors { vec3 }
import ./dance { read_dance }
import ./device { Phases }
import ./solver { Solver }

// Returns the dancer and the frame.
fn first_slip(choreography: Str, within: F64?) -> (Size, Size)? {
  var performance = Performance(read_dance(choreography))
  var solver = Solver(performance.performers.size), frames = List<Phases>()
  solver.solve_batch(performance.dance.value, 0, performance.dance.frames, edit frames)
  for batch in frames.chunks(4) {
    performance.play(batch)
    if find(performance, within) is some(slip) { return (slip.dancer, slip.frame) }
  }

  none
}

test "the earliest slip is found, and the first dancer's on a tie" {
  trio = """
    dancer A at 0 -50 0
      hold 6ms
      dash to 9 -50 0 in 1ms
    dancer B at 0 0 0
      hold 5ms
      dash to 9 0 0 in 1ms
    dancer C at 0 50 0
      hold 5ms
      dash to 20 50 0 in 1ms
    """

  expect first_slip(trio, none) == (1, 6)
}

test "a crumb that's still in its trap only slips if it's beyond the limit" {
  nudge = "dancer A at 0 0 0\nhold 3ms\ndash to 2 0 0 in 1ms"
  expect first_slip(nudge, each(none, 2.1)) is none
  expect first_slip(nudge, 1.5) == (0, 4)
}

test "a slip's line starts before it, and ends at or after it" {
  duet = read_dance("dancer A at 0 0 0\nhold 2ms\n# and then\nhold 3ms\ndancer B at 50 0 0")
  (dancer, frame, line, has_finished) = each(
    (0, 1, 2, false),
    (0, 2, 2, false),
    (0, 3, 4, false),
    (0, 5, 4, false),
    (0, 6, 4, true),
    (1, 1, 5, true),
  )

  slip = Slip(duet, dancer, frame)
  expect slip.line == line and slip.has_finished == has_finished
}

// The dancer who slipped is the first, at 0.
fn nearest_of(places: [F64]) -> Size? { nearest(places.map(x => vec3(x, 0.0, 0.0)), 0)?.dancer }

test nearest_of {
  [0.0]                      => none
  [0.0, 0.0]                 => 1
  [0.0, 50.0, -20.0, 30.0]   => 2
  [0.0, 50.0, 20.04, -19.96] => 2
  [0.0, 20.051, -20.049]     => 2
}

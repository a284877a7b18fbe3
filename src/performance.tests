import random
import ./dance { read_dance }
import ./original
import ./solver { Solver }

fn solved(dance: Dance) -> List<Phases> {
  var solver = Solver(dance.routes.size), frames = List<Phases>()
  solver.solve_batch(dance, 0, dance.frames, edit frames)
  frames
}

fn fates_of(choreography: Str) -> List<Fate> {
  var performance = Performance(read_dance(choreography))
  performance.play(solved(performance.dance.value))
  while not performance.is_over() { performance.linger() }

  fates = performance.performers.map(performer => performer.fate)
  expect performance.is_flawless() == fates.all(fate => fate == :held)
  fates
}

test "a gentle move keeps its crumb, and the same move as a lurch drops it" {
  expect fates_of("dancer A at 0 0 0\nglide to 20 0 0 in 200ms\nhold 100ms") == [:held]

  // The trap moves 5 mm in each frame, and a crumb needs at least 150 ms to fall 110 mm.
  expect fates_of("dancer A at 0 0 0\nhold 10ms\ndash to 60 0 0 in 12ms\nhold 300ms")
    is [:fell(11, 160..=220)]
}

// Half of the coordinates are at the edge of the stage, where traps are weakest.
fn somewhere(edit rng: random.Rng) -> Text {
  [80, 80, 100]
    .map(
      edge => "{if rng.below(2) == 0 { edge * (2 * rng.below(2) - 1) } else { rng.below(2 * edge + 1) - edge }}"
    )
    .join(" ")
}

test "a gentle solo stays up, anywhere on the stage" {
  set_time_limit(120s)
  var rng = random.new(u64(each(0..24)))
  solo = """
    dancer A at {somewhere(edit rng)}
      hold {1 + rng.below(300)}ms
      glide to {somewhere(edit rng)} in 1s
    """

  expect fates_of(solo) == [:held]
}

test "one dancer's lurch doesn't drop the other" {
  fates = fates_of("""
    dancer A at 0 30 0
    dancer B at -30 -20 0
      dash to 30 -20 0 in 1ms
      hold 300ms
    """)

  expect fates is [:held, :fell(1, _)]
}

test "a crumb that's left hanging in the next node has strayed, and hasn't fallen" {
  expect fates_of("dancer A at 0 0 0\nhold 5ms\ndash to 0 0 5 in 1ms\nhold 300ms") == [:strayed(6)]
}

test "a crumb that's still dropping when the dance ends goes on to fall" {
  expect fates_of("dancer A at 0 0 0\ndash to 60 0 0 in 1ms\nhold 20ms") == [:fell(1, 160)]
}

test "crumbs follow the phases that are played, and not the choreography" {
  var performance = Performance(read_dance("dancer A at 40 0 0\nhold 250ms"))
  var solver = Solver(1)
  elsewhere = solver.solve([Point { x: -40.0, y: 30.0, z: 0.0 }])
  while performance.is_dancing() { performance.play([elsewhere]) }
  expect performance.performers[0].fate is :fell(_, _)
}

test "crumbs fly exactly as in the original, while they hold, drop and lie on the floor" {
  var performance = Performance(read_dance("""
    dancer A at 0 30 0
      circle 20 around 0 0 rising 2 in 90ms
    dancer B at -30 -20 -100
      dash to 30 -20 -60 in 1ms
    dancer C at 50 0 20
    """))

  // However the frames are cut into batches, each pose is the one for its own frame.
  batch = each(1, 7, 90)
  frames = solved(performance.dance.value)
  var models = performance.dance.marks(0).map(position => original.Crumb { position })
  for some_frames in frames.chunks(batch) {
    played = performance.frames_played
    performance.play(some_frames)
    for n, phases in some_frames {
      marks = performance.dance.marks(played + n + 1)
      for i, edit model in models {
        model.fly(phases)
        expect performance.pose(i, n).position == model.position
        expect performance.pose(i, n).miss == (model.position - marks[i]).length()
      }
    }
  }

  expect performance.performers.map(each => each.crumb.position)
    == models.map(model => model.position)

  expect performance.performers[1].fate is :fell(_, _)
}

test "after the dance, crumbs fly as in the original, with the last frame's phases and marks" {
  var performance = Performance(read_dance("""
    dancer A at 0 30 0
      dash to 2 30 1 in 20ms
    dancer B at -30 -20 0
      dash to 30 -20 0 in 20ms
    """))

  frames = solved(performance.dance.value)
  var models = performance.dance.marks(0).map(position => original.Crumb { position })
  performance.play(frames)
  for phases in frames {
    for edit model in models { model.fly(phases) }
  }

  ends = [Point { x: 2.0, y: 30.0, z: 1.0 }, Point { x: 30.0, y: -20.0, z: 0.0 }]
  while not performance.is_over() {
    performance.linger()
    for n in 0..performance.latest_frames {
      for i, edit model in models {
        model.fly(frames[19])
        expect performance.pose(i, n).position == model.position
        expect performance.pose(i, n).miss == (model.position - ends[i]).length()
      }
    }
  }

  expect performance.frames_played == 1020
  expect performance.performers.map(each => each.fate) is [:held, :fell(_, _)]
}

import random
import vectors { vec3 }
import ./device { random_phases }

// These counts give no duet, a crumb that's left over, and several duets. The frames take one turn,
// end just as a turn does, or need another.
test "each crumb's track is the one that it would have alone" {
  (crumb_count, frame_count) = (each(0, 1, 2, 5), each(1, turn_frames, turn_frames + 1))
  var rng = random.new(1), scratch = Scratch()
  frames = List.filled_by(frame_count, _ => random_phases(edit rng))

  // The first crumb lands partway through, and leaves its partner flying.
  crumbs = List.filled_by(crumb_count, i => Crumb.at_rest(vec3(F64(i), 0.0, F64(i * 40) - 109.9)))
  tracks = fly_all(crumbs, frames)
  expect tracks.size == crumbs.size
  for i, start in crumbs {
    var alone = copy start, expected: Track = [start]
    for phases in frames {
      alone.fly(Field(phases), edit scratch)
      expected.push(alone)
    }

    expect tracks[i] == expected
    expect alone.is_on_floor() == (i == 0 and frame_count > 1)
  }
}

import random

// Draws a frame's phases, for the tests of other modules.
pub fn random_phases(edit rng: random.Rng) -> Phases {
  var phases: Phases = [0; transducer_count]
  for edit phase in phases { phase = Phase(rng.below(32)) }
  phases
}

fn rounded(re: F32, im: F32) -> Phase {
  round_phases(Phasors { re: [re; transducer_count], im: [im; transducer_count] })[0]
}

test rounded {
  1.0, 0.0     => 0
  1.0, 1.0     => 4
  0.0, 1.0     => 8
  -1.0, 0.0    => 16
  0.0, -1.0    => 24
  1.0, -0.2    => 31
  1.0, -0.0001 => 0
  0.0, 0.0     => 0
}

test "every angle is rounded to the nearest step, whatever its phasor's length" {
  length = each(1e-20, 1.0, 1e20)

  // This is 16 angles to a step, and none is exactly halfway between two.
  var wanted = Phasors {}
  for t in 0..transducer_count {
    angle = (F64(t) + 0.5) * tau / 512.0
    wanted.re[t] = F32(length * angle.cos())
    wanted.im[t] = F32(length * angle.sin())
  }

  for t, phase in round_phases(wanted) { expect Int(phase) == (t + 8) / 16 % 32 }
}

test "a phasor that isn't a finite number still gives a phase that the device accepts" {
  odd = [F32.nan(), F32.infinity(), -F32.infinity(), -0.0, 1.0]
  expect rounded(each(odd), each(odd)) < 32
}

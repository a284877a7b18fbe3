import ./device { Phase, Phases }
import ./plain

const silence = vec3(0.0, 0.0, 0.0)

fn trap_at(point: Point) -> Field {
  var phases: Phases = [0; 512]
  for t, step in plain.focus(point, 16) { phases[t] = Phase(step) }
  Field(phases)
}

test "in silence a crumb drops, a little more slowly than in a vacuum, and stops on the floor" {
  var crumb = Crumb.at_rest(vec3(3.0, 4.0, 0.0)), steps = 0
  while not crumb.is_on_floor() {
    crumb.step(silence)
    steps += 1
  }

  // In a vacuum, falling 110 mm takes 150 ms.
  expect 155 <= steps / 4 <= 162
  expect crumb.position == vec3(3.0, 4.0, -110.0)
}

test "at its terminal speed, drag balances a crumb's weight" {
  // This solves 1.296 v + 1.584 v² = 9.81.
  var crumb = Crumb { position: vec3(0.0, 0.0, 0.0), velocity: vec3(0.0, 0.0, -2.1129) }
  for _ in 0..100 { crumb.step(silence) }
  expect crumb.velocity.z.is_near(-2.1129, 1e-4)
}

test "a crumb that's thrown at the upper mesh stops there and drops" {
  var crumb = Crumb { position: vec3(0.0, 0.0, 109.9), velocity: vec3(0.0, 0.0, 2.0) }
  crumb.step(silence)
  expect crumb.position.z == 110.0
  crumb.step(silence)
  expect crumb.position.z < 110.0
}

test "a crumb that's let go beside a trap swings through it, and no further out than it began" {
  trap = vec3(10.0, -5.0, 20.0)
  field = trap_at(trap)
  var crumb = Crumb.at_rest(trap + vec3(1.0, 0.0, 0.0)), scratch = Scratch(), leftmost = 1.0
  for _ in 0..300 {
    crumb.fly(field, edit scratch)
    expect (crumb.position - trap).length() < 1.1
    leftmost = min(leftmost, crumb.position.x - trap.x)
  }

  expect leftmost < -0.9
}

test "a crumb that's far from the only trap falls" {
  field = trap_at(vec3(-40.0, 0.0, 0.0))
  var crumb = Crumb.at_rest(vec3(40.0, 30.0, 0.0)), scratch = Scratch()
  for _ in 0..250 { crumb.fly(field, edit scratch) }
  expect crumb.is_on_floor()
}

import random
import vectors { vec3 }
import ./dancer { dancer_at }
import ./move { MoveKind, circle }

fn is_at(mark: Point, x: F64, y: F64, z: F64) -> Bool { (mark - vec3(x, y, z)).length() < 1e-9 }

test "moves follow each other, and the dancer then waits at the end" {
  var dancer = dancer_at(vec3(0.0, 0.0, 0.0))
  dancer.add(:hold, 10, line: 2)
  dancer.add(:dash(vec3(20.0, 0.0, 0.0)), 20, line: 2)
  dancer.add(:glide(vec3(20.0, 0.0, 10.0)), 100, line: 2)
  dancer.add(circle(0.0, 0.0, 180.0, rise: -4.0), 50, line: 2)

  route = Route(Frozen.of(dancer))
  expect route.frames == 180
  expect is_at(route.mark(each(0, 9, 10)), 0.0, 0.0, 0.0)
  expect is_at(route.mark(11), 1.0, 0.0, 0.0)
  expect is_at(route.mark(30), 20.0, 0.0, 0.0)
  expect is_at(route.mark(40), 20.0, 0.0, 0.0856)
  expect is_at(route.mark(80), 20.0, 0.0, 5.0)
  expect is_at(route.mark(155), 0.0, 20.0, 8.0)
  expect is_at(route.mark(each(180, 5000)), -20.0, 0.0, 6.0)
}

test "a run of marks is exactly those of each frame" (seed: u64, first: u8, count: u8) {
  var rng = random.new(seed), dancer = dancer_at(vec3(10.0, -3.0, 1.0))
  for _ in 0..rng.below(16) {
    to = vec3(rng.float(), rng.float(), rng.float()) * 5.0
    kind: MoveKind = match rng.below(4) {
      0 => :hold
      1 => :glide(to)
      2 => :dash(to)
      else => circle(0.0, 0.0, (rng.float() - 0.5) * F64(10).powi(rng.below(13)), rise: to.z)
    }

    dancer.add(kind, 1 + rng.below(40), line: 2)
  }

  route = Route(Frozen.of(dancer))
  expect route.marks(first, count) == List.filled_by(count, i => route.mark(first + i))
}

import random
import vectors { vec3 }
import ./dancer { dancer_at }
import ./move { MoveKind, circle }
import ./timing { Factor, Passage }

fn is_at(mark: Point, x: F64, y: F64, z: F64) -> Bool { (mark - vec3(x, y, z)).length() < 1e-9 }

test "moves follow each other, and the dancer then waits at the end" {
  var dancer = dancer_at(vec3(0.0, 0.0, 0.0))
  dancer.add(:hold, 10, line: 2)
  dancer.add(:dash(vec3(20.0, 0.0, 0.0)), 20, line: 2)
  dancer.add(:glide(vec3(20.0, 0.0, 10.0)), 100, line: 2)
  dancer.add(circle(0.0, 0.0, 180.0, rise: -4.0), 50, line: 2)

  route = Route(Frozen.of(dancer))
  expect route.frames == 180
  expect is_at(route.mark(each(0, 9, 10)), 0.0, 0.0, 0.0)
  expect is_at(route.mark(11), 1.0, 0.0, 0.0)
  expect is_at(route.mark(30), 20.0, 0.0, 0.0)
  expect is_at(route.mark(40), 20.0, 0.0, 0.0856)
  expect is_at(route.mark(80), 20.0, 0.0, 5.0)
  expect is_at(route.mark(155), 0.0, 20.0, 8.0)
  expect is_at(route.mark(each(180, 5000)), -20.0, 0.0, 6.0)
}

test "a run of marks is exactly those of each frame" (seed: u64, first: u8, count: u8) {
  var rng = random.new(seed), dancer = dancer_at(vec3(10.0, -3.0, 1.0))
  for _ in 0..rng.below(16) {
    to = vec3(rng.float(), rng.float(), rng.float()) * 5.0
    kind: MoveKind = match rng.below(4) {
      0 => :hold
      1 => :glide(to)
      2 => :dash(to)
      else => circle(0.0, 0.0, (rng.float() - 0.5) * F64(10).powi(rng.below(13)), rise: to.z)
    }

    dancer.add(kind, 1 + rng.below(40), line: 2)
  }

  route = Route(Frozen.of(dancer))
  var marks = List.filled(count, vec3(0.0, 0.0, 0.0))
  route.fill_marks(first, edit marks)
  expect marks == List.filled_by(count, i => route.mark(first + i))
}

// A hold and then a dash. The hold is slowed as if another dancer were moving meanwhile.
fn paced(wait: Factor, dash: Factor) -> Route {
  var dancer = dancer_at(vec3(0.0, 0.0, 0.0)), timing = Timing()
  dancer.add(:hold, 10, line: 2)
  dancer.add(:dash(vec3(20.0, 0.0, 0.0)), 5, line: 2)
  timing.slow(Passage { start: 0, end: 10 }, wait)
  timing.slow(Passage { start: 10, end: 15 }, dash)
  Route.retimed(Frozen.of(dancer), Frozen.of(timing)) else panic("too long")
}

test "two pacings of a route agree until a change could show" {
  frame = each(0..40)
  plain = paced(:as_written, :as_written)
  expect plain.agrees_until(plain, frame)
  expect plain.agrees_until(paced(:as_written, :half_more), frame) == (frame <= 10)
  expect plain.agrees_until(paced(:twofold, :as_written), frame) == (frame < 10)
  expect paced(:twofold, :as_written).agrees_until(plain, frame) == (frame < 10)
}

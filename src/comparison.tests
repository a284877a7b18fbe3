import vectors { vec3 }
import ./dancer { dancer_at }
import ./timing { Factor, Passage, Timing }

// A hold and then a dash. The hold is slowed as if another dancer were moving meanwhile.
fn paced(wait: Factor, dash: Factor) -> Route {
  var dancer = dancer_at(vec3(0.0, 0.0, 0.0)), timing = Timing()
  dancer.add(:hold, 10, line: 2)
  dancer.add(:dash(vec3(20.0, 0.0, 0.0)), 5, line: 2)
  timing.slow(Passage { start: 0, end: 10 }, wait)
  timing.slow(Passage { start: 10, end: 15 }, dash)
  Route.retimed(Frozen.of(dancer), Frozen.of(timing)) else panic("too long")
}

test "two timings of a route agree until a change could show" {
  frame = each(0..40)
  plain = paced(:as_written, :as_written)
  expect agree_until(plain, plain, frame)
  expect agree_until(plain, paced(:as_written, :half_more), frame) == (frame <= 10)
  expect agree_until(plain, paced(:twofold, :as_written), frame) == (frame < 10)
  expect agree_until(paced(:twofold, :as_written), plain, frame) == (frame < 10)
}

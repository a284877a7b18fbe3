import vectors { vec3 }
import ./move { circle }

pub fn dancer_at(start: Point) -> Dancer { Dancer("A", start, line: 1) }

test "a dancer can't begin or end off the stage" {
  outside = each(vec3(80.1, 0.0, 0.0), vec3(0.0, -80.1, 0.0), vec3(0.0, 0.0, 100.1))
  expect dancer_at(outside) fails :off_stage

  var dancer = dancer_at(vec3(80.0, -80.0, 100.0))
  expect dancer.add(
    each(MoveKind.glide(outside), MoveKind.dash(outside)),
    10,
    line: 2,
  ) fails :off_stage
}

test "a circle is judged by the arc that it covers" {
  var dancer = dancer_at(vec3(60.0, -30.0, 0.0))
  expect dancer.add(circle(60.0, 0.0, 180.0), 10, line: 2) fails :off_stage
  expect dancer.add(circle(60.0, 0.0, -360.0), 10, line: 2) fails :off_stage
  expect dancer.add(circle(60.0, 0.0, -180.0, rise: 101.0), 10, line: 2) fails :off_stage
  expect dancer.add(circle(60.0, 0.0, each(1e300, F64.nan())), 10, line: 2) fails :off_stage
  expect dancer.add(circle(60.0, 0.0, -180.0), 10, line: 2) succeeds
}

test "a circle may touch the edge" {
  var dancer = dancer_at(vec3(80.0, 0.0, 0.0))
  expect dancer.add(circle(0.0, 0.0, 720.0), 10, line: 2) succeeds
}

test "a dancer whose frames can't be counted is refused" {
  var dancer = dancer_at(vec3(0.0, 0.0, 0.0))
  dancer.add(:hold, 1 << 56, line: 2)
  expect dancer.add(:hold, 1, line: 2) fails :too_long
}

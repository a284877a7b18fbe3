pub fn circle(x: F64, y: F64, degrees: F64, rise: F64 = 0.0) -> MoveKind {
  :circle(Turn { axis: vec2(x, y), radians: degrees.to_radians(), rise })
}

type Coordinate = Int where -80 <= it <= 80
type Degrees = Int where -800 <= it <= 800

test "a circle is refused just when some point on it is off the stage" (
  start: (Coordinate, Coordinate),
  axis: (Coordinate, Coordinate),
  degrees: Degrees,
) {
  from = vec3(F64(start.0), F64(start.1), 0.0)
  move = Move { from, kind: circle(F64(axis.0), F64(axis.1), F64(degrees)) }
  var farthest = 0.0
  for step in 0..=2000 {
    farthest = max(farthest, move.mark(F64(step) / 2000.0).max_abs_component())
  }

  if move.stays_on_stage() { expect farthest <= 80.00001 } else { expect farthest > 79.99 }
}

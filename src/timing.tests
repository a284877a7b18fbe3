fn timing_of(moves: [(Size, Size)]) -> Timing {
  Timing(moves.map(((start, end)) => Span { start, end }))
}

fn passages_of(moves: [(Size, Size)]) -> List<(Size, Size)> {
  timing_of(moves).passages.map(passage => (passage.span.start, passage.span.end))
}

test "moves make one passage if they overlap, directly or through others" {
  expect passages_of([]) == []
  expect passages_of([(160, 261), (10, 101), (70, 171)]) == [(10, 261)]
  expect passages_of([(0, 100), (10, 20), (50, 60), (0, 5)]) == [(0, 100)]
}

test "moves that only touch are separate passages" {
  expect passages_of([(10, 20), (0, 10), (25, 30)]) == [(0, 10), (10, 20), (25, 30)]
}

test "the factors come in order, and end at 8" {
  var factor = Factor.as_written, values = List<F64>()
  while factor.next() is some(next) {
    values.push(next.value())
    factor = next
  }

  expect values == [1.25, 1.5, 2.0, 3.0, 4.0, 6.0, 8.0]
}

test "a moment in a slowed passage is rounded up, and later ones shift along" {
  var timing = timing_of([(10, 15), (15, 18), (30, 32)])
  timing.slow(2, :threefold)
  timing.slow(0, :eightfold)
  timing.slow(0, :quarter_more)
  times: List<Size> = [0, 10, 11, 14, 15, 16, 30, 31, 32, 40]
  expect timing.move_all(times) == [0, 10, 12, 15, 17, 18, 32, 35, 38, 46]
}

test "a passage is only found after its start in the slowed dance" {
  var timing = timing_of([(10, 15), (15, 18)])
  timing.slow(0, :twofold)
  expect timing.passage_before(each(0, 10)) is none
  expect timing.passage_before(each(11, 16, 20)) == 0
  expect timing.passage_before(each(21, 5000)) == 1
}

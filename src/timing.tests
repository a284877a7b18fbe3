fn passages_at(times: [(Size, Size)]) -> List<Passage> {
  times.map(((start, end)) => Passage { start, end })
}

fn joined(moves: [(Size, Size)]) -> List<(Size, Size)> {
  join_overlapping(passages_at(moves)).map(passage => (passage.start, passage.end))
}

test "moves make one passage if they overlap, directly or through others" {
  expect joined([]) == []
  expect joined([(160, 261), (10, 101), (70, 171)]) == [(10, 261)]
  expect joined([(0, 100), (10, 20), (50, 60), (0, 5)]) == [(0, 100)]
}

test "moves that only touch are separate passages" {
  expect joined([(10, 20), (0, 10), (25, 30)]) == [(0, 10), (10, 20), (25, 30)]
}

test "the factors come in order, and end at 8" {
  var factor = Factor.as_written, values = List<F64>()
  while factor.next() is some(next) {
    values.push(next.value())
    factor = next
  }

  expect values == [1.25, 1.5, 2.0, 3.0, 4.0, 6.0, 8.0]
}

test "a moment in a slowed passage is rounded up, and later ones shift along" {
  passages = passages_at([(10, 15), (15, 18), (30, 32)])
  var timing = Timing()
  timing.slow(passages[0], :eightfold)
  timing.slow(passages[0], :quarter_more)
  timing.slow(passages[2], :threefold)
  expect passages.map(passage => timing.factor_of(passage))
    == [:quarter_more, :as_written, :threefold]

  times: List<Size> = [0, 10, 11, 14, 15, 16, 30, 31, 32, 40]
  expect times.map(time => timing.retime(time)) == [0, 10, 12, 15, 17, 18, 32, 35, 38, 46]
}

test "a passage is only found after its start in the slowed dance" {
  passages = passages_at([(10, 15), (15, 18)])
  var timing = Timing()
  timing.slow(passages[0], :twofold)
  expect timing.passage_before(passages, each(0, 10)) is none
  expect timing.passage_before(passages, each(11, 16, 20)) == passages[0]
  expect timing.passage_before(passages, each(21, 5000)) == passages[1]
}

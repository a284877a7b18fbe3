import ./dance { read_dance }
import ./device { Phases }

fn expect_plain_text(length: F64) {
  var rows: List<u8> = ['x']
  add_length(edit rows, length)
  expect rows.utf8() == "x,{length.to_fixed(4)}"
}

test "any length is written as to_fixed would" (length: F64) { expect_plain_text(length) }

test "a length at or beside a tie is written as to_fixed would" (halves: i32, shrink: u8) {
  length = F64(halves >> (shrink % 32)) / 20_000.0
  for near in [length, length.nextafter(-1e9), length.nextafter(1e9)] { expect_plain_text(near) }
}

test "zeros, exact ties, carries and what isn't a number are written as to_fixed would" {
  sizes = [0.0, 1e-300, 0.00004, 0.03125, 0.99996, 9.99995, 110.0, 9999.9999, 9999.99996, 1e300]
  expect_plain_text(each(sizes[..] + [F64.infinity(), F64.nan()]) * each(-1.0, 1.0))
}

test "every group of four digits is right, on both sides of the point" {
  for n in 0..10_000 { expect_plain_text(F64(n) * 1.0001) }
}

test "a trace has the latest batch's rows, frame by frame" {
  var performance = Performance(read_dance("dancer Zoë at 0 -5 0\nhold 9ms\ndancer B at 30 0 -100"))
  var trace = Trace(true), rows = List<u8>(), expected = ""
  for count in [4, 3] {
    performance.play(List<Phases>.filled(count, [7; 512]))
    trace.write_batch(performance, bytes => rows = bytes)
  }

  for frame in 0..3 {
    for i, name in ["Zoë", "B"] {
      pose = performance.pose(i, frame)
      expected.add("0.00{frame + 5},{name}")
      for length in [pose.position.x, pose.position.y, pose.position.z, pose.miss] {
        expected.add(",{length.to_fixed(4)}")
      }

      expected.add(",held\n")
    }
  }

  expect rows.utf8() == expected
}

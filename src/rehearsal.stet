// Slows a dance, a passage at a time, until nobody slips. README.md gives the rules.
import ./dance { Dance }
import ./device { Phases }
import ./performance { Performance }
import ./slip { Slip }
import ./solver { Solver }
import ./timing { Factor, Span }

pub data Mended {
  performance: Performance,  // of the new dance
  slowings: List<Slowing>,   // in time order
}

// A passage as it was written, and the first slip that was blamed on it.
pub data Slowing { passage: Span, factor: Factor, slip: Slip }

// A slip that slowing can't mend. There's no passage if none had started.
pub data Unmendable { passage: Span?, slip: Slip }

pub fn mend(written: Dance, within: F64?) -> Mended {
  var timing = written.timing(), first_slips = Map<Size, Slip>()
  loop {
    var performance = Performance(written.retimed(timing))
    some(slip) = fly_until_slip(edit performance, within) else {
      slowings = first_slips.map((number, first) => {
        passage = timing.passages[number]
        Slowing { passage: passage.span, factor: passage.factor, slip: first }
      })

      return Mended { performance, slowings }
    }

    // Slowing a passage changes nothing before it. So the blame never moves back to an earlier one.
    blamed = timing.passage_before(slip.frame) else fail Unmendable { passage: none, slip }
    passage = timing.passages[blamed]
    factor = passage.factor.next() else fail Unmendable { passage: passage.span, slip }
    timing.slow(blamed, factor)
    if not first_slips.has(blamed) { first_slips[blamed] = slip }
  }
}

fn fly_until_slip(edit performance: Performance, within: F64?) -> Slip? {
  var solver = Solver(performance.performers.size), frames = List<Phases>()
  while not performance.is_over() {
    if performance.is_dancing() {
      played = performance.frames_played
      count = performance.batch_after(played)
      solver.solve_batch(performance.dance.value, played, count, edit frames)
      performance.play(frames)
    } else {
      performance.linger()
    }

    if slip.find(performance, within) is some(found) { return found }
  }

  none
}

// Slows a dance, a passage at a time, until nobody slips. README.md gives the rules.
import ./choreography { Choreography }
import ./dance { Dance }
import ./lookahead { Lookahead }
import ./performance { Performance }
import ./slip { Slip }
import ./solver { Solver }
import ./timing { Factor, Passage, Timing }

pub data Mended {
  performance: Performance,  // of the new dance
  slowings: List<Slowing>,   // in time order
  timing: ProofOnly<Timing>,
}

// A passage as it was written, and the first slip that was blamed on it.
pub data Slowing { passage: Passage, factor: Factor, slip: Slip }

// A slip that slowing can't mend. There's no passage if none had started.
pub data Unmendable { passage: Passage?, slip: Slip }

// Slowing a passage changes nothing before it. So the blame never moves back to an earlier one, and
// the next try can resume from just before the passage.
pub fn mend(written: Choreography, within: F64?) -> Mended {
  claim if succeeds {
    result.performance.dance.value.is_retiming_of(written, result.timing)
  }

  // Nobody slips in the new dance, or in the second after it.
  claim if succeeds {
    result.performance.can_be_judged()
      and result.performance.is_steady_for(result.performance.frames_played, within)
  }

  passages = written.passages()
  var timing = Timing(), first_slips = List<Slip>()  // one for each slowed passage
  var checkpoint = Checkpoint {
    performance: Performance(Dance.retimed(written, timing)),
    solver: Solver(written.dancers.size),
  }

  loop {
    invariant checkpoint.performance.dance.value.is_retiming_of(written, timing)

    // A try never resumes from after a slip.
    invariant is_steady(checkpoint.performance, within)

    var performance = copy checkpoint.performance
    some(slip) = fly_until_slip(edit performance, passages, timing, within, edit checkpoint) else {
      slowings = List.filled_by(first_slips.size, number => {
        slowed = timing.slowed[number]
        Slowing { passage: slowed.passage, factor: slowed.factor, slip: first_slips[number] }
      })

      return Mended { performance, slowings, timing: proof_only(timing) }
    }

    blamed = timing.passage_before(passages, slip.frame)
      else fail Unmendable { passage: none, slip }
    factor = timing.factor_of(blamed)
    timing.slow(blamed, factor.next() else fail Unmendable { passage: blamed, slip })
    if factor is :as_written { first_slips.push(slip) }
    checkpoint.performance.switch_to(Dance.retimed(written, timing))
  }
}

// A place that a try can resume from. The solver has solved just the frames that have been played.
data Checkpoint { performance: Performance, solver: Solver }

spec fn is_steady(performance: Performance, within: F64?) -> Bool {
  performance.is_steady_for(performance.frames_played, within)
}

// Each try wastes a batch or two, so its batches are shorter than a live run's.
const try_batch_frames = 32

// Flies one try, whose performance begins as the checkpoint's. It moves the checkpoint along, to
// the start of the batch in which the latest passage started.
fn fly_until_slip(
  edit performance: Performance,
  passages: [Passage],
  timing: Timing,
  within: F64?,
  edit checkpoint: Checkpoint,
) -> Slip? {
  proved require identical(checkpoint.performance, performance), is_steady(performance, within)

  claim identical(performance.dance, old performance.dance)
  claim identical(checkpoint.performance.dance, performance.dance)
  claim is_steady(checkpoint.performance, within)
  claim if result is none {
    performance.can_be_judged() and is_steady(performance, within)
  }

  var ahead = Lookahead(performance, checkpoint.solver, try_batch_frames)
  var batch_start = copy checkpoint
  while performance.is_dancing() {
    // Playing this batch solves the next, so a checkpoint at its end needs the solver as it is now.
    solver_at_end = copy ahead.solver
    played = performance.frames_played
    ahead.play(edit performance, _ => {})

    found = slip.find(performance, within)
    reached = found?.frame else performance.frames_played
    if timing.passage_before(passages, reached) != timing.passage_before(passages, played) {
      checkpoint = batch_start
    }

    if found is not none { return found }
    batch_start = Checkpoint { performance, solver: solver_at_end }
  }

  while not performance.is_over() {
    performance.linger()
    if slip.find(performance, within) is some(found) { return found }
  }

  none
}

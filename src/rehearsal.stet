// Slows a dance, a passage at a time, until nobody slips. README.md gives the rules.
import parallel
import ./choreography { Choreography }
import ./dance { Dance }
import ./device { Phases }
import ./performance { Performance }
import ./slip { Slip }
import ./solver { Solver }
import ./timing { Factor, Passage, Timing }

pub data Mended {
  performance: Performance,  // of the new dance
  slowings: List<Slowing>,   // in time order
  timing: ProofOnly<Timing>,
}

// A passage as it was written, and the first slip that was blamed on it.
pub data Slowing { passage: Passage, factor: Factor, slip: Slip }

// A slip that slowing can't mend. There's no passage if none had started.
pub data Unmendable { passage: Passage?, slip: Slip }

// Slowing a passage changes nothing before it. So the blame never moves back to an earlier one, and
// the next try can resume from just before the passage.
pub fn mend(written: Choreography, within: F64?) -> Mended {
  claim if succeeds {
    result.performance.dance.value.is_retiming_of(written, result.timing)
  }

  // Nobody slips in the new dance, or in the second after it.
  claim if succeeds {
    result.performance.can_be_judged()
      and result.performance.is_steady_for(result.performance.frames_played, within)
  }

  passages = written.passages()
  var timing = Timing(), first_slips = List<Slip>()  // one for each slowed passage
  var checkpoint = Stage {
    performance: Performance(Dance.retimed(written, timing)),
    solver: Solver(written.dancers.size),
  }

  loop {
    invariant checkpoint.performance.dance.value.is_retiming_of(written, timing)

    // A try never resumes from after a slip.
    invariant checkpoint.is_steady(within)

    var stage = copy checkpoint
    some(slip) = stage.fly_until_slip(passages, timing, within, edit checkpoint) else {
      slowings = List.filled_by(first_slips.size, number => {
        slowed = timing.slowed[number]
        Slowing { passage: slowed.passage, factor: slowed.factor, slip: first_slips[number] }
      })

      return Mended { performance: stage.performance, slowings, timing: proof_only(timing) }
    }

    blamed = timing.passage_before(passages, slip.frame)
      else fail Unmendable { passage: none, slip }
    factor = timing.factor_of(blamed)
    timing.slow(blamed, factor.next() else fail Unmendable { passage: blamed, slip })
    if factor is :as_written { first_slips.push(slip) }
    checkpoint.performance.switch_to(Dance.retimed(written, timing))
  }
}

// A performance, and a solver that has solved just the frames that it has played.
data Stage { performance: Performance, solver: Solver }

spec fn Stage.is_steady(self, within: F64?) -> Bool {
  @performance.is_steady_for(@performance.frames_played, within)
}

// Each try wastes a batch or two, so they're shorter than in a live run.
const max_batch_frames = 32

// Moves the checkpoint along, to the batch in which the latest passage started.
fn Stage.fly_until_slip(
  edit self,
  passages: [Passage],
  timing: Timing,
  within: F64?,
  edit checkpoint: Stage,
) -> Slip? {
  proved require identical(checkpoint.performance.dance, @performance.dance)
  proved require @is_steady(within), checkpoint.is_steady(within)

  claim identical(@performance.dance, old @performance.dance)
  claim identical(checkpoint.performance.dance, @performance.dance)
  claim checkpoint.is_steady(within)
  claim if result is none { @performance.can_be_judged() and @is_steady(within) }

  choreography = copy @performance.dance
  var ahead = copy @solver, frames = List<Phases>(), next_frames = List<Phases>()
  resumed = @performance.frames_played
  ahead.solve_batch(choreography.value, resumed, @batch_after(resumed), edit frames)
  while @performance.is_dancing() {
    (played, solved) = (@performance.frames_played, @performance.frames_played + frames.size)
    before = Stage { performance: @performance, solver: replace(edit @solver, ahead) }

    // As in a live run, the solver works a batch ahead, and has to come second.
    count = @batch_after(solved)
    _ = parallel.both_complete(
      () => @performance.play(frames),
      () => ahead.solve_batch(choreography.value, solved, count, edit next_frames),
    )

    found = slip.find(@performance, within)
    reached = found?.frame else solved
    if timing.passage_before(passages, reached) != timing.passage_before(passages, played) {
      checkpoint = before
    }

    if found is not none { return found }
    swap(edit frames, edit next_frames)
  }

  while not @performance.is_over() {
    @performance.linger()
    if slip.find(@performance, within) is some(found) { return found }
  }

  none
}

fn Stage.batch_after(self, played: Size) -> Size {
  min(@performance.batch_after(played), max_batch_frames)
}

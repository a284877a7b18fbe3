// Keeps the solver a batch ahead of a performance, so that one core solves the next batch while the
// others play this one. A live run and a rehearsal both work this way.
import parallel
import ./device { Phases }
import ./performance { Performance, max_batch_frames }
import ./solver { Solver, repeat_in_pauses }

pub type Lookahead {
  // The batch that's to be played next. It's empty once the dance is over.
  pub readonly frames: List<Phases>,

  pub readonly solver: Solver,  // it has solved up to the end of that batch
  spare: List<Phases> = [],     // room for the batch after it
  max_frames: Size,
}
  claim @frames.is_empty() or @solver.last_phases == @frames.last()

// Solves the first batch. The solver has to have solved just the frames that have been played.
pub fn Lookahead.new(
  performance: Performance,
  take solver: Solver,
  max_frames: Size = max_batch_frames,
) -> Lookahead {
  spec dance = performance.dance.value
  claim repeat_in_pauses(result.frames, dance, performance.frames_played, old solver.last_phases)

  played = performance.frames_played
  count = min(performance.batch_after(played), max_frames)
  var frames = List<Phases>()
  solver.solve_batch(performance.dance.value, played, count, edit frames)
  Lookahead { frames, solver, max_frames }
}

// Plays the batch, and solves the next. `then` is called once the batch has been played, while the
// solver may still be at work.
pub fn Lookahead.play(edit self, edit performance: Performance, then: nonblocking fn(Performance)) {
  claim performance.frames_played == old performance.frames_played + old @frames.size
  claim performance.phases == old performance.phases + old @frames
  claim performance.latest_frames == old @frames.size
  claim identical(performance.dance, old performance.dance)
  claim repeat_in_pauses(
    @frames,
    performance.dance.value,
    performance.frames_played,
    performance.phases.last(),
  )

  (dance, solved) = (performance.dance, performance.frames_played + @frames.size)
  count = min(performance.batch_after(solved), @max_frames)

  // The solver has to come second, since only the first function can share out duets.
  _ = parallel.both_complete(
    () => {
      performance.play(@frames)
      then(performance)
    },
    () => @solver.solve_batch(dance.value, solved, count, edit @spare),
  )

  swap(edit @frames, edit @spare)
}

// Compares two timings of the same moves. A rehearsal uses this to check its own work.
import ./choreography { Choreography }
import ./dance { Dance }
import ./dancer { Dancer }
import ./route { Route }

// Whether two dances have the same dancers and moves, however they're slowed.
pub spec fn have_same_dancers(first: Dance, second: Dance) -> Bool {
  first.routes.size == second.routes.size and every i, route in first.routes {
    identical(route.dancer.value, second.routes[i].dancer.value)
  }
}

// Whether some choreography has a dance's dancers, lines, moves and times, whatever its text.
pub fn describes(written: Choreography, dance: Dance) -> Bool {
  written.frames == dance.frames
    and written.dancers.size == dance.routes.size
    and every i, route in dance.routes { describes_route(written.dancers[i].value, route) }
}

fn describes_route(dancer: Dancer, route: Route) -> Bool {
  dancer.name == route.dancer.name
    and dancer.lines == route.dancer.lines
    and dancer.moves == route.dancer.moves
    and dancer.end == route.dancer.end
    and every number, cue in dancer.cues { cue == route.cue(number) }
}

// Whether two routes of one dancer are sure to have the same marks, up to and including a frame.
pub fn agree_until(first: Route, second: Route, frame: Size) -> Bool {
  proved require identical(first.dancer.value, second.dancer.value)

  claim if result {
    every time in 0..=frame { identical(first.mark_at(time), second.mark_at(time)) }
  }

  number = first.cues_until(frame) - 1
  first.timing.agrees_until(second.timing.value, first.dancer.cues[number])
    and agree_in_move(first, second, number, frame)
}

// A move that starts at the same time in both routes may have another length, so long as that
// hasn't shown by this frame. The wait after the last move counts as one more.
fn agree_in_move(first: Route, second: Route, number: Size, frame: Size) -> Bool {
  require number <= first.move_count(), second.move_count() == first.move_count()

  if number == first.move_count() or first.cue(number + 1) == second.cue(number + 1) { return true }
  if second.cue(number + 1) <= frame { return false }
  if first.dancer.moves[number].kind is :hold { return true }

  // A move has made no progress as it starts, but the prover doesn't know that 0 / n is always 0.
  first.cue(number) == frame
    and (0.0 / F64(first.length_of(number))).bits() == (0.0 / F64(second.length_of(number))).bits()
}

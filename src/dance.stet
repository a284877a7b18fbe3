// A dance as it's to be flown: some choreography, either at its written times or retimed.
import ./choreography { Choreography, Mistake }
import ./dancer { Length }
import ./route { Route }
import ./sound { Point }
import ./timing { Timing, keeps_apart }

pub type Dance {
  pub readonly written: Choreography,
  pub readonly routes: List<Route>,  // one for each dancer, in the same order
  pub readonly frames: Length,       // as many as the longest route has
}

// Returns the dance at its written times.
pub fn Dance.new(written: Choreography) -> Dance {
  claim identical(result.written, written) and result.frames == written.frames
  claim result.is_retiming_of(written, Timing())

  routes = written.dancers.map(dancer => Route(dancer))
  Dance { written, routes, frames: written.frames }
}

// Whether a dance is just what its own choreography's text reads as, with no retiming.
pub spec fn Dance.is_as_written(self) -> Bool {
  @written.is_as_read() and identical(Dance(@written), self)
}

// Returns the slowed dance. A rehearsal does this for every try, so it mustn't take longer for
// choreography with more lines or text.
pub fn Dance.retimed(written: Choreography, timing: Timing) -> Dance {
  claim if succeeds { result.is_retiming_of(written, timing) }

  shared_timing = Frozen.of(timing)
  var routes = List<Route>()
  for dancer in written.dancers {
    route = Route.retimed(dancer, shared_timing)
      else fail Mistake { line: none, problem: :too_long }
    routes.push(route)
  }

  Dance { written, routes, frames: timing.retime(written.frames) }
}

// Whether only times have changed, and every line's start and end is where the timing puts it.
pub spec fn Dance.is_retiming_of(self, written: Choreography, timing: Timing) -> Bool {
  @routes.size == written.dancers.size and every i, dancer in written.dancers {
    identical(@routes[i].dancer.value, dancer.value)
      and every n, cue in dancer.cues { @routes[i].cue_at(n) == timing.retimed(cue) }
  }
}

// Take any two starts or ends of lines, of one dancer or of two. Retiming leaves them in order and
// at least as far apart, and together if they were.
pub proof fn retiming_keeps_order(
  written: Choreography,
  slowed: Dance,
  timing: Timing,
  first: Size,
  m: Size,
  second: Size,
  n: Size,
) {
  require slowed.is_retiming_of(written, timing)
  require first < written.dancers.size, m <= written.dancers[first].moves.size
  require second < written.dancers.size, n <= written.dancers[second].moves.size

  spec gap = written.dancers[second].cues[n] - written.dancers[first].cues[m]
  spec new_gap = slowed.routes[second].cue_at(n) - slowed.routes[first].cue_at(m)
  claim if gap >= 0 { new_gap >= gap }
  claim if gap == 0 { new_gap == 0 }

  keeps_apart(timing, written.dancers[first].cues[m], written.dancers[second].cues[n])
}

// Returns where each dancer should be after this many frames.
pub fn Dance.marks(self, frame: Size) -> List<Point> {
  claim result.size == @routes.size

  @routes.map(route => route.mark(frame))
}

// Whether a frame, counting from 1, is part of a pause. The first never is.
pub fn Dance.pauses_in(self, frame: Size) -> Bool {
  claim result == @is_paused_at(frame)

  frame > 1 and @routes.all(route => route.pauses_in(frame))
}

pub spec fn Dance.is_paused_at(self, frame: Int) -> Bool {
  opaque
  frame > 1 and every route in @routes { route.is_paused_at(frame) }
}

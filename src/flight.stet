// What becomes of one crumb, alone in the field, as the array is sent one frame after another. This
// is only for proofs. It has no batches, duets or cores, and performance.stet is proved to match
// it.
import ./crumb { Crumb }
import ./device { Phases }
import ./route { Route }

// README.md's half a wavelength, in mm.
const reach = 343_000.0 / 40_000.0 / 2.0

// A dancer's route, and the phases of every frame so far.
pub spec data Flight { route: Route, phases: List<Phases> }

// The flight as it was after its first few frames.
pub spec fn Flight.up_to(self, frames: Int) -> Flight {
  require 0 <= frames <= @phases.size

  Flight { route: @route, phases: @phases[..frames] }
}

// A crumb begins at rest on its first mark, and then flies each frame once, in order.
pub spec fn Flight.crumb(self) -> Crumb {
  decreases @phases.size

  last = @phases.last() else return Crumb.at_rest(@route.mark_at(0))
  @up_to(@phases.size - 1).crumb().after_frame(last)
}

// How far the crumb is from its mark.
pub spec fn Flight.miss(self) -> F64 {
  if @phases.is_empty() { 0.0 } else { (@crumb().position - @route.mark_at(@phases.size)).length() }
}

pub spec fn Flight.worst_miss(self) -> F64 {
  decreases @phases.size

  if @phases.is_empty() { 0.0 } else { max(@up_to(@phases.size - 1).worst_miss(), @miss()) }
}

pub spec fn Flight.is_in_trap(self) -> Bool { @miss() <= reach and not @crumb().is_on_floor() }

// The first time that the crumb was out of its trap, if it ever was.
pub spec fn Flight.left(self) -> Int? {
  decreases @phases.size
  claim (result is none) == every time in 0..=@phases.size { @up_to(time).is_in_trap() }
  claim if result is some(left) {
    0 <= left <= @phases.size
      and not @up_to(left).is_in_trap()
      and every time in 0..left { @up_to(time).is_in_trap() }
  }

  if not @phases.is_empty() and @up_to(@phases.size - 1).left() is some(earlier) { return earlier }
  if @is_in_trap() { none } else { @phases.size }
}

// The first time that the crumb was on the floor, if it ever was.
pub spec fn Flight.landed(self) -> Int? {
  decreases @phases.size
  claim (result is none)
    == every time in 0..=@phases.size { not @up_to(time).crumb().is_on_floor() }
  claim if result is some(landed) {
    0 <= landed <= @phases.size
      and @up_to(landed).crumb().is_on_floor()
      and every time in 0..landed { not @up_to(time).crumb().is_on_floor() }
  }

  if not @phases.is_empty() and @up_to(@phases.size - 1).landed() is some(earlier) {
    return earlier
  }

  if @crumb().is_on_floor() { @phases.size } else { none }
}

// Whether, at this time, the crumb had kept to its trap and was no more than `within` from its
// mark.
pub spec fn Flight.is_steady_at(self, time: Int, within: F64?) -> Bool {
  0 <= time <= @phases.size
    and @up_to(time).left() is none
    and if within is some(limit) { @up_to(time).miss() <= limit } else { true }
}

// Whether all that's known of two flights is the same.
pub spec fn Flight.went_as(self, other: Flight) -> Bool {
  identical(@crumb(), other.crumb())
    and identical(@miss(), other.miss())
    and identical(@worst_miss(), other.worst_miss())
    and @left() == other.left()
    and @landed() == other.landed()
}

// A flight doesn't depend on the marks that are still to come.
pub proof fn ignores_later_marks(flight: Flight, other: Flight) {
  require flight.phases == other.phases
  require every time in 0..=flight.phases.size {
    identical(flight.route.mark_at(time), other.route.mark_at(time))
  }

  decreases flight.phases.size

  claim flight.went_as(other)
  claim every time in 0..=flight.phases.size { flight.up_to(time).went_as(other.up_to(time)) }

  before = flight.phases.size - 1
  if before >= 0 {
    ignores_later_marks(flight.up_to(before), other.up_to(before))
  }
}

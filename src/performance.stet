// A dance as it really goes: plays frames of phases, and keeps track of what becomes of each crumb.
// It knows nothing of the solver, so a live run and a replay can differ only if their phases do.
import parallel
import ./comparison { agree_until, have_same_dancers }
import ./crumb { Crumb }
import ./dance { Dance }
import ./device { Phases }
import ./duet
import ./flight { Flight, ignores_later_marks }
import ./route { Route }
import ./sound { Point }

// A crumb that's further than this from its mark is out of its trap. The next node is a little more
// than half a wavelength above or below, and a trap's pull has faded at about that far to the side.
const trap_radius = sound.wavelength / 2.0

// Times are counts of frames.
pub type Fate =
  | held
  | strayed(left: Size)  // it has been out of its trap, but is still in the air
  | fell(left: Size, landed: Size)

// A crumb has held just if it never left its trap, and has fallen just if it reached the floor.
pub spec fn Fate.is_that_of(self, flight: Flight) -> Bool {
  match self {
    :held => flight.left() is none and flight.landed() is none
    :strayed(left) => flight.left() == left and flight.landed() is none
    :fell(left, landed) => flight.left() == left and flight.landed() == landed
  }
}

pub type Performer {
  pub readonly crumb: Crumb,
  pub readonly fate: Fate,
  pub readonly miss: F64,  // how far it is from its mark, in mm
  pub readonly worst_miss: F64,
}
  // Every crumb on the floor is known to have fallen, and no other is said to have.
  claim (@fate is :fell(_, _)) == @crumb.is_on_floor()

pub spec fn Performer.has_flown(self, flight: Flight) -> Bool {
  opaque
  identical(@crumb, flight.crumb())
    and @fate.is_that_of(flight)
    and identical(@miss, flight.miss())
    and identical(@worst_miss, flight.worst_miss())
}

fn Performer.new(route: Route) -> Performer {
  claim result.has_flown(Flight { route, phases: [] })

  start = route.mark(0)
  crumb = Crumb.at_rest(start)
  fate: Fate = if crumb.is_on_floor() { :fell(0, 0) } else { :held }
  Performer { crumb, fate, miss: 0.0, worst_miss: 0.0 }
}

// Takes note of where a frame has left the crumb.
fn Performer.finish_frame(
  edit self,
  frame: Size,
  mark: Point,
  flown: Crumb,
  flight: ProofOnly<Flight>,
) {
  // It's told this crumb's own flight, mark and frame.
  proved require frame >= 1 and frame == flight.phases.size and @has_flown(flight.up_to(frame - 1))
  proved require identical(mark, flight.route.mark_at(frame)) and identical(flown, flight.crumb())

  claim @has_flown(flight)

  // A fall is dated by the frame in which the crumb lands, and that never changes.
  claim if old @fate is :fell(_, _) {
    @fate == old @fate
  } else {
    if @fate is :fell(_, landed) { landed == frame }
  }

  // A crumb only counts as held if it's been in its trap after every frame.
  claim if @fate is :held {
    old @fate is :held and (@crumb.position - mark).length() <= trap_radius
  }

  @crumb = flown
  @miss = (@crumb.position - mark).length()
  @worst_miss = max(@worst_miss, @miss)
  @fate = match @fate {
    :held if @crumb.is_on_floor() => :fell(frame, frame)
    :held if @miss <= trap_radius => :held
    :held => :strayed(frame)
    :strayed(left) if @crumb.is_on_floor() => :fell(left, frame)
    :strayed(_) | :fell(_, _) => @fate
  }
}

// A crumb as it was after one frame.
pub data Pose { position: Point, miss: F64, fate: Fate }

pub spec fn Pose.is_that_of(self, flight: Flight) -> Bool {
  opaque
  identical(@position, flight.crumb().position)
    and identical(@miss, flight.miss())
    and @fate.is_that_of(flight)
}

// Whether these are the poses after each of a flight's last frames.
spec fn are_last_poses(poses: [Pose], flight: Flight) -> Bool {
  poses.size <= flight.phases.size and every n, pose in poses {
    pose.is_that_of(flight.up_to(flight.phases.size - poses.size + n + 1))
  }
}

// Takes note of each frame of the crumb's track, which begins after `played` frames, and adds a
// pose for it.
fn Performer.follow(
  edit self,
  track: [Crumb],
  route: Route,
  played: Size,
  edit poses: List<Pose>,
  phases: ProofOnly<List<Phases>>,  // those frames, and then the track's
) {
  spec flight = Flight { route, phases }
  proved require played <= phases.size and @has_flown(flight.up_to(played)) and poses.is_empty()
  proved require duet.follows(track, phases[played..]) and identical(track[0], @crumb)

  claim @has_flown(flight) and poses.size == track.size - 1 and are_last_poses(poses, flight)

  marks = route.marks(played + 1, track.size - 1)
  for n, flown in track[1..] {
    invariant @has_flown(flight.up_to(played + n)) and identical(@crumb, track[n])
    invariant poses.size == n
      and every k, pose in poses { pose.is_that_of(flight.up_to(played + k + 1)) }

    frame = played + n + 1
    @finish_frame(frame, marks[n], flown, proof_only(flight.up_to(frame)))
    poses.push(Pose { position: @crumb.position, miss: @miss, fate: @fate })
  }
}

// A batch has about this many poses. That's a millisecond or two of work, which is enough to make
// up for waking the other cores, and it keeps the buffers small.
const batch_poses = 2048
pub const max_batch_frames = 256

// A trap can stop dead, but its crumb can't. So after the dance, the array lingers on its last
// frame for this many more.
const linger_frames = device.frames_per_second

pub type Performance {
  pub readonly dance: Frozen<Dance>,
  pub readonly performers: List<Performer>,  // one for each dancer, in the same order
  pub readonly frames_played: Size = 0,      // including those after the dance
  last_sent: Phases? = none,

  // The number of frames in the latest batch, and each performer's pose after each of them.
  pub readonly latest_frames: Size = 0,
  poses: List<List<Pose>>,

  pub readonly phases: ProofOnly<List<Phases>> = proof_only([]),  // every frame that's been played
}
  claim @performers.size == @dance.routes.size
  claim @latest_frames <= @frames_played <= @dance.frames + linger_frames
  claim @frames_played == @phases.size and @last_sent == @phases.last()

  // After the dance, the array sends its last frame's phases, and no others.
  claim every n in @dance.frames..@phases.size { @phases[n] == @phases[@dance.frames - 1] }

  // Each performer is what comes of flying its own dancer's crumb through just those frames.
  claim every i, performer in @performers {
    performer.has_flown(Flight { route: @dance.routes[i], phases: @phases })
  }

  claim @poses.size == @performers.size
  claim every i, poses in @poses {
    poses.size == @latest_frames
      and are_last_poses(poses, Flight { route: @dance.routes[i], phases: @phases })
  }

pub spec fn Performance.flight(self, performer: Int) -> Flight {
  require 0 <= performer < @performers.size

  Flight { route: @dance.routes[performer], phases: @phases }
}

// The dance's own frames, as far as they've been played.
pub spec fn Performance.dance_phases(self) -> [Phases] { @phases.first_items(@dance.frames) }

// Each crumb begins at rest on its first mark.
pub fn Performance.new(take dance: Dance) -> Performance {
  claim identical(result.dance.value, dance) and result.phases == []

  performers = dance.routes.map(route => Performer(route))
  poses = List.filled(performers.size, List<Pose>())
  Performance { dance: Frozen.of(dance), performers, poses }
}

// Carries on with a retimed dance, which has had the same marks so far.
pub fn Performance.switch_to(edit self, take retimed: Dance) {
  proved require have_same_dancers(retimed, @dance.value)
  require @frames_played < retimed.frames

  claim identical(@dance.value, retimed) and @phases == old @phases
  claim every i in 0..@performers.size {
    every time in 0..=@frames_played {
      (old self).flight(i).up_to(time).went_as(@flight(i).up_to(time))
    }
  }

  for i, route in retimed.routes {
    invariant every k in 0..i {
      switched = Flight { route: retimed.routes[k], phases: @phases }
      @flight(k).went_as(switched) and every time in 0..=@frames_played {
        @flight(k).up_to(time).went_as(switched.up_to(time))
      }
    }

    if not agree_until(route, @dance.routes[i], @frames_played) {
      panic("retiming changed a frame that had been played")
    }

    proof ignores_later_marks(@flight(i), Flight { route, phases: @phases })
  }

  @dance = Frozen.of(retimed)
  @poses = List.filled(@performers.size, List<Pose>())
  @latest_frames = 0
}

pub fn Performance.is_dancing(self) -> Bool { @frames_played < @dance.frames }

pub fn Performance.is_over(self) -> Bool { @frames_played >= @dance.frames + linger_frames }

// Whether the crumbs have flown the whole dance, and then a second of nothing but its last frame.
// Until they have, it's too soon to say that one held.
pub spec fn Performance.can_be_judged(self) -> Bool {
  @phases.size == @dance.frames + 1000
    and every n in @dance.frames..@phases.size { @phases[n] == @phases[@dance.frames - 1] }
}

// Whether nobody slipped in the first few frames.
pub spec fn Performance.is_steady_for(self, frames: Int, within: F64?) -> Bool {
  every i in 0..@performers.size {
    every time in 1..=frames { @flight(i).is_steady_at(time, within) }
  }
}

pub fn Performance.is_flawless(self) -> Bool {
  proved require @can_be_judged()

  claim result == every i in 0..@performers.size { @flight(i).left() is none }

  @performers.all(each => each.fate is :held)
}

// Returns how many of the dance's frames are best played together after the first `played`. It's 0
// at the dance's end.
pub fn Performance.batch_after(self, played: Size) -> Size {
  require played <= @dance.frames

  min(@full_batch(), @dance.frames - played)
}

fn Performance.full_batch(self) -> Size {
  (batch_poses / max(@performers.size, 1)).clamp(1, max_batch_frames)
}

// Plays a batch of the dance's frames.
pub fn Performance.play(edit self, frames: [Phases]) {
  require 1 <= frames.size <= @dance.frames - @frames_played

  claim @frames_played == old @frames_played + frames.size
  claim @phases == old @phases + frames and @latest_frames == frames.size
  claim identical(@dance, old @dance)

  @send(frames)
}

// Plays a batch of the second that follows the dance.
pub fn Performance.linger(edit self) {
  require not @is_dancing(), not @is_over()

  claim @latest_frames >= 1 and @frames_played == old @frames_played + @latest_frames
  claim identical(@dance, old @dance) and @dance_phases() == (old self).dance_phases()

  last = @last_sent else panic("a dance has at least one frame")
  count = min(@full_batch(), @dance.frames + linger_frames - @frames_played)
  @send(List.filled(count, last))
}

// Plays the rest of the second that follows the dance, and calls `then` after each batch.
pub fn Performance.finish<E>(edit self, then: fn(Performance) fails E) {
  require not @is_dancing()

  claim if succeeds { @can_be_judged() }
  claim identical(@dance, old @dance) and @dance_phases() == (old self).dance_phases()

  while not @is_over() {
    @linger()
    then(self)
  }
}

fn Performance.send(edit self, frames: [Phases]) {
  require 1 <= frames.size <= @dance.frames + linger_frames - @frames_played
  proved require if @frames_played + frames.size > @dance.frames {
    not @is_dancing() and every phases in frames { phases == @last_sent }
  }

  claim @frames_played == old @frames_played + frames.size
  claim @phases == old @phases + frames and @latest_frames == frames.size
  claim identical(@dance, old @dance)

  tracks = duet.fly_all(@performers.map(performer => performer.crumb), frames)
  (routes, played) = (@dance.routes[..], @frames_played)
  all: ProofOnly<List<Phases>> = proof_only(@phases + frames)
  prove all[..played] == @phases and all[played..] == frames
  for edit poses in @poses {
    poses.clear()
    poses.reserve(frames.size)
  }

  edit performers = @performers[..]
  edit poses = @poses[..]
  parallel.each_index(performers.size, i => {
    performers[i].follow(tracks[i], routes[i], played, edit poses[i], all)
  })

  @phases = all
  @last_sent = frames.last()
  @frames_played += frames.size
  @latest_frames = frames.size
}

// Returns a performer's pose after one of the latest batch's frames, counting from 0.
pub fn Performance.pose(self, performer: Size, frame: Size) -> Pose {
  require performer < @performers.size, frame < @latest_frames

  claim result.is_that_of(@flight(performer).up_to(@frames_played - @latest_frames + frame + 1))

  @poses[performer][frame]
}

// A dance as it really goes: plays frames of phases, and keeps track of what becomes of each crumb.
// It knows nothing of the solver, so a live run and a replay can differ only if their phases do.
import parallel
import ./crumb { Crumb }
import ./dance { Dance, Dancer }
import ./device { Phases }
import ./field { Field, Scratch }
import ./sound { Point }

// A crumb that's further than this from its mark is out of its trap. The next node is a little more
// than half a wavelength above or below, and a trap's pull has faded at about that far to the side.
const trap_radius = sound.wavelength / 2.0

// Times are counts of frames.
pub type Fate =
  | held
  | strayed(left: Size)  // it has been out of its trap, but is still in the air
  | fell(left: Size, landed: Size)

pub type Performer {
  pub readonly crumb: Crumb,
  pub readonly fate: Fate,
  pub readonly miss: F64,  // how far it is from its mark, in mm
  pub readonly worst_miss: F64,
}
  // Every crumb on the floor is known to have fallen, and no other is said to have.
  claim (@fate is :fell(_, _)) == @crumb.is_on_floor()

fn Performer.new(start: Point) -> Performer {
  crumb = Crumb.at_rest(start)
  fate: Fate = if crumb.is_on_floor() { :fell(0, 0) } else { :held }
  Performer { crumb, fate, miss: 0.0, worst_miss: 0.0 }
}

// Takes note of where a frame has left the crumb.
fn Performer.finish_frame(edit self, frame: Size, mark: Point, flown: Crumb) {
  proved require if @crumb.is_on_floor() { identical(flown, @crumb) }

  // A fall is dated by the frame in which the crumb lands, and that never changes.
  claim if old @fate is :fell(_, _) {
    @fate == old @fate
  } else {
    if @fate is :fell(_, landed) { landed == frame }
  }

  // A crumb only counts as held if it's been in its trap after every frame.
  claim if @fate is :held {
    old @fate is :held and (@crumb.position - mark).length() <= trap_radius
  }

  @crumb = flown
  @miss = (@crumb.position - mark).length()
  @worst_miss = max(@worst_miss, @miss)
  @fate = match @fate {
    :held if @crumb.is_on_floor() => :fell(frame, frame)
    :held if @miss <= trap_radius => :held
    :held => :strayed(frame)
    :strayed(left) if @crumb.is_on_floor() => :fell(left, frame)
    :strayed(_) | :fell(_, _) => @fate
  }
}

// Plays a frame for a duet, which is two performers, or one that's left over.
fn play_frame(
  edit duet: [Performer],
  frame: Size,
  marks: [Point],
  phases: Phases,
  edit scratch: Scratch,
) {
  require 1 <= duet.size <= 2, marks.size >= duet.size

  // The crumbs feel the field of these phases, and no other.
  claim before Field.sample(felt, _, _) { felt.phases == phases }
  claim before Field.sample_both(felt, _, _) { felt.phases == phases }

  field = Field(phases)
  var first = copy duet[0].crumb
  if duet.size == 1 {
    first.fly(field, edit scratch)
  } else {
    var second = copy duet[1].crumb
    crumb.fly_both(edit first, edit second, field, edit scratch)
    duet[1].finish_frame(frame, marks[1], second)
  }

  duet[0].finish_frame(frame, marks[0], first)
}

// A crumb as it was after one frame.
pub data Pose { position: Point, miss: F64, fate: Fate }

// Two performers, or one that's left over, on their way through a batch of frames.
type Duet {
  first: Size,  // the index of its first performer
  performers: List<Performer>,
  frames_done: Size = 0,
  poses: List<Pose> = [],  // for each of those frames, and then each performer
} where 1 <= performers.size <= 2

// A duet gives up its core after this many frames, so that duets finish a batch at about the same
// time, however many cores they have to share.
const turn_frames = 32

// Makes room for the poses now, since memory that grows on many cores is slow to be reused.
fn Duet.ready_for(take self, frame_count: Size) -> Duet {
  @frames_done = 0
  @poses.clear()
  @poses.reserve(@performers.size * frame_count)
  self
}

// Plays the next few frames of a batch. `played` frames came before the batch.
fn Duet.take_turn(edit self, dancers: [Dancer], played: Size, batch: [Phases]) {
  frames = batch[@frames_done..].first_items(turn_frames)
  first_frame = played + @frames_done + 1
  var marks = [[Point.zero(); turn_frames]; 2], scratch = Scratch()
  for i in 0..@performers.size {
    dancers[@first + i].route.fill_marks(first_frame, edit marks[i])
  }

  for n, phases in frames {
    play_frame(edit @performers, first_frame + n, [marks[0][n], marks[1][n]], phases, edit scratch)
    for each in @performers {
      @poses.push(Pose { position: each.crumb.position, miss: each.miss, fate: each.fate })
    }
  }

  @frames_done += frames.size
}

type Agenda { waiting: Deque<Duet>, finished: List<Duet> = [] }

// A batch has about this many poses. That's a millisecond or two of work, which is enough to make
// up for waking the other cores, and it keeps the buffers small.
const batch_poses = 2048
const max_batch_frames = 256

pub type Performance {
  pub readonly dance: Frozen<Dance>,
  pub readonly performers: List<Performer>,  // one for each dancer, in the same order
  pub readonly frames_played: Size = 0,

  // The number of frames in the latest batch, and each performer's pose after each of them.
  pub readonly latest_frames: Size = 0,
  duets: List<Duet>,
}
  claim @performers.size == @dance.dancers.size

// Each crumb begins at rest on its first mark.
pub fn Performance.new(take dance: Dance) -> Performance {
  performers = dance.marks(0).map(mark => Performer(mark))
  duets = List.filled_by(performers.size.ceil_div(2), n => {
    Duet { first: 2 * n, performers: copy performers.chunk_up_to(n, 2) }
  })

  Performance { dance: Frozen.of(dance), performers, duets }
}

pub fn Performance.is_over(self) -> Bool { @frames_played >= @dance.frames }

pub fn Performance.is_flawless(self) -> Bool { @performers.all(each => each.fate is :held) }

// Returns how many frames are best played together after the first `played`. It's 0 at the end.
pub fn Performance.batch_after(self, played: Size) -> Size {
  require played <= @dance.frames

  best = (batch_poses / max(@performers.size, 1)).clamp(1, max_batch_frames)
  min(best, @dance.frames - played)
}

// Plays a batch of frames. Crumbs don't affect each other, so each duet can have a core to itself.
pub fn Performance.play(edit self, frames: [Phases]) {
  require 1 <= frames.size <= @dance.frames - @frames_played

  claim @frames_played == old @frames_played + frames.size

  var waiting = Deque<Duet>()
  for duet in take replace(edit @duets, []) { waiting.push_back(duet.ready_for(frames.size)) }

  (dancers, played) = (@dance.dancers[..], @frames_played)
  var agenda = parallel.work_through(
    Agenda { waiting },
    at_once: max(dancers.size, 1),
    next: (edit agenda) => agenda.waiting.pop_front(),
    run: (take duet) => {
      duet.take_turn(dancers, played, frames)
      duet
    },
    finish: (edit agenda, take duet) => {
      if duet.frames_done < frames.size {
        agenda.waiting.push_back(duet)
      } else {
        agenda.finished.push(duet)
      }
    },
  )

  @duets = take agenda.finished
  @duets.sort_by(duet => duet.first)
  for duet in @duets {
    for i, performer in duet.performers { @performers[duet.first + i] = performer }
  }

  @frames_played += frames.size
  @latest_frames = frames.size
}

// Returns a performer's pose after one of the latest batch's frames, counting from 0.
pub fn Performance.pose(self, performer: Size, frame: Size) -> Pose {
  require performer < @performers.size, frame < @latest_frames

  duet = @duets[performer / 2]
  duet.poses[frame * duet.performers.size + performer % 2]
}

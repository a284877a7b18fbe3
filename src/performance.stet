// A dance as it really goes: plays frames of phases, and keeps track of what becomes of each crumb.
// It knows nothing of the solver, so a live run and a replay can differ only if their phases do.
import ./crumb { Crumb }
import ./dance { Dance }
import ./device { Phases }
import ./field { Field, Scratch }
import ./sound { Point }

// A crumb that's further than this from its mark is out of its trap. The next node is a little more
// than half a wavelength above or below, and a trap's pull has faded at about that far to the side.
const trap_radius = sound.wavelength / 2.0

// Times are counts of frames.
pub type Fate =
  | held
  | strayed(left: Size)  // it has been out of its trap, but is still in the air
  | fell(left: Size, landed: Size)

pub type Performer {
  pub readonly crumb: Crumb,
  pub readonly fate: Fate,
  pub readonly miss: F64,  // how far it is from its mark, in mm
  pub readonly worst_miss: F64,
}
  // Every crumb on the floor is known to have fallen, and no other is said to have.
  claim (@fate is :fell(_, _)) == @crumb.is_on_floor()

fn Performer.new(start: Point) -> Performer {
  crumb = Crumb.at_rest(start)
  fate: Fate = if crumb.is_on_floor() { :fell(0, 0) } else { :held }
  Performer { crumb, fate, miss: 0.0, worst_miss: 0.0 }
}

// Takes note of where a frame has left the crumb.
fn Performer.finish_frame(edit self, frame: Size, mark: Point, flown: Crumb) {
  proved require if @crumb.is_on_floor() { identical(flown, @crumb) }

  // A fall is dated by the frame in which the crumb lands, and that never changes.
  claim if old @fate is :fell(_, _) {
    @fate == old @fate
  } else {
    if @fate is :fell(_, landed) { landed == frame }
  }

  // A crumb only counts as held if it's been in its trap after every frame.
  claim if @fate is :held {
    old @fate is :held and (@crumb.position - mark).length() <= trap_radius
  }

  @crumb = flown
  @miss = (@crumb.position - mark).length()
  @worst_miss = max(@worst_miss, @miss)
  @fate = match @fate {
    :held if @crumb.is_on_floor() => :fell(frame, frame)
    :held if @miss <= trap_radius => :held
    :held => :strayed(frame)
    :strayed(left) if @crumb.is_on_floor() => :fell(left, frame)
    :strayed(_) | :fell(_, _) => @fate
  }
}

// Plays a frame for a duet, which is two performers, or one that's left over.
fn play_frame(
  edit duet: [Performer],
  frame: Size,
  marks: [Point],
  phases: Phases,
  edit scratch: Scratch,
) {
  require 1 <= duet.size <= 2, marks.size >= duet.size

  // The crumbs feel the field of these phases, and no other.
  claim before Field.sample(felt, _, _) { felt.phases == phases }
  claim before Field.sample_both(felt, _, _) { felt.phases == phases }

  field = Field(phases)
  var first = copy duet[0].crumb
  if duet.size == 1 {
    first.fly(field, edit scratch)
  } else {
    var second = copy duet[1].crumb
    crumb.fly_both(edit first, edit second, field, edit scratch)
    duet[1].finish_frame(frame, marks[1], second)
  }

  duet[0].finish_frame(frame, marks[0], first)
}

pub type Performance {
  pub readonly dance: Dance,
  pub readonly performers: List<Performer>,  // one for each dancer, in the same order
  pub readonly frames_played: Size = 0,
  scratch: Scratch = Scratch(),
}
  claim @performers.size == @dance.dancers.size

// Each crumb begins at rest on its first mark.
pub fn Performance.new(take dance: Dance) -> Performance {
  performers = dance.marks(0).map(mark => Performer(mark))
  Performance { dance, performers }
}

pub fn Performance.is_over(self) -> Bool { @frames_played >= @dance.frames }

pub fn Performance.is_flawless(self) -> Bool { @performers.all(each => each.fate is :held) }

// Returns where the next frame's traps should be.
pub fn Performance.next_marks(self) -> List<Point> {
  require not @is_over()

  @dance.marks(@frames_played + 1)
}

pub fn Performance.play(edit self, phases: Phases) {
  require not @is_over()

  marks = @next_marks()
  @frames_played += 1
  for first in 0..marks.size by 2 {
    end = min(first + 2, marks.size)
    play_frame(
      edit @performers[first..end],
      @frames_played,
      marks[first..end],
      phases,
      edit @scratch,
    )
  }
}

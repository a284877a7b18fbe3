// Finds the first crumb to slip in a rehearsal, and where in the dance that happened.
import ./dance { Dance }
import ./dancer { Length }
import ./performance { Performance, Pose }
import ./sound { Point }

pub data Slip {
  dancer: Size,
  frame: Size,
  line: Int,           // the last that the dancer had begun
  has_finished: Bool,  // whether that line was over
  neighbor: Neighbor?,
}

// The dancer with the nearest other mark, and how far that was, in mm.
pub data Neighbor { dancer: Size, distance: F64 }

// Returns the earliest slip in the latest batch, and the first dancer's on a tie. Without `within`,
// a crumb only has to stay in its trap.
pub fn find(performance: Performance, within: F64?) -> Slip? {
  proved require performance.is_steady_for(
    performance.frames_played - performance.latest_frames,
    within,
  )

  claim if result is some(slip) {
    slip.dancer < performance.performers.size
      and 1 <= slip.frame <= performance.frames_played
      and not performance.flight(slip.dancer).is_steady_at(slip.frame, within)
      and performance.is_steady_for(slip.frame - 1, within)
      and every i in 0..slip.dancer { performance.flight(i).is_steady_at(slip.frame, within) }
  } else {
    performance.is_steady_for(performance.frames_played, within)
  }

  earlier = performance.frames_played - performance.latest_frames
  for n in 0..performance.latest_frames {
    for dancer in 0..performance.performers.size {
      invariant every i in 0..dancer { performance.flight(i).is_steady_at(earlier + n + 1, within) }

      if not is_steady(performance.pose(dancer, n), within) {
        return Slip(performance.dance.value, dancer, earlier + n + 1)
      }
    }
  }

  none
}

fn is_steady(pose: Pose, within: F64?) -> Bool {
  pose.fate is :held and if within is some(limit) { pose.miss <= limit } else { true }
}

fn Slip.new(dance: Dance, dancer: Size, frame: Length) -> Slip {
  route = dance.routes[dancer]
  Slip {
    dancer,
    frame,
    line: route.dancer.lines[route.moves_begun_before(frame)],
    has_finished: frame > route.frames,
    neighbor: nearest(dance.marks(frame), dancer),
  }
}

pub fn Neighbor.printed_distance(self) -> Text { @distance.to_fixed(1) }

// Distances that print alike are a tie, so that rounding errors don't choose in a symmetric dance.
fn nearest(marks: [Point], slipped: Size) -> Neighbor? {
  var others = List<Neighbor>()
  for dancer, mark in marks {
    distance = (mark - marks[slipped]).length()
    if dancer != slipped { others.push(Neighbor { dancer, distance }) }
  }

  least = (try others.min_by(other => other.distance)).printed_distance()
  others.first_where(other => other.printed_distance() == least)
}

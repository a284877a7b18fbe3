// Flies crumbs through a batch of frames. They don't affect each other, so they go two at a time,
// and those duets take turns on whichever cores are free.
import parallel
import ./crumb { Crumb }
import ./device { Phases }
import ./field { Field, Scratch }

// A crumb as it was before a batch, and then after each frame.
pub type Track = List<Crumb>

// Whether a track goes through just these frames, once each and in order.
pub spec fn follows(track: [Crumb], frames: [Phases]) -> Bool {
  track.size == frames.size + 1
    and every n, phases in frames { identical(track[n + 1], track[n].after_frame(phases)) }
}

// Returns each crumb's track.
pub fn fly_all(crumbs: [Crumb], frames: [Phases]) -> List<Track> {
  claim result.size == crumbs.size
  claim every i, track in result { follows(track, frames) and identical(track[0], crumbs[i]) }

  batch: Frozen<List<Phases>> = Frozen.of(frames)
  var waiting = Deque<Duet>()
  for first in 0..crumbs.size by 2 {
    waiting.push_back(Duet(first, crumbs[first..].first_items(2), batch))
  }

  // A proof can't see what the scheduler hands back. So each duet carries its frames and where its
  // crumbs began, which are checked here. Duet's claim covers the rest.
  var tracks = List<Track>()
  for duet in take take_turns(waiting) {
    invariant every i, track in tracks {
      i < crumbs.size and follows(track, frames) and identical(track[0], crumbs[i])
    }

    if not duet.is_done() or duet.batch.value != frames { panic("a duet didn't fly this batch") }
    for track in take duet.tracks {
      if not track[0].is_exactly(crumbs[tracks.size]) { panic("a duet flew the wrong crumb") }
      tracks.push(track)
    }
  }

  if tracks.size != crumbs.size { panic("a duet was lost") }
  tracks
}

// Two crumbs, or one that's left over, on their way through a batch.
type Duet {
  first: Size,  // the index of its first crumb
  batch: Frozen<List<Phases>>,
  frames_done: Size = 0,
  tracks: List<Track>,
} where 1 <= tracks.size <= 2
  claim @frames_done <= @batch.value.size
  claim every track in @tracks { follows(track, @batch.value[..@frames_done]) }

// Makes room for the tracks now, since memory that grows on many cores is slow to be reused.
fn Duet.new(first: Size, crumbs: [Crumb], take batch: Frozen<List<Phases>>) -> Duet {
  tracks = crumbs.map(start => {
    var track = List<Crumb>()
    track.reserve(batch.value.size + 1)
    track.push(start)
    track
  })

  Duet { first, batch, tracks }
}

fn Duet.is_done(self) -> Bool { @frames_done == @batch.value.size }

// A duet gives up its core after this many frames, so that duets finish a batch at about the same
// time, however many cores they have to share.
const turn_frames = 32

fn Duet.take_turn(edit self) {
  var scratch = Scratch()
  end = min(@frames_done + turn_frames, @batch.value.size)
  for n in @frames_done..end {
    invariant every track in @tracks { follows(track, @batch.value[..n]) }

    play_frame(edit @tracks, @batch.value[n], edit scratch)
  }

  @frames_done = end
}

// Adds a frame to a duet's tracks.
fn play_frame(edit tracks: [Track], phases: Phases, edit scratch: Scratch) {
  require 1 <= tracks.size <= 2

  claim every i, track in old tracks {
    track.last() is some(last) and identical(tracks[i], track + [last.after_frame(phases)])
  }

  // The crumbs feel the field of these phases, and no other.
  claim before Field.sample(felt, _, _) { felt.phases == phases }
  claim before Field.sample_both(felt, _, _) { felt.phases == phases }

  field = Field(phases)
  var first = copy tracks[0][tracks[0].size - 1]
  if tracks.size == 1 {
    first.fly(field, edit scratch)
  } else {
    var second = copy tracks[1][tracks[1].size - 1]
    crumb.fly_both(edit first, edit second, field, edit scratch)
    tracks[1].push(second)
  }

  tracks[0].push(first)
}

type Agenda { waiting: Deque<Duet>, finished: List<Duet> = [] }

// Returns the duets in order, once they're all done.
fn take_turns(take waiting: Deque<Duet>) -> List<Duet> {
  at_once = max(waiting.size, 1)
  var agenda = parallel.work_through(
    Agenda { waiting },
    at_once: at_once,
    next: (edit agenda) => agenda.waiting.pop_front(),
    run: (take duet) => {
      duet.take_turn()
      duet
    },
    finish: (edit agenda, take duet) => {
      if duet.is_done() { agenda.finished.push(duet) } else { agenda.waiting.push_back(duet) }
    },
  )

  agenda.finished.sort_by(duet => duet.first)
  take agenda.finished
}

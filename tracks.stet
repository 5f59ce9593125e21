// The words that the claims are written in. Nothing here is compiled into a program.
import ./framesets { max_time }
import ./lanes { Window }

// What's known of one camera: the times of the frames that are held, and the earliest time that a
// future frame can have.
pub spec data Track { times: List<Int>, horizon: Int, capacity: Int }

pub spec fn Track.is_in_order(self) -> Bool {
  @horizon >= 0
    and (every time in @times { 0 <= time <= max_time and time < @horizon })
    and every later in 0..@times.size, earlier in 0..later { @times[earlier] < @times[later] }
}

// The earliest frame that it has or may yet send.
pub spec fn Track.earliest(self) -> Int {
  if @times.size > 0 { @times[0] } else { @horizon }
}

pub spec fn Track.has_frame_in(self, from: Int, to: Int) -> Bool {
  any time in @times { from <= time <= to }
}

// Whether every camera has a frame in from..=to or may yet send one, so that a set could lie there.
pub spec fn is_open(tracks: [Track], from: Int, to: Int) -> Bool {
  every track in tracks { track.horizon <= to or track.has_frame_in(from, to) }
}

pub spec fn holds_frame_in(tracks: [Track], from: Int, to: Int) -> Bool {
  any track in tracks { track.has_frame_in(from, to) }
}

pub spec fn held_count(tracks: [Track]) -> Int { tracks.sum(track => track.times.size) }

// Whether this is the window of each camera's earliest frame, or none if no frame is held.
pub spec fn is_front(tracks: [Track], front: Window?) -> Bool {
  window = front else return every track in tracks { track.times.size == 0 }
  window.first_camera < tracks.size
    and tracks[window.first_camera].times.size > 0
    and tracks[window.first_camera].times[0] == window.start
    and (every track in tracks { track.times.size == 0 or window.start <= track.times[0] })
    and (every track in tracks { track.earliest() <= window.end })
    and (any track in tracks { track.earliest() == window.end })
    and window.is_complete == every track in tracks { track.times.size > 0 }
}

pub spec fn Track.without_oldest(self, count: Int) -> Track {
  require 0 <= count <= @times.size

  Track { ..self, times: @times[count..] }
}

// All that has changed is that each camera may have lost some of its oldest frames.
pub spec fn has_lost_oldest(before: [Track], after: [Track]) -> Bool {
  after.size == before.size and every camera, track in after {
    lost = before[camera].times.size - track.times.size
    lost >= 0 and track == before[camera].without_oldest(lost)
  }
}

// Each camera may have lost frames, but not its oldest.
pub spec fn has_same_oldest(before: [Track], after: [Track]) -> Bool {
  after.size == before.size and every camera, track in after {
    was = before[camera]
    track.horizon == was.horizon
      and track.capacity == was.capacity
      and track.times.size <= was.times.size
      and track.times.first() == was.times.first()
  }
}

// What a receiver saw of a set.
pub spec data SentSet { times: List<Int>, start: Int, spread: Int }

pub spec fn SentSet.end(self) -> Int { @start + @spread }

pub spec fn SentSet.has_true_spread(self) -> Bool {
  @times.has(@start) and @times.has(@end()) and every time in @times { @start <= time <= @end() }
}

pub spec fn SentSet.is_before(self, later: SentSet) -> Bool {
  @start < later.start
    and @end() < later.end()
    and @times.size == later.times.size
    and every camera, time in @times { time < later.times[camera] }
}

// Each of its frames is earlier than any that's held or yet to come from that camera.
pub spec fn SentSet.is_behind(self, tracks: [Track]) -> Bool {
  @times.size == tracks.size and every camera, track in tracks { @times[camera] < track.earliest() }
}

pub spec fn SentSet.is_oldest_of(self, tracks: [Track]) -> Bool {
  @times.size == tracks.size
    and every camera, track in tracks { track.times.first() == @times[camera] }
}

pub proof fn sets_stay_in_order(tracks: [Track], earlier: SentSet, later: SentSet) {
  require earlier.has_true_spread() and earlier.is_behind(tracks)
  require later.has_true_spread() and later.is_oldest_of(tracks)
  claim earlier.is_before(later)
}

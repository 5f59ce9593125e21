// The words that the claims are written in. Nothing here is compiled into a program.
//
// Throughout the package, a range `first..=last` includes its end, and `from..until` leaves it out.

part proofs/tracks

import ./dead_zones { DeadZone }
import ./far_time { end_of_time }
import ./framesets { RingEnd, max_time }
import ./timeline { Timeline }
import ./windows { Window }

// What's known of one camera.
pub spec data Track {
  capacity: Int,
  min_interval: Int,
  loses: RingEnd,
  // The times of the frames that are held.
  times: List<Int> = [],
  // The times of all its frames, apart from those that went straight back.
  accepted: List<Int> = [],
  // The earliest time that a future frame can have, or end_of_time if there can be none. While its
  // camera is paused, this is the pause's beginning.
  horizon: Int = 0,
}

pub spec fn Track.is_in_order(self) -> Bool {
  0 <= @horizon <= end_of_time
    and (every time in @accepted { 0 <= time <= max_time and time < @horizon })
    and (every time in @times { 0 <= time <= max_time and time < @horizon })
    and (every time in @times { @accepted.has(time) })
    and every later in 0..@times.size, earlier in 0..later { @times[earlier] < @times[later] }
}

// The earliest frame that it has or may yet send.
pub spec fn Track.earliest(self) -> Int {
  if @times.size > 0 { @times[0] } else { @horizon }
}

pub spec fn Track.has_frame_in(self, first: Int, last: Int) -> Bool {
  any time in @times { first <= time <= last }
}

// All that's known of it, apart from which frames are still held.
pub spec fn Track.intake(self) -> Track { Track { ..self, times: [] } }

pub spec fn Track.with_frame(self, time: Int) -> Track {
  Track {
    ..self,
    times: @times + [time],
    accepted: @accepted + [time],
    horizon: horizon_after(time, @min_interval),
  }
}

spec fn horizon_after(time: Int, min_interval: Int) -> Int {
  if time + min_interval <= max_time { time + min_interval } else { end_of_time }
}

// A new interval counts from the last accepted frame, if that's from `since` or later. But a time
// that was too soon stays so.
pub spec fn Track.with_min_interval(self, min_interval: Int, since: Int) -> Track {
  horizon = if @last_accepted() >= since {
    max(@horizon, horizon_after(@last_accepted(), min_interval))
  } else {
    @horizon
  }

  Track { ..self, min_interval, horizon }
}

// This is -1 if it has had no frame.
spec fn Track.last_accepted(self) -> Int { @accepted.last() else -1 }

pub spec fn Track.without_oldest(self, count: Int) -> Track {
  require 0 <= count <= @times.size

  Track { ..self, times: @times[count..] }
}

pub spec fn Track.without_newest(self) -> Track {
  require @times.size > 0

  Track { ..self, times: @times[..@times.size - 1] }
}

// All that has changed is that it may have lost some of its oldest frames.
pub spec fn Track.is_end_of(self, before: Track) -> Bool {
  lost = before.times.size - @times.size
  lost >= 0 and self == before.without_oldest(lost)
}

// All that has changed is that it has lost the frames in from..until.
pub spec fn Track.has_lost_zone(self, before: Track, from: Int, until: Int) -> Bool {
  @intake() == before.intake()
    and @times.size <= before.times.size
    and (every time in before.times { from <= time < until or @times.has(time) })
    and (every time in @times { not (from <= time < until) and before.times.has(time) })
    and if before.earliest() < from { @times.first() == before.times.first() }
}

pub spec fn are_in_order(tracks: [Track]) -> Bool {
  every track in tracks { track.is_in_order() }
}

// Each frame that's held was taken while its camera was on.
pub spec fn were_on(tracks: [Track], timeline: Timeline) -> Bool {
  every camera, track in tracks, time in track.times { timeline.is_on(camera, time) }
}

// No camera can send a frame from before its latest switch.
pub spec fn are_past_switches(tracks: [Track], timeline: Timeline) -> Bool {
  every camera, track in tracks { timeline.latest(camera).time <= track.horizon }
}

// A camera's first frame, or its first after a pause, is never too soon. Any other has to keep to
// the present min_interval.
pub spec fn horizons_follow_intervals(tracks: [Track], timeline: Timeline) -> Bool {
  every camera, track in tracks {
    latest = timeline.latest(camera)
    if track.last_accepted() >= latest.time {
      latest.is_on and track.horizon >= horizon_after(track.last_accepted(), track.min_interval)
    } else {
      track.horizon == latest.time
    }
  }
}

pub spec fn held_count(tracks: [Track]) -> Int { tracks.sum(track => track.times.size) }

pub spec fn holds_frame_in(tracks: [Track], first: Int, last: Int) -> Bool {
  any track in tracks { track.has_frame_in(first, last) }
}

// Whether a frame has been accepted from this time or later. No pause can now end by then.
pub spec fn has_reached(tracks: [Track], time: Int) -> Bool {
  any track in tracks, taken in track.accepted { time <= taken }
}

// A pause ends after every accepted frame, and begins too late for any set that has one of its own.
pub spec fn can_switch(
  tracks: [Track],
  timeline: Timeline,
  max_spread: Int,
  camera: Int,
  time: Int,
) -> Bool {
  0 <= camera < tracks.size
    and timeline.latest(camera).time <= time
    and if timeline.is_paused(camera) {
      not has_reached(tracks, time)
    } else {
      every taken in tracks[camera].accepted { taken + max_spread < time }
    }
}

// Whether `cut` is the first time at which the camera can switch, and that isn't before `from`
// or its horizon. It's end_of_time if no frame could be that late.
pub spec fn is_first_switch(
  tracks: [Track],
  timeline: Timeline,
  max_spread: Int,
  camera: Int,
  from: Int,
  cut: Int,
) -> Bool {
  sooner = min(cut - 1, max_time)
  can_switch(tracks, timeline, max_spread, camera, cut)
    and cut >= max(from, tracks[camera].horizon)
    and (sooner < max(from, tracks[camera].horizon)
      or not can_switch(tracks, timeline, max_spread, camera, sooner))
}

// Whether no frame from before this time can be accepted any more, even after a resume.
pub spec fn can_forget_before(tracks: [Track], timeline: Timeline, time: Int) -> Bool {
  every camera, track in tracks {
    time <= track.horizon
      or (timeline.is_paused(camera) and has_reached(tracks, min(time - 1, max_time)))
  }
}

pub spec fn holds_set_in(tracks: [Track], timeline: Timeline, first: Int, last: Int) -> Bool {
  claim if result { is_open(tracks, timeline, first, last) }

  end = timeline.clip(first, last)
  every camera, track in tracks {
    if timeline.is_on(camera, first) { track.has_frame_in(first, end) }
  }
}

// Whether a set could lie in first..=last, before any cut. Every camera that's on has a frame
// there, or may yet send one.
pub spec fn is_open(tracks: [Track], timeline: Timeline, first: Int, last: Int) -> Bool {
  end = timeline.clip(first, last)
  every camera, track in tracks {
    if timeline.is_on(camera, first) { track.horizon <= end or track.has_frame_in(first, end) }
  }
}

// Whether a set within the allowed spread could still cover this time.
pub spec fn has_chance(tracks: [Track], timeline: Timeline, max_spread: Int, time: Int) -> Bool {
  any start in time - max_spread..=time {
    time < timeline.next_cut(start) and is_open(tracks, timeline, start, start + max_spread)
  }
}

// Whether that's so of every frame in first..=last.
pub spec fn all_have_chances(
  tracks: [Track],
  timeline: Timeline,
  max_spread: Int,
  first: Int,
  last: Int,
) -> Bool {
  every track in tracks, time in track.times {
    if first <= time <= last { has_chance(tracks, timeline, max_spread, time) }
  }
}

// Likewise, of every frame that isn't in first..=last.
pub spec fn have_chances_outside(
  tracks: [Track],
  timeline: Timeline,
  max_spread: Int,
  first: Int,
  last: Int,
) -> Bool {
  all_have_chances(tracks, timeline, max_spread, 0, first - 1)
    and all_have_chances(tracks, timeline, max_spread, last + 1, max_time)
}

// Whether no set within the allowed spread could cover any time in from..until.
pub spec fn is_dead(
  tracks: [Track],
  timeline: Timeline,
  max_spread: Int,
  from: Int,
  until: Int,
) -> Bool {
  every start in from - max_spread..until {
    if from < timeline.next_cut(start) { not is_open(tracks, timeline, start, start + max_spread) }
  }
}

// Whether this is the window of the oldest frame and the earliest of each other camera that's then
// on, or none if no frame is held.
pub spec fn is_front(tracks: [Track], timeline: Timeline, front: Window?) -> Bool {
  window = front else return every track in tracks { track.times.size == 0 }
  window.first_camera < tracks.size
    and tracks[window.first_camera].times.size > 0
    and tracks[window.first_camera].times[0] == window.start
    and timeline.is_on(window.first_camera, window.start)
    and window.cut == timeline.next_cut(window.start)
    and (every track in tracks { track.times.size == 0 or window.start <= track.times[0] })
    and (every camera, track in tracks {
      if timeline.is_on(camera, window.start) { track.earliest() <= window.end }
    })
    and (any camera, track in tracks {
      timeline.is_on(camera, window.start) and track.earliest() == window.end
    })
    and window.is_complete == every camera, track in tracks {
      if timeline.is_on(camera, window.start) { track.times.size > 0 }
    }
}

// Whether a tighter set could still overlap this window.
pub spec fn can_improve(tracks: [Track], timeline: Timeline, window: Window) -> Bool {
  any start in window.start..=window.end {
    is_open(tracks, timeline, start, start + window.spread() - 1)
  }
}

// Whether that's so, but only by a frame that's yet to come.
pub spec fn is_worth_waiting(tracks: [Track], timeline: Timeline, window: Window) -> Bool {
  can_improve(tracks, timeline, window) and every start in window.start..=window.end {
    not holds_set_in(tracks, timeline, start, start + window.spread() - 1)
  }
}

// Whether a set from `rival_start` on is sure to overlap, and be tighter than, any that starts
// sooner. Where a camera has no frame yet, the two can share whichever it sends.
pub spec fn is_beaten(
  tracks: [Track],
  timeline: Timeline,
  front: Window,
  rival_start: Int,
) -> Bool {
  length = front.spread() - 1
  front.start < rival_start <= front.end
    and (every start in front.start..rival_start {
      not (holds_frame_in(tracks, start, rival_start - 1)
        and is_open(tracks, timeline, start, start + length))
    })
    and (every camera, track in tracks {
      not timeline.is_on(camera, front.start)
        or if track.times.size == 0 {
          rival_start <= track.horizon
        } else {
          track.has_frame_in(rival_start, min(rival_start + length, front.cut - 1))
        }
    })
    and if front.is_complete { holds_frame_in(tracks, rival_start, rival_start) }
}

// All that has changed is that this frame has arrived.
pub spec fn has_gained(before: [Track], after: [Track], camera: Int, time: Int) -> Bool {
  after.size == before.size
    and 0 <= camera < after.size
    and before[camera].horizon <= time < after[camera].horizon
    and after[camera] == before[camera].with_frame(time)
    and every other, track in after { other == camera or track == before[other] }
}

// All that has changed is that this camera will send no frame from before this time.
pub spec fn has_skipped(before: [Track], after: [Track], camera: Int, time: Int) -> Bool {
  after.size == before.size
    and 0 <= camera < after.size
    and before[camera].horizon <= time
    and after[camera] == Track { ..before[camera], horizon: time }
    and every other, track in after { other == camera or track == before[other] }
}

// All that has changed is this camera's min_interval, and that its horizon may be later.
pub spec fn has_new_interval(before: [Track], after: [Track], camera: Int) -> Bool {
  after.size == before.size
    and 0 <= camera < after.size
    and before[camera].horizon <= after[camera].horizon
    and after[camera] == Track {
      ..before[camera],
      min_interval: after[camera].min_interval,
      horizon: after[camera].horizon,
    }
    and every other, track in after { other == camera or track == before[other] }
}

// Each camera may have lost its oldest frames, but none from a later stretch than one that's held.
pub spec fn has_lost_oldest(before: [Track], after: [Track], timeline: Timeline) -> Bool {
  after.size == before.size
    and (every camera, track in after { track.is_end_of(before[camera]) })
    and every camera, track in before, time in track.times {
      after[camera].times.has(time) or is_in_first_stretch(after, timeline, time)
    }
}

// No frame is held from an earlier stretch than this time's.
pub spec fn is_in_first_stretch(tracks: [Track], timeline: Timeline, time: Int) -> Bool {
  every track in tracks, held in track.times { time < timeline.next_cut(held) }
}

// Each camera may have lost frames, but not its oldest, unless that was later than `last`.
pub spec fn has_same_oldest(before: [Track], after: [Track], last: Int) -> Bool {
  after.size == before.size and every camera, track in after {
    was = before[camera]
    track.intake() == was.intake()
      and track.times.size <= was.times.size
      and if was.earliest() <= last { track.times.first() == was.times.first() }
  }
}

// Every frame that could have been in a set within the allowed spread is still held.
pub spec fn has_kept_chances(
  before: [Track],
  after: [Track],
  timeline: Timeline,
  max_spread: Int,
) -> Bool {
  after.size == before.size and every camera, track in before, time in track.times {
    if has_chance(before, timeline, max_spread, time) { after[camera].times.has(time) }
  }
}

pub spec fn have_lost_zone(before: [Track], after: [Track], from: Int, until: Int) -> Bool {
  after.size == before.size
    and every camera, track in after { track.has_lost_zone(before[camera], from, until) }
}

// The time of each camera's frame, as a receiver sees them in a set. An absent camera's is none.
pub spec data Choice { times: List<Int?>, start: Int, spread: Int }

pub spec fn Choice.end(self) -> Int { @start + @spread }

pub spec fn Choice.has_true_spread(self) -> Bool {
  (any entry in @times { entry is some(time) and time == @start })
    and (any entry in @times { entry is some(time) and time == @end() })
    and every entry in @times {
      if entry is some(time) { @start <= time <= @end() }
    }
}

// It has exactly the cameras that are on at this time.
pub spec fn Choice.has_cameras_at(self, timeline: Timeline, time: Int) -> Bool {
  every camera, entry in @times { (entry is not none) == timeline.is_on(camera, time) }
}

// It lies in one stretch, and has that stretch's cameras.
pub spec fn Choice.suits(self, timeline: Timeline) -> Bool {
  @end() < timeline.next_cut(@start) and @has_cameras_at(timeline, @start)
}

pub spec fn Choice.has_earlier_frames(self, later: Choice) -> Bool {
  @times.size == later.times.size and every camera, entry in @times {
    if entry is some(time) and later.times[camera] is some(later_time) { time < later_time }
  }
}

pub spec fn Choice.is_before(self, later: Choice) -> Bool {
  @start < later.start and @end() < later.end() and @has_earlier_frames(later)
}

// Its frames were accepted. A camera only holds later ones, or if it's absent, ones after the end.
pub spec fn Choice.is_behind(self, tracks: [Track]) -> Bool {
  @times.size == tracks.size and every camera, track in tracks {
    (if @times[camera] is some(time) { track.accepted.has(time) })
      and every held in track.times { (@times[camera] else @end()) < held }
  }
}

pub spec fn Choice.is_oldest_of(self, tracks: [Track]) -> Bool {
  @times.size == tracks.size and every camera, track in tracks {
    if @times[camera] is some(time) { track.times.size > 0 and track.times[0] == time }
  }
}

// The words for pauses and stretches that the claims are written in. None of this is compiled.

part proofs/timeline

import ./far_time { end_of_time }

// The beginning or the end of a pause.
pub spec data Switch { camera: Int, time: Int, is_on: Bool }

// Every switch of a run, in the order of the calls that made them.
pub spec data Timeline { switches: List<Switch> = [] }

spec fn Timeline.without_last(self) -> Timeline {
  require @switches.size > 0

  Timeline { switches: @switches[..@switches.size - 1] }
}

// A camera is on from 0 until it's first paused.
pub spec fn Timeline.latest(self, camera: Int) -> Switch {
  opaque

  decreases @switches.size

  last = @switches.last() else return Switch { camera, time: 0, is_on: true }
  if last.camera == camera { last } else { @without_last().latest(camera) }
}

pub spec fn Timeline.is_paused(self, camera: Int) -> Bool { not @latest(camera).is_on }

// Whether the camera is paused, or its latest pause ended after this time.
pub spec fn Timeline.refuses(self, camera: Int, time: Int) -> Bool {
  @is_paused(camera) or time < @latest(camera).time
}

pub spec fn Timeline.is_on(self, camera: Int, time: Int) -> Bool {
  opaque

  decreases @switches.size
  claim if time >= @latest(camera).time { result == @latest(camera).is_on }

  last = @switches.last() else return true
  if last.camera == camera and last.time <= time {
    last.is_on
  } else {
    @without_last().is_on(camera, time)
  }
}

// Where the stretch that has this time ends.
pub spec fn Timeline.next_cut(self, time: Int) -> Int {
  opaque

  decreases @switches.size
  claim min(time + 1, end_of_time) <= result <= end_of_time

  last = @switches.last() else return end_of_time
  cut = @without_last().next_cut(time)
  if time < last.time < cut { last.time } else { cut }
}

// The last cut before this time, or 0 if there's none.
pub spec fn Timeline.previous_cut(self, time: Int) -> Int {
  opaque

  decreases @switches.size
  claim 0 <= result <= max(time - 1, 0)

  last = @switches.last() else return 0
  cut = @without_last().previous_cut(time)
  if cut < last.time < time { last.time } else { cut }
}

// No earlier frame can share a set with one from this time or later.
pub spec fn Timeline.earliest_partner(self, time: Int, max_spread: Int) -> Int {
  max(time - max_spread, @previous_cut(time))
}

// No later frame can share a set with one from this time or earlier.
pub spec fn Timeline.latest_partner(self, time: Int, max_spread: Int) -> Int {
  @clip(time, time + max_spread)
}

// The end of first..=last, once it's cut short to lie in one stretch.
pub spec fn Timeline.clip(self, first: Int, last: Int) -> Int { min(last, @next_cut(first) - 1) }

pub spec fn Timeline.has_cut(self, camera: Int, time: Int) -> Bool {
  any switch in @switches { switch.camera == camera and switch.time == time }
}

// All that has changed is that this camera's pause has begun or ended.
pub spec fn Timeline.has_switched(self, before: Timeline, camera: Int, time: Int) -> Bool {
  opaque

  @switches == before.switches + [Switch { camera, time, is_on: before.is_paused(camera) }]
}

// All that has changed is that this camera, which wasn't paused, now has a pause in from..until.
pub spec fn Timeline.has_paused(
  self,
  before: Timeline,
  camera: Int,
  from: Int,
  until: Int,
) -> Bool {
  not before.is_paused(camera) and from <= until and any begun: Timeline {
    begun.has_switched(before, camera, from) and @has_switched(begun, camera, until)
  }
}

// All that has changed is that this camera has switched at this time. If there's an `end`, that
// began a pause, which has been given its end too.
pub spec fn Timeline.has_new_cuts(
  self,
  before: Timeline,
  camera: Int,
  time: Int,
  end: Int?,
) -> Bool {
  if end is some(until) {
    @has_paused(before, camera, time, until)
  } else {
    @has_switched(before, camera, time)
  }
}

// The words for pauses and stretches that the claims are written in. None of this is compiled.

part proofs/timeline

import ./lanes { end_of_time }

// The beginning or the end of a pause.
pub spec data Switch { camera: Int, time: Int, is_on: Bool }

// Every switch of a run, in the order of the calls that made them.
pub spec data Timeline { switches: List<Switch> = [] }

spec fn Timeline.without_last(self) -> Timeline {
  require @switches.size > 0

  Timeline { switches: @switches[..@switches.size - 1] }
}

// A camera is on from 0 until it's first paused.
pub spec fn Timeline.latest(self, camera: Int) -> Switch {
  opaque

  decreases @switches.size

  last = @switches.last() else return Switch { camera, time: 0, is_on: true }
  if last.camera == camera { last } else { @without_last().latest(camera) }
}

pub spec fn Timeline.is_paused(self, camera: Int) -> Bool { not @latest(camera).is_on }

// Whether the camera is paused, or its latest pause ended after this time.
pub spec fn Timeline.refuses(self, camera: Int, time: Int) -> Bool {
  @is_paused(camera) or time < @latest(camera).time
}

pub spec fn Timeline.is_on(self, camera: Int, time: Int) -> Bool {
  opaque

  decreases @switches.size
  claim if time >= @latest(camera).time { result == @latest(camera).is_on }

  last = @switches.last() else return true
  if last.camera == camera and last.time <= time {
    last.is_on
  } else {
    @without_last().is_on(camera, time)
  }
}

// Where the stretch that has this time ends.
pub spec fn Timeline.next_cut(self, time: Int) -> Int {
  opaque

  decreases @switches.size
  claim min(time + 1, end_of_time) <= result <= end_of_time

  last = @switches.last() else return end_of_time
  cut = @without_last().next_cut(time)
  if time < last.time < cut { last.time } else { cut }
}

// The end of from..=to, once it's cut short to lie in one stretch.
pub spec fn Timeline.clip(self, from: Int, to: Int) -> Int { min(to, @next_cut(from) - 1) }

pub spec fn Timeline.has_cut(self, camera: Int, time: Int) -> Bool {
  any switch in @switches { switch.camera == camera and switch.time == time }
}

// All that has changed is that this camera's pause has begun or ended.
pub spec fn Timeline.has_switched(self, before: Timeline, camera: Int, time: Int) -> Bool {
  opaque

  @switches == before.switches + [Switch { camera, time, is_on: before.is_paused(camera) }]
}

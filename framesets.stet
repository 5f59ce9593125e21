// Groups the frames of unsynchronized cameras into sets, each with one frame from every camera, and
// gives back the other buffers as early as it can. It only moves handles, and never sees a pixel.

pub module

import ./ring { Ring }

// In nanoseconds since 1970, this is in the year 2116. The sum of two times still fits in an Int.
pub const max_time = (1 << 62) - 1

// A reading of the clock that stamps every camera's frames, or a length of time. Any unit will do.
pub type Time = Int where 0 <= it <= max_time

pub data Camera {
  // The most frames that are held for it between calls.
  capacity: Size,
  // The shortest time that there can be between two of its frames, allowing for jitter. The nearer
  // this is to the truth, the sooner sets come out and buffers go back.
  min_interval: Time = 1,
} where capacity >= 1 and min_interval >= 1

// `camera` is a position in the list that the matcher was made with.
pub data Frame<Buffer: Any + Owned> { camera: Size, time: Time, buffer: Buffer }

// Why a buffer is going back.
pub type Reason =
  | unmatched  // No set within the allowed spread can have it.
  | too_soon   // It wasn't at least min_interval later than its camera's previous frame.
  | overflow   // Its camera's ring was full, and it was the oldest there.

// The caller's side, which is told of each buffer during the call that decides its fate.
pub trait Receiver<Buffer: Any + Owned> {
  // Called exactly once for each frame that was pushed.
  give_back(edit self, take frame: Frame<Buffer>, reason: Reason)
}

// What the matcher knows of one camera.
type Lane<Buffer: Any + Owned> {
  camera: Camera,
  ring: Ring<Buffer>,
  // The earliest time that a future frame can have.
  horizon: Int = 0,
}

// It can't be copied or dropped, since its buffers would then go back twice or never.
pub unique type Matcher<Buffer: Any + Owned> { lanes: List<Lane<Buffer>> } must finish

pub fn Matcher.new(cameras: [Camera]) -> Matcher<Buffer> {
  require not cameras.is_empty()

  var lanes = List<Lane<Buffer>>()

  // A ring has a spare slot, since a new frame may make room for itself by settling an old one.
  for camera in cameras {
    lanes.push(Lane { camera, ring: Ring.new(camera.capacity + 1) })
  }

  Matcher { lanes }
}

// Takes a frame that has arrived. Each camera's frames have to come in the order they were taken.
pub fn Matcher.push(edit self, take frame: Frame<Buffer>, edit receiver: any Receiver<Buffer>) {
  require frame.camera < @lanes.size

  edit lane = @lanes[frame.camera]
  if frame.time < lane.horizon {
    receiver.give_back(frame, :too_soon)
    return
  }

  Frame { camera, time, buffer } = take frame
  lane.ring.push(time, buffer)
  lane.horizon = time + lane.camera.min_interval
  if lane.ring.size > lane.camera.capacity { receiver.give_back(@pop(camera), :overflow) }
}

// Ends the run, and gives back every buffer that's still held.
pub fn Matcher.finish(take self, edit receiver: any Receiver<Buffer>) {
  var matcher = take self
  matcher.give_back_before(max_time + 1, :unmatched, edit receiver)

  Matcher { lanes } = take matcher
  for lane in take lanes { lane.ring.close() }
}

fn Matcher.give_back_before(
  edit self,
  limit: Int,
  reason: Reason,
  edit receiver: any Receiver<Buffer>,
) {
  for camera in 0..@lanes.size {
    while @lanes[camera].has_frame_before(limit) { receiver.give_back(@pop(camera), reason) }
  }
}

fn Matcher.pop(edit self, camera: Size) -> Frame<Buffer> {
  edit ring = @lanes[camera].ring
  Frame { camera, time: ring.time(0), buffer: ring.pop() }
}

fn Lane.has_frame_before(self, limit: Int) -> Bool { @ring.size > 0 and @ring.time(0) < limit }

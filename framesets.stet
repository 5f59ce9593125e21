// Groups the frames of unsynchronized cameras into sets, each with one frame from every camera, and
// gives back the other buffers as early as it can. It only moves handles, and never sees a pixel.
//
// A set's spread is the time from its first frame to its last. Among the frames that are later than
// the previous set's, the next set is the earliest one within the allowed spread that doesn't
// overlap a tighter one in time. That depends only on the frames' times, and a set comes out as
// soon as no future frame could change it.

pub module

import ./lanes { Lane, Window }

// In nanoseconds since 1970, this is in the year 2116. The sum of two times still fits in an Int.
pub const max_time = (1 << 62) - 1

// A reading of the clock that stamps every camera's frames, or a length of time. Any unit will do.
pub type Time = Int where 0 <= it <= max_time

pub data Camera {
  // The most frames that are held for it between calls.
  capacity: Size,
  // The shortest time that there can be between two of its frames, allowing for jitter. The nearer
  // this is to the truth, the sooner sets come out and buffers go back.
  min_interval: Time = 1,
} where capacity >= 1 and min_interval >= 1

// `camera` is a position in the list that the matcher was made with.
pub data Frame<Buffer: Any + Owned> { camera: Size, time: Time, buffer: Buffer }

// Why a buffer is going back.
pub type Reason =
  | used       // It was in a set.
  | unmatched  // No set within the allowed spread can have it.
  | beaten     // A tighter set overlaps any that it could be in.
  | too_soon   // It wasn't at least min_interval later than its camera's previous frame.
  | overflow   // Its camera's ring was full, it was the oldest there, and it had no set yet.
  | timed_out  // Its deadline passed, and it had no set yet.

// One frame from each camera. The matcher has a single one of these, and fills it for each set.
pub unique type FrameSet<Buffer: Any + Owned> {
  // When its first frame was taken.
  pub readonly start: Time = 0,
  // How much later its last frame was taken.
  pub readonly spread: Time = 0,
  // True if it had to come out while a future frame could still have improved it.
  pub readonly is_forced: Bool = false,
  members: List<Member<Buffer>>,
}

type Member<Buffer: Any + Owned> { time: Time, buffer: Buffer? }

pub fn FrameSet.camera_count(self) -> Size { @members.size }

pub fn FrameSet.time(self, camera: Size) -> Time { @members[camera].time }

pub fn FrameSet.buffer(self, camera: Size) -> edit Buffer {
  @members[camera].buffer else panic("this buffer has already been kept")
}

// Takes a frame out of the set, for work that outlasts `matched`. The matcher won't give it back,
// so the caller has to.
pub fn FrameSet.keep(edit self, camera: Size) -> Frame<Buffer> {
  edit member = @members[camera]
  buffer = member.buffer.take() else panic("this buffer has already been kept")
  Frame { camera, time: member.time, buffer }
}

// The caller's side, which is told of each buffer during the call that decides its fate.
pub trait Receiver<Buffer: Any + Owned> {
  // Lends a set. Its buffers go back as soon as this returns, apart from any that it keeps.
  matched(edit self, edit set: FrameSet<Buffer>)

  // Called exactly once for each frame that was pushed, unless it was kept from a set.
  give_back(edit self, take frame: Frame<Buffer>, reason: Reason)
}

// It can't be copied or dropped, since its buffers would then go back twice or never.
pub unique type Matcher<Buffer: Any + Owned> {
  max_spread: Time,
  max_wait: Time,
  lanes: List<Lane<Buffer>>,
  set: FrameSet<Buffer>,
  // The window of the oldest frames, as the last call left it.
  front: Window? = none,
  // The latest of the cameras' horizons.
  latest_horizon: Int = 0,
} must finish

// A frame's deadline is max_wait after it was taken. That should be more than the longest delay of
// any camera plus twice max_spread, or a set may be forced out before a tighter one can arrive.
pub fn Matcher.new(
  cameras: [Camera],
  max_spread: Time,
  max_wait: Time = max_time,
) -> Matcher<Buffer> {
  require not cameras.is_empty()

  var all_lanes = List<Lane<Buffer>>(), members = List<Member<Buffer>>()
  for camera in cameras {
    all_lanes.push(Lane.new(camera.capacity, camera.min_interval))
    members.push(Member { time: 0, buffer: none })
  }

  Matcher { max_spread, max_wait, lanes: all_lanes, set: FrameSet { members } }
}

// Takes a frame that has arrived. Each camera's frames have to come in the order they were taken.
pub fn Matcher.push(edit self, take frame: Frame<Buffer>, edit receiver: any Receiver<Buffer>) {
  require frame.camera < @lanes.size

  horizon = @lanes[frame.camera].horizon
  if frame.time < horizon {
    receiver.give_back(frame, :too_soon)
    return
  }

  Frame { camera, time, buffer } = take frame
  @lanes[camera].push(time, buffer)
  @latest_horizon = max(@latest_horizon, @lanes[camera].horizon)
  @settle(edit receiver)

  // Other frames may have been counting on one from this camera, at a time that it has now passed.
  // Only an arrival can strand a frame like this. When a ring's oldest frame leaves, the next one
  // is an even nearer partner for all that lies beyond the front window.
  @give_back_unmatched(horizon - @max_spread, @lanes[camera].horizon - 1, edit receiver)
  if @lanes[camera].is_overfull() { @make_room(camera, edit receiver) }
}

// When `expire` will next have something to do, or none if no frame is held.
pub fn Matcher.deadline(self) -> Int? { (try @front).start + @max_wait }

// Stops waiting for the frames whose deadlines are at or before `now`, on the frames' own clock.
// One that has a set comes out in it, and the others go back.
pub fn Matcher.expire(edit self, now: Int, edit receiver: any Receiver<Buffer>) {
  while @front is some(window) and window.start + @max_wait <= now {
    if window.is_complete {
      @emit(window, true, edit receiver)
    } else {
      @give_back_before(window.start + 1, :timed_out, edit receiver)
    }

    @settle(edit receiver)
  }
}

// Ends the run. The sets that were waiting come out, and every other buffer goes back.
pub fn Matcher.finish(take self, edit receiver: any Receiver<Buffer>) {
  var matcher = take self
  for edit lane in matcher.lanes { lane.stop() }
  matcher.settle(edit receiver)

  Matcher { lanes: stopped, set, .. } = take matcher
  for lane in take stopped { lane.close() }
  for member in take set.members {
    if take member.buffer is some(_held) { panic("a buffer was left in a set") }
  }
}

// Deals with the oldest frames, until nothing more can be decided without a new one.
fn Matcher.settle(edit self, edit receiver: any Receiver<Buffer>) {
  loop {
    @front = lanes.front_window(@lanes)
    window = @front else return
    if window.spread() > @max_spread {
      @give_back_before(window.end - @max_spread, :unmatched, edit receiver)
      continue
    }

    match lanes.judge(edit @lanes, window) {
      :best => @emit(window, false, edit receiver)
      :beaten(rival_start) => @give_back_before(rival_start, :beaten, edit receiver)
      :undecided => return
    }
  }
}

// Gives back the frames in from..=to that can't be in any set, wherever they are in their rings.
// That changes no other frame's chances, so there's nothing to settle afterward.
fn Matcher.give_back_unmatched(edit self, from: Int, to: Int, edit receiver: any Receiver<Buffer>) {
  front = @front else return

  // A frame has a chance if it's near the front window, which is within the allowed spread, or so
  // recent that every camera may yet send it a partner.
  last = min(to, @latest_horizon - @max_spread - 1)
  var unchecked = max(from, front.start + @max_spread + 1)
  while lanes.first_dead_zone(@lanes, unchecked, last, @max_spread) is some(zone) {
    for camera in 0..@lanes.size {
      edit ring = @lanes[camera].ring
      ring.remove(ring.count_before(zone.from), ring.count_before(zone.to), (time, take buffer) => {
        receiver.give_back(Frame { camera, time, buffer }, :unmatched)
      })
    }

    unchecked = zone.to
  }
}

// A set that's only waiting to be improved is better sent early than broken up.
fn Matcher.make_room(edit self, camera: Size, edit receiver: any Receiver<Buffer>) {
  if @front is some(window) and window.is_complete {
    @emit(window, true, edit receiver)
  } else {
    receiver.give_back(@pop(camera), :overflow)
  }

  @settle(edit receiver)
}

// Makes a set of each camera's oldest frame.
fn Matcher.emit(edit self, window: Window, is_forced: Bool, edit receiver: any Receiver<Buffer>) {
  @set.start = window.start
  @set.spread = window.spread()
  @set.is_forced = is_forced
  for camera in 0..@lanes.size {
    Frame { time, buffer, .. } = @pop(camera)
    edit member = @set.members[camera]
    member.time = time
    if replace(edit member.buffer, buffer) is some(_held) { panic("a buffer was left in a set") }
  }

  receiver.matched(edit @set)
  for camera in 0..@lanes.size {
    edit member = @set.members[camera]
    if member.buffer.take() is some(buffer) {
      receiver.give_back(Frame { camera, time: member.time, buffer }, :used)
    }
  }
}

fn Matcher.give_back_before(
  edit self,
  limit: Int,
  reason: Reason,
  edit receiver: any Receiver<Buffer>,
) {
  for camera in 0..@lanes.size {
    while @lanes[camera].has_frame_before(limit) { receiver.give_back(@pop(camera), reason) }
  }
}

fn Matcher.pop(edit self, camera: Size) -> Frame<Buffer> {
  edit ring = @lanes[camera].ring
  Frame { camera, time: ring.time(0), buffer: ring.pop() }
}

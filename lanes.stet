// What's known of each camera, and the searches over it that decide which frames belong together.
import ./ring { Ring }

// Later than any frame, by more than any spread.
const end_of_time = Int.max_value()

pub type Lane<Buffer: Any + Owned> {
  capacity: Size,
  min_interval: Int,
  pub ring: Ring<Buffer>,
  // The earliest time that a future frame can have.
  pub readonly horizon: Int = 0,
  // How far `judge` has looked. It's kept here so that a search needs no memory of its own.
  cursor: Size = 0,
  cursor_time: Int = 0,
}

// The ring has a spare slot, since a new frame may make room for itself by settling an old one.
pub fn Lane.new(capacity: Size, min_interval: Int) -> Lane<Buffer> {
  Lane { capacity, min_interval, ring: Ring.new(capacity) }
}

pub fn Lane.push(edit self, time: Int, take buffer: Buffer) {
  @ring.push(time, buffer)
  @horizon = time + @min_interval
}

pub fn Lane.is_overfull(self) -> Bool { @ring.size > @capacity }

pub fn Lane.has_frame_before(self, limit: Int) -> Bool { @ring.size > 0 and @ring.time(0) < limit }

// Records that no more frames will come.
pub fn Lane.stop(edit self) { @horizon = end_of_time }

pub fn Lane.close(take self) { @ring.close() }

// The time that's covered by one frame from each camera. Where a camera has none yet, the window
// isn't complete, and ends as early as that camera's next frame could let it.
pub data Window { start: Int, end: Int, is_complete: Bool, first_camera: Size }

pub fn Window.spread(self) -> Int { @end - @start }

// The window of each camera's oldest frame, or none if no frame is held.
pub fn front_window<Buffer: Any + Owned>(lanes: [Lane<Buffer>]) -> Window? {
  window_of(lanes, _ => 0)
}

fn window_of<Buffer: Any + Owned>(
  lanes: [Lane<Buffer>],
  position_in: fn(Ring<Buffer>) -> Size,
) -> Window? {
  var start = end_of_time, end = 0, is_complete = true, first_camera = 0
  for camera, lane in lanes {
    position = position_in(lane.ring)
    if position == lane.ring.size {
      end = max(end, lane.horizon)
      is_complete = false
    } else {
      time = lane.ring.time(position)
      if time < start { (start, first_camera) = (time, camera) }
      end = max(end, time)
    }
  }

  if start == end_of_time { none } else { Window { start, end, is_complete, first_camera } }
}

pub type Verdict =
  | best         // It's complete, and no overlapping set is tighter or can be.
  | beaten(Int)  // Whatever arrives, an overlapping set that starts at this time is tighter.
  | undecided

// Compares the front window with each later one that overlaps it. A cursor in each lane marks the
// rival's frames, and moving the earliest cursor on gives the next rival.
//
// A camera with no frame is supposed to send the one that suits the front window best. If the
// window is beaten even then, it's beaten whenever that frame is really taken.
pub fn judge<Buffer: Any + Owned>(edit lanes: [Lane<Buffer>], window: Window) -> Verdict {
  // Every rival needs the first camera's next frame, and that's usually enough to decide.
  first = lanes[window.first_camera]
  if first.ring.size == 1 {
    if not window.is_complete { return :undecided }
    if first.horizon - window.end >= window.spread() { return :best }
  }

  for edit lane in lanes {
    lane.cursor = 0
    lane.cursor_time = if lane.ring.size > 0 {
      lane.ring.time(0)
    } else {
      max(lane.horizon, window.start)
    }
  }

  var rival_end = window.end, needs_future_frame = false

  // An overlapping rival starts by window.end, so one that ends this late can't be tighter. Any
  // other that starts at window.end is tighter, so the cursors never get past that.
  while rival_end - window.end < window.spread() {
    edit lane = lanes[earliest_cursor(lanes)]
    rival_start = lane.cursor_time
    if rival_end - rival_start < window.spread() {
      return if needs_future_frame { :undecided } else { :beaten(rival_start) }
    }

    lane.cursor += 1
    if lane.cursor < lane.ring.size {
      lane.cursor_time = lane.ring.time(lane.cursor)
      rival_end = max(rival_end, lane.cursor_time)
    } else {
      if not window.is_complete { break }

      // From here on, rivals need a frame that may never come, or may come at any time from the
      // horizon on. So it never has to be a rival's first.
      needs_future_frame = true
      lane.cursor_time = end_of_time
      rival_end = max(rival_end, lane.horizon)
    }
  }

  if window.is_complete { :best } else { :undecided }
}

fn earliest_cursor<Buffer: Any + Owned>(lanes: [Lane<Buffer>]) -> Size {
  var earliest = 0, time = end_of_time
  for camera, lane in lanes {
    if lane.cursor_time < time { (earliest, time) = (camera, lane.cursor_time) }
  }

  earliest
}

// The times from..to, in which no frame can be in a set within the allowed spread.
pub data DeadZone { from: Int, to: Int }

// Finds the first dead zone that begins with a frame in from..=to. A stretch of max_spread is open
// if every camera has a frame in it or may yet send one, and the search steps over such stretches.
pub fn first_dead_zone<Buffer: Any + Owned>(
  lanes: [Lane<Buffer>],
  from: Int,
  to: Int,
  max_spread: Int,
) -> DeadZone? {
  var unchecked = from
  while unchecked <= to {
    window = try window_of(lanes, ring => ring.count_before(unchecked))
    if window.start > to { break }

    open_start = if window.spread() <= max_spread {
      window.start
    } else {
      latest_open_start(lanes, window.start, max_spread)
        else return DeadZone { from: window.start, to: window.end - max_spread }
    }

    unchecked = open_start + max_spread + 1
  }

  none
}

// The start of the latest open stretch that includes `time`.
fn latest_open_start<Buffer: Any + Owned>(
  lanes: [Lane<Buffer>],
  time: Int,
  max_spread: Int,
) -> Int? {
  var start = time
  while start >= time - max_spread {
    tried = start
    for lane in lanes {
      if lane.horizon <= start + max_spread { continue }
      count = lane.ring.count_before(start + max_spread + 1)
      if count == 0 { return none }
      start = min(start, lane.ring.time(count - 1))
    }

    if start == tried { return start }
  }

  none
}

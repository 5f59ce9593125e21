// What's known of each camera, and the searches over it that decide which frames belong together.
import ./framesets { Time, max_time }
import ./ring { Ring }
import ./tracks {
  Track, all_have_chances, are_in_order, can_improve, front_ends_first, has_chance, holds_frame_in,
  is_beaten, is_dead, is_front, is_open, is_worth_waiting,
}

// Later than any frame, by more than any spread.
pub const end_of_time = Int.max_value()

// A time that may be later than any frame's, as a horizon can be.
pub type FarTime = Int where it >= 0

pub type Lane<Buffer: Any + Owned> {
  capacity: Size,
  min_interval: Time,
  pub readonly ring: Ring<Buffer>,
  // The earliest time that a future frame can have.
  pub readonly horizon: FarTime = 0,
  // How far `judge` has looked. It's kept here so that a search needs no memory of its own.
  cursor: Size = 0,
  cursor_time: FarTime = 0,
  accepted: ProofOnly<List<Time>> = proof_only([]),
}
  claim @min_interval >= 1 and @capacity < @ring.slot_count()
  claim every time in @ring.times { time < @horizon and @accepted.has(time) }
  claim every time in @accepted { time < @horizon }

pub spec fn Lane.track(self) -> Track {
  claim result.is_in_order()

  Track {
    capacity: @capacity,
    min_interval: @min_interval,
    times: @ring.times,
    accepted: @accepted,
    horizon: @horizon,
  }
}

pub spec fn tracks_of<Buffer: Any + Owned>(lanes: [Lane<Buffer>]) -> [Track] {
  claim result.size == lanes.size and every camera, lane in lanes { result[camera] == lane.track() }

  claim are_in_order(result)

  lanes.map(lane => lane.track())
}

// The ring has a spare slot, since a new frame may make room for itself by settling an old one.
internal fn Lane.new(capacity: Size, min_interval: Time) -> Lane<Buffer> {
  require min_interval >= 1
  claim result.track() == Track { capacity, min_interval }

  Lane { capacity, min_interval, ring: Ring.new(capacity) }
}

internal fn Lane.push(edit self, time: Time, take buffer: Buffer) {
  proved require time >= @horizon and not @is_overfull()
  claim @track() == (old @track()).with_frame(time)

  @ring.push(time, buffer)
  @horizon = time + @min_interval
  @accepted = proof_only(@accepted + [time])
}

internal fn Lane.pop(edit self) -> Buffer {
  proved require @ring.size > 0
  claim @track() == (old @track()).without_oldest(1)

  @ring.pop()
}

// Hands over the frames that were taken before `limit`.
internal fn Lane.remove_before(edit self, limit: Int, removed: fn(Time, take Buffer)) {
  claim @track().is_end_of(old @track()) and @track().has_lost_zone(old @track(), 0, limit)

  while @ring.size > 0 and @ring.time(0) < limit {
    decreases @ring.size

    removed(@ring.time(0), @ring.pop())
  }
}

// Hands over the frames that were taken in from..to.
internal fn Lane.remove(edit self, from: Int, to: Int, removed: fn(Time, take Buffer)) {
  proved require from <= to
  claim @track().has_lost_zone(old @track(), from, to)

  @ring.remove(@ring.count_before(from), @ring.count_before(to), removed)
}

internal fn Lane.is_overfull(self) -> Bool { @ring.size > @capacity }

// Records that no more frames will come.
internal fn Lane.stop(edit self) { @horizon = end_of_time }

internal fn Lane.close(take self) {
  proved require @ring.size == 0

  @ring.close()
}

// The time that's covered by one frame from each camera. Where a camera has none yet, the window
// isn't complete, and ends as early as that camera's next frame could let it.
pub data Window { start: Time, end: Int, is_complete: Bool, first_camera: Size } where start <= end

internal fn Window.spread(self) -> Int { @end - @start }

// The window of each camera's oldest frame, or none if no frame is held.
internal fn front_window<Buffer: Any + Owned>(lanes: [Lane<Buffer>]) -> Window? {
  claim is_front(tracks_of(lanes), result)

  window_of(lanes, _ => 0)
}

// The window of each camera's first frame at or after `from`, or none if there's no such frame.
fn window_from<Buffer: Any + Owned>(lanes: [Lane<Buffer>], from: Int) -> Window? {
  spec known = tracks_of(lanes)

  claim if result is some(window) { from <= window.start }
  claim if result is some(window) {
    not holds_frame_in(known, from, window.start - 1)
      and is_open(known, window.start, window.end)
      and not is_open(known, from, window.end - 1)
  } else {
    not holds_frame_in(known, from, max_time)
  }

  window_of(lanes, ring => ring.count_before(from))
}

fn window_of<Buffer: Any + Owned>(
  lanes: [Lane<Buffer>],
  position_in: pure fn(Ring<Buffer>) -> Size,
) -> Window? {
  proved require every lane in lanes { position_in(lane.ring) <= lane.ring.size }
  claim if result is some(window) {
    window.first_camera < lanes.size
      and lanes[window.first_camera].time_at(position_in) == window.start
      and (every lane in lanes { window.start <= (lane.time_at(position_in) else max_time) })
      and (every lane in lanes { (lane.time_at(position_in) else lane.horizon) <= window.end })
      and (any lane in lanes { (lane.time_at(position_in) else lane.horizon) == window.end })
      and window.is_complete == every lane in lanes { lane.time_at(position_in) is not none }
  } else {
    every lane in lanes { lane.time_at(position_in) is none }
  }

  var start = end_of_time, end = 0, is_complete = true, first_camera = 0
  for camera, lane in lanes {
    invariant every at in 0..camera { start <= (lanes[at].time_at(position_in) else end_of_time) }
    invariant every at in 0..camera {
      (lanes[at].time_at(position_in) else lanes[at].horizon) <= end
    }

    invariant if camera == 0 {
      end == 0
    } else {
      any at in 0..camera {
        (lanes[at].time_at(position_in) else lanes[at].horizon) == end
      }
    }

    invariant is_complete == every at in 0..camera { lanes[at].time_at(position_in) is not none }

    position = position_in(lane.ring)
    if position == lane.ring.size {
      end = max(end, lane.horizon)
      is_complete = false
    } else {
      time = lane.ring.time(position)
      if time < start { (start, first_camera) = (time, camera) }
      end = max(end, time)
    }
  }

  if start == end_of_time { none } else { Window { start, end, is_complete, first_camera } }
}

// The time of the frame at that position, or none if it's past the last.
spec fn Lane.time_at(self, position_in: pure fn(Ring<Buffer>) -> Size) -> Int? {
  @track().times.get(position_in(@ring))
}

pub type Verdict =
  | best         // It's complete, and no overlapping set is tighter or can be.
  | beaten(Int)  // Whatever arrives, an overlapping set that starts at this time is tighter.
  | undecided

// Compares the front window with each later one that overlaps it. A cursor in each lane marks the
// rival's frames, and moving the earliest cursor on gives the next rival.
//
// A camera with no frame is supposed to send the one that suits the front window best. If the
// window is beaten even then, it's beaten whenever that frame is really taken.
internal fn judge<Buffer: Any + Owned>(edit lanes: [Lane<Buffer>], window: Window) -> Verdict {
  spec known = tracks_of(old lanes)

  proved require is_front(known, window) and window.spread() <= max_time
  claim tracks_of(lanes) == known
  claim match result {
    :best => window.is_complete and not can_improve(known, window)
    :beaten(rival_start) => is_beaten(known, window, rival_start)
    :undecided => not window.is_complete or is_worth_waiting(known, window)
  }

  prove not is_open(known, window.start, window.end - 1) by {
    front_ends_first(known, window, window.start, window.end - 1)
  }

  // Every rival needs the first camera's next frame, and that's usually enough to decide.
  first = lanes[window.first_camera]
  if first.ring.size == 1 {
    if not window.is_complete { return :undecided }
    if first.horizon - window.end >= window.spread() { return :best }
  }

  for camera, edit lane in lanes {
    invariant lanes.size == known.size
      and every at in 0..lanes.size { lanes[at].track() == known[at] }

    // The cursors start on the front window.
    invariant every at in 0..camera {
      lanes[at].cursor == 0 and lanes[at].has_cursor_in(window.start, window.end)
    }

    lane.cursor = 0
    lane.cursor_time = if lane.ring.size > 0 {
      lane.ring.time(0)
    } else {
      max(lane.horizon, window.start)
    }
  }

  var rival_end = window.end, needs_future_frame = false

  // An overlapping rival starts by window.end, so one that ends this late can't be tighter. Any
  // other that starts at window.end is tighter, so the cursors never get past that.
  while rival_end - window.end < window.spread() {
    invariant lanes.size == known.size
      and every at in 0..lanes.size { lanes[at].track() == known[at] }
    invariant rival_end >= window.end
    invariant if needs_future_frame {
      window.is_complete and any each in lanes { each.cursor == each.ring.size }
    } else {
      every each in lanes { each.cursor == 0 or each.cursor < each.ring.size }
    }

    // No tighter set has been passed over.
    invariant every start in window.start..=window.end {
      if is_open(known, start, start + window.spread() - 1) {
        rival_end < start + window.spread()
          and every each in lanes { each.cursor == 0 or each.ring.times[each.cursor - 1] < start }
      }
    }

    invariant every each in lanes { each.has_cursor_in(window.start, rival_end) }
    invariant any each in lanes { each.cursor_time == window.end }
    decreases frames_ahead(lanes)

    edit lane = lanes[earliest_cursor(lanes)]
    rival_start = lane.cursor_time
    if rival_end - rival_start < window.spread() {
      prove is_open(known, rival_start, rival_start + window.spread() - 1)
      return if needs_future_frame { :undecided } else { :beaten(rival_start) }
    }

    next = lane.cursor + 1
    lane.cursor = next
    if next < lane.ring.size {
      lane.cursor_time = lane.ring.time(next)
      rival_end = max(rival_end, lane.cursor_time)
    } else {
      if not window.is_complete { break }

      // From here on, rivals need a frame that may never come, or may come at any time from the
      // horizon on. So it never has to be a rival's first.
      needs_future_frame = true
      lane.cursor_time = end_of_time
      rival_end = max(rival_end, lane.horizon)
    }
  }

  if window.is_complete { :best } else { :undecided }
}

// Whether its cursor marks a frame in from..=to, or a future one that could be there.
spec fn Lane.has_cursor_in(self, from: Int, to: Int) -> Bool {
  if @cursor < @ring.size {
    @cursor_time == @ring.times[@cursor] and from <= @cursor_time <= to
  } else {
    @cursor == @ring.size
      and @horizon <= to
      and @cursor_time == if @cursor == 0 { max(@horizon, from) } else { end_of_time }
  }
}

spec fn frames_ahead<Buffer: Any + Owned>(lanes: [Lane<Buffer>]) -> Int {
  claim result >= 0

  lanes.sum(lane => max(lane.ring.size - lane.cursor, 0))
}

fn earliest_cursor<Buffer: Any + Owned>(lanes: [Lane<Buffer>]) -> Size {
  require lanes.size > 0
  claim result < lanes.size
  claim every lane in lanes { lanes[result].cursor_time <= lane.cursor_time }

  var earliest = 0, time = end_of_time
  for camera, lane in lanes {
    invariant 0 <= earliest < lanes.size
    invariant time == if camera == 0 { end_of_time } else { lanes[earliest].cursor_time }
    invariant earliest <= camera and every at in 0..camera { time <= lanes[at].cursor_time }

    if lane.cursor_time < time { (earliest, time) = (camera, lane.cursor_time) }
  }

  earliest
}

// The times from..to, in which no frame can be in a set within the allowed spread.
pub data DeadZone { from: Int, to: Int }

// Finds the first dead zone that begins with a frame in from..=to. A stretch of max_spread is open
// if every camera has a frame in it or may yet send one, and the search steps over such stretches.
internal fn first_dead_zone<Buffer: Any + Owned>(
  lanes: [Lane<Buffer>],
  from: Int,
  to: Int,
  max_spread: Time,
) -> DeadZone? {
  spec known = tracks_of(lanes)

  claim if result is some(zone) { from <= zone.from <= to and zone.from < zone.to }
  claim if result is some(zone) {
    is_dead(known, max_spread, zone.from, zone.to)
      and all_have_chances(known, max_spread, from, zone.from - 1)
  } else {
    all_have_chances(known, max_spread, from, to)
  }

  var unchecked = from
  while unchecked <= to {
    invariant unchecked >= from and all_have_chances(known, max_spread, from, unchecked - 1)
    decreases to - unchecked

    window = try window_from(lanes, unchecked)
    if window.start > to { break }

    open_start = if window.spread() <= max_spread {
      window.start
    } else {
      latest_open_start(lanes, window.start, max_spread)
        else return DeadZone { from: window.start, to: window.end - max_spread }
    }

    unchecked = open_start + max_spread + 1
  }

  none
}

// The start of the latest open stretch that includes `time`.
fn latest_open_start<Buffer: Any + Owned>(
  lanes: [Lane<Buffer>],
  time: Time,
  max_spread: Time,
) -> Int? {
  spec known = tracks_of(lanes)

  claim if result is some(start) {
    time - max_spread <= start <= time and is_open(known, start, start + max_spread)
  } else {
    not has_chance(known, max_spread, time)
  }

  var start = time
  while start >= time - max_spread {
    invariant every later in start + 1..=time { not is_open(known, later, later + max_spread) }

    tried = start
    for camera, lane in lanes {
      invariant start <= tried
      invariant start < tried or is_open(known[..camera], start, start + max_spread)

      if lane.horizon <= start + max_spread { continue }
      count = lane.ring.count_before(start + max_spread + 1)
      if count == 0 { return none }
      start = min(start, lane.ring.time(count - 1))
    }

    if start == tried { return start }
  }

  none
}

// What's known of each camera, and the searches over it that decide which frames belong together.
import ./framesets { RingEnd, Time, max_time }
import ./ring { Ring }
import ./stretches { Stretches }
import ./timeline { Timeline }
import ./tracks {
  Track, all_have_chances, are_in_order, can_improve, front_ends_first, has_chance, holds_frame_in,
  is_beaten, is_dead, is_front, is_open, is_worth_waiting, were_on,
}

// Later than any frame, by more than any spread.
pub const end_of_time = Int.max_value()

// A time that may be later than any frame's, as a horizon can be.
pub type FarTime = Int where it >= 0

pub type Lane<Buffer: Any + Owned> {
  capacity: Size,
  min_interval: Time,
  pub readonly loses: RingEnd,
  pub readonly ring: Ring<Buffer>,
  // The earliest time that a future frame can have, or end_of_time if there can be none.
  pub readonly horizon: FarTime = 0,
  // One past the time of its last accepted frame, or 0 if it has had none.
  pub readonly accepted_until: FarTime = 0,
  accepted: ProofOnly<List<Time>> = proof_only([]),
}
  claim @min_interval >= 1 and 1 <= @capacity < @ring.slot_count()
  claim every time in @ring.times { time < @horizon and @accepted.has(time) }
  claim every time in @accepted { time < @horizon }
  claim every time in @accepted { time < @accepted_until }
  claim @accepted_until == 0 or any time in @accepted { time + 1 == @accepted_until }
  claim @accepted_until == if @accepted.last() is some(time) { time + 1 } else { 0 }
  // Nothing waits for a frame that can't be pushed.
  claim @horizon <= max_time or @horizon == end_of_time

pub spec fn Lane.track(self) -> Track {
  claim result.is_in_order()

  Track {
    capacity: @capacity,
    min_interval: @min_interval,
    loses: @loses,
    times: @ring.times,
    accepted: @accepted,
    horizon: @horizon,
  }
}

pub spec fn tracks_of<Buffer: Any + Owned>(lanes: [Lane<Buffer>]) -> [Track] {
  claim result.size == lanes.size and every camera, lane in lanes { result[camera] == lane.track() }

  claim are_in_order(result)

  lanes.map(lane => lane.track())
}

// Whether each frame that's held lies in a stretch that isn't forgotten, and has its camera on.
pub spec fn lie_in(known: [Track], stretches: Stretches) -> Bool {
  stretches.cameras.size == known.size
    and were_on(known, stretches.timeline)
    and every track in known, time in track.times { stretches.known_from <= time }
}

// The ring has a spare slot, since a new frame may make room for itself by settling an old one.
internal fn Lane.new(capacity: Size, min_interval: Time, loses: RingEnd) -> Lane<Buffer> {
  require capacity >= 1 and min_interval >= 1
  claim result.track() == Track { capacity, min_interval, loses }

  Lane { capacity, min_interval, loses, ring: Ring.new(capacity) }
}

internal fn Lane.push(edit self, time: Time, take buffer: Buffer) {
  proved require time >= @horizon and not @is_overfull()
  claim @track() == (old @track()).with_frame(time)

  @ring.push(time, buffer)
  @horizon = horizon_at(time + @min_interval)
  @accepted_until = time + 1
  @accepted = proof_only(@accepted + [time])
}

fn horizon_at(time: FarTime) -> FarTime {
  if time <= max_time { time } else { end_of_time }
}

// The new interval counts from its last frame, unless that's from before `since`. The horizon never
// moves back, since sets and buffers may already have gone out on the strength of it.
internal fn Lane.set_min_interval(edit self, min_interval: Time, since: FarTime) {
  proved require min_interval >= 1
  claim @track() == (old @track()).with_min_interval(min_interval, since)

  @min_interval = min_interval
  if @accepted_until > since {
    @horizon = max(@horizon, horizon_at(@accepted_until - 1 + min_interval))
  }
}

// When a pause would begin. That's too late to cut any set that has one of its frames.
internal fn Lane.pause_start(self, max_spread: Time) -> FarTime {
  claim result >= @horizon and (result <= max_time or result == end_of_time)
  claim every time in @track().accepted { time + max_spread < result }
  claim result == @horizon
    or any time in @track().accepted { min(result - 1, max_time) <= time + max_spread }

  if @accepted_until == 0 {
    @horizon
  } else {
    max(@horizon, horizon_at(@accepted_until + max_spread))
  }
}

// Records that no more frames will come from before this time.
internal fn Lane.skip_to(edit self, time: FarTime) {
  proved require time >= @horizon and (time <= max_time or time == end_of_time)
  claim @track() == Track { ..old @track(), horizon: time }

  @horizon = time
}

internal fn Lane.pop(edit self) -> Buffer {
  proved require @ring.size > 0
  claim @track() == (old @track()).without_oldest(1)

  @ring.pop()
}

internal fn Lane.pop_newest(edit self) -> Buffer {
  proved require @ring.size > 0
  claim @track() == (old @track()).without_newest()

  @ring.pop_newest()
}

// Hands over the frames that were taken before `limit`.
internal fn Lane.remove_before(edit self, limit: Int, removed: fn(Time, take Buffer)) {
  claim @track().is_end_of(old @track()) and @track().has_lost_zone(old @track(), 0, limit)

  while @ring.size > 0 and @ring.time(0) < limit {
    decreases @ring.size

    removed(@ring.time(0), @ring.pop())
  }
}

// Hands over the frames that were taken in from..to.
internal fn Lane.remove(edit self, from: Int, to: Int, removed: fn(Time, take Buffer)) {
  proved require from <= to
  claim @track().has_lost_zone(old @track(), from, to)

  @ring.remove(@ring.count_before(from), @ring.count_before(to), removed)
}

internal fn Lane.is_overfull(self) -> Bool { @ring.size > @capacity }

internal fn Lane.close(take self) {
  proved require @ring.size == 0

  @ring.close()
}

// The earliest time that's later than every accepted frame.
internal fn past_all_frames<Buffer: Any + Owned>(lanes: [Lane<Buffer>]) -> FarTime {
  claim result <= max_time or result == end_of_time
  claim every track in tracks_of(lanes), taken in track.accepted { taken < result }
  claim result == 0
    or any track in tracks_of(lanes) { track.accepted.has(min(result - 1, max_time)) }

  var time = 0
  for lane in lanes { time = max(time, lane.accepted_until) }
  horizon_at(time)
}

// The time that's covered by one frame from each camera that's on at its start. Where a camera has
// none yet, the window isn't complete, and ends as early as that camera's next frame could let it.
pub data Window {
  start: Time,
  end: Int,
  is_complete: Bool,
  first_camera: Size,
  // Where the stretch that it starts in ends.
  cut: FarTime,
} where start <= end

internal fn Window.spread(self) -> Int { @end - @start }

// Whether it's within the allowed spread, and within its stretch.
internal fn Window.fits(self, max_spread: Time) -> Bool { @spread() <= max_spread and @end < @cut }

// If it doesn't fit, no later window does until this time.
internal fn Window.next_start(self, max_spread: Time) -> Int {
  if @end < @cut { @end - max_spread } else { @cut }
}

// The window of each camera's oldest frame, or none if no frame is held.
internal inline fn front_window<Buffer: Any + Owned>(
  lanes: [Lane<Buffer>],
  stretches: Stretches,
) -> Window? {
  proved require lie_in(tracks_of(lanes), stretches)
  claim is_front(tracks_of(lanes), stretches.timeline, result)

  window_of(lanes, stretches, _ => 0)
}

// The window of the first frames at or after `from`, or none if there's no such frame.
inline fn window_from<Buffer: Any + Owned>(
  lanes: [Lane<Buffer>],
  stretches: Stretches,
  from: Int,
) -> Window? {
  spec known = tracks_of(lanes)

  proved require lie_in(known, stretches)
  claim if result is some(window) { from <= window.start }
  claim if result is some(window) {
    not holds_frame_in(known, from, window.start - 1)
      and stretches.known_from <= window.start
      and window.cut == stretches.timeline.next_cut(window.start)
      and (window.end >= window.cut or is_open(known, stretches.timeline, window.start, window.end))
      and any camera, track in known {
        stretches.timeline.is_on(camera, window.start)
          and track.horizon >= window.end
          and not track.has_frame_in(from, window.end - 1)
      }
  } else {
    not holds_frame_in(known, from, max_time)
  }

  window_of(lanes, stretches, ring => ring.count_before(from))
}

inline fn window_of<Buffer: Any + Owned>(
  lanes: [Lane<Buffer>],
  stretches: Stretches,
  position_in: pure fn(Ring<Buffer>) -> Size,
) -> Window? {
  proved require every lane in lanes { position_in(lane.ring) <= lane.ring.size }
  proved require lie_in(tracks_of(lanes), stretches)
  claim if result is some(window) {
    window.first_camera < lanes.size
      and lanes[window.first_camera].time_at(position_in) == window.start
      and (every lane in lanes { window.start <= (lane.time_at(position_in) else max_time) })
      and window.cut == stretches.timeline.next_cut(window.start)
      and covers(
        lanes, stretches.timeline, position_in, lanes.size, window.start, window.end,
        window.is_complete,
      )
  } else {
    every lane in lanes { lane.time_at(position_in) is none }
  }

  window = try window_of_all(lanes, position_in)
  if stretches.is_steady(window.start) { return window }
  in_stretch(lanes, stretches, window, position_in)
}

// Leaves out the cameras that are off. That takes a second pass, since it depends on the start.
inline fn in_stretch<Buffer: Any + Owned>(
  lanes: [Lane<Buffer>],
  stretches: Stretches,
  window: Window,
  position_in: pure fn(Ring<Buffer>) -> Size,
) -> Window {
  proved require every lane in lanes { position_in(lane.ring) <= lane.ring.size }
  proved require stretches.cameras.size == lanes.size and stretches.known_from <= window.start
  claim result.start == window.start and result.first_camera == window.first_camera
  claim result.cut == stretches.timeline.next_cut(window.start)
  claim covers(
    lanes, stretches.timeline, position_in, lanes.size, window.start, result.end,
    result.is_complete,
  )

  var end: Int = window.start, is_complete = true
  for camera, lane in lanes {
    invariant covers(lanes, stretches.timeline, position_in, camera, window.start, end, is_complete)

    if not stretches.is_on(camera, window.start) { continue }
    position = position_in(lane.ring)
    if position == lane.ring.size {
      end = max(end, lane.horizon)
      is_complete = false
    } else {
      end = max(end, lane.ring.time(position))
    }
  }

  Window { ..window, end, is_complete, cut: stretches.next_cut(window.start) }
}

// Whether that's the window of those among the first `count` cameras that are on at its start.
spec fn covers<Buffer: Any + Owned>(
  lanes: [Lane<Buffer>],
  timeline: Timeline,
  position_in: pure fn(Ring<Buffer>) -> Size,
  count: Int,
  start: Int,
  end: Int,
  is_complete: Bool,
) -> Bool {
  (every camera, lane in lanes {
    if camera < count and timeline.is_on(camera, start) {
      (lane.time_at(position_in) else lane.horizon) <= end
    }
  })
    and (end == start or any camera, lane in lanes {
      timeline.is_on(camera, start) and (lane.time_at(position_in) else lane.horizon) == end
    })
    and is_complete == every camera, lane in lanes {
      if camera < count and timeline.is_on(camera, start) { lane.time_at(position_in) is not none }
    }
}

// The window that there would be if no camera were ever paused.
fn window_of_all<Buffer: Any + Owned>(
  lanes: [Lane<Buffer>],
  position_in: pure fn(Ring<Buffer>) -> Size,
) -> Window? {
  proved require every lane in lanes { position_in(lane.ring) <= lane.ring.size }
  claim if result is some(window) {
    window.first_camera < lanes.size
      and lanes[window.first_camera].time_at(position_in) == window.start
      and (every lane in lanes { window.start <= (lane.time_at(position_in) else max_time) })
      and (every lane in lanes { (lane.time_at(position_in) else lane.horizon) <= window.end })
      and (any lane in lanes { (lane.time_at(position_in) else lane.horizon) == window.end })
      and window.is_complete == every lane in lanes { lane.time_at(position_in) is not none }
  } else {
    every lane in lanes { lane.time_at(position_in) is none }
  }

  var start = end_of_time, end = 0, is_complete = true, first_camera = 0
  for camera, lane in lanes {
    invariant every at in 0..camera { start <= (lanes[at].time_at(position_in) else end_of_time) }

    invariant if camera == 0 {
      end == 0
    } else {
      any at in 0..camera {
        (lanes[at].time_at(position_in) else lanes[at].horizon) == end
      }
    }

    invariant is_complete == every at in 0..camera { lanes[at].time_at(position_in) is not none }

    position = position_in(lane.ring)
    if position == lane.ring.size {
      end = max(end, lane.horizon)
      is_complete = false
    } else {
      time = lane.ring.time(position)
      if time < start { (start, first_camera) = (time, camera) }
      end = max(end, time)
    }
  }

  if start == end_of_time {
    none
  } else {
    Window { start, end, is_complete, first_camera, cut: end_of_time }
  }
}

// The time of the frame at that position, or none if it's past the last.
spec fn Lane.time_at(self, position_in: pure fn(Ring<Buffer>) -> Size) -> Int? {
  @track().times.get(position_in(@ring))
}

pub type Verdict =
  | best         // It's complete, and no overlapping set is tighter or can be.
  | beaten(Int)  // Whatever arrives, an overlapping set that starts at this time is tighter.
  | undecided

// Says whether a tighter set overlaps the front window, or could.
internal inline fn judge<Buffer: Any + Owned>(
  lanes: [Lane<Buffer>],
  stretches: Stretches,
  window: Window,
) -> Verdict {
  spec known = tracks_of(lanes)

  proved require is_front(known, stretches.timeline, window) and window.fits(max_time)
  proved require lie_in(known, stretches)
  claim match result {
    :best => window.is_complete and not can_improve(known, stretches.timeline, window)
    :beaten(rival_start) => is_beaten(known, stretches.timeline, window, rival_start)
    :undecided => not window.is_complete or is_worth_waiting(known, stretches.timeline, window)
  }

  // A tighter set has to start later than the window does.
  prove not is_open(known, stretches.timeline, window.start, window.end - 1)

  // Every rival needs the first camera's next frame, and that's usually enough to decide.
  first = lanes[window.first_camera]
  if first.ring.size == 1 {
    if not window.is_complete { return :undecided }
    if first.horizon - window.end >= window.spread() { return :best }
  }

  seek_rival(lanes, stretches, window)
}

// Looks for a tighter set that overlaps the front window. A rival that's too wide rules out every
// start that's as far from its end, so the search makes about one pass for each camera at most,
// however many frames are waiting.
//
// A camera with no frame is supposed to send the one that suits the front window best. If the
// window is beaten even then, it's beaten whenever that frame is really taken.
fn seek_rival<Buffer: Any + Owned>(
  lanes: [Lane<Buffer>],
  stretches: Stretches,
  window: Window,
) -> Verdict {
  spec known = tracks_of(lanes)

  proved require is_front(known, stretches.timeline, window) and window.fits(max_time)
  proved require lie_in(known, stretches)
  claim match result {
    :best => window.is_complete and not can_improve(known, stretches.timeline, window)
    :beaten(rival_start) => is_beaten(known, stretches.timeline, window, rival_start)
    :undecided => not window.is_complete or is_worth_waiting(known, stretches.timeline, window)
  }

  // A tighter set has to start later than the window does.
  prove not is_open(known, stretches.timeline, window.start, window.end - 1)

  var from = window.start + 1
  while from <= window.end
      and window_from(lanes, stretches, from) is some(rival)
      and rival.end < window.cut {
    // No tighter set has been passed over.
    invariant window.start < from
    invariant every start in window.start..from {
      not is_open(known, stretches.timeline, start, start + window.spread() - 1)
    }

    decreases window.end - from

    if rival.end - from < window.spread() {
      reach = shortest_reach(lanes, stretches, window.start)
      return if from <= reach { :beaten(min(rival.start, reach)) } else { :undecided }
    }

    from = rival.end - window.spread() + 1
  }

  if window.is_complete { :best } else { :undecided }
}

// The latest time at which a rival can start and be sure of a frame from this camera. If it has
// none yet, the rival can share whichever one the front window gets.
fn Lane.reach(self) -> Int {
  if @ring.size > 0 { @ring.time(@ring.size - 1) } else { @horizon }
}

// Of the cameras that are on at this time.
fn shortest_reach<Buffer: Any + Owned>(
  lanes: [Lane<Buffer>],
  stretches: Stretches,
  time: Time,
) -> Int {
  proved require stretches.cameras.size == lanes.size and stretches.known_from <= time
  claim every camera, lane in lanes {
    if stretches.timeline.is_on(camera, time) { result <= lane.reach() }
  }

  claim result == end_of_time or any camera, lane in lanes {
    stretches.timeline.is_on(camera, time) and result == lane.reach()
  }

  var reach = end_of_time
  for camera, lane in lanes {
    if stretches.is_on(camera, time) { reach = min(reach, lane.reach()) }
  }

  reach
}

// The times from..to, in which no frame can be in a set within the allowed spread.
pub data DeadZone { from: Int, to: Int }

// Finds the first dead zone that begins with a frame in from..=to. A span lasts for max_spread or
// until a cut. It's open if every camera that's on has a frame in it or may yet send one, and the
// search steps over such spans. No stretch that ends before `changed_at` has a dead frame.
internal fn first_dead_zone<Buffer: Any + Owned>(
  lanes: [Lane<Buffer>],
  stretches: Stretches,
  from: Int,
  to: Int,
  max_spread: Time,
  changed_at: FarTime,
) -> DeadZone? {
  spec known = tracks_of(lanes)

  proved require lie_in(known, stretches)
  proved require all_have_chances(
    known,
    stretches.timeline,
    max_spread,
    0,
    stretches.timeline.previous_cut(changed_at) - 1,
  )
  claim if result is some(zone) { from <= zone.from <= to and zone.from < zone.to }
  claim if result is some(zone) {
    is_dead(known, stretches.timeline, max_spread, zone.from, zone.to)
      and all_have_chances(known, stretches.timeline, max_spread, from, zone.from - 1)
  } else {
    all_have_chances(known, stretches.timeline, max_spread, from, to)
  }

  var unchecked = from
  while unchecked <= to {
    invariant unchecked >= from
      and all_have_chances(known, stretches.timeline, max_spread, from, unchecked - 1)
    decreases to - unchecked

    window = try window_from(lanes, stretches, unchecked)
    if window.start > to { break }

    // A wide max_spread can reach back over any number of stretches, so they're passed in one step.
    // Looking for that cut before every search made runs with many pauses 8% slower.
    if window.cut < changed_at {
      unchecked = stretches.previous_cut(changed_at)
      continue
    }

    open_start = if window.fits(max_spread) {
      window.start
    } else {
      latest_open_start(lanes, stretches, window.start, max_spread)
        else return DeadZone { from: window.start, to: window.next_start(max_spread) }
    }

    unchecked = min(open_start + max_spread + 1, window.cut)
  }

  none
}

// The start of the latest open span that includes `time`.
fn latest_open_start<Buffer: Any + Owned>(
  lanes: [Lane<Buffer>],
  stretches: Stretches,
  time: Time,
  max_spread: Time,
) -> Int? {
  spec known = tracks_of(lanes)

  proved require lie_in(known, stretches) and stretches.known_from <= time
  claim if result is some(start) {
    time - max_spread <= start <= time < stretches.timeline.next_cut(start)
      and is_open(known, stretches.timeline, start, start + max_spread)
  } else {
    not has_chance(known, stretches.timeline, max_spread, time)
  }

  cut = stretches.next_cut(time)
  var start = time
  while start >= time - max_spread and stretches.next_cut(start) == cut {
    tried = start
    for camera, lane in lanes {
      invariant stretches.known_from <= start <= tried
      invariant every later in start + 1..=time {
        if time < stretches.timeline.next_cut(later) {
          not is_open(known, stretches.timeline, later, later + max_spread)
        }
      }

      invariant start < tried
        or is_open(known[..camera], stretches.timeline, start, start + max_spread)

      limit = min(start + max_spread + 1, cut)
      if lane.horizon < limit or not stretches.is_on(camera, time) { continue }
      count = lane.ring.count_before(limit)
      if count == 0 { return none }
      start = min(start, lane.ring.time(count - 1))
    }

    if start == tried { return start }
  }

  none
}

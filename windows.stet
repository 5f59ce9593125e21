// The earliest set that the cameras' frames could form from a given time on.
import ./far_time { FarTime, end_of_time }
import ./framesets { Time, max_time }
import ./lanes { Lane, lie_in, tracks_of }
import ./ring { Ring }
import ./stretches { Stretches }
import ./timeline { Timeline }
import ./tracks { holds_frame_in, is_front, is_open }

// The time that's covered by one frame from each camera that's on at its start. Where a camera has
// none yet, the window isn't complete, and ends as early as that camera's next frame could let it.
pub data Window {
  start: Time,
  end: Int,
  is_complete: Bool,
  first_camera: Size,
  // Where the stretch that it starts in ends.
  cut: FarTime,
} where start <= end

internal fn Window.spread(self) -> Int { @end - @start }

// Whether it's within the allowed spread, and within its stretch.
internal fn Window.fits(self, max_spread: Time) -> Bool { @spread() <= max_spread and @end < @cut }

// If it doesn't fit, no later window does until this time.
internal fn Window.next_start(self, max_spread: Time) -> Int {
  if @end < @cut { @end - max_spread } else { @cut }
}

// The window of each camera's oldest frame, or none if no frame is held.
internal inline fn front_window<Buffer: Any + Owned>(
  lanes: [Lane<Buffer>],
  stretches: Stretches,
) -> Window? {
  proved require lie_in(tracks_of(lanes), stretches)
  claim is_front(tracks_of(lanes), stretches.timeline, result)

  window_of(lanes, stretches, _ => 0)
}

// The window of the first frames at or after `from`, or none if there's no such frame.
internal inline fn window_from<Buffer: Any + Owned>(
  lanes: [Lane<Buffer>],
  stretches: Stretches,
  from: Int,
) -> Window? {
  spec known = tracks_of(lanes)

  proved require lie_in(known, stretches)
  claim if result is some(window) { from <= window.start }
  claim if result is some(window) {
    not holds_frame_in(known, from, window.start - 1)
      and stretches.known_from <= window.start
      and window.cut == stretches.timeline.next_cut(window.start)
      and (window.end >= window.cut or is_open(known, stretches.timeline, window.start, window.end))
      and any camera, track in known {
        stretches.timeline.is_on(camera, window.start)
          and track.horizon >= window.end
          and not track.has_frame_in(from, window.end - 1)
      }
  } else {
    not holds_frame_in(known, from, max_time)
  }

  window_of(lanes, stretches, ring => ring.count_before(from))
}

inline fn window_of<Buffer: Any + Owned>(
  lanes: [Lane<Buffer>],
  stretches: Stretches,
  position_in: pure fn(Ring<Buffer>) -> Size,
) -> Window? {
  proved require every lane in lanes { position_in(lane.ring) <= lane.ring.size }
  proved require lie_in(tracks_of(lanes), stretches)
  claim if result is some(window) {
    window.first_camera < lanes.size
      and lanes[window.first_camera].time_at(position_in) == window.start
      and (every lane in lanes { window.start <= (lane.time_at(position_in) else max_time) })
      and window.cut == stretches.timeline.next_cut(window.start)
      and covers(
        lanes, stretches.timeline, position_in, lanes.size, window.start, window.end,
        window.is_complete,
      )
  } else {
    every lane in lanes { lane.time_at(position_in) is none }
  }

  window = try window_of_all(lanes, position_in)
  if stretches.is_steady(window.start) { return window }
  in_stretch(lanes, stretches, window, position_in)
}

// Leaves out the cameras that are off. That takes a second pass, since it depends on the start.
inline fn in_stretch<Buffer: Any + Owned>(
  lanes: [Lane<Buffer>],
  stretches: Stretches,
  window: Window,
  position_in: pure fn(Ring<Buffer>) -> Size,
) -> Window {
  proved require every lane in lanes { position_in(lane.ring) <= lane.ring.size }
  proved require stretches.cameras.size == lanes.size and stretches.known_from <= window.start
  claim result.start == window.start and result.first_camera == window.first_camera
  claim result.cut == stretches.timeline.next_cut(window.start)
  claim covers(
    lanes, stretches.timeline, position_in, lanes.size, window.start, result.end,
    result.is_complete,
  )

  var end: Int = window.start, is_complete = true
  for camera, lane in lanes {
    invariant covers(lanes, stretches.timeline, position_in, camera, window.start, end, is_complete)

    if not stretches.is_on(camera, window.start) { continue }
    position = position_in(lane.ring)
    if position == lane.ring.size {
      end = max(end, lane.horizon)
      is_complete = false
    } else {
      end = max(end, lane.ring.time(position))
    }
  }

  Window { ..window, end, is_complete, cut: stretches.next_cut(window.start) }
}

// Whether that's the window of those among the first `count` cameras that are on at its start.
spec fn covers<Buffer: Any + Owned>(
  lanes: [Lane<Buffer>],
  timeline: Timeline,
  position_in: pure fn(Ring<Buffer>) -> Size,
  count: Int,
  start: Int,
  end: Int,
  is_complete: Bool,
) -> Bool {
  (every camera, lane in lanes {
    if camera < count and timeline.is_on(camera, start) {
      (lane.time_at(position_in) else lane.horizon) <= end
    }
  })
    and (end == start or any camera, lane in lanes {
      timeline.is_on(camera, start) and (lane.time_at(position_in) else lane.horizon) == end
    })
    and is_complete == every camera, lane in lanes {
      if camera < count and timeline.is_on(camera, start) { lane.time_at(position_in) is not none }
    }
}

// The window that there would be if no camera were ever paused.
fn window_of_all<Buffer: Any + Owned>(
  lanes: [Lane<Buffer>],
  position_in: pure fn(Ring<Buffer>) -> Size,
) -> Window? {
  proved require every lane in lanes { position_in(lane.ring) <= lane.ring.size }
  claim if result is some(window) {
    window.first_camera < lanes.size
      and lanes[window.first_camera].time_at(position_in) == window.start
      and (every lane in lanes { window.start <= (lane.time_at(position_in) else max_time) })
      and (every lane in lanes { (lane.time_at(position_in) else lane.horizon) <= window.end })
      and (any lane in lanes { (lane.time_at(position_in) else lane.horizon) == window.end })
      and window.is_complete == every lane in lanes { lane.time_at(position_in) is not none }
  } else {
    every lane in lanes { lane.time_at(position_in) is none }
  }

  var start = end_of_time, end = 0, is_complete = true, first_camera = 0
  for camera, lane in lanes {
    invariant every at in 0..camera { start <= (lanes[at].time_at(position_in) else end_of_time) }

    invariant if camera == 0 {
      end == 0
    } else {
      any at in 0..camera {
        (lanes[at].time_at(position_in) else lanes[at].horizon) == end
      }
    }

    invariant is_complete == every at in 0..camera { lanes[at].time_at(position_in) is not none }

    position = position_in(lane.ring)
    if position == lane.ring.size {
      end = max(end, lane.horizon)
      is_complete = false
    } else {
      time = lane.ring.time(position)
      if time < start { (start, first_camera) = (time, camera) }
      end = max(end, time)
    }
  }

  if start == end_of_time {
    none
  } else {
    Window { start, end, is_complete, first_camera, cut: end_of_time }
  }
}

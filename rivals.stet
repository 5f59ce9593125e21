// The search for a tighter set that overlaps the front window.
import ./far_time { end_of_time }
import ./framesets { Time, max_time }
import ./lanes { Lane, lie_in, tracks_of }
import ./stretches { Stretches }
import ./tracks { can_improve, is_beaten, is_front, is_open, is_worth_waiting }
import ./windows { Window, window_from }

pub type Verdict =
  | best         // It's complete, and no overlapping set is tighter or can be.
  | beaten(Int)  // Whatever arrives, an overlapping set that starts at this time is tighter.
  | undecided

// Says whether a tighter set overlaps the front window, or could.
internal inline fn judge<Buffer: Any + Owned>(
  lanes: [Lane<Buffer>],
  stretches: Stretches,
  window: Window,
) -> Verdict {
  spec known = tracks_of(lanes)

  proved require is_front(known, stretches.timeline, window) and window.fits(max_time)
  proved require lie_in(known, stretches)
  claim match result {
    :best => window.is_complete and not can_improve(known, stretches.timeline, window)
    :beaten(rival_start) => is_beaten(known, stretches.timeline, window, rival_start)
    :undecided => not window.is_complete or is_worth_waiting(known, stretches.timeline, window)
  }

  // A tighter set has to start later than the window does.
  prove not is_open(known, stretches.timeline, window.start, window.end - 1)

  // Every rival needs the first camera's next frame, and that's usually enough to decide.
  first = lanes[window.first_camera]
  if first.ring.size == 1 {
    if not window.is_complete { return :undecided }
    if first.horizon - window.end >= window.spread() { return :best }
  }

  seek_rival(lanes, stretches, window)
}

// Looks for a tighter set that overlaps the front window. A rival that's too wide rules out every
// start that's as far from its end, so the search makes about one pass for each camera at most,
// however many frames are waiting.
//
// A camera with no frame is supposed to send the one that suits the front window best. If the
// window is beaten even then, it's beaten whenever that frame is really taken.
fn seek_rival<Buffer: Any + Owned>(
  lanes: [Lane<Buffer>],
  stretches: Stretches,
  window: Window,
) -> Verdict {
  spec known = tracks_of(lanes)

  proved require is_front(known, stretches.timeline, window) and window.fits(max_time)
  proved require lie_in(known, stretches)
  claim match result {
    :best => window.is_complete and not can_improve(known, stretches.timeline, window)
    :beaten(rival_start) => is_beaten(known, stretches.timeline, window, rival_start)
    :undecided => not window.is_complete or is_worth_waiting(known, stretches.timeline, window)
  }

  // A tighter set has to start later than the window does.
  prove not is_open(known, stretches.timeline, window.start, window.end - 1)

  var from = window.start + 1
  while from <= window.end
      and window_from(lanes, stretches, from) is some(rival)
      and rival.end < window.cut {
    // No tighter set has been passed over.
    invariant window.start < from
    invariant every start in window.start..from {
      not is_open(known, stretches.timeline, start, start + window.spread() - 1)
    }

    decreases window.end - from

    if rival.end - from < window.spread() {
      reach = shortest_reach(lanes, stretches, window.start)
      return if from <= reach { :beaten(min(rival.start, reach)) } else { :undecided }
    }

    from = rival.end - window.spread() + 1
  }

  if window.is_complete { :best } else { :undecided }
}

// The latest time at which a rival can start and be sure of a frame from this camera. If it has
// none yet, the rival can share whichever one the front window gets.
fn reach_of<Buffer: Any + Owned>(lane: Lane<Buffer>) -> Int {
  if lane.ring.size > 0 { lane.ring.time(lane.ring.size - 1) } else { lane.horizon }
}

// Of the cameras that are on at this time.
fn shortest_reach<Buffer: Any + Owned>(
  lanes: [Lane<Buffer>],
  stretches: Stretches,
  time: Time,
) -> Int {
  proved require stretches.cameras.size == lanes.size and stretches.known_from <= time
  claim every camera, lane in lanes {
    if stretches.timeline.is_on(camera, time) { result <= reach_of(lane) }
  }

  claim result == end_of_time or any camera, lane in lanes {
    stretches.timeline.is_on(camera, time) and result == reach_of(lane)
  }

  var reach = end_of_time
  for camera, lane in lanes {
    if stretches.is_on(camera, time) { reach = min(reach, reach_of(lane)) }
  }

  reach
}

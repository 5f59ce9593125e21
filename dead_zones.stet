// The search for frames that can't be in any set, wherever they are in their rings.
import ./far_time { FarTime }
import ./framesets { Time }
import ./lanes { Lane, lie_in, tracks_of }
import ./stretches { Stretches }
import ./tracks { all_have_chances, has_chance, is_dead, is_open }
import ./windows { window_from }

// The times from..until, in which no frame can be in a set within the allowed spread.
pub data DeadZone { from: Int, until: Int }

// Finds the first dead zone that begins with a frame in first..=last. A span lasts for max_spread
// or until a cut. It's open if every camera that's on has a frame in it or may yet send one, and
// the search steps over such spans.
//
// `changed_at` is the earliest time that the latest change touched. No stretch that ends before it
// has a dead frame, so the search skips those stretches.
internal fn first_dead_zone<Buffer: Any + Owned>(
  lanes: [Lane<Buffer>],
  stretches: Stretches,
  first: Int,
  last: Int,
  max_spread: Time,
  changed_at: FarTime,
) -> DeadZone? {
  spec known = tracks_of(lanes)

  proved require lie_in(known, stretches)
  proved require all_have_chances(
    known,
    stretches.timeline,
    max_spread,
    0,
    stretches.timeline.previous_cut(changed_at) - 1,
  )
  claim if result is some(zone) { first <= zone.from <= last and zone.from < zone.until }
  claim if result is some(zone) {
    is_dead(known, stretches.timeline, max_spread, zone.from, zone.until)
      and all_have_chances(known, stretches.timeline, max_spread, first, zone.from - 1)
  } else {
    all_have_chances(known, stretches.timeline, max_spread, first, last)
  }

  var unchecked = first
  while unchecked <= last {
    invariant unchecked >= first
      and all_have_chances(known, stretches.timeline, max_spread, first, unchecked - 1)
    decreases last - unchecked

    window = try window_from(lanes, stretches, unchecked)
    if window.start > last { break }

    // A wide max_spread can reach back over any number of stretches, so they're passed in one step.
    // Looking for that cut before every search made runs with many pauses 8% slower.
    if window.cut < changed_at {
      unchecked = stretches.previous_cut(changed_at)
      continue
    }

    open_start = if window.fits(max_spread) {
      window.start
    } else {
      latest_open_start(lanes, stretches, window.start, max_spread)
        else return DeadZone { from: window.start, until: window.next_start(max_spread) }
    }

    unchecked = min(open_start + max_spread + 1, window.cut)
  }

  none
}

// The start of the latest open span that includes `time`.
fn latest_open_start<Buffer: Any + Owned>(
  lanes: [Lane<Buffer>],
  stretches: Stretches,
  time: Time,
  max_spread: Time,
) -> Int? {
  spec known = tracks_of(lanes)

  proved require lie_in(known, stretches) and stretches.known_from <= time
  claim if result is some(start) {
    time - max_spread <= start <= time < stretches.timeline.next_cut(start)
      and is_open(known, stretches.timeline, start, start + max_spread)
  } else {
    not has_chance(known, stretches.timeline, max_spread, time)
  }

  cut = stretches.next_cut(time)
  var start = time
  while start >= time - max_spread and stretches.next_cut(start) == cut {
    tried = start
    for camera, lane in lanes {
      invariant stretches.known_from <= start <= tried
      invariant every later in start + 1..=time {
        if time < stretches.timeline.next_cut(later) {
          not is_open(known, stretches.timeline, later, later + max_spread)
        }
      }

      invariant start < tried
        or is_open(known[..camera], stretches.timeline, start, start + max_spread)

      limit = min(start + max_spread + 1, cut)
      if lane.horizon < limit or not stretches.is_on(camera, time) { continue }
      count = lane.ring.count_before(limit)
      if count == 0 { return none }
      start = min(start, lane.ring.time(count - 1))
    }

    if start == tried { return start }
  }

  none
}

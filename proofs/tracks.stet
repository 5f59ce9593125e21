// Lemmas about what each change to the tracks leaves true.

part of tracks

pub proof fn sets_stay_in_order(
  tracks: [Track],
  timeline: Timeline,
  earlier: Choice,
  later: Choice,
) {
  require earlier.has_true_spread() and earlier.suits(timeline) and earlier.is_behind(tracks)
  require later.has_true_spread() and later.suits(timeline) and later.is_oldest_of(tracks)
  claim earlier.is_before(later)
}

pub proof fn arrival_is_after_set(
  before: [Track],
  after: [Track],
  timeline: Timeline,
  camera: Int,
  time: Int,
  set: Choice,
) {
  require has_gained(before, after, camera, time) and not timeline.refuses(camera, time)
  require set.has_true_spread() and set.suits(timeline) and set.is_behind(before)
  require are_in_order(before)
  claim set.is_behind(after)

  prove timeline.is_on(camera, set.end()) == timeline.is_on(camera, set.start)
}

// A set that has come out is never cut, and never gains or loses a camera. That's so even if a
// pause ends in the past, since the set was over before that pause began.
pub proof fn switch_is_after_set(
  tracks: [Track],
  was: Timeline,
  timeline: Timeline,
  max_spread: Int,
  camera: Int,
  time: Int,
  end: Int?,
  set: Choice,
) {
  require can_switch(tracks, was, max_spread, camera, time)
    and timeline.has_new_cuts(was, camera, time, end)
  require set.has_true_spread()
    and set.spread <= max_spread
    and set.suits(was)
    and set.is_behind(tracks)
  claim set.suits(timeline)

  prove was.is_on(camera, set.end()) == was.is_on(camera, set.start)
}

pub proof fn losses_add_up(first: [Track], second: [Track], third: [Track], timeline: Timeline) {
  require has_lost_oldest(first, second, timeline) and has_lost_oldest(second, third, timeline)
  claim has_lost_oldest(first, third, timeline)
}

pub proof fn front_frame_is_oldest(
  before: [Track],
  after: [Track],
  timeline: Timeline,
  front: Window,
  camera: Int,
) {
  require are_in_order(before) and is_front(before, timeline, front) and front.end < front.cut
  require after.size == before.size and 0 <= camera < before.size and before[camera].times.size > 0
  require timeline.is_on(camera, front.start) and after[camera] == before[camera].without_oldest(1)
  require every other, track in after { other == camera or track == before[other] }
  claim has_lost_oldest(before, after, timeline)
}

// Every camera may yet send such a frame a partner.
pub proof fn recent_frames_have_chances(
  tracks: [Track],
  timeline: Timeline,
  max_spread: Int,
  first: Int,
) {
  require 0 <= max_spread <= max_time and timeline.next_cut(first) == end_of_time
  require every track in tracks { track.horizon <= first + max_spread }
  claim all_have_chances(tracks, timeline, max_spread, first, max_time)
}

pub proof fn dead_frames_cost_no_chance(
  before: [Track],
  after: [Track],
  timeline: Timeline,
  max_spread: Int,
  zone: DeadZone,
) {
  require is_dead(before, timeline, max_spread, zone.from, zone.until)
  require have_lost_zone(before, after, zone.from, zone.until)
  claim every time in 0..=max_time {
    if has_chance(before, timeline, max_spread, time) {
      has_chance(after, timeline, max_spread, time)
    }
  }
}

pub proof fn other_frames_keep_chances(
  before: [Track],
  after: [Track],
  timeline: Timeline,
  max_spread: Int,
  zone: DeadZone,
  recent: Int,
) {
  require is_dead(before, timeline, max_spread, zone.from, zone.until)
  require have_lost_zone(before, after, zone.from, zone.until) and are_in_order(before)
  require all_have_chances(before, timeline, max_spread, 0, zone.from - 1)
  require all_have_chances(before, timeline, max_spread, recent, max_time)
  claim all_have_chances(after, timeline, max_spread, 0, zone.until - 1)
  claim all_have_chances(after, timeline, max_spread, recent, max_time)

  dead_frames_cost_no_chance(before, after, timeline, max_spread, zone)
}

pub proof fn dead_frames_end_no_wait(
  before: [Track],
  after: [Track],
  timeline: Timeline,
  max_spread: Int,
  zone: DeadZone,
  window: Window,
) {
  require is_dead(before, timeline, max_spread, zone.from, zone.until)
  require have_lost_zone(before, after, zone.from, zone.until) and window.spread() <= max_spread
  claim if is_worth_waiting(before, timeline, window) { is_worth_waiting(after, timeline, window) }
}

// When a camera's oldest frame leaves, its next one is an even nearer partner for all that lies
// beyond the front window.
pub proof fn old_frames_cost_no_chance(
  before: [Track],
  after: [Track],
  timeline: Timeline,
  max_spread: Int,
  front: Window?,
) {
  require are_in_order(before) and are_in_order(after) and has_lost_oldest(before, after, timeline)
  require is_front(after, timeline, front)
    and if front is some(window) { window.spread() <= max_spread and window.end < window.cut }
  claim every track in after, time in track.times {
    if has_chance(before, timeline, max_spread, time) {
      has_chance(after, timeline, max_spread, time)
    }
  }

  if front is some(window) {
    prove every start in window.start..=max_time {
      if is_open(before, timeline, start, start + max_spread) {
        is_open(after, timeline, start, start + max_spread)
      }
    }
  }
}

// Only frames near the time that a camera has now passed can have been counting on it.
pub proof fn advance_strands_only_neighbors(
  before: [Track],
  after: [Track],
  timeline: Timeline,
  max_spread: Int,
  camera: Int,
) {
  require has_new_interval(before, after, camera)
    or any time: Int { has_gained(before, after, camera, time) }

  require are_in_order(before) and max_spread >= 0
  require all_have_chances(before, timeline, max_spread, 0, max_time)

  spec first = timeline.earliest_partner(before[camera].horizon, max_spread)
  claim have_chances_outside(after, timeline, max_spread, first, after[camera].horizon - 1)
}

// Likewise, or near the last new cut. If there are two, the first lies in the time that's passed.
pub proof fn switch_strands_only_neighbors(
  before: [Track],
  after: [Track],
  was: Timeline,
  timeline: Timeline,
  max_spread: Int,
  camera: Int,
  time: Int,
  end: Int?,
) {
  require has_skipped(before, after, camera, end else time)
    and timeline.has_new_cuts(was, camera, time, end)
  require before[camera].horizon <= time
  require all_have_chances(before, was, max_spread, 0, max_time) and are_in_order(before)

  spec first = timeline.earliest_partner(before[camera].horizon, max_spread)
  spec last = timeline.latest_partner(end else time, max_spread)
  claim have_chances_outside(after, timeline, max_spread, first, last)
}

// Only other cameras' frames within the allowed spread can have been counting on a frame.
pub proof fn loss_strands_only_neighbors(
  before: [Track],
  after: [Track],
  timeline: Timeline,
  max_spread: Int,
  camera: Int,
  lost: Int,
) {
  require after.size == before.size and 0 <= camera < before.size
  require after[camera].has_lost_zone(before[camera], lost, lost + 1) and lost <= max_time
  require every other, track in after { other == camera or track == before[other] }
  require all_have_chances(before, timeline, max_spread, 0, max_time) and are_in_order(before)
  claim every time in after[camera].times { has_chance(after, timeline, max_spread, time) }

  spec first = timeline.earliest_partner(lost, max_spread)
  spec last = timeline.latest_partner(lost, max_spread)
  claim have_chances_outside(after, timeline, max_spread, first, last)
}

pub proof fn nothing_waits_at_end(tracks: [Track], timeline: Timeline, front: Window) {
  require every track in tracks { track.horizon == end_of_time }
  require are_in_order(tracks) and is_front(tracks, timeline, front) and front.spread() <= max_time
  claim front.is_complete and not is_worth_waiting(tracks, timeline, front)
}

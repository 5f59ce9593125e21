// Lemmas about what each change to the tracks leaves true.

part of tracks

pub proof fn sets_stay_in_order(tracks: [Track], earlier: Choice, later: Choice) {
  require earlier.has_true_spread() and earlier.is_behind(tracks)
  require later.has_true_spread() and later.is_oldest_of(tracks)
  claim earlier.is_before(later)
}

pub proof fn wider_is_open(tracks: [Track], from: Int, to: Int, wider_from: Int, wider_to: Int) {
  claim if is_open(tracks, from, to) and wider_from <= from and to <= wider_to {
    is_open(tracks, wider_from, wider_to)
  }
}

// The front window is open, and nothing that ends sooner is.
pub proof fn front_ends_first(tracks: [Track], front: Window, from: Int, to: Int) {
  require are_in_order(tracks) and is_front(tracks, front)
  claim if is_open(tracks, from, to) { front.end <= to }
  claim if from <= front.start and front.end <= to { is_open(tracks, from, to) }
}

// Every camera may yet send such a frame a partner.
pub proof fn recent_frames_have_chances(tracks: [Track], max_spread: Int, latest_horizon: Int) {
  require max_spread >= 0 and every track in tracks { track.horizon <= latest_horizon }
  claim all_have_chances(tracks, max_spread, latest_horizon - max_spread, max_time)
}

pub proof fn dead_frames_cost_no_chance(
  before: [Track],
  after: [Track],
  max_spread: Int,
  zone: DeadZone,
) {
  require is_dead(before, max_spread, zone.from, zone.to)
  require have_lost_zone(before, after, zone.from, zone.to)
  claim every time in 0..=max_time {
    if has_chance(before, max_spread, time) { has_chance(after, max_spread, time) }
  }
}

pub proof fn dead_frames_end_no_wait(
  before: [Track],
  after: [Track],
  max_spread: Int,
  zone: DeadZone,
  window: Window,
) {
  require is_dead(before, max_spread, zone.from, zone.to)
  require have_lost_zone(before, after, zone.from, zone.to) and window.spread() <= max_spread
  claim if is_worth_waiting(before, window) { is_worth_waiting(after, window) }
}

// When a camera's oldest frame leaves, its next one is an even nearer partner for all that lies
// beyond the front window.
pub proof fn old_frames_cost_no_chance(
  before: [Track],
  after: [Track],
  max_spread: Int,
  front: Window?,
  from: Int,
  to: Int,
) {
  require are_in_order(before) and are_in_order(after) and has_lost_oldest(before, after)
  require is_front(after, front) and if front is some(window) { window.spread() <= max_spread }
  require all_have_chances(before, max_spread, from, to)
  claim all_have_chances(after, max_spread, from, to)

  if front is some(window) {
    front_ends_first(after, window, window.start, window.start + max_spread)
    prove every start in window.start..=max_time {
      if is_open(before, start, start + max_spread) { is_open(after, start, start + max_spread) }
    }
  }
}

// Only frames near the time that a camera has now passed can have been counting on it.
pub proof fn arrival_strands_only_neighbors(
  before: [Track],
  after: [Track],
  max_spread: Int,
  camera: Int,
  time: Int,
) {
  require has_gained(before, after, camera, time) and are_in_order(before) and max_spread >= 0
  require all_have_chances(before, max_spread, 0, max_time)
  claim all_have_chances(after, max_spread, 0, before[camera].horizon - max_spread - 1)
  claim all_have_chances(after, max_spread, after[camera].horizon, max_time)
}

// Only other cameras' frames within the allowed spread can have been counting on a frame.
pub proof fn losing_newest_strands_only_neighbors(
  before: [Track],
  after: [Track],
  max_spread: Int,
  camera: Int,
) {
  require after.size == before.size and 0 <= camera < before.size and before[camera].times.size > 0
  require after[camera] == before[camera].without_newest()
  require every other, track in after { other == camera or track == before[other] }
  require all_have_chances(before, max_spread, 0, max_time) and are_in_order(before)
  claim every time in after[camera].times { has_chance(after, max_spread, time) }

  spec lost = before[camera].times[after[camera].times.size]
  claim all_have_chances(after, max_spread, 0, lost - max_spread - 1)
  claim all_have_chances(after, max_spread, lost + max_spread + 1, max_time)
}

pub proof fn nothing_waits_at_end(tracks: [Track], front: Window) {
  require every track in tracks { track.horizon == end_of_time }
  require are_in_order(tracks) and is_front(tracks, front) and front.spread() <= max_time
  claim front.is_complete and not is_worth_waiting(tracks, front)
}

// Why a matcher that's never rushed sends the closest sets, although it has given frames back and
// can't see the future. The idea is `Streams.accounts_for`, which each of its steps keeps true.

part of closest

proof fn first_sets_agree(
  streams: Streams,
  max_spread: Int,
  one: [Choice],
  other: [Choice],
  count: Int,
) {
  require streams.begin_with(max_spread, one) and streams.begin_with(max_spread, other)
  require 0 <= count <= min(one.size, other.size)
  decreases count
  claim one[..count] == other[..count]

  if count > 0 { first_sets_agree(streams, max_spread, one, other, count - 1) }
}

// Each of its frames is held, or is yet to come.
spec fn is_live(known: [Track], choice: Choice) -> Bool {
  choice.times.size == known.size and every camera, entry in choice.times {
    if entry is some(time) {
      known[camera].times.has(time) or time >= known[camera].horizon
    }
  }
}

// It has a frame from before that camera's earliest.
spec fn is_passed(known: [Track], choice: Choice) -> Bool {
  choice.times.size == known.size and any camera, entry in choice.times {
    entry is some(time) and time < known[camera].earliest()
  }
}

// It starts no later than the front window ends.
spec fn reaches_front(known: [Track], choice: Choice) -> Bool {
  choice.times.size == known.size and any camera, entry in choice.times {
    entry is not none and choice.start <= known[camera].earliest()
  }
}

// A set that's no longer live was beaten, so it can't be the next. And if it would beat the front
// window, then following its rivals leads to a live set that does too.
spec fn Streams.accounts_for(self, known: [Track], sent: [Choice], choice: Choice) -> Bool {
  is_live(known, choice)
    or (is_passed(known, choice) and any rival: Choice {
      @offers(sent, rival) and beats(rival, choice) and reaches_front(known, rival)
    })
}

spec fn Streams.accounts_for_all(self, known: [Track], max_spread: Int, sent: [Choice]) -> Bool {
  every choice: Choice {
    if @offers(sent, choice) and choice.spread <= max_spread { @accounts_for(known, sent, choice) }
  }
}

// Whatever arrives from now on, the sets so far are right, and no frame that's needed has gone.
pub spec fn is_on_course(
  known: [Track],
  timeline: Timeline,
  max_spread: Int,
  sent: [Choice],
) -> Bool {
  opaque

  every streams: Streams {
    if streams.fit(known, timeline, max_spread) {
      streams.begin_with(max_spread, sent) and streams.accounts_for_all(known, max_spread, sent)
    }
  }
}

spec fn has_moved_on(before: [Track], after: [Track]) -> Bool {
  after.size == before.size
    and every camera, track in after { before[camera].earliest() <= track.earliest() }
}

// A step that sends no set only has to account for the sets that were live.
proof fn step_keeps_course(
  before: [Track],
  after: [Track],
  was: Timeline,
  timeline: Timeline,
  max_spread: Int,
  sent: [Choice],
) {
  require is_on_course(before, was, max_spread, sent) and has_moved_on(before, after)
  require every streams: Streams {
    if streams.fit(after, timeline, max_spread) { streams.fit(before, was, max_spread) }
  }

  require every streams: Streams, choice: Choice {
    if streams.fit(after, timeline, max_spread)
        and streams.offers(sent, choice)
        and choice.spread <= max_spread
        and is_live(before, choice) {
      streams.accounts_for(after, sent, choice)
    }
  }

  claim is_on_course(after, timeline, max_spread, sent)
}

// Whatever fits what's known now also fitted when less was known.
proof fn fitted_before(
  streams: Streams,
  before: [Track],
  after: [Track],
  timeline: Timeline,
  max_spread: Int,
) {
  require streams.fit(after, timeline, max_spread) and streams.fit_frames(before)
  require every camera, track in before {
    track.horizon <= after[camera].horizon
      and every time in track.accepted { after[camera].accepted.has(time) }
  }

  claim streams.fit(before, timeline, max_spread)
}

proof fn all_fitted_before(before: [Track], after: [Track], timeline: Timeline, max_spread: Int) {
  require after.size == before.size and every camera, track in before {
    track.horizon <= after[camera].horizon
      and (every time in track.accepted { after[camera].accepted.has(time) })
      and every time in after[camera].accepted { track.accepted.has(time) or time >= track.horizon }
  }

  claim every streams: Streams {
    if streams.fit(after, timeline, max_spread) { streams.fit(before, timeline, max_spread) }
  }
}

pub proof fn arrival_keeps_course(
  before: [Track],
  after: [Track],
  timeline: Timeline,
  max_spread: Int,
  sent: [Choice],
  camera: Int,
  time: Int,
) {
  require has_gained(before, after, camera, time) and are_in_order(before)
  require is_on_course(before, timeline, max_spread, sent)
  claim is_on_course(after, timeline, max_spread, sent)

  step_keeps_course(before, after, timeline, timeline, max_spread, sent)
}

pub proof fn switch_keeps_course(
  before: [Track],
  after: [Track],
  was: Timeline,
  timeline: Timeline,
  max_spread: Int,
  sent: [Choice],
  camera: Int,
  time: Int,
  end: Int?,
) {
  require has_skipped(before, after, camera, end else time)
    and timeline.has_new_cuts(was, camera, time, end)
  require can_switch(before, was, max_spread, camera, time) and before[camera].horizon <= time
  require is_on_course(before, was, max_spread, sent) and are_in_order(before)
  claim is_on_course(after, timeline, max_spread, sent)

  // This switch was among the futures that the earlier steps allowed for. So was an end that's
  // past, since this camera had no frame near it.
  prove every streams: Streams {
    if streams.fit(after, timeline, max_spread) { streams.fit(before, was, max_spread) }
  }

  step_keeps_course(before, after, was, timeline, max_spread, sent)
}

// This would be false if a shorter interval could move a horizon back, since that adds futures
// which the earlier steps didn't allow for.
pub proof fn interval_keeps_course(
  before: [Track],
  after: [Track],
  timeline: Timeline,
  max_spread: Int,
  sent: [Choice],
  camera: Int,
) {
  require has_new_interval(before, after, camera) and are_in_order(before)
  require is_on_course(before, timeline, max_spread, sent)
  claim is_on_course(after, timeline, max_spread, sent)

  step_keeps_course(before, after, timeline, timeline, max_spread, sent)
}

pub proof fn stopping_keeps_course(
  before: [Track],
  after: [Track],
  timeline: Timeline,
  max_spread: Int,
  sent: [Choice],
) {
  require after == before.map(track => Track { ..track, horizon: end_of_time })
  require are_in_order(before) and is_on_course(before, timeline, max_spread, sent)
  claim is_on_course(after, timeline, max_spread, sent)

  step_keeps_course(before, after, timeline, timeline, max_spread, sent)
}

proof fn live_set_is_open(
  streams: Streams,
  known: [Track],
  timeline: Timeline,
  sent: [Choice],
  choice: Choice,
  last: Int,
) {
  require streams.fit_frames(known) and streams.fit_pauses(known, timeline)
  require streams.offers(sent, choice) and is_live(known, choice) and choice.end() <= last
  claim is_open(known, timeline, choice.start, last)
    and choice.end() < timeline.next_cut(choice.start)
}

spec fn have_same_cameras(one: Choice, other: Choice) -> Bool {
  one.times.size == other.times.size
    and every camera, entry in one.times { (entry is none) == (other.times[camera] is none) }
}

proof fn rivals_have_same_cameras(streams: Streams, sent: [Choice], rival: Choice, choice: Choice) {
  require streams.offers(sent, rival) and streams.offers(sent, choice) and beats(rival, choice)
  claim have_same_cameras(rival, choice)
}

// No pause can spoil a set whose cameras have all passed `from`, and whose frames have either been
// accepted or will be in the stretch that has `from`.
proof fn pinned_set_suits(
  streams: Streams,
  known: [Track],
  timeline: Timeline,
  max_spread: Int,
  from: Int,
  set: Choice,
) {
  require streams.fit(known, timeline, max_spread)
    and 0 <= from <= set.start
    and has_reached(known, from)
  require set.has_true_spread() and set.spread <= max_spread and set.end() < timeline.next_cut(from)
  require set.times.size == known.size and set.has_cameras_at(timeline, from)
  require every camera, entry in set.times {
    if entry is some(time) {
      streams.times[camera].has(time)
        and from < known[camera].horizon
        and time < max(known[camera].horizon, streams.timeline.next_cut(from))
    }
  }

  claim set.suits(streams.timeline)

  prove not streams.pin(known, timeline, max_spread, from, streams.timeline.next_cut(from))
}

pub proof fn losing_dead_keeps_course(
  before: [Track],
  after: [Track],
  timeline: Timeline,
  max_spread: Int,
  sent: [Choice],
  from: Int,
  until: Int,
) {
  require is_dead(before, timeline, max_spread, from, until)
    and have_lost_zone(before, after, from, until)
  require are_in_order(before) and is_on_course(before, timeline, max_spread, sent)
  claim is_on_course(after, timeline, max_spread, sent)

  prove every streams: Streams, choice: Choice {
    if streams.fit(after, timeline, max_spread)
        and streams.offers(sent, choice)
        and choice.spread <= max_spread
        and is_live(before, choice) {
      is_live(after, choice)
    }
  } by {
    live_set_is_open(streams, before, timeline, sent, choice, choice.start + max_spread)
  }

  step_keeps_course(before, after, timeline, timeline, max_spread, sent)
}

// The oldest frame of each of this set's cameras, or the set's own where there's none.
spec fn rival_of(known: [Track], choice: Choice) -> Choice {
  require choice.times.size == known.size and choice.has_true_spread()
  claim result.has_true_spread() and result.times.size == known.size
  claim every camera, track in known {
    result.times[camera] == oldest_or(track, choice.times[camera])
  }

  cameras = range_list(0, known.size)
  choice_of(cameras.map(camera => oldest_or(known[camera], choice.times[camera])))
}

spec fn oldest_or(track: Track, entry: Int?) -> Int? {
  if entry is not none and track.times.size > 0 { track.times[0] } else { entry }
}

spec fn choice_of(times: [Int?]) -> Choice {
  claim result.times == times
  claim result.has_true_spread() or every entry in times { entry is none }

  if times.size == 0 { return Choice { times, start: 0, spread: 0 } }
  rest = choice_of(times[1..])
  time = times[0] else return Choice { ..rest, times }
  if not rest.has_true_spread() { return Choice { times, start: time, spread: 0 } }
  start = min(time, rest.start)
  Choice { times, start, spread: max(time, rest.end()) - start }
}

// A set that loses a beaten frame has the front window's cameras, and is at least as wide.
proof fn passed_set_is_in_front(
  streams: Streams,
  known: [Track],
  timeline: Timeline,
  sent: [Choice],
  front: Window,
  limit: Int,
  choice: Choice,
) {
  require are_in_order(known) and is_front(known, timeline, front) and front.end < front.cut
  require is_beaten(known, timeline, front, limit)
  require streams.fit_frames(known) and streams.fit_pauses(known, timeline)
  require streams.offers(sent, choice) and is_live(known, choice)
  require holds_frame_in(known, choice.start, min(choice.end(), limit - 1))
  claim choice.has_cameras_at(timeline, front.start) and has_reached(known, choice.start)
  claim front.start <= choice.start < limit and choice.end() < front.cut
  claim choice.spread >= front.spread()

  inside = max(front.start, choice.start)
  prove inside < limit
    and inside <= choice.end()
    and has_reached(known, inside)
    and inside <= max_time

  live_set_is_open(
    streams,
    known,
    timeline,
    sent,
    choice,
    max(choice.end(), choice.start + front.spread() - 1),
  )
}

proof fn passed_set_is_beaten(
  before: [Track],
  after: [Track],
  timeline: Timeline,
  front: Window,
  limit: Int,
  choice: Choice,
) {
  require are_in_order(before)
    and is_front(before, timeline, front)
    and is_beaten(before, timeline, front, limit)
  require are_in_order(after)
    and have_lost_zone(before, after, 0, limit)
    and were_on(before, timeline)
  require choice.has_true_spread() and is_live(before, choice)
  require choice.has_cameras_at(timeline, front.start) and choice.spread >= front.spread()
  require front.start <= choice.start < limit and choice.end() < front.cut

  spec rival = rival_of(after, choice)
  claim is_passed(after, choice) and reaches_front(after, rival) and beats(rival, choice)
  claim limit <= rival.start and rival.end() < front.cut
  claim every camera, track in after {
    if timeline.is_on(camera, front.start) { limit <= track.horizon }
  }

  prove every camera, track in after {
    not timeline.is_on(camera, front.start)
      or if before[camera].times.size > 0 {
        track.times.size > 0 and limit <= track.times[0] < min(limit + front.spread(), front.cut)
      } else {
        track.times.size == 0 and limit <= track.horizon
      }
  }

  prove every entry in rival.times {
    if entry is some(time) { limit <= time < min(limit + choice.spread, front.cut) }
  }

  prove rival.start <= choice.end()
}

proof fn rival_is_offered(
  streams: Streams,
  known: [Track],
  timeline: Timeline,
  max_spread: Int,
  sent: [Choice],
  choice: Choice,
) {
  require are_in_order(known)
    and streams.fit(known, timeline, max_spread)
    and streams.offers(sent, choice)
  require every set in sent { set.is_behind(known) }
  require has_reached(known, choice.start) and choice.has_cameras_at(timeline, choice.start)
  require every camera, track in known {
    if timeline.is_on(camera, choice.start) { choice.start < track.horizon }
  }

  spec rival = rival_of(known, choice)

  require choice.start <= rival.start
    and rival.end() < timeline.next_cut(choice.start)
    and rival.spread <= max_spread

  claim streams.offers(sent, rival)

  pinned_set_suits(streams, known, timeline, max_spread, choice.start, rival)
}

pub proof fn losing_beaten_keeps_course(
  before: [Track],
  after: [Track],
  timeline: Timeline,
  max_spread: Int,
  sent: [Choice],
  front: Window,
  limit: Int,
) {
  require are_in_order(before)
    and is_front(before, timeline, front)
    and is_beaten(before, timeline, front, limit)
  require were_on(before, timeline) and front.end < front.cut
  require are_in_order(after) and have_lost_zone(before, after, 0, limit)
  require is_on_course(before, timeline, max_spread, sent)
    and every set in sent { set.is_behind(before) }
  claim is_on_course(after, timeline, max_spread, sent)

  prove has_moved_on(before, after)
  prove every streams: Streams, choice: Choice {
    if streams.fit(after, timeline, max_spread)
        and streams.offers(sent, choice)
        and choice.spread <= max_spread
        and is_live(before, choice)
        and not is_live(after, choice) {
      streams.accounts_for(after, sent, choice)
    }
  } by {
    fitted_before(streams, before, after, timeline, max_spread)
    passed_set_is_in_front(streams, before, timeline, sent, front, limit, choice)
    passed_set_is_beaten(before, after, timeline, front, limit, choice)
    rival_is_offered(streams, after, timeline, max_spread, sent, choice)
  }

  all_fitted_before(before, after, timeline, max_spread)
  step_keeps_course(before, after, timeline, timeline, max_spread, sent)
}

// For any set that starts by `end`, a live one with its cameras that's at least as tight does too.
proof fn rivals_lead_to_live_set(
  streams: Streams,
  known: [Track],
  max_spread: Int,
  sent: [Choice],
  end: Int,
  choice: Choice,
) {
  require streams.accounts_for_all(known, max_spread, sent)
  require choice.times.size == known.size
    and every camera, entry in choice.times { entry is none or known[camera].earliest() <= end }
  require streams.offers(sent, choice) and choice.spread <= max_spread and choice.start <= end
  decreases choice.spread
  claim any live: Choice {
    streams.offers(sent, live)
      and is_live(known, live)
      and have_same_cameras(live, choice)
      and live.spread <= choice.spread
      and live.start <= end
  }

  prove every rival: Choice {
    if streams.offers(sent, rival) and beats(rival, choice) and reaches_front(known, rival) {
      any live: Choice {
        streams.offers(sent, live)
          and is_live(known, live)
          and have_same_cameras(live, choice)
          and live.spread <= rival.spread
          and live.start <= end
      }
    }
  } by {
    rivals_lead_to_live_set(streams, known, max_spread, sent, end, rival)
  }
}

// Once a stretch has a set, every camera has either passed the earlier stretches or is off in them.
proof fn oldest_set_is_earliest(
  streams: Streams,
  known: [Track],
  timeline: Timeline,
  sent: [Choice],
  front: Window,
  best: Choice,
  live: Choice,
) {
  require are_in_order(known)
    and is_front(known, timeline, front)
    and are_past_switches(known, timeline)
  require best.is_oldest_of(known) and best.start == front.start and best.suits(timeline)
  require streams.fit_frames(known) and streams.fit_pauses(known, timeline)
  require streams.offers(sent, live) and is_live(known, live)
  claim is_as_early(best, live)
}

// A set that was passed, and can still follow this one, is in a later stretch along with its rival.
proof fn sending_accounts_for_set(
  streams: Streams,
  before: [Track],
  after: [Track],
  sent: [Choice],
  best: Choice,
  choice: Choice,
) {
  require are_in_order(before)
    and best.is_oldest_of(before)
    and best.has_true_spread()
    and best.suits(streams.timeline)
  require after.size == before.size and every camera, track in after {
    track == before[camera].without_oldest(Int(best.times[camera] is not none))
  }

  require streams.offers(sent, choice)
    and best.has_earlier_frames(choice)
    and streams.accounts_for(before, sent, choice)
  claim streams.accounts_for(after, sent + [best], choice)

  if not is_live(before, choice) {
    prove has_moved_on(before, after) and not have_same_cameras(best, choice)
    prove every rival: Choice {
      if streams.offers(sent, rival) and beats(rival, choice) and reaches_front(before, rival) {
        streams.offers(sent + [best], rival) and reaches_front(after, rival)
      }
    }
  }
}

proof fn best_set_is_next(
  streams: Streams,
  known: [Track],
  timeline: Timeline,
  max_spread: Int,
  sent: [Choice],
  front: Window,
  best: Choice,
) {
  require are_in_order(known)
    and is_front(known, timeline, front)
    and not can_improve(known, timeline, front)
  require best.is_oldest_of(known) and best.has_true_spread() and best.suits(timeline)
  require are_past_switches(known, timeline)
  require best.start == front.start and best.spread == front.spread() <= max_spread
  require streams.fit(known, timeline, max_spread)
    and streams.accounts_for_all(known, max_spread, sent)
  require every set in sent { set.is_behind(known) }
  claim streams.is_next(max_spread, sent, best) and best.suits(streams.timeline)

  pinned_set_suits(streams, known, timeline, max_spread, best.start, best)
  prove streams.offers(sent, best)
  prove every live: Choice {
    if streams.offers(sent, live)
        and is_live(known, live)
        and have_same_cameras(live, best)
        and live.spread < best.spread {
      live.start > front.end
    }
  } by {
    live_set_is_open(streams, known, timeline, sent, live, live.start + front.spread() - 1)
  }

  prove every rival: Choice {
    if streams.offers(sent, rival) and beats(rival, best) { false }
  } by {
    rivals_have_same_cameras(streams, sent, rival, best)
    rivals_lead_to_live_set(streams, known, max_spread, sent, front.end, rival)
  }

  prove every live: Choice {
    if streams.offers(sent, live) and is_live(known, live) { is_as_early(best, live) }
  } by {
    oldest_set_is_earliest(streams, known, timeline, sent, front, best, live)
  }

  // Any other unbeaten set is live, so it has no frame that's earlier than these.
  prove every other: Choice {
    if streams.is_unbeaten(max_spread, sent, other) { is_live(known, other) }
  }
}

pub proof fn sending_best_keeps_course(
  before: [Track],
  after: [Track],
  timeline: Timeline,
  max_spread: Int,
  sent: [Choice],
  front: Window,
  best: Choice,
) {
  require are_in_order(before)
    and is_front(before, timeline, front)
    and not can_improve(before, timeline, front)
  require best.is_oldest_of(before) and best.has_true_spread() and best.suits(timeline)
  require are_past_switches(before, timeline)
  require best.start == front.start and best.spread == front.spread() <= max_spread
  require after.size == before.size and every camera, track in after {
    track == before[camera].without_oldest(Int(best.times[camera] is not none))
  }

  require is_on_course(before, timeline, max_spread, sent)
    and every set in sent { set.is_behind(before) }
  claim is_on_course(after, timeline, max_spread, sent + [best])

  prove every streams: Streams {
    if streams.fit(after, timeline, max_spread) {
      streams.begin_with(max_spread, sent + [best])
        and streams.accounts_for_all(after, max_spread, sent + [best])
    }
  } by {
    fitted_before(streams, before, after, timeline, max_spread)
    best_set_is_next(streams, before, timeline, max_spread, sent, front, best)
    prove every choice: Choice {
      if streams.offers(sent + [best], choice) and choice.spread <= max_spread {
        streams.accounts_for(after, sent + [best], choice)
      }
    } by {
      sending_accounts_for_set(streams, before, after, sent, best, choice)
    }
  }
}

pub proof fn course_ends_with_all_sets(
  streams: Streams,
  known: [Track],
  timeline: Timeline,
  max_spread: Int,
  sent: [Choice],
) {
  require every track in known { track.times.size == 0 and track.horizon == end_of_time }
  require streams.fit(known, timeline, max_spread)
    and is_on_course(known, timeline, max_spread, sent)
  claim streams.give(max_spread, sent)

  prove every choice: Choice {
    if streams.offers(sent, choice) { choice.spread > max_spread }
  } by {
    rivals_lead_to_live_set(streams, known, max_spread, sent, end_of_time, choice)
  }
}

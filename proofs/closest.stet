// Why a matcher that's never rushed sends the closest sets, although it has given frames back and
// can't see the future. The idea is `Streams.accounts_for`, which each of its steps keeps true.

part of closest

proof fn first_sets_agree(
  streams: Streams,
  max_spread: Int,
  one: [Choice],
  other: [Choice],
  count: Int,
) {
  require streams.begin_with(max_spread, one) and streams.begin_with(max_spread, other)
  require 0 <= count <= min(one.size, other.size)
  decreases count
  claim one[..count] == other[..count]

  if count > 0 { first_sets_agree(streams, max_spread, one, other, count - 1) }
}

// Each of its frames is held, or is yet to come.
spec fn is_live(known: [Track], choice: Choice) -> Bool {
  choice.times.size == known.size and every camera, time in choice.times {
    known[camera].times.has(time) or time >= known[camera].horizon
  }
}

// It has a frame from before that camera's earliest.
spec fn is_passed(known: [Track], choice: Choice) -> Bool {
  choice.times.size == known.size
    and any camera, time in choice.times { time < known[camera].earliest() }
}

// It starts no later than the front window ends.
spec fn reaches_front(known: [Track], choice: Choice) -> Bool {
  any track in known { choice.start <= track.earliest() }
}

// A set that's no longer live was beaten, so it can't be the next. And if it would beat the front
// window, then following its rivals leads to a live set that does too.
spec fn Streams.accounts_for(self, known: [Track], sent: [Choice], choice: Choice) -> Bool {
  is_live(known, choice)
    or (is_passed(known, choice) and any rival: Choice {
      @offers(sent, rival) and beats(rival, choice) and reaches_front(known, rival)
    })
}

spec fn Streams.accounts_for_all(self, known: [Track], max_spread: Int, sent: [Choice]) -> Bool {
  every choice: Choice {
    if @offers(sent, choice) and choice.spread <= max_spread { @accounts_for(known, sent, choice) }
  }
}

// Whatever arrives from now on, the sets so far are right, and no frame that's needed has gone.
pub spec fn is_on_course(known: [Track], max_spread: Int, sent: [Choice]) -> Bool {
  opaque

  every streams: Streams {
    if streams.fit(known) {
      streams.begin_with(max_spread, sent) and streams.accounts_for_all(known, max_spread, sent)
    }
  }
}

spec fn has_moved_on(before: [Track], after: [Track]) -> Bool {
  after.size == before.size
    and every camera, track in after { before[camera].earliest() <= track.earliest() }
}

// A step that sends no set only has to account for the sets that were live.
proof fn step_keeps_course(before: [Track], after: [Track], max_spread: Int, sent: [Choice]) {
  require is_on_course(before, max_spread, sent) and has_moved_on(before, after)
  require every streams: Streams {
    if streams.fit(after) { streams.fit(before) }
  }

  require every streams: Streams, choice: Choice {
    if streams.fit(after)
        and streams.offers(sent, choice)
        and choice.spread <= max_spread
        and is_live(before, choice) {
      streams.accounts_for(after, sent, choice)
    }
  }

  claim is_on_course(after, max_spread, sent)
}

pub proof fn arrival_keeps_course(
  before: [Track],
  after: [Track],
  max_spread: Int,
  sent: [Choice],
  camera: Int,
  time: Int,
) {
  require has_gained(before, after, camera, time) and are_in_order(before)
  require is_on_course(before, max_spread, sent)
  claim is_on_course(after, max_spread, sent)

  step_keeps_course(before, after, max_spread, sent)
}

pub proof fn stopping_keeps_course(
  before: [Track],
  after: [Track],
  max_spread: Int,
  sent: [Choice],
) {
  require after == before.map(track => Track { ..track, horizon: end_of_time })
  require are_in_order(before) and is_on_course(before, max_spread, sent)
  claim is_on_course(after, max_spread, sent)

  step_keeps_course(before, after, max_spread, sent)
}

proof fn live_set_is_open(known: [Track], choice: Choice, to: Int) {
  require choice.has_true_spread() and is_live(known, choice) and choice.end() <= to
  claim is_open(known, Timeline {}, choice.start, to)
}

pub proof fn losing_dead_keeps_course(
  before: [Track],
  after: [Track],
  max_spread: Int,
  sent: [Choice],
  from: Int,
  to: Int,
) {
  require is_dead(before, Timeline {}, max_spread, from, to)
    and have_lost_zone(before, after, from, to)
  require are_in_order(before) and is_on_course(before, max_spread, sent)
  claim is_on_course(after, max_spread, sent)

  prove every choice: Choice {
    if choice.has_true_spread() and choice.spread <= max_spread and is_live(before, choice) {
      is_live(after, choice)
    }
  } by {
    live_set_is_open(before, choice, choice.start + max_spread)
  }

  step_keeps_course(before, after, max_spread, sent)
}

// Each camera's oldest frame, or this set's where there's none.
spec fn rival_of(known: [Track], choice: Choice) -> Choice {
  require choice.times.size == known.size and known.size > 0
  claim result.has_true_spread() and result.times.size == known.size
  claim every camera, track in known {
    result.times[camera] == (track.times.first() else choice.times[camera])
  }

  cameras = range_list(0, known.size)
  choice_of(cameras.map(camera => known[camera].times.first() else choice.times[camera]))
}

spec fn choice_of(times: [Int]) -> Choice {
  require times.size > 0
  claim result.times == times and result.has_true_spread()

  if times.size == 1 { return Choice { times, start: times[0], spread: 0 } }
  rest = choice_of(times[1..])
  start = min(times[0], rest.start)
  Choice { times, start, spread: max(times[0], rest.end()) - start }
}

proof fn passed_set_is_beaten(
  before: [Track],
  after: [Track],
  front: Window,
  limit: Int,
  choice: Choice,
) {
  require are_in_order(before)
    and is_front(before, Timeline {}, front)
    and is_beaten(before, Timeline {}, front, limit)
  require are_in_order(after) and have_lost_zone(before, after, 0, limit)
  require choice.has_true_spread() and is_live(before, choice) and not is_live(after, choice)
  claim is_passed(after, choice)
  claim is_live(after, rival_of(after, choice)) and reaches_front(after, rival_of(after, choice))
  claim beats(rival_of(after, choice), choice)

  rival = rival_of(after, choice)
  prove holds_frame_in(before, choice.start, limit - 1) and front.start <= choice.start < limit
  live_set_is_open(before, choice, choice.end())
  prove every camera, track in after {
    if before[camera].times.size > 0 {
      track.times.size > 0 and limit <= track.times[0] < limit + front.spread()
    } else {
      track.times.size == 0
    }
  }

  prove every time in rival.times { limit <= time < limit + choice.spread }
  prove any time in rival.times { time <= choice.end() }
}

proof fn rival_is_offered(streams: Streams, known: [Track], sent: [Choice], choice: Choice) {
  require known.size > 0
    and are_in_order(known)
    and streams.fit(known)
    and streams.offers(sent, choice)
  require every set in sent { set.is_behind(known) }
  claim streams.offers(sent, rival_of(known, choice))
}

pub proof fn losing_beaten_keeps_course(
  before: [Track],
  after: [Track],
  max_spread: Int,
  sent: [Choice],
  front: Window,
  limit: Int,
) {
  require are_in_order(before)
    and is_front(before, Timeline {}, front)
    and is_beaten(before, Timeline {}, front, limit)
  require are_in_order(after) and have_lost_zone(before, after, 0, limit)
  require is_on_course(before, max_spread, sent) and every set in sent { set.is_behind(before) }
  claim is_on_course(after, max_spread, sent)

  prove has_moved_on(before, after)
  prove every streams: Streams, choice: Choice {
    if streams.fit(after)
        and streams.offers(sent, choice)
        and is_live(before, choice)
        and not is_live(after, choice) {
      streams.accounts_for(after, sent, choice)
    }
  } by {
    passed_set_is_beaten(before, after, front, limit, choice)
    rival_is_offered(streams, after, sent, choice)
  }

  step_keeps_course(before, after, max_spread, sent)
}

// For any set that starts by `end`, a live one that's at least as tight does too.
proof fn rivals_lead_to_live_set(
  streams: Streams,
  known: [Track],
  max_spread: Int,
  sent: [Choice],
  end: Int,
  choice: Choice,
) {
  require streams.accounts_for_all(known, max_spread, sent)
    and every track in known { track.earliest() <= end }
  require streams.offers(sent, choice) and choice.spread <= max_spread and choice.start <= end
  decreases choice.spread
  claim any live: Choice {
    streams.offers(sent, live)
      and is_live(known, live)
      and live.spread <= choice.spread
      and live.start <= end
  }

  prove every rival: Choice {
    if streams.offers(sent, rival) and beats(rival, choice) and reaches_front(known, rival) {
      any live: Choice {
        streams.offers(sent, live)
          and is_live(known, live)
          and live.spread <= rival.spread
          and live.start <= end
      }
    }
  } by {
    rivals_lead_to_live_set(streams, known, max_spread, sent, end, rival)
  }
}

proof fn best_set_is_next(
  streams: Streams,
  known: [Track],
  max_spread: Int,
  sent: [Choice],
  front: Window,
  best: Choice,
) {
  require are_in_order(known)
    and is_front(known, Timeline {}, front)
    and not can_improve(known, Timeline {}, front)
  require best.is_oldest_of(known) and best.has_true_spread()
  require best.start == front.start and best.spread == front.spread() <= max_spread
  require streams.fit(known) and streams.accounts_for_all(known, max_spread, sent)
  require every set in sent { set.is_behind(known) }
  claim streams.is_next(max_spread, sent, best)

  prove every live: Choice {
    if live.has_true_spread() and is_live(known, live) and live.spread < best.spread {
      live.start > front.end
    }
  } by {
    live_set_is_open(known, live, live.start + front.spread() - 1)
  }

  prove every rival: Choice {
    if streams.offers(sent, rival) and rival.start <= front.end { rival.spread >= best.spread }
  } by {
    rivals_lead_to_live_set(streams, known, max_spread, sent, front.end, rival)
  }

  // Any other unbeaten set is live, so it has no frame that's earlier than these.
  prove every other: Choice {
    if streams.is_unbeaten(max_spread, sent, other) { is_live(known, other) }
  }
}

pub proof fn sending_best_keeps_course(
  before: [Track],
  after: [Track],
  max_spread: Int,
  sent: [Choice],
  front: Window,
  best: Choice,
) {
  require are_in_order(before)
    and is_front(before, Timeline {}, front)
    and not can_improve(before, Timeline {}, front)
  require best.is_oldest_of(before) and best.has_true_spread()
  require best.start == front.start and best.spread == front.spread() <= max_spread
  require after.size == before.size
    and every camera, track in after { track == before[camera].without_oldest(1) }
  require is_on_course(before, max_spread, sent) and every set in sent { set.is_behind(before) }
  claim is_on_course(after, max_spread, sent + [best])

  prove every choice: Choice {
    if best.has_earlier_frames(choice) {
      not is_passed(before, choice) and if is_live(before, choice) { is_live(after, choice) }
    }
  }

  prove every streams: Streams {
    if streams.fit(after) {
      streams.begin_with(max_spread, sent + [best])
        and streams.accounts_for_all(after, max_spread, sent + [best])
    }
  } by {
    best_set_is_next(streams, before, max_spread, sent, front, best)
  }
}

pub proof fn course_ends_with_all_sets(
  streams: Streams,
  known: [Track],
  max_spread: Int,
  sent: [Choice],
) {
  require every track in known { track.times.size == 0 and track.horizon == end_of_time }
  require streams.fit(known) and is_on_course(known, max_spread, sent)
  claim streams.give(max_spread, sent)

  prove every choice: Choice {
    if streams.offers(sent, choice) { choice.spread > max_spread }
  } by {
    rivals_lead_to_live_set(streams, known, max_spread, sent, end_of_time, choice)
  }
}

// Which sets have to come out of a run, given only the times of its frames and its pauses. Nothing
// here knows of arrivals or rings, and none of it is compiled. tests/model.tests is its counterpart
// for tests.

part proofs/closest

import ./far_time { end_of_time }
import ./framesets { max_time }
import ./timeline { Timeline }
import ./tracks {
  Choice, Track, are_in_order, are_past_switches, can_improve, can_switch, has_gained,
  has_new_interval, has_reached, has_skipped, have_lost_zone, holds_frame_in, is_beaten, is_dead,
  is_front, is_open, were_on,
}
import ./windows { Window }

// The times of all the frames that each camera takes in a run, and of all its pauses.
pub spec data Streams { times: List<List<Int>>, timeline: Timeline }

// The frames that have been accepted so far, and the pauses so far.
pub spec fn Streams.of(known: [Track], timeline: Timeline) -> Streams {
  Streams { times: known.map(track => track.accepted), timeline }
}

// Whether these frames could form a set after those that have been sent.
spec fn Streams.offers(self, sent: [Choice], choice: Choice) -> Bool {
  choice.has_true_spread()
    and choice.times.size == @times.size
    and choice.suits(@timeline)
    and (every camera, entry in choice.times {
      if entry is some(time) { @times[camera].has(time) }
    })
    and every set in sent { set.has_earlier_frames(choice) }
}

// Sets in different stretches can't overlap, so none is beaten from across a cut.
spec fn beats(rival: Choice, choice: Choice) -> Bool {
  rival.spread < choice.spread and rival.start <= choice.end() and choice.start <= rival.end()
}

spec fn is_as_early(choice: Choice, other: Choice) -> Bool {
  choice.start <= other.start
    and choice.times.size == other.times.size
    and every camera, entry in choice.times {
      if entry is some(time) and other.times[camera] is some(other_time) { time <= other_time }
    }
}

spec fn Streams.is_unbeaten(self, max_spread: Int, sent: [Choice], choice: Choice) -> Bool {
  @offers(sent, choice)
    and choice.spread <= max_spread
    and not any rival: Choice { @offers(sent, rival) and beats(rival, choice) }
}

// The next set is the earliest one within the allowed spread that doesn't overlap a tighter one.
spec fn Streams.is_next(self, max_spread: Int, sent: [Choice], choice: Choice) -> Bool {
  opaque

  @is_unbeaten(max_spread, sent, choice) and every other: Choice {
    if @is_unbeaten(max_spread, sent, other) { is_as_early(choice, other) }
  }
}

spec fn Streams.begin_with(self, max_spread: Int, sent: [Choice]) -> Bool {
  every count, set in sent { @is_next(max_spread, sent[..count], set) }
}

// Each of these sets was the next one, and none is left after them.
pub spec fn Streams.give(self, max_spread: Int, sent: [Choice]) -> Bool {
  @begin_with(max_spread, sent)
    and not any choice: Choice { @offers(sent, choice) and choice.spread <= max_spread }
}

// Whether a run that has gone like this so far might end with these frames and pauses.
pub spec fn Streams.fit(self, known: [Track], timeline: Timeline, max_spread: Int) -> Bool {
  @fit_frames(known) and @fit_pauses(known, timeline) and @spare_sets(known, timeline, max_spread)
}

// Whether these are the frames that have been accepted, along with any that could still be.
spec fn Streams.fit_frames(self, known: [Track]) -> Bool {
  @times.size == known.size and every camera, track in known {
    (every time in track.accepted { @times[camera].has(time) }) and every time in @times[camera] {
      0 <= time <= max_time and (track.accepted.has(time) or time >= track.horizon)
    }
  }
}

// Every cut stays. A new pause begins after its camera's frames, and a new end is after all frames.
spec fn Streams.fit_pauses(self, known: [Track], timeline: Timeline) -> Bool {
  (every time in 0..=max_time { @timeline.next_cut(time) <= timeline.next_cut(time) })
    and every camera, track in known, time in 0..=max_time {
      if @timeline.is_on(camera, time) != timeline.is_on(camera, time) {
        if timeline.is_on(camera, time) {
          time >= track.horizon
        } else {
          not has_reached(known, time)
        }
      }
    }
}

// No new cut falls where neither a pause nor a resume could put it.
spec fn Streams.spare_sets(self, known: [Track], timeline: Timeline, max_spread: Int) -> Bool {
  opaque

  every from in 0..=max_time {
    not @pin(known, timeline, max_spread, from, @timeline.next_cut(from))
  }
}

// Whether it's too late to end a pause at `cut`, and each camera that's on at `from` has a frame
// too near it to begin one there.
spec fn Streams.pin(
  self,
  known: [Track],
  timeline: Timeline,
  max_spread: Int,
  from: Int,
  cut: Int,
) -> Bool {
  cut < timeline.next_cut(from)
    and has_reached(known, cut)
    and @times.size == known.size
    and every camera, track in known {
      if timeline.is_on(camera, from) {
        any time in @times[camera] { cut - max_spread <= time < max(cut, track.horizon) }
      }
    }
}

// So two runs of the same frames and pauses have the same sets, however those were interleaved.
pub proof fn frames_decide_sets(streams: Streams, max_spread: Int, one: [Choice], other: [Choice]) {
  require streams.give(max_spread, one) and streams.give(max_spread, other)
  claim one == other

  count = min(one.size, other.size)
  first_sets_agree(streams, max_spread, one, other, count)
}

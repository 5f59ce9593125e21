// Which sets have to come out of a run, given only the times of its frames. Nothing here knows of
// arrivals or rings, and none of it is compiled. tests/model.tests is its counterpart for tests.

part proofs/closest

import ./framesets { max_time }
import ./lanes { Window, end_of_time }
import ./timeline { Timeline }
import ./tracks {
  Choice, Track, are_in_order, can_improve, has_gained, have_lost_zone, holds_frame_in, is_beaten,
  is_dead, is_front, is_open,
}

// The times of all the frames that each camera takes in a run.
pub spec data Streams { times: List<List<Int>> }

// The frames that have been accepted so far.
pub spec fn Streams.of(known: [Track]) -> Streams {
  Streams { times: known.map(track => track.accepted) }
}

// Whether these frames could form a set after those that have been sent.
spec fn Streams.offers(self, sent: [Choice], choice: Choice) -> Bool {
  choice.has_true_spread()
    and choice.times.size == @times.size
    and (every camera, time in choice.times { @times[camera].has(time) })
    and every set in sent { set.has_earlier_frames(choice) }
}

spec fn beats(rival: Choice, choice: Choice) -> Bool {
  rival.spread < choice.spread and rival.start <= choice.end() and choice.start <= rival.end()
}

spec fn Streams.is_unbeaten(self, max_spread: Int, sent: [Choice], choice: Choice) -> Bool {
  @offers(sent, choice)
    and choice.spread <= max_spread
    and not any rival: Choice { @offers(sent, rival) and beats(rival, choice) }
}

// The next set is the earliest one within the allowed spread that doesn't overlap a tighter one.
spec fn Streams.is_next(self, max_spread: Int, sent: [Choice], choice: Choice) -> Bool {
  opaque

  @is_unbeaten(max_spread, sent, choice) and every other: Choice {
    if @is_unbeaten(max_spread, sent, other) {
      every camera, time in choice.times { time <= other.times[camera] }
    }
  }
}

spec fn Streams.begin_with(self, max_spread: Int, sent: [Choice]) -> Bool {
  every count, set in sent { @is_next(max_spread, sent[..count], set) }
}

// Each of these sets was the next one, and none is left after them.
pub spec fn Streams.give(self, max_spread: Int, sent: [Choice]) -> Bool {
  @begin_with(max_spread, sent)
    and not any choice: Choice { @offers(sent, choice) and choice.spread <= max_spread }
}

// Whether these are the frames that have been accepted, along with any that could still be.
pub spec fn Streams.fit(self, known: [Track]) -> Bool {
  @times.size == known.size and every camera, track in known {
    (every time in track.accepted { @times[camera].has(time) }) and every time in @times[camera] {
      0 <= time <= max_time and (track.accepted.has(time) or time >= track.horizon)
    }
  }
}

// So two runs of the same frames have the same sets, however their arrivals were interleaved.
pub proof fn frames_decide_sets(streams: Streams, max_spread: Int, one: [Choice], other: [Choice]) {
  require streams.give(max_spread, one) and streams.give(max_spread, other)
  claim one == other

  count = min(one.size, other.size)
  first_sets_agree(streams, max_spread, one, other, count)
}

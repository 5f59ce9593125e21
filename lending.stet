// How the matcher's one FrameSet is filled, and lent to a receiver.

part of framesets

inline fn FrameSet.fill(
  edit self,
  edit all_lanes: [Lane<Buffer>],
  timeline: ProofOnly<Timeline>,
  window: Window,
  is_forced: Bool,
) {
  spec before = tracks_of(old all_lanes)

  proved require @members.size == all_lanes.size and @is_empty()
  proved require is_front(before, timeline, window) and window.is_complete and window.fits(max_time)
  proved require were_on(before, timeline)
  claim @members.size == all_lanes.size and @is_full() and @is_forced == is_forced
  claim @start == window.start and @spread == window.spread()
  claim @choice().is_oldest_of(before) and @choice().has_true_spread() and @choice().suits(timeline)
  claim @choice().is_behind(tracks_of(all_lanes))
  claim every camera, track in tracks_of(all_lanes) {
    track == before[camera].without_oldest(Int(timeline.is_on(camera, window.start)))
  }

  @start = window.start
  @spread = window.spread()
  @is_forced = is_forced
  has_later_stretch = window.cut != end_of_time
  for camera in 0..all_lanes.size {
    invariant every at in 0..all_lanes.size {
      if at < camera and timeline.is_on(at, window.start) {
        all_lanes[at].track() == before[at].without_oldest(1)
          and @members[at].is_present
          and @members[at].time == before[at].times[0]
          and @members[at].buffer is not none
      } else {
        all_lanes[at].track() == before[at]
          and @members[at].buffer is none
          and (at >= camera or not @members[at].is_present)
      }
    }

    // A camera that's off may hold frames, but only from later stretches. Usually there are none,
    // and testing for that first is only for speed: it saves reading each ring's oldest time.
    edit member = @members[camera]
    if all_lanes[camera].ring.size == 0
        or (has_later_stretch and all_lanes[camera].ring.time(0) > window.end) {
      member.is_present = false
      continue
    }

    member.is_present = true
    member.time = all_lanes[camera].ring.time(0)
    if replace(edit member.buffer, all_lanes[camera].pop()) is some(_held) { never }
  }
}

// Every set has to reach its receiver through here, or the claims on `sent` won't cover it.
inline fn FrameSet.lend(
  edit self,
  edit sent: ProofOnly<List<Choice>>,
  edit receiver: any Receiver<Buffer>,
) {
  proved require @is_full()
  claim sent == old sent + [(old self).choice()]
  claim @members.size == old @members.size and @is_empty()

  sent = proof_only(sent + [@choice()])
  camera_count = @members.size
  receiver.matched(edit self)
  if @members.size != camera_count { panic("a receiver swapped two matchers' sets") }
  for camera in 0..camera_count {
    edit member = @members[camera]
    if member.buffer.take() is some(buffer) {
      receiver.give_back(Frame { camera, time: member.time, buffer }, :used)
    }
  }
}

spec fn FrameSet.is_empty(self) -> Bool {
  every member in @members { member.buffer is none }
}

spec fn FrameSet.is_full(self) -> Bool {
  every member in @members { (member.buffer is not none) == member.is_present }
}

spec fn FrameSet.choice(self) -> Choice {
  Choice {
    times: @members.map(member => if member.is_present { some(Int(member.time)) } else { none }),
    start: @start,
    spread: @spread,
  }
}

// The steps that a matcher's calls are made of.

part of framesets

// Its claims hold after every step, where a Matcher's hold only between calls.
type State<Buffer: Any + Owned> {
  max_spread: Time,
  lanes: List<Lane<Buffer>>,
  set: FrameSet<Buffer>,
  // The window of the oldest frames, as `settle` last left it.
  front: Window? = none,
  // The latest of the cameras' horizons.
  latest_horizon: Int = 0,
}
  claim @set.members.size == @lanes.size and @latest_horizon >= 0
  // No buffer is left behind in a set.
  claim every member in @set.members { member.buffer is none }

spec fn State.tracks(self) -> [Track] { tracks_of(@lanes) }

spec fn State.is_settled(self) -> Bool {
  is_front(@tracks(), @front) and if @front is some(window) { window.spread() <= @max_spread }
}

// Holds a new frame, even if its ring is then overfull, and deals with all that it decides.
fn State.add(edit self, take frame: Frame<Buffer>, edit receiver: any Receiver<Buffer>) {
  proved require frame.camera < @lanes.size
  proved require frame.time >= @lanes[frame.camera].horizon
  proved require every track in @tracks() { track.times.size <= track.capacity }
  claim @lanes.size == old @lanes.size and @is_settled()
  claim every camera, track in @tracks() {
    track.times.size <= track.capacity + if camera == frame.camera { 1 } else { 0 }
  }

  Frame { camera, time, buffer } = take frame
  horizon = @lanes[camera].horizon
  @lanes[camera].push(time, buffer)
  @latest_horizon = max(@latest_horizon, @lanes[camera].horizon)
  @settle(edit receiver)

  // Other frames may have been counting on one from this camera, at a time that it has now passed.
  // Only an arrival can strand a frame like this. When a ring's oldest frame leaves, the next one
  // is an even nearer partner for all that lies beyond the front window.
  @give_back_unmatched(horizon - @max_spread, @lanes[camera].horizon - 1, edit receiver)
}

fn State.finish(take self, edit receiver: any Receiver<Buffer>) {
  var state = take self
  for camera, edit lane in state.lanes {
    invariant every at in 0..camera { state.lanes[at].horizon > 2 * max_time }

    lane.stop()
  }

  state.settle(edit receiver)
  state.close()
}

fn State.close(take self) {
  proved require every lane in @lanes { lane.ring.size == 0 }

  for lane in take @lanes { lane.close() }
  for member in take @set.members {
    if take member.buffer is some(_held) { never }
  }
}

// Deals with the oldest frames, until nothing more can be decided without a new one.
fn State.settle(edit self, edit receiver: any Receiver<Buffer>) {
  claim @is_settled() and has_lost_oldest(old @tracks(), @tracks())
  claim held_count(@tracks()) <= held_count(old @tracks())
  claim if @front is some(window) and window.is_complete {
    any track in @tracks() { track.horizon < window.end + window.spread() }
  }

  loop {
    invariant has_lost_oldest(old @tracks(), @tracks())
    invariant held_count(@tracks()) <= held_count(old @tracks())
    decreases held_count(@tracks())

    @front = lanes.front_window(@lanes)
    window = @front else return
    if window.spread() > @max_spread {
      @give_back_before(window.end - @max_spread, :unmatched, edit receiver)
      continue
    }

    match lanes.judge(edit @lanes, window) {
      :best => @emit(window, false, edit receiver)
      :beaten(rival_start) => @give_back_before(rival_start, :beaten, edit receiver)
      :undecided => return
    }
  }
}

// Gives back the frames in from..=to that can't be in any set, wherever they are in their rings.
// That changes no other frame's chances, so there's nothing to settle afterward.
fn State.give_back_unmatched(edit self, from: Int, to: Int, edit receiver: any Receiver<Buffer>) {
  proved require @is_settled()
  claim @is_settled() and has_same_oldest(old @tracks(), @tracks())

  front = @front else return

  // A frame has a chance if it's near the front window, which is within the allowed spread, or so
  // recent that every camera may yet send it a partner.
  last = min(to, @latest_horizon - @max_spread - 1)
  var unchecked = max(from, front.start + @max_spread + 1)
  while lanes.first_dead_zone(@lanes, unchecked, last, @max_spread) is some(zone) {
    invariant unchecked > front.end and has_same_oldest(old @tracks(), @tracks())
    decreases last - unchecked

    for camera in 0..@lanes.size {
      invariant has_same_oldest(old @tracks(), @tracks())

      @lanes[camera].remove(zone.from, zone.to, (time, take buffer) => {
        receiver.give_back(Frame { camera, time, buffer }, :unmatched)
      })
    }

    unchecked = zone.to
  }
}

// A set that's only waiting to be improved is better sent early than broken up.
fn State.make_room(edit self, camera: Size, edit receiver: any Receiver<Buffer>) {
  proved require camera < @lanes.size and @lanes[camera].is_overfull() and @is_settled()
  claim @is_settled() and has_lost_oldest(old @tracks(), @tracks())
  claim @tracks()[camera].times.size < (old @tracks())[camera].times.size

  if @front is some(window) and window.is_complete {
    @emit(window, true, edit receiver)
  } else {
    receiver.give_back(pop(edit @lanes, camera), :overflow)
  }

  @settle(edit receiver)
}

// Makes a set of each camera's oldest frame.
fn State.emit(edit self, window: Window, is_forced: Bool, edit receiver: any Receiver<Buffer>) {
  spec before = old @tracks()

  proved require is_front(@tracks(), window) and window.is_complete
  proved require window.spread() <= @max_spread
  claim has_lost_oldest(before, @tracks())
  claim every camera, track in @tracks() { track == before[camera].without_oldest(1) }
  claim held_count(@tracks()) < held_count(before)

  @set.start = window.start
  @set.spread = window.spread()
  @set.is_forced = is_forced
  for camera in 0..@lanes.size {
    invariant every at in 0..@lanes.size {
      if at < camera {
        @lanes[at].track() == before[at].without_oldest(1)
      } else {
        @lanes[at].track() == before[at] and @set.members[at].buffer is none
      }
    }

    Frame { time, buffer, .. } = pop(edit @lanes, camera)
    edit member = @set.members[camera]
    member.time = time
    if replace(edit member.buffer, buffer) is some(_held) { never }
  }

  receiver.matched(edit @set)
  if @set.members.size != @lanes.size { panic("a receiver swapped two matchers' sets") }
  for camera in 0..@lanes.size {
    invariant every at in 0..camera { @set.members[at].buffer is none }

    edit member = @set.members[camera]
    if member.buffer.take() is some(buffer) {
      receiver.give_back(Frame { camera, time: member.time, buffer }, :used)
    }
  }
}

fn State.give_back_before(
  edit self,
  limit: Int,
  reason: Reason,
  edit receiver: any Receiver<Buffer>,
) {
  spec before = old @tracks()

  claim has_lost_oldest(before, @tracks())
  claim every track in @tracks() { track.times.size == 0 or track.times[0] >= limit }
  claim if any track in before { track.times.size > 0 and track.times[0] < limit } {
    held_count(@tracks()) < held_count(before)
  }

  for camera in 0..@lanes.size {
    invariant has_lost_oldest(before, @tracks())
    invariant every at in 0..camera { not @lanes[at].has_frame_before(limit) }

    while @lanes[camera].has_frame_before(limit) {
      invariant has_lost_oldest(before, @tracks())
      invariant every at in 0..camera { not @lanes[at].has_frame_before(limit) }
      decreases @lanes[camera].ring.size

      receiver.give_back(pop(edit @lanes, camera), reason)
    }
  }
}

fn pop<Buffer: Any + Owned>(edit all_lanes: [Lane<Buffer>], camera: Size) -> Frame<Buffer> {
  proved require camera < all_lanes.size and all_lanes[camera].ring.size > 0

  edit lane = all_lanes[camera]
  Frame { camera, time: lane.ring.time(0), buffer: lane.pop() }
}

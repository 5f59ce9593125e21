// A matcher's state, and the steps that decide its oldest frames or end its run.

part of framesets

// Its claims hold after every step, where a Matcher's hold only between calls.
type State<Buffer: Any + Owned> {
  max_spread: Time,
  lanes: List<Lane<Buffer>>,
  stretches: Stretches,
  set: FrameSet<Buffer>,
  // The window of the oldest frames, as `settle` last left it.
  front: Window? = none,
  // The latest of the cameras' horizons.
  latest_horizon: FarTime = 0,
  // Every set that a receiver has been lent.
  sent: ProofOnly<List<Choice>> = proof_only([]),
  // Those of them that were marked as forced.
  forced: ProofOnly<List<Choice>> = proof_only([]),
  // Whether a ring has ever overflowed, or a deadline has passed.
  was_rushed: ProofOnly<Bool> = proof_only(false),
}
  // Each set has its true spread, which is within the allowed one.
  claim every set in @sent {
    set.times.size == @lanes.size and set.has_true_spread() and set.spread <= @max_spread
  }
  // It lies in one stretch, and has exactly the cameras that are on in it, whatever is paused
  // later.
  claim every set in @sent { set.suits(@stretches.timeline) }
  // Sets come out in time order, and no frame is in two.
  claim every later in 0..@sent.size, earlier in 0..later { @sent[earlier].is_before(@sent[later]) }
  claim every set in @sent { set.is_behind(tracks_of(@lanes)) }
  // Unless it was rushed, the sets are the closest ones, whatever arrives from now on.
  claim @was_rushed or is_on_course(tracks_of(@lanes), @stretches.timeline, @max_spread, @sent)
  claim @set.members.size == @lanes.size
  claim lie_in(tracks_of(@lanes), @stretches)
  claim are_past_switches(tracks_of(@lanes), @stretches.timeline)
  // No stretch is forgotten while a camera could still send a frame from it.
  claim can_forget_before(tracks_of(@lanes), @stretches.timeline, @stretches.known_from)
  claim every track in tracks_of(@lanes) { track.horizon <= @latest_horizon }
  // No buffer is left behind in a set.
  claim @set.is_empty()

spec fn State.tracks(self) -> [Track] { tracks_of(@lanes) }

spec fn State.timeline(self) -> Timeline { @stretches.timeline }

// `front` is up to date, and nothing about it can be decided without another frame.
spec fn State.is_settled(self) -> Bool {
  is_front(@tracks(), @timeline(), @front)
    and if @front is some(window) {
      window.fits(@max_spread)
        and if window.is_complete { is_worth_waiting(@tracks(), @timeline(), window) }
    }
}

// Whether each frame in first..=last could still be in a set within the allowed spread.
spec fn State.have_chances(self, first: Int, last: Int) -> Bool {
  all_have_chances(@tracks(), @timeline(), @max_spread, first, last)
}

spec fn State.have_chances_outside(self, first: Int, last: Int) -> Bool {
  have_chances_outside(@tracks(), @timeline(), @max_spread, first, last)
}

// The earliest time of any frame that's held, or that could yet be accepted.
fn State.earliest_needed(self) -> FarTime {
  proved require @is_settled()
  claim not holds_frame_in(@tracks(), 0, result - 1)
  claim can_forget_before(@tracks(), @timeline(), result)

  earliest_resume = lanes.past_all_frames(@lanes)
  var time: FarTime = @front?.start else end_of_time
  for camera, lane in @lanes {
    invariant time <= (@front?.start else end_of_time)
    invariant every at in 0..camera {
      time <= @lanes[at].horizon or (@timeline().is_paused(at) and time <= earliest_resume)
    }

    is_paused = @stretches.is_paused(camera)
    time = min(time, if is_paused { max(lane.horizon, earliest_resume) } else { lane.horizon })
  }

  time
}

// Records that no more frames will come.
fn State.stop(edit self) {
  spec before = old @tracks()

  claim @tracks() == before.map(track => Track { ..track, horizon: end_of_time })

  for camera, edit lane in @lanes {
    invariant every at, track in before {
      @lanes[at].track()
        == if at < camera { Track { ..track, horizon: end_of_time } } else { track }
    }

    lane.skip_to(end_of_time)
  }

  @latest_horizon = end_of_time
  proof if not @was_rushed {
    stopping_keeps_course(before, @tracks(), @timeline(), @max_spread, @sent)
  }
}

fn State.finish(take self, edit receiver: any Receiver<Buffer>) {
  spec streams = Streams.of(@tracks(), @timeline())

  var state = take self
  state.stop()
  state.settle(edit receiver)
  proof if state.front is some(window) {
    nothing_waits_at_end(state.tracks(), state.timeline(), window)
  }

  proof if not state.was_rushed {
    course_ends_with_all_sets(
      streams,
      state.tracks(),
      state.timeline(),
      state.max_spread,
      state.sent,
    )
  }

  state.close(proof_only(streams))
}

fn State.close(take self, streams: ProofOnly<Streams>) {
  // A run ends with no buffer held, and with all of its closest sets sent unless it was rushed.
  proved require every lane in @lanes { lane.ring.size == 0 }
  proved require @was_rushed or streams.give(@max_spread, @sent)

  for lane in take @lanes { lane.close() }
  for member in take @set.members {
    if take member.buffer is some(_held) { never }
  }
}

// Deals with the oldest frames, until nothing more can be decided without a new one.
//
// It's inline, as are `add`, `settle_advance` and most of what it calls. As calls they cost an
// arrival up to 20%. `push` isn't, since a caller's build would then take half a second for each
// place that calls it.
inline fn State.settle(edit self, edit receiver: any Receiver<Buffer>) {
  claim @is_settled() and has_lost_oldest(old @tracks(), @tracks(), @timeline())
  claim held_count(@tracks()) <= held_count(old @tracks())
  claim @forced == old @forced

  loop {
    invariant has_lost_oldest(old @tracks(), @tracks(), @timeline())
    invariant held_count(@tracks()) <= held_count(old @tracks())
    decreases held_count(@tracks())

    @front = front_window(@lanes, @stretches)
    window = @front else return
    if not window.fits(@max_spread) {
      @give_back_before(window.next_start(@max_spread), :unmatched, edit receiver)
      continue
    }

    match judge(@lanes, @stretches, window) {
      :best => @emit(window, false, edit receiver)
      :beaten(rival_start) => @give_back_before(rival_start, :beaten, edit receiver)
      :undecided => return
    }
  }
}

// Makes a set of the oldest frame of each camera that's on.
inline fn State.emit(
  edit self,
  window: Window,
  is_forced: Bool,
  edit receiver: any Receiver<Buffer>,
) {
  spec before = old @tracks()

  proved require is_front(@tracks(), @timeline(), window) and window.is_complete
  proved require window.fits(@max_spread) and is_forced == can_improve(before, @timeline(), window)
  proved require @was_rushed or not is_forced
  claim has_lost_oldest(before, @tracks(), @timeline())
  claim every camera, track in @tracks() {
    track == before[camera].without_oldest(Int(@timeline().is_on(camera, window.start)))
  }

  claim held_count(@tracks()) < held_count(before)
  claim is_forced or @forced == old @forced

  @set.fill(edit @lanes, @stretches.timeline, window, is_forced)
  prove every set in @sent { set.is_before(@set.choice()) } by {
    sets_stay_in_order(before, @timeline(), set, @set.choice())
  }

  proof if not @was_rushed {
    sending_best_keeps_course(
      before,
      @tracks(),
      @timeline(),
      @max_spread,
      @sent,
      window,
      @set.choice(),
    )
  }

  @forced = proof_only(if @set.is_forced { @forced + [@set.choice()] } else { @forced })
  @set.lend(edit @sent, edit receiver)
}

inline fn State.give_back_before(
  edit self,
  limit: Int,
  reason: Reason,
  edit receiver: any Receiver<Buffer>,
) {
  spec before = old @tracks()

  // A receiver isn't told that a frame is useless unless it is.
  proved require match reason {
    :unmatched => @front is some(front)
      and is_front(before, @timeline(), front)
      and is_dead(before, @timeline(), @max_spread, front.start, limit)
    :beaten => @front is some(front)
      and is_front(before, @timeline(), front)
      and front.end < front.cut
      and is_beaten(before, @timeline(), front, limit)
    else => @was_rushed
  }

  claim has_lost_oldest(before, @tracks(), @timeline())
    and have_lost_zone(before, @tracks(), 0, limit)
  claim if holds_frame_in(before, 0, limit - 1) { held_count(@tracks()) < held_count(before) }

  for camera in 0..@lanes.size {
    invariant every at, lane in @lanes {
      if at < camera {
        lane.track().is_end_of(before[at]) and lane.track().has_lost_zone(before[at], 0, limit)
      } else {
        lane.track() == before[at]
      }
    }

    @lanes[camera].remove_before(limit, (time, take buffer) => {
      receiver.give_back(Frame { camera, time, buffer }, reason)
    })
  }

  proof if not @was_rushed and @front is some(front) {
    if reason is :beaten {
      losing_beaten_keeps_course(before, @tracks(), @timeline(), @max_spread, @sent, front, limit)
    } else {
      losing_dead_keeps_course(
        before,
        @tracks(),
        @timeline(),
        @max_spread,
        @sent,
        front.start,
        limit,
      )
    }
  }
}

// The steps that a matcher's calls are made of.

part of framesets

// Its claims hold after every step, where a Matcher's hold only between calls.
type State<Buffer: Any + Owned> {
  max_spread: Time,
  lanes: List<Lane<Buffer>>,
  stretches: Stretches,
  set: FrameSet<Buffer>,
  // The window of the oldest frames, as `settle` last left it.
  front: Window? = none,
  // The latest of the cameras' horizons.
  latest_horizon: FarTime = 0,
  // Every set that a receiver has been lent.
  sent: ProofOnly<List<Choice>> = proof_only([]),
  // Those of them that were marked as forced.
  forced: ProofOnly<List<Choice>> = proof_only([]),
  // Whether a ring has ever overflowed, or a deadline has passed.
  was_rushed: ProofOnly<Bool> = proof_only(false),
}
  // Each set has its true spread, which is within the allowed one.
  claim every set in @sent {
    set.times.size == @lanes.size and set.has_true_spread() and set.spread <= @max_spread
  }
  // It lies in one stretch, and has exactly the cameras that are on in it, whatever is paused
  // later.
  claim every set in @sent { set.suits(@stretches.timeline) }
  // Sets come out in time order, and no frame is in two.
  claim every later in 0..@sent.size, earlier in 0..later { @sent[earlier].is_before(@sent[later]) }
  claim every set in @sent { set.is_behind(tracks_of(@lanes)) }
  // Unless it was rushed, the sets are the closest ones, whatever arrives from now on.
  claim @was_rushed or is_on_course(tracks_of(@lanes), @stretches.timeline, @max_spread, @sent)
  claim @set.members.size == @lanes.size
  claim lie_in(tracks_of(@lanes), @stretches)
  claim are_past_switches(tracks_of(@lanes), @stretches.timeline)
  // No stretch is forgotten while a camera could still send a frame from it.
  claim can_forget_before(tracks_of(@lanes), @stretches.timeline, @stretches.known_from)
  claim every track in tracks_of(@lanes) { track.horizon <= @latest_horizon }
  // No buffer is left behind in a set.
  claim @set.is_empty()

spec fn State.tracks(self) -> [Track] { tracks_of(@lanes) }

spec fn State.timeline(self) -> Timeline { @stretches.timeline }

// `front` is up to date, and nothing about it can be decided without another frame.
spec fn State.is_settled(self) -> Bool {
  is_front(@tracks(), @timeline(), @front)
    and if @front is some(window) {
      window.fits(@max_spread)
        and if window.is_complete { is_worth_waiting(@tracks(), @timeline(), window) }
    }
}

// Whether each frame in from..=to could still be in a set within the allowed spread.
spec fn State.have_chances(self, from: Int, to: Int) -> Bool {
  all_have_chances(@tracks(), @timeline(), @max_spread, from, to)
}

// This camera's pause has begun or ended as soon as it could from this time on, and that has
// rushed nothing and accepted no frame.
spec fn State.has_switched(self, before: State<Buffer>, camera: Int, from: Int) -> Bool {
  cut = @timeline().latest(camera).time
  @timeline().has_switched(before.timeline(), camera, cut)
    and is_first_switch(before.tracks(), before.timeline(), @max_spread, camera, from, cut)
    and @has_skipped_to(before, camera, cut)
}

// Likewise, but its pause has begun as soon as it could, and has ended then or at this time,
// whichever is later.
spec fn State.has_paused_until(self, before: State<Buffer>, camera: Int, time: Int) -> Bool {
  end = @timeline().latest(camera).time
  @has_skipped_to(before, camera, end) and any start: Int {
    @timeline().has_paused(before.timeline(), camera, start, end)
      and is_first_switch(before.tracks(), before.timeline(), @max_spread, camera, 0, start)
      and end == max(time, start)
  }
}

spec fn State.has_skipped_to(self, before: State<Buffer>, camera: Int, cut: Int) -> Bool {
  @was_rushed == before.was_rushed
    and @tracks().size == before.tracks().size
    and every at, was in before.tracks() {
      horizon = if at == camera { cut } else { was.horizon }
      @tracks()[at].intake() == Track { ..was.intake(), horizon }
    }
}

// This camera has a new min_interval, and that has rushed nothing and changed no other camera's.
spec fn State.has_set_interval(
  self,
  before: State<Buffer>,
  camera: Int,
  min_interval: Int,
) -> Bool {
  since = before.timeline().latest(camera).time
  @was_rushed == before.was_rushed
    and @tracks().size == before.tracks().size
    and every at, was in before.tracks() {
      changed = if at == camera { was.with_min_interval(min_interval, since) } else { was }
      @tracks()[at].intake() == changed.intake() and @tracks()[at].times.size <= was.times.size
    }
}

// Holds a new frame, even if its ring is then overfull, and deals with all that it decides.
inline fn State.add(edit self, take frame: Frame<Buffer>, edit receiver: any Receiver<Buffer>) {
  require frame.camera < @lanes.size
  proved require frame.time >= @lanes[frame.camera].horizon
    and not @timeline().is_paused(frame.camera)
  proved require every track in @tracks() { track.times.size <= track.capacity }
  proved require @have_chances(0, max_time)
  claim @lanes.size == old @lanes.size and @is_settled() and @have_chances(0, max_time)
  claim every camera, track in @tracks() {
    was = (old @tracks())[camera]
    gained = if camera == frame.camera { was.with_frame(frame.time) } else { was }
    track.intake() == gained.intake() and track.times.size <= gained.times.size
  }

  Frame { camera, time, buffer } = take frame
  horizon = @lanes[camera].horizon
  @lanes[camera].push(time, buffer)
  @latest_horizon = max(@latest_horizon, @lanes[camera].horizon)
  spec gained = @tracks()
  prove every set in @sent { set.is_behind(gained) } by {
    arrival_is_after_set(old @tracks(), gained, @timeline(), camera, time, set)
  }

  proof arrival_strands_only_neighbors(
    old @tracks(),
    gained,
    @timeline(),
    @max_spread,
    camera,
    time,
  )
  proof if not @was_rushed {
    arrival_keeps_course(old @tracks(), gained, @timeline(), @max_spread, @sent, camera, time)
  }

  @settle(edit receiver)
  proof {
    old_frames_cost_no_chance(
      gained,
      @tracks(),
      @timeline(),
      @max_spread,
      @front,
      0,
      @timeline().earliest_partner(horizon, @max_spread) - 1,
    )
    old_frames_cost_no_chance(
      gained,
      @tracks(),
      @timeline(),
      @max_spread,
      @front,
      gained[camera].horizon,
      max_time,
    )
  }

  // Other frames may have been counting on one from this camera, at a time that it has now passed.
  // Only an arrival can strand a frame like this. When a ring's oldest frame leaves, the next one
  // is an even nearer partner for all that lies beyond the front window.
  @give_back_unmatched(horizon, @lanes[camera].horizon - 1, edit receiver)
}

// Begins or ends a camera's pause at this time, and deals with all that this decides.
fn State.switch(edit self, camera: Size, time: FarTime, edit receiver: any Receiver<Buffer>) {
  require camera < @lanes.size
  proved require time >= @lanes[camera].horizon and (time <= max_time or time == end_of_time)
  proved require can_switch(@tracks(), @timeline(), @max_spread, camera, time)
  proved require @have_chances(0, max_time)
  claim @lanes.size == old @lanes.size and @is_settled() and @have_chances(0, max_time)
  claim @has_switched(old self, camera, time) and @timeline().latest(camera).time == time
  claim every at, track in @tracks() { track.times.size <= (old @tracks())[at].times.size }

  horizon = @lanes[camera].horizon
  @lanes[camera].skip_to(time)
  @stretches.switch(camera, time)
  @latest_horizon = max(@latest_horizon, time)
  spec skipped = @tracks()
  prove every set in @sent { set.suits(@timeline()) } by {
    switch_is_after_set(old @tracks(), old @timeline(), @timeline(), @max_spread, camera, time, set)
  }

  proof switch_strands_only_neighbors(
    old @tracks(),
    skipped,
    old @timeline(),
    @timeline(),
    @max_spread,
    camera,
    time,
  )

  proof if not @was_rushed {
    switch_keeps_course(
      old @tracks(),
      skipped,
      old @timeline(),
      @timeline(),
      @max_spread,
      @sent,
      camera,
      time,
    )
  }

  @settle_skip(horizon, time, edit receiver)
}

// Makes both of a pause's cuts, and only then deals with all that they decide. Settling between the
// two would send out sets from after its end without this camera.
fn State.pause_between(
  edit self,
  camera: Size,
  from: FarTime,
  to: FarTime,
  edit receiver: any Receiver<Buffer>,
) {
  require camera < @lanes.size
  proved require @lanes[camera].horizon <= from <= to and (to <= max_time or to == end_of_time)
  proved require can_switch(@tracks(), @timeline(), @max_spread, camera, from)
  proved require not @timeline().is_paused(camera) and @have_chances(0, max_time)
  claim @lanes.size == old @lanes.size and @is_settled() and @have_chances(0, max_time)
  claim @timeline().has_paused(old @timeline(), camera, from, to)
  claim @has_skipped_to(old self, camera, to) and @forced == old @forced
  claim every at, track in @tracks() { track.times.size <= (old @tracks())[at].times.size }

  horizon = @lanes[camera].horizon
  @lanes[camera].skip_to(to)
  @stretches.switch(camera, from)
  @stretches.switch(camera, to)
  @latest_horizon = max(@latest_horizon, to)
  prove every set in @sent { set.suits(@timeline()) } by {
    pause_is_after_set(
      old @tracks(),
      old @timeline(),
      @timeline(),
      @max_spread,
      camera,
      from,
      to,
      set,
    )
  }

  proof pause_strands_only_neighbors(
    old @tracks(),
    @tracks(),
    old @timeline(),
    @timeline(),
    @max_spread,
    camera,
    from,
    to,
  )
  proof if not @was_rushed {
    pause_keeps_course(
      old @tracks(),
      @tracks(),
      old @timeline(),
      @timeline(),
      @max_spread,
      @sent,
      camera,
      from,
      to,
    )
  }

  @settle_skip(horizon, to, edit receiver)
}

// Deals with all that's decided now that a camera has skipped from `horizon` to a cut at `time`.
inline fn State.settle_skip(
  edit self,
  horizon: FarTime,
  time: FarTime,
  edit receiver: any Receiver<Buffer>,
) {
  spec first = old @timeline().earliest_partner(horizon, @max_spread)
  spec last = old @timeline().clip(time, time + @max_spread)

  proved require @have_chances(0, first - 1) and @have_chances(last + 1, max_time)
  proved require time >= @stretches.known_from
  claim @is_settled() and @have_chances(0, max_time) and @forced == old @forced
  claim @lanes.size == old @lanes.size and every at, was in old @tracks() {
    @tracks()[at].intake() == was.intake() and @tracks()[at].times.size <= was.times.size
  }

  @settle(edit receiver)
  proof {
    old_frames_cost_no_chance(
      old @tracks(),
      @tracks(),
      @timeline(),
      @max_spread,
      @front,
      0,
      first - 1,
    )
    old_frames_cost_no_chance(
      old @tracks(),
      @tracks(),
      @timeline(),
      @max_spread,
      @front,
      last + 1,
      max_time,
    )
  }

  // Frames may have been counting on one from this camera, or on one from across the new cut.
  @give_back_unmatched(horizon, @stretches.latest_partner(time, @max_spread), edit receiver)
}

// Gives a camera a new min_interval, and deals with all that this decides.
fn State.set_min_interval(
  edit self,
  camera: Size,
  min_interval: Time,
  edit receiver: any Receiver<Buffer>,
) {
  proved require camera < @lanes.size and min_interval >= 1
  proved require @is_settled() and @have_chances(0, max_time)
  proved require keep_intervals(@tracks(), @timeline())
  claim @lanes.size == old @lanes.size and @is_settled() and @have_chances(0, max_time)
  claim @has_set_interval(old self, camera, min_interval) and @forced == old @forced
  claim if min_interval == old @tracks()[camera].min_interval { identical(self, old self) }

  horizon = @lanes[camera].horizon
  @lanes[camera].set_min_interval(min_interval, since: @stretches.cameras[camera].switched_at)
  @latest_horizon = max(@latest_horizon, @lanes[camera].horizon)
  spec changed = @tracks()
  proof interval_strands_only_neighbors(old @tracks(), changed, @timeline(), @max_spread, camera)
  proof if not @was_rushed {
    interval_keeps_course(old @tracks(), changed, @timeline(), @max_spread, @sent, camera)
  }

  if @lanes[camera].horizon == horizon { return }

  @settle(edit receiver)
  proof {
    old_frames_cost_no_chance(
      changed,
      @tracks(),
      @timeline(),
      @max_spread,
      @front,
      0,
      @timeline().earliest_partner(horizon, @max_spread) - 1,
    )
    old_frames_cost_no_chance(
      changed,
      @tracks(),
      @timeline(),
      @max_spread,
      @front,
      changed[camera].horizon,
      max_time,
    )
  }

  // Frames may have been counting on one from this camera, at a time that's now too soon.
  @give_back_unmatched(horizon, @lanes[camera].horizon - 1, edit receiver)
}

// The earliest time of any frame that's held, or that could yet be accepted.
fn State.earliest_needed(self) -> FarTime {
  proved require @is_settled()
  claim not holds_frame_in(@tracks(), 0, result - 1)
  claim can_forget_before(@tracks(), @timeline(), result)

  earliest_resume = lanes.past_all_frames(@lanes)
  var time: FarTime = @front?.start else end_of_time
  for camera, lane in @lanes {
    invariant time <= (@front?.start else end_of_time)
    invariant every at in 0..camera {
      time <= @lanes[at].horizon or (@timeline().is_paused(at) and time <= earliest_resume)
    }

    is_paused = @stretches.is_paused(camera)
    time = min(time, if is_paused { max(lane.horizon, earliest_resume) } else { lane.horizon })
  }

  time
}

// Records that no more frames will come.
fn State.stop(edit self) {
  spec before = old @tracks()

  claim @tracks() == before.map(track => Track { ..track, horizon: end_of_time })

  for camera, edit lane in @lanes {
    invariant every at, track in before {
      @lanes[at].track()
        == if at < camera { Track { ..track, horizon: end_of_time } } else { track }
    }

    lane.skip_to(end_of_time)
  }

  @latest_horizon = end_of_time
  proof if not @was_rushed {
    stopping_keeps_course(before, @tracks(), @timeline(), @max_spread, @sent)
  }
}

fn State.finish(take self, edit receiver: any Receiver<Buffer>) {
  spec streams = Streams.of(@tracks(), @timeline())

  var state = take self
  state.stop()
  state.settle(edit receiver)
  proof if state.front is some(window) {
    nothing_waits_at_end(state.tracks(), state.timeline(), window)
  }

  proof if not state.was_rushed {
    course_ends_with_all_sets(
      streams,
      state.tracks(),
      state.timeline(),
      state.max_spread,
      state.sent,
    )
  }

  state.close(proof_only(streams))
}

fn State.close(take self, streams: ProofOnly<Streams>) {
  // A run ends with no buffer held, and with all of its closest sets sent unless it was rushed.
  proved require every lane in @lanes { lane.ring.size == 0 }
  proved require @was_rushed or streams.give(@max_spread, @sent)

  for lane in take @lanes { lane.close() }
  for member in take @set.members {
    if take member.buffer is some(_held) { never }
  }
}

// Deals with the oldest frames, until nothing more can be decided without a new one.
//
// It's inline, as are `add` and most of what it calls. As calls they cost an arrival up to 20%.
// `push` isn't, since a caller's build would then take half a second for each place that calls it.
inline fn State.settle(edit self, edit receiver: any Receiver<Buffer>) {
  claim @is_settled() and has_lost_oldest(old @tracks(), @tracks(), @timeline())
  claim held_count(@tracks()) <= held_count(old @tracks())
  claim @forced == old @forced

  loop {
    invariant has_lost_oldest(old @tracks(), @tracks(), @timeline())
    invariant held_count(@tracks()) <= held_count(old @tracks())
    decreases held_count(@tracks())

    @front = front_window(@lanes, @stretches)
    window = @front else return
    if not window.fits(@max_spread) {
      @give_back_before(window.next_start(@max_spread), :unmatched, edit receiver)
      continue
    }

    match judge(@lanes, @stretches, window) {
      :best => @emit(window, false, edit receiver)
      :beaten(rival_start) => @give_back_before(rival_start, :beaten, edit receiver)
      :undecided => return
    }
  }
}

// Gives back the frames that can't be in any set, wherever they are in their rings. The only ones
// in doubt are no later than `to`, and could have shared a set with a frame at `from` or later.
// Losing them changes no other frame's chances, so there's nothing to settle afterward.
//
// It's inline since every arrival comes here, and most have nothing to search. A call cost them 5%.
inline fn State.give_back_unmatched(
  edit self,
  from: Int,
  to: Int,
  edit receiver: any Receiver<Buffer>,
) {
  proved require @is_settled()
    and @have_chances(0, @timeline().earliest_partner(from, @max_spread) - 1)
    and @have_chances(to + 1, max_time)
  claim @have_chances(0, max_time)
  claim has_kept_chances(old @tracks(), @tracks(), @timeline(), @max_spread)
  claim @is_settled() and has_same_oldest(old @tracks(), @tracks(), @front?.end else max_time)

  front = @front else return

  // A frame has a chance if it's near the front window and in its stretch, or so recent that every
  // camera may yet send it a partner, with no cut between them.
  recent = max(@latest_horizon - @max_spread, @stretches.latest_cut)
  last = min(to, recent - 1)
  var unchecked = max(from - @max_spread, min(front.start + @max_spread + 1, front.cut))
  prove @have_chances(0, min(front.start + @max_spread, front.cut - 1))

  proof recent_frames_have_chances(@tracks(), @timeline(), @max_spread, recent)

  if unchecked > last { return }
  while first_dead_zone(@lanes, @stretches, unchecked, last, @max_spread, from) is some(zone) {
    invariant @is_settled()
      and unchecked > front.end
      and has_same_oldest(old @tracks(), @tracks(), front.end)

    // Only the frames in unchecked..=last are still in doubt.
    invariant @have_chances(0, unchecked - 1) and @have_chances(last + 1, max_time)
    invariant has_kept_chances(old @tracks(), @tracks(), @timeline(), @max_spread)
    invariant every time in 0..=max_time {
      if has_chance(old @tracks(), @timeline(), @max_spread, time) {
        has_chance(@tracks(), @timeline(), @max_spread, time)
      }
    }

    decreases last - unchecked

    spec held = @tracks()
    @give_back_zone(zone, edit receiver)
    proof other_frames_keep_chances(held, @tracks(), @timeline(), @max_spread, zone, last + 1)
    unchecked = zone.to
  }
}

fn State.give_back_zone(edit self, zone: DeadZone, edit receiver: any Receiver<Buffer>) {
  spec before = old @tracks()

  proved require zone.from <= zone.to
    and is_dead(before, @timeline(), @max_spread, zone.from, zone.to)
  proved require @is_settled() and @front is some(front) and front.end < zone.from
  claim have_lost_zone(before, @tracks(), zone.from, zone.to)
  claim @is_settled()
  claim every time in 0..=max_time {
    if has_chance(before, @timeline(), @max_spread, time) {
      has_chance(@tracks(), @timeline(), @max_spread, time)
    }
  }

  for camera in 0..@lanes.size {
    invariant every at, lane in @lanes {
      if at < camera {
        lane.track().has_lost_zone(before[at], zone.from, zone.to)
      } else {
        lane.track() == before[at]
      }
    }

    @lanes[camera].remove(zone.from, zone.to, (time, take buffer) => {
      receiver.give_back(Frame { camera, time, buffer }, :unmatched)
    })
  }

  proof dead_frames_cost_no_chance(before, @tracks(), @timeline(), @max_spread, zone)
  proof if not @was_rushed {
    losing_dead_keeps_course(before, @tracks(), @timeline(), @max_spread, @sent, zone.from, zone.to)
  }

  proof if @front is some(front) {
    dead_frames_end_no_wait(before, @tracks(), @timeline(), @max_spread, zone, front)
  }
}

// A set that's only waiting to be improved is better sent early than broken up.
fn State.make_room(edit self, camera: Size, edit receiver: any Receiver<Buffer>) {
  spec before = old @tracks()

  require camera < @lanes.size
  proved require @lanes[camera].is_overfull() and @is_settled()
  proved require @have_chances(0, max_time)
  claim @is_settled() and @have_chances(0, max_time)

  // Unless it's in a waiting set, a camera that loses its newest frame keeps all that it was
  // holding. One that's off in the oldest frame's stretch costs that stretch none of its oldest
  // frames.
  spec oldest = (old @front)?.start else 0
  spec is_on = (old @timeline()).is_on(camera, oldest)
  claim if before[camera].loses is :newest
      and not (is_on and holds_set_in(before, @timeline(), oldest, max_time)) {
    has_same_oldest(before, @tracks(), @front?.end else max_time)
      and every time in before[camera].without_newest().times { @tracks()[camera].times.has(time) }
  } else if not is_on {
    has_same_oldest(before, @tracks(), @front?.end else max_time)
  } else {
    has_lost_oldest(before, @tracks(), @timeline())
  }

  claim is_on or @sent == old @sent
  claim @tracks()[camera].times.size < before[camera].times.size

  @was_rushed = proof_only(true)
  front = @front else never
  is_in_front = @stretches.is_on(camera, front.start)
  if is_in_front and front.is_complete {
    @emit(front, true, edit receiver)
  } else if @lanes[camera].loses is :newest or not is_in_front {
    @overflow_behind_front(camera, edit receiver)
    return
  } else {
    receiver.give_back(pop(edit @lanes, camera), :overflow)
    prove @tracks()[camera] == before[camera].without_oldest(1)
    proof front_frame_is_oldest(before, @tracks(), @timeline(), front, camera)
  }

  spec left = @tracks()
  prove has_lost_oldest(before, left, @timeline())
  @settle(edit receiver)
  proof losses_add_up(before, left, @tracks(), @timeline())
  proof old_frames_cost_no_chance(before, @tracks(), @timeline(), @max_spread, @front, 0, max_time)
}

// Gives back the frame that an overfull ring loses, and any others that had no possible set without
// it. That frame isn't in the front window, which stays as it is and gains no rival, so there's
// nothing to settle afterward.
fn State.overflow_behind_front(edit self, camera: Size, edit receiver: any Receiver<Buffer>) {
  spec before = old @tracks()

  require camera < @lanes.size
  proved require @lanes[camera].is_overfull() and @was_rushed
  proved require @is_settled()
    and @front is some(front)
    and if @timeline().is_on(camera, front.start) {
      before[camera].loses is :newest and not front.is_complete
    }

  proved require @have_chances(0, max_time)
  claim @is_settled()
    and @have_chances(0, max_time)
    and has_same_oldest(before, @tracks(), @front?.end else max_time)
  claim @tracks()[camera].times.size < before[camera].times.size
  claim if before[camera].loses is :newest {
    every time in before[camera].without_newest().times { @tracks()[camera].times.has(time) }
  }

  edit lane = @lanes[camera]
  (time, buffer) = match lane.loses {
    :oldest => (lane.ring.time(0), lane.pop())
    :newest => (lane.ring.time(lane.ring.size - 1), lane.pop_newest())
  }

  receiver.give_back(Frame { camera, time, buffer }, :overflow)
  proof loss_strands_only_neighbors(before, @tracks(), @timeline(), @max_spread, camera, time)
  @give_back_unmatched(time, @stretches.latest_partner(time, @max_spread), edit receiver)
}

// Makes a set of the oldest frame of each camera that's on.
inline fn State.emit(
  edit self,
  window: Window,
  is_forced: Bool,
  edit receiver: any Receiver<Buffer>,
) {
  spec before = old @tracks()

  proved require is_front(@tracks(), @timeline(), window) and window.is_complete
  proved require window.fits(@max_spread) and is_forced == can_improve(before, @timeline(), window)
  proved require @was_rushed or not is_forced
  claim has_lost_oldest(before, @tracks(), @timeline())
  claim every camera, track in @tracks() {
    track == before[camera].without_oldest(Int(@timeline().is_on(camera, window.start)))
  }

  claim held_count(@tracks()) < held_count(before)
  claim is_forced or @forced == old @forced

  @set.fill(edit @lanes, @stretches.timeline, window, is_forced)
  prove every set in @sent { set.is_before(@set.choice()) } by {
    sets_stay_in_order(before, @timeline(), set, @set.choice())
  }

  proof if not @was_rushed {
    sending_best_keeps_course(
      before,
      @tracks(),
      @timeline(),
      @max_spread,
      @sent,
      window,
      @set.choice(),
    )
  }

  @forced = proof_only(if @set.is_forced { @forced + [@set.choice()] } else { @forced })
  @set.lend(edit @sent, edit receiver)
}

inline fn FrameSet.fill(
  edit self,
  edit all_lanes: [Lane<Buffer>],
  timeline: ProofOnly<Timeline>,
  window: Window,
  is_forced: Bool,
) {
  spec before = tracks_of(old all_lanes)

  proved require @members.size == all_lanes.size and @is_empty()
  proved require is_front(before, timeline, window) and window.is_complete and window.fits(max_time)
  proved require were_on(before, timeline)
  claim @members.size == all_lanes.size and @is_full() and @is_forced == is_forced
  claim @start == window.start and @spread == window.spread()
  claim @choice().is_oldest_of(before) and @choice().has_true_spread() and @choice().suits(timeline)
  claim @choice().is_behind(tracks_of(all_lanes))
  claim every camera, track in tracks_of(all_lanes) {
    track == before[camera].without_oldest(Int(timeline.is_on(camera, window.start)))
  }

  @start = window.start
  @spread = window.spread()
  @is_forced = is_forced
  has_later_stretch = window.cut != end_of_time
  for camera in 0..all_lanes.size {
    invariant every at in 0..all_lanes.size {
      if at < camera and timeline.is_on(at, window.start) {
        all_lanes[at].track() == before[at].without_oldest(1)
          and @members[at].is_present
          and @members[at].time == before[at].times[0]
          and @members[at].buffer is not none
      } else {
        all_lanes[at].track() == before[at]
          and @members[at].buffer is none
          and (at >= camera or not @members[at].is_present)
      }
    }

    // A camera that's off may hold frames, but only from later stretches.
    edit member = @members[camera]
    if all_lanes[camera].ring.size == 0
        or (has_later_stretch and all_lanes[camera].ring.time(0) > window.end) {
      member.is_present = false
      continue
    }

    Frame { time, buffer, .. } = pop(edit all_lanes, camera)
    member.is_present = true
    member.time = time
    if replace(edit member.buffer, buffer) is some(_held) { never }
  }
}

// Every set has to reach its receiver through here, or the claims on `sent` won't cover it.
inline fn FrameSet.lend(
  edit self,
  edit sent: ProofOnly<List<Choice>>,
  edit receiver: any Receiver<Buffer>,
) {
  proved require @is_full()
  claim sent == old sent + [(old self).choice()]
  claim @members.size == old @members.size and @is_empty()

  sent = proof_only(sent + [@choice()])
  camera_count = @members.size
  receiver.matched(edit self)
  if @members.size != camera_count { panic("a receiver swapped two matchers' sets") }
  for camera in 0..camera_count {
    edit member = @members[camera]
    if member.buffer.take() is some(buffer) {
      receiver.give_back(Frame { camera, time: member.time, buffer }, :used)
    }
  }
}

spec fn FrameSet.is_empty(self) -> Bool {
  every member in @members { member.buffer is none }
}

spec fn FrameSet.is_full(self) -> Bool {
  every member in @members { (member.buffer is not none) == member.is_present }
}

spec fn FrameSet.choice(self) -> Choice {
  Choice {
    times: @members.map(member => if member.is_present { some(Int(member.time)) } else { none }),
    start: @start,
    spread: @spread,
  }
}

inline fn State.give_back_before(
  edit self,
  limit: Int,
  reason: Reason,
  edit receiver: any Receiver<Buffer>,
) {
  spec before = old @tracks()

  // A receiver isn't told that a frame is useless unless it is.
  proved require match reason {
    :unmatched => @front is some(front)
      and is_front(before, @timeline(), front)
      and is_dead(before, @timeline(), @max_spread, front.start, limit)
    :beaten => @front is some(front)
      and is_front(before, @timeline(), front)
      and front.end < front.cut
      and is_beaten(before, @timeline(), front, limit)
    else => @was_rushed
  }

  claim has_lost_oldest(before, @tracks(), @timeline())
    and have_lost_zone(before, @tracks(), 0, limit)
  claim if holds_frame_in(before, 0, limit - 1) { held_count(@tracks()) < held_count(before) }

  for camera in 0..@lanes.size {
    invariant every at, lane in @lanes {
      if at < camera {
        lane.track().is_end_of(before[at]) and lane.track().has_lost_zone(before[at], 0, limit)
      } else {
        lane.track() == before[at]
      }
    }

    @lanes[camera].remove_before(limit, (time, take buffer) => {
      receiver.give_back(Frame { camera, time, buffer }, reason)
    })
  }

  proof if not @was_rushed and @front is some(front) {
    if reason is :beaten {
      losing_beaten_keeps_course(before, @tracks(), @timeline(), @max_spread, @sent, front, limit)
    } else {
      losing_dead_keeps_course(
        before,
        @tracks(),
        @timeline(),
        @max_spread,
        @sent,
        front.start,
        limit,
      )
    }
  }
}

fn pop<Buffer: Any + Owned>(edit all_lanes: [Lane<Buffer>], camera: Size) -> Frame<Buffer> {
  require camera < all_lanes.size
  proved require all_lanes[camera].ring.size > 0

  edit lane = all_lanes[camera]
  Frame { camera, time: lane.ring.time(0), buffer: lane.pop() }
}

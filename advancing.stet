// The steps that move a camera's horizon on: a frame, a pause or its end, and a new min_interval.

part of framesets

// This camera's pause has begun or ended as soon as it could from this time on, and that has
// rushed nothing and accepted no frame.
spec fn State.has_switched(self, before: State<Buffer>, camera: Int, from: Int) -> Bool {
  cut = @timeline().latest(camera).time
  @timeline().has_switched(before.timeline(), camera, cut)
    and is_first_switch(before.tracks(), before.timeline(), @max_spread, camera, from, cut)
    and @has_skipped_to(before, camera, cut)
}

// Likewise, but its pause has begun as soon as it could, and has ended then or at this time,
// whichever is later.
spec fn State.has_paused_until(self, before: State<Buffer>, camera: Int, time: Int) -> Bool {
  end = @timeline().latest(camera).time
  @has_skipped_to(before, camera, end) and any start: Int {
    @timeline().has_paused(before.timeline(), camera, start, end)
      and is_first_switch(before.tracks(), before.timeline(), @max_spread, camera, 0, start)
      and end == max(time, start)
  }
}

spec fn State.has_skipped_to(self, before: State<Buffer>, camera: Int, cut: Int) -> Bool {
  @was_rushed == before.was_rushed
    and @tracks().size == before.tracks().size
    and every at, was in before.tracks() {
      horizon = if at == camera { cut } else { was.horizon }
      @tracks()[at].intake() == Track { ..was.intake(), horizon }
    }
}

// This camera has a new min_interval, and that has rushed nothing and changed no other camera's.
spec fn State.has_set_interval(
  self,
  before: State<Buffer>,
  camera: Int,
  min_interval: Int,
) -> Bool {
  since = before.timeline().latest(camera).time
  @was_rushed == before.was_rushed
    and @tracks().size == before.tracks().size
    and every at, was in before.tracks() {
      changed = if at == camera { was.with_min_interval(min_interval, since) } else { was }
      @tracks()[at].intake() == changed.intake() and @tracks()[at].times.size <= was.times.size
    }
}

// Holds a new frame, even if its ring is then overfull, and deals with all that it decides.
inline fn State.add(edit self, take frame: Frame<Buffer>, edit receiver: any Receiver<Buffer>) {
  require frame.camera < @lanes.size
  proved require frame.time >= @lanes[frame.camera].horizon
    and not @timeline().is_paused(frame.camera)
  proved require every track in @tracks() { track.times.size <= track.capacity }
  proved require @have_chances(0, max_time)
  claim @lanes.size == old @lanes.size and @is_settled() and @have_chances(0, max_time)
  claim every camera, track in @tracks() {
    was = (old @tracks())[camera]
    gained = if camera == frame.camera { was.with_frame(frame.time) } else { was }
    track.intake() == gained.intake() and track.times.size <= gained.times.size
  }

  Frame { camera, time, buffer } = take frame
  horizon = @lanes[camera].horizon
  @lanes[camera].push(time, buffer)
  @latest_horizon = max(@latest_horizon, @lanes[camera].horizon)
  spec gained = @tracks()
  prove every set in @sent { set.is_behind(gained) } by {
    arrival_is_after_set(old @tracks(), gained, @timeline(), camera, time, set)
  }

  proof advance_strands_only_neighbors(old @tracks(), gained, @timeline(), @max_spread, camera)
  proof if not @was_rushed {
    arrival_keeps_course(old @tracks(), gained, @timeline(), @max_spread, @sent, camera, time)
  }

  // Other frames may have been counting on one from this camera, at a time that it has now passed.
  @settle_advance(horizon, @lanes[camera].horizon - 1, edit receiver)
}

// Begins or ends a camera's pause at this time, and deals with all that this decides.
//
// A pause that begins can be given its `end` too. Both cuts are then made before anything is
// settled, or sets from after the end would go out without this camera.
fn State.switch(
  edit self,
  camera: Size,
  time: FarTime,
  end: FarTime?,
  edit receiver: any Receiver<Buffer>,
) {
  require camera < @lanes.size
  proved require @lanes[camera].horizon <= time <= (end else time)
  proved require (end else time) <= max_time or (end else time) == end_of_time
  proved require can_switch(@tracks(), @timeline(), @max_spread, camera, time)
  proved require end is none or not @timeline().is_paused(camera)
  proved require @have_chances(0, max_time)
  claim @lanes.size == old @lanes.size and @is_settled() and @have_chances(0, max_time)
  claim @timeline().has_new_cuts(old @timeline(), camera, time, end)
  claim @timeline().latest(camera).time == (end else time)
  claim @has_skipped_to(old self, camera, end else time) and @forced == old @forced
  claim every at, track in @tracks() { track.times.size <= (old @tracks())[at].times.size }

  horizon = @lanes[camera].horizon
  last_cut = end else time
  @lanes[camera].skip_to(last_cut)
  @stretches.switch(camera, time)
  if end is not none { @stretches.switch(camera, last_cut) }
  @latest_horizon = max(@latest_horizon, last_cut)

  spec before = old @tracks()
  spec was = old @timeline()
  prove every set in @sent { set.suits(@timeline()) } by {
    switch_is_after_set(before, was, @timeline(), @max_spread, camera, time, end, set)
  }

  proof switch_strands_only_neighbors(
    before,
    @tracks(),
    was,
    @timeline(),
    @max_spread,
    camera,
    time,
    end,
  )
  proof if not @was_rushed {
    switch_keeps_course(before, @tracks(), was, @timeline(), @max_spread, @sent, camera, time, end)
  }

  // Frames may have been counting on one from this camera, or on one from across a new cut.
  @settle_advance(horizon, @stretches.latest_partner(last_cut, @max_spread), edit receiver)
}

// Gives a camera a new min_interval, and deals with all that this decides.
fn State.set_min_interval(
  edit self,
  camera: Size,
  min_interval: Time,
  edit receiver: any Receiver<Buffer>,
) {
  proved require camera < @lanes.size and min_interval >= 1
  proved require @is_settled() and @have_chances(0, max_time)
  proved require horizons_follow_intervals(@tracks(), @timeline())
  claim @lanes.size == old @lanes.size and @is_settled() and @have_chances(0, max_time)
  claim @has_set_interval(old self, camera, min_interval) and @forced == old @forced
  claim if min_interval == old @tracks()[camera].min_interval { identical(self, old self) }

  horizon = @lanes[camera].horizon
  @lanes[camera].set_min_interval(min_interval, since: @stretches.cameras[camera].switched_at)
  @latest_horizon = max(@latest_horizon, @lanes[camera].horizon)
  proof advance_strands_only_neighbors(old @tracks(), @tracks(), @timeline(), @max_spread, camera)
  proof if not @was_rushed {
    interval_keeps_course(old @tracks(), @tracks(), @timeline(), @max_spread, @sent, camera)
  }

  if @lanes[camera].horizon == horizon { return }

  // Frames may have been counting on one from this camera, at a time that's now too soon.
  @settle_advance(horizon, @lanes[camera].horizon - 1, edit receiver)
}

// Deals with all that's decided now that a camera's horizon has moved on from `old_horizon`. That
// has stranded no frame later than `last_in_doubt`.
inline fn State.settle_advance(
  edit self,
  old_horizon: FarTime,
  last_in_doubt: Int,
  edit receiver: any Receiver<Buffer>,
) {
  spec first_in_doubt = old @timeline().earliest_partner(old_horizon, @max_spread)

  proved require @have_chances_outside(first_in_doubt, last_in_doubt)
  claim @is_settled() and @have_chances(0, max_time) and @forced == old @forced
  claim @lanes.size == old @lanes.size and every at, was in old @tracks() {
    @tracks()[at].intake() == was.intake() and @tracks()[at].times.size <= was.times.size
  }

  @settle(edit receiver)
  proof old_frames_cost_no_chance(old @tracks(), @tracks(), @timeline(), @max_spread, @front)
  @give_back_unmatched(old_horizon, last_in_doubt, edit receiver)
}

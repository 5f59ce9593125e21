// Groups the frames of unsynchronized cameras into sets, each with one frame from every camera
// that's on, and gives back the other buffers as early as it can. It only moves handles, and never
// sees a pixel.
//
// A set's spread is the time from its first frame to its last. Among the frames that are later than
// the previous set's, the next set is the earliest one within the allowed spread that doesn't
// overlap a tighter one in time. That depends only on the frames' times, and a set comes out as
// soon as no future frame could change it.
//
// A camera can be paused. The beginning and the end of each pause cut time into stretches, and each
// stretch is matched as a run of its own, among the cameras that are on in it.
//
// The claims about the sets that come out are on State, in state.stet.

pub module

part state, advancing, stranded, overflow, lending

import ./closest {
  Streams, arrival_keeps_course, course_ends_with_all_sets, interval_keeps_course, is_on_course,
  losing_beaten_keeps_course, losing_dead_keeps_course, sending_best_keeps_course,
  stopping_keeps_course, switch_keeps_course,
}
import ./dead_zones { DeadZone, first_dead_zone }
import ./far_time { FarTime, end_of_time }
import ./lanes { Lane, lie_in, tracks_of }
import ./rivals { judge }
import ./stretches { Stretches }
import ./timeline { Timeline }
import ./tracks {
  Choice, Track, advance_strands_only_neighbors, all_have_chances, are_past_switches,
  arrival_is_after_set, can_forget_before, can_improve, can_switch, dead_frames_cost_no_chance,
  dead_frames_end_no_wait, front_frame_is_oldest, has_chance, has_kept_chances, has_lost_oldest,
  has_same_oldest, have_chances_outside, have_lost_zone, held_count, holds_frame_in, holds_set_in,
  horizons_follow_intervals, is_beaten, is_dead, is_first_switch, is_front, is_worth_waiting,
  loss_strands_only_neighbors, losses_add_up, nothing_waits_at_end, old_frames_cost_no_chance,
  other_frames_keep_chances, recent_frames_have_chances, sets_stay_in_order, switch_is_after_set,
  switch_strands_only_neighbors, were_on,
}
import ./windows { Window, front_window }

// In nanoseconds since 1970, this is in the year 2116. The sum of two times still fits in an Int.
pub const max_time = (1 << 62) - 1

// A reading of the clock that stamps every camera's frames, or a length of time. Any unit will do.
pub type Time = Int where 0 <= it <= max_time

pub data Camera {
  // The most frames that are held for it between calls.
  capacity: Size,
  // The shortest time that there can be between two of its frames, allowing for jitter. The nearer
  // this is to the truth, the sooner sets come out and buffers go back.
  min_interval: Time = 1,
  // Which frame goes back when its ring is over capacity and it's in no waiting set.
  loses: RingEnd = :oldest,
} where capacity >= 1 and min_interval >= 1

pub type RingEnd = oldest | newest

// `camera` is a position in the list that the matcher was made with.
pub data Frame<Buffer: Any + Owned> { camera: Size, time: Time, buffer: Buffer }

// Why a buffer is going back.
pub type Reason =
  | used  // It was in a set.
  | unmatched  // No set within the allowed spread can have it.
  | beaten  // A tighter set overlaps any that it could be in.
  | too_soon  // It followed its camera's last frame by less than the longest min_interval since.
  | overflow  // Its camera's ring was full, no waiting set had that camera, and it's the one lost.
  | timed_out  // Its deadline passed, and it had no set yet.
  | from_future  // It was stamped later than the `now` that it was pushed with.
  | paused  // Its camera was paused, or it was stamped before that camera's latest pause ended.

// One frame from each camera that's on. The matcher has just one of these, and fills it for each
// set.
pub unique type FrameSet<Buffer: Any + Owned> {
  // When its first frame was taken.
  pub readonly start: Time = 0,
  // How much later its last frame was taken.
  pub readonly spread: Time = 0,
  // True if it had to come out while a future frame could still have improved it.
  pub readonly is_forced: Bool = false,
  members: List<Member<Buffer>>,
} where members.size > 0

type Member<Buffer: Any + Owned> { is_present: Bool, time: Time, buffer: Buffer? }

// How many cameras the matcher has, including any that are absent from this set.
pub fn FrameSet.camera_count(self) -> Size { @members.size }

// False if the camera was paused in this set's stretch. It then has no time or buffer to ask for.
pub fn FrameSet.has(self, camera: Size) -> Bool {
  require camera < @camera_count()

  @members[camera].is_present
}

pub fn FrameSet.time(self, camera: Size) -> Time {
  require camera < @camera_count()

  if not @has(camera) { panic("this camera is absent from the set") }
  @members[camera].time
}

// A receiver can change or replace the buffer, and whatever it leaves here is what goes back.
pub fn FrameSet.buffer(self, camera: Size) -> edit Buffer {
  require camera < @camera_count()

  @members[camera].buffer else panic("this camera is absent, or its buffer has been kept")
}

// Takes a frame out of the set, for work that outlasts `matched`. The matcher won't give it back,
// so the caller has to.
pub fn FrameSet.keep(edit self, camera: Size) -> Frame<Buffer> {
  require camera < @camera_count()

  edit member = @members[camera]
  buffer = member.buffer.take() else panic("this camera is absent, or its buffer has been kept")
  Frame { camera, time: member.time, buffer }
}

// The caller's side, which is told of each buffer during the call that decides its fate.
pub trait Receiver<Buffer: Any + Owned> {
  // Lends a set. Its buffers go back as soon as this returns, apart from any that it keeps.
  matched(edit self, edit set: FrameSet<Buffer>)

  // Called exactly once for each frame that was pushed, unless it was kept from a set.
  give_back(edit self, take frame: Frame<Buffer>, reason: Reason)
}

// It can't be copied or dropped, since its buffers would then go back twice or never.
pub unique type Matcher<Buffer: Any + Owned> { max_wait: Time, state: State<Buffer> } must finish
  // A set is kept waiting only while a future frame could improve it.
  claim @state.is_settled()
  // A buffer that can't be in any set is never held.
  claim @state.have_chances(0, max_time)
  // No camera has more frames held than its capacity.
  claim every track in @state.tracks() { track.times.size <= track.capacity }
  // Each camera's min_interval judges its next frame, unless that's its first or follows a pause.
  claim horizons_follow_intervals(@state.tracks(), @state.timeline())
  // A time that was too soon stays so, or a set or a buffer might have gone out in error.
  claim every method {
    every camera, was in old @state.tracks() { was.horizon <= @state.tracks()[camera].horizon }
  }
  // Only pausing and resuming cut time, or change which cameras are on.
  claim every method except [pause, resume, pause_until] {
    @state.timeline() == old @state.timeline()
  }
  // No call changes the settings that the cameras share.
  claim every method {
    @camera_count() == old @camera_count()
      and @max_wait == old @max_wait
      and @state.max_spread == old @state.max_spread
  }

// A frame's deadline is max_wait after it was taken. That should be more than the longest delay of
// any camera plus twice max_spread, or a set may be forced out before a tighter one can arrive.
//
// It should also be more than the time from a camera's last frame until it's paused, or the others'
// frames may time out waiting for it. With no frame since an earlier pause, count from where that
// ended, and with neither, from the earliest frame of any camera.
pub fn Matcher.new(
  cameras: [Camera],
  max_spread: Time,
  max_wait: Time = max_time,
) -> Matcher<Buffer> {
  require not cameras.is_empty()
  claim result.camera_count() == cameras.size
  claim result.state.tracks() == cameras.map(camera => {
    Track { capacity: camera.capacity, min_interval: camera.min_interval, loses: camera.loses }
  })

  claim result.state.sent == []
    and not result.state.was_rushed
    and result.state.timeline() == Timeline {}
  claim result.state.max_spread == max_spread and result.max_wait == max_wait

  var all_lanes = List<Lane<Buffer>>(), members = List<Member<Buffer>>()
  for camera in cameras {
    all_lanes.push(Lane.new(camera.capacity, camera.min_interval, camera.loses))
    members.push(Member { is_present: false, time: 0, buffer: none })
  }

  stretches = Stretches.new(cameras.size)
  state = State { max_spread, lanes: all_lanes, stretches, set: FrameSet { members } }
  Matcher { max_wait, state }
}

pub fn Matcher.camera_count(self) -> Size { @state.lanes.size }

// Takes a frame that has arrived. Each camera's frames have to come in the order they were taken.
//
// `now` is the present time on the frames' clock, and only judges this frame. Without it the stamp
// is trusted, and one that's far in the future makes all its camera's later frames too soon.
pub fn Matcher.push(
  edit self,
  take frame: Frame<Buffer>,
  edit receiver: any Receiver<Buffer>,
  now: Int = max_time,
) {
  require frame.camera < @camera_count()

  // A frame from the future or from a pause leaves no trace.
  spec is_refused = old (frame.time > now or @state.timeline().refuses(frame.camera, frame.time))
  claim if is_refused { identical(self, old self) }

  // Any other is accepted exactly when it isn't too soon after its camera's previous one.
  claim every camera, track in old @state.tracks() {
    is_accepted = camera == frame.camera and not is_refused and track.horizon <= frame.time
    @state.tracks()[camera].intake()
      == (if is_accepted { track.with_frame(frame.time) } else { track }).intake()
  }

  // Only a frame whose ring is full can rush the matcher.
  spec own = old @state.tracks()[frame.camera]
  claim @state.was_rushed == old @state.was_rushed or own.times.size == own.capacity

  if frame.time > now {
    receiver.give_back(frame, :from_future)
    return
  }

  camera = frame.camera
  if @state.stretches.refuses(camera, frame.time) {
    receiver.give_back(frame, :paused)
    return
  }

  if frame.time < @state.lanes[camera].horizon {
    receiver.give_back(frame, :too_soon)
    return
  }

  @state.add(frame, edit receiver)
  if @state.lanes[camera].is_overfull() { @state.make_room(camera, edit receiver) }
}

// Lets the other cameras go on without this one. Call it after pushing the camera's last frame,
// which can still be matched, and less than max_wait after that was taken, or the others' frames
// may time out. It does nothing if the camera is already paused.
//
// The pause begins when the camera's next frame would no longer be too soon, or max_spread + 1
// after its last accepted one, whichever is later. With no frame since an earlier pause, it begins
// where that ended, and with neither it begins at 0.
pub fn Matcher.pause(edit self, camera: Size, edit receiver: any Receiver<Buffer>) {
  require camera < @camera_count()
  claim if (old @state.timeline()).is_paused(camera) {
    identical(self, old self)
  } else {
    @state.has_switched(old @state, camera, 0)
  }

  if @state.stretches.is_paused(camera) { return }
  start = @state.lanes[camera].pause_start(@state.max_spread)
  @state.switch(camera, start, none, edit receiver)
}

// Ends a camera's pause at the latest of `time`, which may lie ahead, the pause's own beginning,
// and one past the latest stamp accepted from any camera. It does nothing if the camera isn't
// paused.
pub fn Matcher.resume(edit self, camera: Size, time: Time, edit receiver: any Receiver<Buffer>) {
  require camera < @camera_count()
  claim if (old @state.timeline()).is_paused(camera) {
    @state.has_switched(old @state, camera, time)
  } else {
    identical(self, old self)
  }

  if not @state.stretches.is_paused(camera) { return }
  earliest_end = max(@state.lanes[camera].horizon, lanes.past_all_frames(@state.lanes))
  @state.switch(camera, max(time, earliest_end), none, edit receiver)

  // Only the end of a pause uses more memory, so only that has to let any go.
  @state.stretches.forget_before(@state.earliest_needed())
}

// Pauses a camera, and gives that pause its end. It begins as `pause` says, and ends at `time` or
// its own beginning, whichever is later. Unlike a resume's, that end can lie behind the other
// cameras' frames, since they've been waiting for this camera until now.
//
// For a camera that's already paused, this is just `resume`.
pub fn Matcher.pause_until(
  edit self,
  camera: Size,
  time: Time,
  edit receiver: any Receiver<Buffer>,
) {
  require camera < @camera_count()
  claim if (old @state.timeline()).is_paused(camera) {
    @state.has_switched(old @state, camera, time)
  } else {
    @state.has_paused_until(old @state, camera, time)
  }

  claim not @state.timeline().is_paused(camera)
  claim @state.forced == old @state.forced

  if @state.stretches.is_paused(camera) {
    @resume(camera, time, edit receiver)
    return
  }

  start = @state.lanes[camera].pause_start(@state.max_spread)
  @state.switch(camera, start, max(time, start), edit receiver)
  @state.stretches.forget_before(@state.earliest_needed())
}

// Gives a camera a new min_interval. A longer one counts from its last accepted frame, so first
// push all that it took at the faster rate. A shorter one counts from its next accepted frame,
// since a time that was too soon stays so. Make that call before pushing its last frame at the
// slower rate.
//
// It moves no pause that has been called for, and never makes a camera's first frame too soon, or
// its first after a pause.
pub fn Matcher.set_min_interval(
  edit self,
  camera: Size,
  min_interval: Time,
  edit receiver: any Receiver<Buffer>,
) {
  require camera < @camera_count() and min_interval >= 1
  claim @state.has_set_interval(old @state, camera, min_interval)
  claim if min_interval == old @state.tracks()[camera].min_interval { identical(self, old self) }

  // It forces no set, even in a run that has been rushed.
  claim @state.forced == old @state.forced

  @state.set_min_interval(camera, min_interval, edit receiver)
}

// When `expire` will next have something to do, or none if no frame is held.
pub fn Matcher.deadline(self) -> Int? {
  claim if result is some(due) {
    holds_frame_in(@state.tracks(), due - @max_wait, due - @max_wait)
      and not holds_frame_in(@state.tracks(), 0, due - @max_wait - 1)
  } else {
    not holds_frame_in(@state.tracks(), 0, max_time)
  }

  (try @state.front).start + @max_wait
}

// Stops waiting for the frames whose deadlines are at or before `now`, on the frames' own clock.
// One that has a set comes out in it, and the others go back.
pub fn Matcher.expire(edit self, now: Int, edit receiver: any Receiver<Buffer>) {
  // Nothing is kept past its deadline, and nothing happens before the first one.
  claim not holds_frame_in(@state.tracks(), 0, now - @max_wait)
  claim holds_frame_in(old @state.tracks(), 0, now - @max_wait) or identical(self, old self)
  claim has_lost_oldest(old @state.tracks(), @state.tracks(), @state.timeline())

  while @state.front is some(window) and window.start + @max_wait <= now {
    invariant @state.is_settled()
      and has_lost_oldest(old @state.tracks(), @state.tracks(), @state.timeline())
    decreases held_count(@state.tracks())

    spec held = @state.tracks()
    @state.was_rushed = proof_only(true)
    if window.is_complete {
      @state.emit(window, true, edit receiver)
    } else {
      @state.give_back_before(window.start + 1, :timed_out, edit receiver)
    }

    spec left = @state.tracks()
    @state.settle(edit receiver)
    proof losses_add_up(held, left, @state.tracks(), @state.timeline())
    proof losses_add_up(old @state.tracks(), held, @state.tracks(), @state.timeline())
  }

  proof old_frames_cost_no_chance(
    old @state.tracks(),
    @state.tracks(),
    @state.timeline(),
    @state.max_spread,
    @state.front,
  )
}

// Ends the run. The sets that were waiting come out, and every other buffer goes back.
pub fn Matcher.finish(take self, edit receiver: any Receiver<Buffer>) {
  Matcher { state, .. } = take self
  state.finish(edit receiver)
}

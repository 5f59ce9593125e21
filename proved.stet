// This file is only here for its proofs.

// A panic or a hang would strand every buffer that's held. These lines cover the whole package.
// They can't go in framesets.stet, where they'd make a user's release fail (test/as_a_user.sh).
must only panic explicitly
must terminate

import ./framesets { Frame, FrameSet, Matcher, Reason, Receiver, Time }

// What a call does with memory depends on its receiver too, so those claims are made for one that
// doesn't use the heap itself.
pub data Latest { spread: Int = 0, buffer: u64 = 0 }

pub Latest is Receiver<u64> {
  fn matched(edit self, edit set: FrameSet<u64>) {
    @spread = set.spread
    if set.has(0) { @buffer = set.keep(0).buffer }
  }

  fn give_back(edit self, take frame: Frame<u64>, _reason: Reason) { @buffer = frame.buffer }
}

// Every call that's made between creating a matcher and finishing it, apart from those below.
pub fn handle_arrival(
  edit matcher: Matcher<u64>,
  take frame: Frame<u64>,
  edit latest: Latest,
  now: Int,
) {
  require frame.camera < matcher.camera_count()
  claim never allocates
  claim never frees

  matcher.push(frame, edit latest, now)
  if matcher.deadline() is some(deadline) { matcher.expire(deadline, edit latest) }
}

pub fn change_rate(edit matcher: Matcher<u64>, camera: Size, interval: Time, edit latest: Latest) {
  require camera < matcher.camera_count() and interval >= 1
  claim never allocates
  claim never frees

  matcher.set_min_interval(camera, interval, edit latest)
}

// These may allocate. They're called here so that this file's proofs cover them too.
pub fn make_each_pause_call(
  edit matcher: Matcher<u64>,
  camera: Size,
  time: Time,
  edit latest: Latest,
) {
  require camera < matcher.camera_count()

  matcher.pause(camera, edit latest)
  matcher.resume(camera, time, edit latest)
  matcher.pause_until(camera, time, edit latest)
}

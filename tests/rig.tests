// A stand-in for the instrument, which writes down all that a matcher tells it.
import framesets { Camera, Frame, FrameSet, Matcher, Reason, Receiver, Time }

// It can't be copied or dropped, and remembers where it came from, so a mix-up would be seen.
pub unique type Buffer { camera: Size, time: Time } must finish

// Stands for the time of a camera that isn't in a set.
pub const absent = -1

// The ranges keep a generated call valid. No run that's made of calls has more than four cameras.
pub type CameraIndex = Int where 0 <= it < 4
pub type Interval = Time where it >= 1

// A call to a matcher. `Rig.make` makes it, and the model's `History.record` takes note of it.
pub type Call =
  | push(CameraIndex, Time)
  | expire(Int)
  | pause(CameraIndex)
  | resume(CameraIndex, Time)
  | pause_until(CameraIndex, Time)
  | set_min_interval(CameraIndex, Interval)

pub fn Call.camera(self) -> Int? {
  match self {
    :push(camera, _) | :pause(camera) | :resume(camera, _) | :pause_until(camera, _) => camera
    :set_min_interval(camera, _) => camera
    :expire(_) => none
  }
}

pub data Returned { camera: Size, time: Time, reason: Reason }
pub data Matched { times: List<Int>, is_forced: Bool }

pub data Rig {
  // Whether to keep each frame that it's lent in a set, in turn. It keeps none after those.
  keeps: List<Bool> = [],
  sets: List<Matched> = [],
  returned: List<Returned> = [],
  // The camera and time of each frame that it kept.
  kept: List<(Int, Int)> = [],
}

pub Rig is Receiver<Buffer> {
  fn matched(edit self, edit set: FrameSet<Buffer>) {
    times = List.filled_by(set.camera_count(), camera => {
      if set.has(camera) { Int(set.time(camera)) } else { absent }
    })

    for camera, time in times {
      if time == absent { continue }
      expect (set.buffer(camera).camera, set.buffer(camera).time) == (camera, time)
      if @keeps.get(@sets.size * times.size + camera) == true {
        @kept.push(release(set.keep(camera)))
      }
    }

    present = times.filter(time => time != absent)
    expect present.min() == set.start and present.max() == set.start + set.spread
    @sets.push(Matched { times, is_forced: set.is_forced })
  }

  fn give_back(edit self, take frame: Frame<Buffer>, reason: Reason) {
    (camera, time) = release(frame)
    @returned.push(Returned { camera, time, reason })
  }
}

// Returns a frame's camera and time, which have to be its buffer's too.
fn release(take frame: Frame<Buffer>) -> (Int, Int) {
  Buffer { camera, time } = take frame.buffer
  expect (frame.camera, frame.time) == (camera, time)
  (camera, time)
}

pub fn Rig.send(edit self, edit matcher: Matcher<Buffer>, camera: Size, times: [Int]) {
  for time in times {
    matcher.push(Frame { camera, time, buffer: Buffer { camera, time } }, edit self)
  }
}

pub fn Rig.send_at(edit self, edit matcher: Matcher<Buffer>, camera: Size, time: Int, now: Int) {
  matcher.push(Frame { camera, time, buffer: Buffer { camera, time } }, edit self, now)
}

pub fn Rig.make(edit self, edit matcher: Matcher<Buffer>, call: Call) {
  match call {
    :push(camera, time) => @send(edit matcher, camera, [time])
    :expire(now) => matcher.expire(now, edit self)
    :pause(camera) => matcher.pause(camera, edit self)
    :resume(camera, time) => matcher.resume(camera, time, edit self)
    :pause_until(camera, time) => matcher.pause_until(camera, time, edit self)
    :set_min_interval(camera, interval) => matcher.set_min_interval(camera, interval, edit self)
  }
}

pub fn Rig.set_times(self) -> List<List<Int>> { @sets.map(set => set.times) }

// The camera and time of each frame that has gone back for this reason.
pub fn Rig.returned_as(self, reason: Reason) -> List<(Int, Int)> {
  @returned.filter(each => each.reason == reason).map(each => (Int(each.camera), Int(each.time)))
}

pub fn cameras(count: Size, capacity: Size = 8, min_interval: Time = 1) -> List<Camera> {
  List.filled(count, Camera { capacity, min_interval })
}

pub fn unforced(sets: List<List<Int>>) -> List<Matched> {
  sets.map(times => Matched { times, is_forced: false })
}

// Most of the worked examples use these limits.
pub fn matcher_of(settings: [Camera]) -> Matcher<Buffer> {
  Matcher<Buffer>.new(settings, max_spread: 5, max_wait: 50)
}

// Its cameras have a min_interval of 10, and their frames at 100 have come out as a set.
pub fn matcher_after_first_set(camera_count: Size = 2) -> Matcher<Buffer> {
  var rig = Rig {}, matcher = matcher_of(cameras(camera_count, min_interval: 10))
  for camera in 0..camera_count { rig.send(edit matcher, camera, [100]) }
  expect rig.sets == unforced([List.filled(camera_count, 100)])
  matcher
}

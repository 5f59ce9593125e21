import framesets { Camera, Frame, FrameSet, Matcher, Reason, Receiver }
import sim
import tasks
import ./rig { Buffer, Matched, Rig, cameras }

// Keeps the second camera's frames, as it would to write them to a disk later.
data Recorder { kept: List<Frame<Text>> = [], returned: List<Text> = [] }

Recorder is Receiver<Text> {
  fn matched(edit self, edit set: FrameSet<Text>) { @kept.push(set.keep(1)) }

  fn give_back(edit self, take frame: Frame<Text>, _reason: Reason) { @returned.push(frame.buffer) }
}

test "a frame that's kept from a set isn't also given back" {
  var recorder = Recorder {}
  var matcher = Matcher<Text>.new([Camera { capacity: 2 }; 2], max_spread: 0)
  for time in [10, 20] {
    matcher.push(Frame { camera: 0, time, buffer: "red {time}" }, edit recorder)
    matcher.push(Frame { camera: 1, time, buffer: "green {time}" }, edit recorder)
  }

  matcher.finish(edit recorder)
  expect recorder.returned == ["red 10", "red 20"]
  expect recorder.kept == [
    Frame { camera: 1, time: 10, buffer: "green 10" },
    Frame { camera: 1, time: 20, buffer: "green 20" },
  ]
}

// Takes the first camera's buffer, and leaves the one that it had in its place.
data Trader { own: Text, returned: List<Text> = [] }

Trader is Receiver<Text> {
  fn matched(edit self, edit set: FrameSet<Text>) { swap(edit @own, edit set.buffer(0)) }

  fn give_back(edit self, take frame: Frame<Text>, _reason: Reason) { @returned.push(frame.buffer) }
}

test "a buffer that a receiver puts in a set goes back in place of the one that was pushed" {
  var trader = Trader { own: "spare" }, matcher = Matcher<Text>.new(cameras(1), max_spread: 0)
  matcher.push(Frame { camera: 0, time: 10, buffer: "red" }, edit trader)
  matcher.finish(edit trader)
  expect trader.own == "red" and trader.returned == ["spare"]
}

type Ending = deadline | overflow | finish

test "any of a waiting set's frames can be kept, whatever sends it out" {
  ending = each(Ending.all)
  keeps: List<Bool> = [each(false, true), each(false, true)]
  var rig = Rig { keeps }
  var matcher = Matcher<Buffer>.new(cameras(2, capacity: 1), max_spread: 10, max_wait: 30)
  rig.send(edit matcher, 0, [0])
  rig.send(edit matcher, 1, [5])
  expect rig.sets == []
  match ending {
    :deadline => matcher.expire(30, edit rig)
    :overflow => rig.send(edit matcher, 1, [15])
    :finish => {}
  }

  matcher.finish(edit rig)
  frames = [(0, 0), (1, 5)]
  expect rig.sets == [Matched { times: [0, 5], is_forced: ending != :finish }]
  expect rig.kept == frames.filter(((camera, _)) => keeps[camera])
  expect rig.returned_as(:used) == frames.filter(((camera, _)) => not keeps[camera])
}

type Misuse = keep_twice | read_kept | read_missing_camera | push_missing_camera
data Misuser { misuse: Misuse }

Misuser is Receiver<Int> {
  fn matched(edit self, edit set: FrameSet<Int>) {
    _ = set.keep(0)
    match @misuse {
      :keep_twice => _ = set.keep(0)
      :read_kept => _ = set.buffer(0)
      :read_missing_camera => _ = set.time(1)
      :push_missing_camera => {}
    }
  }

  fn give_back(edit self, take _frame: Frame<Int>, _reason: Reason) {}
}

test "using a kept buffer or a camera that's out of range panics" {
  sim.allow_panics(1)
  misuse = each(Misuse.all)
  camera = if misuse == :push_missing_camera { 1 } else { 0 }
  expect tasks.isolated(() => {
    var misuser = Misuser { misuse }
    var matcher = Matcher<Int>.new(cameras(1), max_spread: 0)
    matcher.push(Frame { camera, time: 0, buffer: 7 }, edit misuser)
    matcher.finish(edit misuser)
  }) fails
}

type Request = time | buffer | keep
data Asker { request: Request }

Asker is Receiver<Int> {
  fn matched(edit self, edit set: FrameSet<Int>) {
    match @request {
      :time => _ = set.time(1)
      :buffer => _ = set.buffer(1)
      :keep => _ = set.keep(1)
    }
  }

  fn give_back(edit self, take _frame: Frame<Int>, _reason: Reason) {}
}

test "asking for an absent camera's time or buffer, or keeping it, panics" {
  sim.allow_panics(1)
  request = each(Request.all)
  expect tasks.isolated(() => {
    var asker = Asker { request }, matcher = Matcher<Int>.new(cameras(2), max_spread: 0)
    matcher.pause(1, edit asker)
    matcher.push(Frame { camera: 0, time: 0, buffer: 7 }, edit asker)
    matcher.finish(edit asker)
  }) fails
}

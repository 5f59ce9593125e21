import framesets { Camera, Frame, FrameSet, Matcher, Reason, Receiver }

// Keeps the second camera's frames, as it would to write them to a disk later.
data Recorder { kept: List<Frame<Text>> = [], returned: List<Text> = [] }

Recorder is Receiver<Text> {
  fn matched(edit self, edit set: FrameSet<Text>) { @kept.push(set.keep(1)) }

  fn give_back(edit self, take frame: Frame<Text>, _reason: Reason) { @returned.push(frame.buffer) }
}

test "a frame that's kept from a set isn't also given back" {
  var recorder = Recorder {}
  var matcher = Matcher<Text>.new([Camera { capacity: 2 }; 2], max_spread: 0)
  for time in [10, 20] {
    matcher.push(Frame { camera: 0, time, buffer: "red {time}" }, edit recorder)
    matcher.push(Frame { camera: 1, time, buffer: "green {time}" }, edit recorder)
  }

  matcher.finish(edit recorder)
  expect recorder.returned == ["red 10", "red 20"]
  expect recorder.kept == [
    Frame { camera: 1, time: 10, buffer: "green 10" },
    Frame { camera: 1, time: 20, buffer: "green 20" },
  ]
}

// These look inside a matcher, to see how much it remembers. The other tests are in tests/.

data Counter { sets: Int = 0 }

Counter is Receiver<Int> {
  fn matched(edit self, edit _set: FrameSet<Int>) { @sets += 1 }

  fn give_back(edit self, take _frame: Frame<Int>, _reason: Reason) {}
}

fn pause_count(matcher: Matcher<Int>) -> Int {
  matcher.state.stretches.cameras.sum(own => own.ended.size)
}

fn pause_first_camera(
  edit matcher: Matcher<Int>,
  end: Time,
  is_one_call: Bool,
  edit counter: Counter,
) {
  if is_one_call {
    matcher.pause_until(0, end, edit counter)
  } else {
    matcher.pause(0, edit counter)
    matcher.resume(0, end, edit counter)
  }
}

test "the stretches that every camera has passed are forgotten, even if one stays paused" {
  is_third_dead = each(false, true)
  is_one_call = each(false, true)
  lag = each(0, 20)
  var counter = Counter {}, matcher = Matcher<Int>.new([Camera { capacity: 32 }; 3], max_spread: 0)
  if is_third_dead { matcher.pause(2, edit counter) }
  for step in 0..500 {
    matcher.push(Frame { camera: 0, time: 10 * step, buffer: 0 }, edit counter)
    pause_first_camera(edit matcher, 10 * step + 5, is_one_call, edit counter)
    expect pause_count(matcher) <= 2 * (lag + 2)
    if step < lag { continue }
    for camera in 1..3 {
      matcher.push(Frame { camera, time: 10 * (step - lag), buffer: 0 }, edit counter)
    }
  }

  expect counter.sets == 500 - lag
  matcher.finish(edit counter)
}

test "pausing and resuming over and over at one time uses no more memory" {
  is_one_call = each(false, true)
  var counter = Counter {}, matcher = Matcher<Int>.new([Camera { capacity: 1 }; 2], max_spread: 0)
  for _ in 0..100 {
    pause_first_camera(edit matcher, 50, is_one_call, edit counter)
  }

  expect pause_count(matcher) == 1
  matcher.finish(edit counter)
}

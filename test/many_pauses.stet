// One camera is paused and resumed after each of its frames, while another is late. Each frame
// should cost about the same when the late one is ten thousand times as many stretches behind.
import framesets { Camera, Frame, FrameSet, Matcher, Reason, Receiver }

const pause_count = 300_000
const period = 10

// This leaves room for binary searches, cache misses and a busy machine.
const max_slowdown = 20

data Tally { sets: Int = 0, sets_with_first: Int = 0, used: Int = 0 }

Tally is Receiver<Int> {
  fn matched(edit self, edit set: FrameSet<Int>) {
    @sets += 1
    if set.has(0) { @sets_with_first += 1 }
  }

  fn give_back(edit self, take _frame: Frame<Int>, reason: Reason) {
    if reason is :used { @used += 1 }
  }
}

fn frame_at(camera: Size, step: Int) -> Frame<Int> {
  Frame { camera, time: step * period + camera, buffer: step }
}

// Camera 0 is on at every other step, and camera 2 is `lag` steps late. Each step is a stretch.
fn time_to_match(lag: Size) -> Duration {
  step_count = 2 * pause_count
  cameras = [Camera { capacity: lag + 1, min_interval: period }; 3]
  var tally = Tally {}, matcher = Matcher<Int>.new(cameras, max_spread: 5)
  start = Clock.monotonic()
  for step in 0..step_count + lag {
    if step < step_count and step % 2 == 0 {
      matcher.push(frame_at(0, step), edit tally)
      matcher.pause(0, edit tally)
      matcher.resume(0, (step + 2) * period, edit tally)
    }

    if step < step_count { matcher.push(frame_at(1, step), edit tally) }
    if step >= lag { matcher.push(frame_at(2, step - lag), edit tally) }
  }

  elapsed = Clock.monotonic() - start
  matcher.finish(edit tally)
  expected = Tally { sets: step_count, sets_with_first: pause_count, used: 5 * pause_count }
  if tally != expected { panic("a camera that's {lag} stretches behind gave {tally}") }
  elapsed
}

fn main() {
  var near_time = 1h, far_time = 1h
  for _ in 0..3 {
    near_time = min(near_time, time_to_match(lag: 20))
    far_time = min(far_time, time_to_match(lag: 200_000))
  }

  Console.print("{near_time} when 20 stretches behind, and {far_time} when 200,000")
  if far_time > near_time * max_slowdown { panic("the stretches slow each frame down") }
}

// An hour of a four-camera instrument, in nanoseconds since 1970. It's run twice with the delays
// reversed, and has to give the same sets, and every buffer back once.
import framesets { Camera, Frame, FrameSet, Matcher, Reason, Receiver }
import random

const millisecond = 1_000_000
const start_time = 1_800_000_000_000 * millisecond
const run_time = 3_600_000 * millisecond
const max_spread = 5 * millisecond
const periods = [2 * millisecond, 5 * millisecond, 10 * millisecond, 33 * millisecond]

// A buffer is its frame's position in the run.
data Ledger { is_back: List<Bool>, set_times: List<Int> = [] }

Ledger is Receiver<Int> {
  fn matched(edit self, edit set: FrameSet<Int>) {
    if set.is_forced or set.spread > max_spread { panic("the set at {set.start} is bad") }
    for camera in 0..set.camera_count() { @set_times.push(set.time(camera)) }
  }

  fn give_back(edit self, take frame: Frame<Int>, _reason: Reason) {
    if replace(edit @is_back[frame.buffer], true) { panic("buffer {frame.buffer} came back twice") }
  }
}

// Each camera has 1% of jitter, and drops one frame in fifty.
fn frames_taken() -> List<Frame<Int>> {
  var rng = random.new(1), frames = List<Frame<Int>>()
  for camera, period in periods {
    for due in start_time..start_time + run_time by period {
      time = due + rng.below(period / 100)
      if rng.below(50) > 0 { frames.push(Frame { camera, time, buffer: frames.size }) }
    }
  }

  frames
}

fn set_times(take frames: List<Frame<Int>>, delays_ms: [Int]) -> List<Int> {
  frames.sort_by_int(frame => frame.time + delays_ms[frame.camera] * millisecond)
  cameras = periods.map(period => Camera { capacity: 64, min_interval: period - period / 100 })
  var ledger = Ledger { is_back: List.filled(frames.size, false) }
  var matcher = Matcher<Int>.new(cameras, max_spread)
  for frame in take frames { matcher.push(frame, edit ledger) }
  matcher.finish(edit ledger)
  if ledger.is_back.has(false) { panic("a buffer never came back") }
  ledger.set_times
}

fn main() {
  frames = frames_taken()
  times = set_times(frames, [0, 3, 20, 60])
  if times != set_times(frames, [60, 20, 3, 0]) { panic("the delays changed the sets") }

  // Nearly every frame of the slowest camera has partners.
  set_count = times.size / periods.size
  if set_count < run_time / periods[3] * 9 / 10 { panic("only {set_count} sets came out") }
  Console.print("{frames.size} frames gave {set_count} sets")
}

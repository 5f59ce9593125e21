// A fast camera's frames pile up while they wait for slow cameras. Each should cost about the same
// when the pile is a hundred times as long.
import framesets { Camera, Frame, FrameSet, Matcher, Reason, Receiver }
import random

const frame_count = 100_000

// This leaves room for cache misses and a busy machine.
const max_slowdown = 10

data SlowCamera { period: Int, min_interval: Int, phase: Int = 0, delay: Int = 0 }
data Instrument { slow_cameras: List<SlowCamera>, max_spread: Int }

data Tally { returned: Int = 0, lost: Int = 0 }

Tally is Receiver<Int> {
  fn matched(edit self, edit _set: FrameSet<Int>) {}

  fn give_back(edit self, take _frame: Frame<Int>, reason: Reason) {
    if reason is :overflow | :too_soon { @lost += 1 }
    @returned += 1
  }
}

// In order of arrival. The fast camera is the last, and has no delay.
fn Instrument.frames(self, fast_period: Int) -> List<Frame<Int>> {
  var frames = List.filled_by(frame_count, at => {
    Frame { camera: @slow_cameras.size, time: at * fast_period, buffer: at }
  })

  for camera, slow in @slow_cameras {
    for time in slow.phase..frame_count * fast_period by slow.period {
      frames.push(Frame { camera, time, buffer: frames.size })
    }
  }

  delays = @slow_cameras.map(slow => slow.delay) + [0]
  frames.sort_by_int(frame => frame.time + delays[frame.camera])
  frames
}

fn Instrument.time_to_match(self, frames: [Frame<Int>]) -> Duration {
  min_intervals = @slow_cameras.map(slow => slow.min_interval) + [1]
  cameras = min_intervals.map(min_interval => Camera { capacity: frame_count, min_interval })
  var tally = Tally {}, matcher = Matcher<Int>.new(cameras, @max_spread)
  start = Clock.monotonic()
  for frame in frames { matcher.push(frame, edit tally) }
  elapsed = Clock.monotonic() - start
  matcher.finish(edit tally)
  if tally.returned != frames.size { panic("{frames.size} frames gave {tally.returned} buffers") }
  if tally.lost > 0 { panic("{tally.lost} frames overflowed or came too soon") }
  elapsed
}

fn Instrument.expect_steady_cost(self) {
  sparse = @frames(fast_period: 100)
  dense = @frames(fast_period: 1)
  var sparse_time = 1h, dense_time = 1h
  for _ in 0..5 {
    sparse_time = min(sparse_time, @time_to_match(sparse))
    dense_time = min(dense_time, @time_to_match(dense))
  }

  if dense_time > sparse_time * max_slowdown {
    panic("{dense_time} with a long backlog and {sparse_time} with a short one, for {self}")
  }
}

// Its slow cameras may be late, and may understate their min_interval.
fn random_instrument(edit rng: random.Rng) -> Instrument {
  slow_cameras = List.filled_by(1 + rng.below(4), _ => {
    period = rng.between(5_000, 20_000)
    SlowCamera {
      period,
      min_interval: if rng.chance(0.5) { period } else { 1 + rng.below(period) },
      phase: rng.below(period),
      delay: if rng.chance(0.5) { 0 } else { rng.below(30_000) },
    }
  })

  Instrument { slow_cameras, max_spread: rng.below(20_000) }
}

fn main() {
  // Each set waits for the first camera's next frame, which might just improve it.
  first = SlowCamera { period: 10_000, min_interval: 9_800 }
  second = SlowCamera { ..first, phase: 4_950 }
  Instrument { slow_cameras: [first, second], max_spread: 5_000 }.expect_steady_cost()

  var rng = random.new(1)
  for _ in 0..50 { random_instrument(edit rng).expect_steady_cost() }
}

// Times the matcher on long runs. Times in the scenarios are in microseconds.
import framesets { Camera, Frame, FrameSet, Matcher, Reason, Receiver, RingEnd }
import random

const frames_per_run = 4_000_000

data Source { period: Int, delay: Int }

data Scenario {
  name: Text,
  sources: List<Source>,
  max_spread: Int,
  capacity: Size,
  loses: RingEnd = :oldest,
}

fn scenarios() -> List<Scenario> {
  mixed = [source(1_000, 300), source(5_000, 2_000), source(10_000, 4_000), source(33_000, 15_000)]
  [
    Scenario { name: "2 at one rate", sources: alike(2), max_spread: 5_000, capacity: 8 },
    Scenario { name: "4 at one rate", sources: alike(4), max_spread: 8_000, capacity: 8 },
    Scenario { name: "16 at one rate", sources: alike(16), max_spread: 10_000, capacity: 8 },
    Scenario { name: "4 at mixed rates", sources: mixed, max_spread: 5_000, capacity: 32 },
    Scenario { name: "the same, overflowing", sources: mixed, max_spread: 5_000, capacity: 4 },
    Scenario {
      name: "3, one 4,000 frames late",
      sources: [source(1_000, 0), source(1_100, 0), source(5_000, 4_000_000)],
      max_spread: 1_000,
      capacity: 8_000,
    },
    // The second camera strands frames in the middle of the first one's ring.
    Scenario {
      name: "3, another half as late",
      sources: [source(1_000, 0), source(2_000, 2_000_000), source(2_000, 4_000_000)],
      max_spread: 500,
      capacity: 8_000,
    },
    Scenario {
      name: "3, losing their newest",
      sources: [source(1_000, 0), source(1_100, 0), source(5_000, 4_000_000)],
      max_spread: 1_000,
      capacity: 2_000,
      loses: :newest,
    },
  ]
}

fn source(period: Int, delay: Int) -> Source { Source { period, delay } }

fn alike(count: Size) -> List<Source> { List.filled_by(count, at => source(10_000, 500 * at)) }

// In order of arrival. Each camera has 2% of jitter, and drops one frame in fifty.
fn frames_of(sources: [Source]) -> List<Frame<u32>> {
  per_second = sources.sum(each => 1_000_000 / each.period)
  run_time = frames_per_run * 1_000_000 / per_second
  var rng = random.new(1), frames = List<Frame<u32>>()
  for camera, each in sources {
    var time = rng.below(each.period)
    while time < run_time {
      if rng.below(50) > 0 {
        frames.push(Frame { camera, time, buffer: u32(frames.size) })
      }

      time += rng.between(each.period * 99 / 100, each.period * 101 / 100)
    }
  }

  frames.sort_by_int(frame => frame.time + sources[frame.camera].delay)
  frames
}

data Tally { sets: Int = 0, returned: Int = 0 }

Tally is Receiver<u32> {
  fn matched(edit self, edit _set: FrameSet<u32>) { @sets += 1 }

  fn give_back(edit self, take _frame: Frame<u32>, _reason: Reason) { @returned += 1 }
}

fn run(scenario: Scenario, frames: [Frame<u32>]) -> Tally {
  cameras = scenario.sources.map(each => {
    Camera {
      capacity: scenario.capacity,
      min_interval: each.period * 99 / 100,
      loses: scenario.loses,
    }
  })

  var tally = Tally {}, matcher = Matcher<u32>.new(cameras, scenario.max_spread)
  for frame in frames { matcher.push(frame, edit tally) }
  matcher.finish(edit tally)
  if tally.returned != frames.size { panic("{frames.size} frames gave {tally.returned} buffers") }
  tally
}

fn main() {
  for scenario in scenarios() {
    frames = frames_of(scenario.sources)
    var best = 1h, sets = 0
    for _ in 0..5 {
      start = Clock.monotonic()
      sets = run(scenario, frames).sets
      best = min(best, Clock.monotonic() - start)
    }

    ns = F64(best.micros()) * 1000.0 / F64(frames.size)
    Console.print(
      "{scenario.name.pad_end(26)}{ns.to_fixed(1).pad_start(7)} ns a frame, {sets} sets"
    )
  }
}

// Frames wait in thousands of stretches. No set crosses a cut, so a wide max_spread should cost
// about as much as a narrow one.
import framesets { Camera, Frame, FrameSet, Matcher, Reason, Receiver, RingEnd, Time, max_time }
import random

const period = 10
const narrow_spread = 5

// This leaves room for binary searches, cache misses and a busy machine.
const max_slowdown = 10

data Tally { sets: Int = 0, total_spread: Int = 0, used: Int = 0 }

Tally is Receiver<Int> {
  fn matched(edit self, edit set: FrameSet<Int>) {
    @sets += 1
    @total_spread += set.spread
  }

  fn give_back(edit self, take _frame: Frame<Int>, reason: Reason) {
    if reason is :used { @used += 1 }
  }
}

type Action = push(Time) | pause | resume(Time) | pause_until(Time) | set_min_interval(Time)
data Run { cameras: List<Camera>, calls: List<(Size, Action)> }

fn Run.play(self, max_spread: Time) -> Tally {
  var tally = Tally {}, matcher = Matcher<Int>.new(@cameras, max_spread)
  for (camera, action) in @calls {
    match action {
      :push(time) => matcher.push(Frame { camera, time, buffer: 0 }, edit tally)
      :pause => matcher.pause(camera, edit tally)
      :resume(time) => matcher.resume(camera, time, edit tally)
      :pause_until(time) => matcher.pause_until(camera, time, edit tally)
      :set_min_interval(interval) => matcher.set_min_interval(camera, interval, edit tally)
    }
  }

  matcher.finish(edit tally)
  tally
}

fn Run.best_time(self, max_spread: Time, expected: Tally, repeats: Size = 1) -> Duration {
  var best = 1h
  for _ in 0..3 {
    start = Clock.monotonic()
    for _ in 0..repeats {
      tally = @play(max_spread)
      if tally != expected {
        panic("a max_spread of {max_spread} gave {tally}, not {expected}")
      }
    }

    best = min(best, Clock.monotonic() - start)
  }

  best
}

fn Run.expect_same_cost(self, name: Str, expected: Tally) {
  narrow = @best_time(narrow_spread, expected)
  wide = @best_time(max_time, expected)
  Console.print("{name}: {narrow} with a narrow max_spread, and {wide} with a wide one")
  if wide > narrow * max_slowdown { panic("a wide max_spread slows each call down") }
}

// Camera 2 stays paused, but cuts time after each of camera 0's frames. Camera 1's all come last.
fn watchdog_run(step_count: Size, are_cuts_first: Bool) -> Run {
  var calls: List<(Size, Action)> = [(2, :pause)]
  for time in 0..step_count * period by period {
    calls.extend([(0, :push(time)), (2, :resume(time + period / 2)), (2, :pause)])
  }

  if are_cuts_first { calls.sort_by(((camera, _)) => camera != 2) }
  for time in 0..step_count * period by period { calls.push((1, :push(time))) }
  Run { cameras: List.filled(3, Camera { capacity: step_count, min_interval: period }), calls }
}

fn pairs(count: Size) -> Tally { Tally { sets: count, used: 2 * count } }

type Habit = steady | changing | watched | strobed

// What such a camera does in one step. One that's paused sends no frames, or a wide max_spread
// would put its pauses off.
fn Habit.actions(self, time: Time) -> List<Action> {
  match self {
    :steady => [:push(time)]
    :changing => [:set_min_interval(1), :push(time), :set_min_interval(period)]
    :watched => [:resume(time + period / 2), :pause]
    :strobed => [:pause_until(time + period / 2)]
  }
}

// The first three cameras pile up frames, cut time between them and hold them back. Any others make
// their calls ahead of that pile, behind it or in the middle, and their rings may overflow.
fn random_run(edit rng: random.Rng, step_count: Size) -> Run {
  cutter = if rng.chance(0.5) { Habit.watched } else { Habit.strobed }
  var habits_and_lags: List<(Habit, Int)> = [
    (cutter, rng.below(step_count)),
    (:steady, step_count),
    (:steady, 2 * step_count),
  ]
  for _ in 0..rng.below(4) {
    habits_and_lags.push((Habit.all[rng.below(Habit.all.size)], rng.below(3 * step_count)))
  }

  cameras = List.filled_by(habits_and_lags.size, camera => {
    capacity = if camera < 3 or rng.chance(0.5) { step_count } else { 1 + rng.below(step_count) }
    Camera { capacity, min_interval: period, loses: RingEnd.all[rng.below(2)] }
  })

  var calls = List<(Size, Action)>()
  for now in 0..4 * step_count {
    for camera, (habit, lag) in habits_and_lags {
      if not (0 <= now - lag < step_count) { continue }
      for action in habit.actions((now - lag) * period) { calls.push((camera, action)) }
    }
  }

  Run { cameras, calls }
}

fn main() {
  for are_cuts_first in [false, true] {
    name = if are_cuts_first { "all cuts first" } else { "a cut after each frame" }
    watchdog_run(10_000, are_cuts_first).expect_same_cost(name, pairs(10_000))

    short = watchdog_run(1_000, are_cuts_first).best_time(max_time, pairs(1_000), repeats: 100)
    long = watchdog_run(100_000, are_cuts_first).best_time(max_time, pairs(100_000))
    Console.print("{name}: {short} for 100 short runs, and {long} for one as long as them all")
    if long > short * max_slowdown { panic("the time grows faster than the frames") }
  }

  var rng = random.new(1)
  for number in 0..40 {
    run = random_run(edit rng, 4_000)
    run.expect_same_cost("random run {number}", run.play(narrow_spread))
  }
}

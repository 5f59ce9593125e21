// Random runs with small rings, deadlines, bad timestamps, kept buffers, pauses and new intervals.
// After every call, the rules are checked from outside, on the frames that were pushed and haven't
// come back.
import framesets { Camera, Matcher, Reason, RingEnd, Time, max_time }
import random
import ./model { Choice, History, Streams, first_of, last_of, spread_of }
import ./rig { Buffer, Returned, Rig, absent }

data World {
  cameras: List<Camera>,
  max_spread: Int,
  max_wait: Int,
  held: Streams,
  history: History,
  previous_set: Choice? = none,
  // Which of the frames that a call lends are kept.
  keeps: List<Bool> = [],
}

fn World.new(cameras: [Camera], max_spread: Int, max_wait: Int) -> World {
  held = List.filled(cameras.size, List<Int>())
  history = History.new(cameras.map(camera => Int(camera.min_interval)))
  World { cameras, max_spread, max_wait, held, history }
}

// Returns the reason if the frame has to be refused.
fn World.arrive(edit self, camera: Size, time: Int) -> Reason? {
  if @history.is_paused(camera) or time < @history.latest_end(camera) { return :paused }
  if time < @history.horizon(camera) { return :too_soon }
  @held[camera].push(time)
  @history.accept(camera, time)
  none
}

fn World.all_sets(self, streams: Streams) -> List<Choice> {
  @history.all_sets(streams, @max_spread)
}

// Checks what one call reported, and takes its frames out of those that are held.
fn World.account_for(edit self, rig: Rig) {
  sets_in_hand = @all_sets(@held)
  var used = List<(Int, Int)>(), kept = List<(Int, Int)>()
  for index, set in rig.sets {
    expect set.times.size == @cameras.size and spread_of(set.times) <= @max_spread
    expect @history.stretch_of(last_of(set.times)) <= first_of(set.times)
    for camera, time in set.times {
      expect (time != absent) == @history.is_on(camera, first_of(set.times))
    }

    if @previous_set is some(previous) {
      expect first_of(previous) < first_of(set.times) and last_of(previous) < last_of(set.times)
      for camera, time in set.times { expect time == absent or previous[camera] < time }
    }

    @previous_set = set.times
    for camera, time in set.times {
      if time == absent { continue }
      is_kept = @keeps.get(index * @cameras.size + camera) == true
      if is_kept { kept.push((camera, time)) } else { used.push((camera, time)) }
    }
  }

  expect rig.returned_as(:used) == used and rig.kept == kept
  for (camera, time) in kept + rig.returned.map(frame => (Int(frame.camera), Int(frame.time))) {
    position = @held[camera].find(time) else panic("{(camera, time)} wasn't held")
    _ = @held[camera].remove(position)
  }

  // Not even an overflow or a deadline may cost a set whose frames are all held.
  expect rig.set_times() + @all_sets(@held) == sets_in_hand
}

// Some of the things that could happen next: each camera in a group sends one more frame, as near
// to a common time as it can, and then all of them stop. The checks below only need one that suits.
fn World.futures(self) -> List<Streams> {
  horizons = List.filled_by(@cameras.size, camera => @history.horizon(camera))
  var futures = List<Streams>()
  for time in Set.of(@held.flat_map(stream => stream)) {
    for group in 0..1 << @cameras.size {
      var future = copy @held
      for camera, horizon in horizons {
        is_in_group = ((group >> camera) & 1) == 1
        earliest = max(horizon, @history.latest_end(camera))
        if is_in_group and earliest <= max_time { future[camera].push(max(earliest, time)) }
      }

      futures.push(future)
    }
  }

  futures
}

fn World.expect_nothing_held_in_vain(self) {
  futures = @futures()
  outcomes = futures.map(future => @all_sets(future))

  // A set that could come out now is waiting for a tighter one.
  if @all_sets(@held).first() is some(waiting) {
    expect outcomes.any(sets => spread_of(sets[0]) < spread_of(waiting))
  }

  possible_sets = futures.flat_map(future => @history.allowed_sets(future, @max_spread))
  first_stretch = @oldest().map(time => @history.stretch_of(time))
  for camera, stream in @held {
    expect stream.size <= @cameras[camera].capacity
    for time in stream { expect possible_sets.any(set => set[camera] == time) }
    if stream.first() is some(oldest) and @history.stretch_of(oldest) == first_stretch {
      expect outcomes.any(sets => sets.any(set => set[camera] == oldest))
    }
  }
}

fn World.oldest(self) -> Int? { @held.flat_map(stream => stream).min() }

fn World.push(edit self, edit matcher: Matcher<Buffer>, camera: Size, time: Int) {
  was_held = @held[camera]
  was_full = was_held.size == @cameras[camera].capacity
  var rig = Rig { keeps: @keeps }
  rig.send(edit matcher, camera, [time])
  if @arrive(camera, time) is some(reason) {
    expect rig.returned == [Returned { camera, time, reason }] and rig.sets == []
    return
  }

  @account_for(rig)
  expect rig.returned.all(frame => frame.reason is :used | :unmatched | :beaten | :overflow)
  expect rig.sets.all(set => not set.is_forced or set.times[camera] != absent)
  overflows = rig.returned_as(:overflow).size + rig.sets.count(set => set.is_forced)
  expect overflows <= if was_full { 1 } else { 0 }
  for (owner, taken) in rig.returned_as(:overflow) {
    lost = match @cameras[camera].loses {
      :oldest => was_held[0]
      :newest => time
    }

    expect owner == camera and taken == lost
    expect @held[camera].size == @cameras[camera].capacity
  }
}

fn World.expire(edit self, edit matcher: Matcher<Buffer>, now: Int) {
  var rig = Rig { keeps: @keeps }
  matcher.expire(now, edit rig)
  @account_for(rig)
  for (_, time) in rig.returned_as(:timed_out) { expect time + @max_wait <= now }
  for set in rig.sets {
    expect not set.is_forced or first_of(set.times) + @max_wait <= now
  }

  for stream in @held { expect stream.all(time => now < time + @max_wait) }
}

fn World.pause(edit self, edit matcher: Matcher<Buffer>, camera: Size) {
  var rig = Rig { keeps: @keeps }
  matcher.pause(camera, edit rig)
  @history.pause(camera, @max_spread)
  @account_for_unforced(rig)
}

fn World.resume(edit self, edit matcher: Matcher<Buffer>, camera: Size, time: Int) {
  var rig = Rig { keeps: @keeps }
  matcher.resume(camera, time, edit rig)
  @history.resume(camera, time)
  @account_for_unforced(rig)
}

fn World.pause_until(edit self, edit matcher: Matcher<Buffer>, camera: Size, time: Int) {
  var rig = Rig { keeps: @keeps }
  matcher.pause_until(camera, time, edit rig)
  @history.pause_until(camera, time, @max_spread)
  @account_for_unforced(rig)
}

fn World.set_min_interval(edit self, edit matcher: Matcher<Buffer>, camera: Size, interval: Int) {
  var rig = Rig { keeps: @keeps }
  matcher.set_min_interval(camera, interval, edit rig)
  if @history.intervals[camera].last() == interval { expect rig == Rig { keeps: @keeps } }
  @history.set_min_interval(camera, interval)
  @account_for_unforced(rig)
}

fn World.account_for_unforced(edit self, rig: Rig) {
  @account_for(rig)
  expect rig.returned.all(frame => frame.reason is :used | :unmatched | :beaten)
  expect rig.sets.all(set => not set.is_forced)
}

fn World.finish(edit self, take matcher: Matcher<Buffer>) {
  var rig = Rig { keeps: @keeps }
  matcher.finish(edit rig)
  @account_for(rig)
  expect @held.all(stream => stream.is_empty())
}

// Each camera's full ring loses one of these ends.
fn random_run(
  seed: Int,
  ends: [RingEnd],
  has_pauses: Bool = false,
  has_changes: Bool = false,
  has_ends: Bool = false,
) {
  var rng = random.new(seed), cameras = List<Camera>()
  for _ in 0..2 + rng.below(3) {
    loses = ends[rng.below(ends.size)]
    cameras.push(Camera { capacity: 1 + rng.below(7), min_interval: 1 + rng.below(6), loses })
  }

  var world = World.new(cameras, rng.below(9), rng.below(30))
  var matcher = Matcher<Buffer>.new(cameras, world.max_spread, world.max_wait)
  jitters = List.filled_by(cameras.size, _ => 1 + rng.below(12))
  for _ in 0..if has_pauses { 80 } else { 40 } {
    camera = rng.below(cameras.size)
    horizon = world.history.horizon(camera)
    world.keeps = List.filled_by(rng.below(20), _ => rng.chance(0.5))
    match rng.below(if has_pauses { 26 } else { 16 }) {
      0 => world.expire(edit matcher, horizon + rng.below(20))
      1 => world.push(edit matcher, camera, rng.below(horizon + 1))
      2 => world.push(edit matcher, camera, horizon + rng.below(30))
      3..=5 if has_changes => world.set_min_interval(edit matcher, camera, 1 + rng.below(6))
      6 if has_changes => world.set_min_interval(edit matcher, camera, 1 + rng.below(30))
      18..=22 if has_ends =>
        world.pause_until(edit matcher, camera, max(0, horizon - 5) + rng.below(30))
      16..=18 => world.pause(edit matcher, camera)
      19..=25 => world.resume(edit matcher, camera, horizon + rng.below(30))
      else => world.push(edit matcher, camera, horizon + rng.below(jitters[camera]))
    }

    world.expect_nothing_held_in_vain()
    expect matcher.deadline() == world.oldest().map(time => time + world.max_wait)
  }

  world.finish(matcher)
}

test "the rules hold through overflows, deadlines, bad timestamps and kept buffers" (seed: u32) {
  random_run(seed, [:oldest])
}

test "the rules hold when every full ring loses its newest frame" (seed: u32) {
  random_run(seed, [:newest])
}

test "the rules hold when the cameras differ in which frame they lose" (seed: u32) {
  random_run(seed, RingEnd.all)
}

test "the rules hold while cameras are paused and resumed" (seed: u32) {
  random_run(seed, RingEnd.all, has_pauses: true)
}

test "the rules hold while intervals change" (seed: u32) {
  random_run(seed, RingEnd.all, has_changes: true)
}

test "the rules hold while intervals change and cameras are paused" (seed: u32) {
  random_run(seed, RingEnd.all, has_pauses: true, has_changes: true)
}

test "the rules hold when pauses are given their ends" (seed: u32, has_changes: Bool) {
  random_run(seed, RingEnd.all, has_pauses: true, has_changes: has_changes, has_ends: true)
}

type Capacity = Int where 1 <= it <= 4
type Interval = Time where it >= 1
type CameraIndex = Int where 0 <= it < 3
type Step = push(CameraIndex, Time) | expire(Int) | keep(List<Bool>)

type PausingStep =
  | plain(Step)
  | pause(CameraIndex)
  | resume(CameraIndex, Time)
  | pause_until(CameraIndex, Time)

type ChangingStep = other(PausingStep) | set_min_interval(CameraIndex, Interval)
type Settings = [(Capacity, Interval, RingEnd); 3]

fn run_steps(settings: Settings, max_spread: Time, max_wait: Time, steps: [ChangingStep]) {
  cameras =
    settings.map(((capacity, min_interval, loses)) => Camera { capacity, min_interval, loses })
  var world = World.new(cameras, max_spread, max_wait)
  var matcher = Matcher<Buffer>.new(cameras, max_spread, max_wait)
  for step in steps {
    match step {
      :other(:plain(:push(camera, time))) => world.push(edit matcher, camera, time)
      :other(:plain(:expire(now))) => world.expire(edit matcher, now)
      :other(:plain(:keep(keeps))) => world.keeps = keeps
      :other(:pause(camera)) => world.pause(edit matcher, camera)
      :other(:resume(camera, time)) => world.resume(edit matcher, camera, time)
      :other(:pause_until(camera, time)) => world.pause_until(edit matcher, camera, time)
      :set_min_interval(camera, interval) => world.set_min_interval(edit matcher, camera, interval)
    }

    world.expect_nothing_held_in_vain()
  }

  world.finish(matcher)
}

// Generated numbers lean toward the ends of their ranges, where a sum could overflow.
test "the rules hold for times of any size" (
  settings: Settings,
  max_spread: Time,
  max_wait: Time,
  steps: List<Step>,
) {
  run_steps(settings, max_spread, max_wait, steps.map(step => ChangingStep.other(:plain(step))))
}

test "the rules hold for pauses at times of any size" (
  settings: Settings,
  max_spread: Time,
  max_wait: Time,
  steps: List<PausingStep>,
) {
  run_steps(settings, max_spread, max_wait, steps.map(step => ChangingStep.other(step)))
}

test "the rules hold for new intervals of any size" (
  settings: Settings,
  max_spread: Time,
  max_wait: Time,
  steps: List<ChangingStep>,
) {
  run_steps(settings, max_spread, max_wait, steps)
}

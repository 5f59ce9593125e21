// Random runs with small rings, deadlines, bad timestamps, kept buffers, pauses and new intervals.
// After every call, the rules are checked from outside, on the frames that were pushed and haven't
// come back.
import framesets { Camera, Matcher, RingEnd, Time, max_time }
import random
import ./model { Choice, History, Streams, first_of, last_of, spread_of }
import ./rig { Buffer, Call, Interval, Returned, Rig, absent }

data World {
  cameras: List<Camera>,
  max_spread: Int,
  max_wait: Int,
  held: Streams,
  history: History,
  previous_set: Choice? = none,
  // Which of the frames that a call lends are kept.
  keeps: List<Bool> = [],
}

fn World.new(cameras: [Camera], max_spread: Int, max_wait: Int) -> World {
  held = List.filled(cameras.size, List<Int>())
  history = History.new(cameras.map(camera => Int(camera.min_interval)))
  World { cameras, max_spread, max_wait, held, history }
}

fn World.all_sets(self, streams: Streams) -> List<Choice> {
  @history.all_sets(streams, @max_spread)
}

// Checks what one call reported, and takes its frames out of those that are held.
fn World.account_for(edit self, rig: Rig) {
  sets_in_hand = @all_sets(@held)
  var used = List<(Int, Int)>(), kept = List<(Int, Int)>()
  for index, set in rig.sets {
    expect set.times.size == @cameras.size and spread_of(set.times) <= @max_spread
    expect @history.stretch_of(last_of(set.times)) <= first_of(set.times)
    for camera, time in set.times {
      expect (time != absent) == @history.is_on(camera, first_of(set.times))
    }

    if @previous_set is some(previous) {
      expect first_of(previous) < first_of(set.times) and last_of(previous) < last_of(set.times)
      for camera, time in set.times { expect time == absent or previous[camera] < time }
    }

    @previous_set = set.times
    for camera, time in set.times {
      if time == absent { continue }
      is_kept = @keeps.get(index * @cameras.size + camera) == true
      if is_kept { kept.push((camera, time)) } else { used.push((camera, time)) }
    }
  }

  expect rig.returned_as(:used) == used and rig.kept == kept
  for (camera, time) in kept + rig.returned.map(frame => (Int(frame.camera), Int(frame.time))) {
    position = @held[camera].find(time) else panic("{(camera, time)} wasn't held")
    _ = @held[camera].remove(position)
  }

  // Not even an overflow or a deadline may cost a set whose frames are all held.
  expect rig.set_times() + @all_sets(@held) == sets_in_hand
}

// Some of the things that could happen next: each camera in a group sends one more frame, as near
// to a common time as it can, and then all of them stop. The checks below only need one that suits.
fn World.futures(self) -> List<Streams> {
  horizons = List.filled_by(@cameras.size, camera => @history.horizon(camera))
  var futures = List<Streams>()
  for time in Set.of(@held.flat_map(stream => stream)) {
    for group in 0..1 << @cameras.size {
      var future = copy @held
      for camera, horizon in horizons {
        is_in_group = ((group >> camera) & 1) == 1
        earliest = max(horizon, @history.latest_end(camera))
        if is_in_group and earliest <= max_time { future[camera].push(max(earliest, time)) }
      }

      futures.push(future)
    }
  }

  futures
}

fn World.expect_nothing_held_in_vain(self) {
  futures = @futures()
  outcomes = futures.map(future => @all_sets(future))

  // A set that could come out now is waiting for a tighter one.
  if @all_sets(@held).first() is some(waiting) {
    expect outcomes.any(sets => spread_of(sets[0]) < spread_of(waiting))
  }

  possible_sets = futures.flat_map(future => @history.allowed_sets(future, @max_spread))
  first_stretch = @oldest().map(time => @history.stretch_of(time))
  for camera, stream in @held {
    expect stream.size <= @cameras[camera].capacity
    for time in stream { expect possible_sets.any(set => set[camera] == time) }
    if stream.first() is some(oldest) and @history.stretch_of(oldest) == first_stretch {
      expect outcomes.any(sets => sets.any(set => set[camera] == oldest))
    }
  }
}

fn World.oldest(self) -> Int? { @held.flat_map(stream => stream).min() }

// Makes a call, and checks what it reports and what it leaves held.
fn World.make(edit self, edit matcher: Matcher<Buffer>, call: Call) {
  var rig = Rig { keeps: @keeps }
  rig.make(edit matcher, call)
  if call is :set_min_interval(camera, interval) and @history.intervals[camera].last() == interval {
    expect rig == Rig { keeps: @keeps }
  }

  is_accepted = @history.record(call, @max_spread)
  match call {
    :push(camera, time) if is_accepted => @check_arrival(rig, camera, time)
    :push(camera, time) => @check_refusal(rig, camera, time)
    :expire(now) => @check_expiry(rig, now)
    :pause(_) | :resume(_, _) | :pause_until(_, _) | :set_min_interval(_, _) => @check_unforced(rig)
  }

  @expect_nothing_held_in_vain()
  expect matcher.deadline() == @oldest().map(time => time + @max_wait)
}

fn World.check_refusal(self, rig: Rig, camera: Size, time: Int) {
  is_paused = @history.is_paused(camera) or time < @history.latest_end(camera)
  refused = Returned { camera, time, reason: if is_paused { :paused } else { :too_soon } }
  expect rig.returned == [refused] and rig.sets == []
}

fn World.check_arrival(edit self, rig: Rig, camera: Size, time: Int) {
  was_held = @held[camera]
  was_full = was_held.size == @cameras[camera].capacity
  @held[camera].push(time)
  @account_for(rig)
  expect rig.returned.all(frame => frame.reason is :used | :unmatched | :beaten | :overflow)
  expect rig.sets.all(set => not set.is_forced or set.times[camera] != absent)
  overflows = rig.returned_as(:overflow).size + rig.sets.count(set => set.is_forced)
  expect overflows <= if was_full { 1 } else { 0 }
  for (owner, taken) in rig.returned_as(:overflow) {
    lost = match @cameras[camera].loses {
      :oldest => was_held[0]
      :newest => time
    }

    expect owner == camera and taken == lost
    expect @held[camera].size == @cameras[camera].capacity
  }
}

fn World.check_expiry(edit self, rig: Rig, now: Int) {
  @account_for(rig)
  for (_, time) in rig.returned_as(:timed_out) { expect time + @max_wait <= now }
  for set in rig.sets {
    expect not set.is_forced or first_of(set.times) + @max_wait <= now
  }

  for stream in @held { expect stream.all(time => now < time + @max_wait) }
}

fn World.check_unforced(edit self, rig: Rig) {
  @account_for(rig)
  expect rig.returned.all(frame => frame.reason is :used | :unmatched | :beaten)
  expect rig.sets.all(set => not set.is_forced)
}

fn World.finish(edit self, take matcher: Matcher<Buffer>) {
  var rig = Rig { keeps: @keeps }
  matcher.finish(edit rig)
  @account_for(rig)
  expect @held.all(stream => stream.is_empty())
}

// The weight of each kind of call in a random run. Each column is a mix: `both` changes intervals
// and pauses cameras, `ending` gives some pauses their ends, and `full` has every kind.
table Draw       | plain: Int | changing: Int | pausing: Int | both: Int | ending: Int | full: Int {
  expire         | 1          | 1             | 1            | 1         | 1           | 1
  old_frame      | 1          | 1             | 1            | 1         | 1           | 1
  far_frame      | 1          | 1             | 1            | 1         | 1           | 1
  next_frame     | 13         | 9             | 13           | 9         | 13          | 9
  short_interval | 0          | 3             | 0            | 3         | 0           | 3
  any_interval   | 0          | 1             | 0            | 1         | 0           | 1
  pause          | 0          | 0             | 3            | 3         | 2           | 2
  resume         | 0          | 0             | 7            | 7         | 3           | 3
  pause_until    | 0          | 0             | 0            | 0         | 5           | 5
}

// Each camera's full ring loses one of these ends. `mix` is one of Draw's columns.
fn random_run(seed: Int, ends: [RingEnd], call_count: Size, mix: fn(Draw) -> Int) {
  var rng = random.new(seed), cameras = List<Camera>()
  for _ in 0..2 + rng.below(3) {
    loses = ends[rng.below(ends.size)]
    cameras.push(Camera { capacity: 1 + rng.below(7), min_interval: 1 + rng.below(6), loses })
  }

  var world = World.new(cameras, rng.below(9), rng.below(30))
  var matcher = Matcher<Buffer>.new(cameras, world.max_spread, world.max_wait)
  jitters = List.filled_by(cameras.size, _ => 1 + rng.below(12))
  weights = Draw.all.map(draw => F64(mix(draw)))
  for _ in 0..call_count {
    camera = rng.below(cameras.size)
    horizon = world.history.horizon(camera)
    call: Call = match Draw.all[rng.weighted(weights) else panic("a mix has no calls")] {
      :expire => :expire(horizon + rng.below(20))
      :old_frame => :push(camera, rng.below(horizon + 1))
      :far_frame => :push(camera, horizon + rng.below(30))
      :next_frame => :push(camera, horizon + rng.below(jitters[camera]))
      :short_interval => :set_min_interval(camera, 1 + rng.below(6))
      :any_interval => :set_min_interval(camera, 1 + rng.below(30))
      :pause => :pause(camera)
      :resume => :resume(camera, horizon + rng.below(30))
      :pause_until => :pause_until(camera, max(0, horizon - 5) + rng.below(30))
    }

    world.keeps = List.filled_by(rng.below(20), _ => rng.chance(0.5))
    world.make(edit matcher, call)
  }

  world.finish(matcher)
}

test "the rules hold through overflows, deadlines, bad timestamps and kept buffers" (seed: u32) {
  random_run(seed, [:oldest], 40, draw => draw.plain)
}

test "the rules hold when every full ring loses its newest frame" (seed: u32) {
  random_run(seed, [:newest], 40, draw => draw.plain)
}

test "the rules hold when the cameras differ in which frame they lose" (seed: u32) {
  random_run(seed, RingEnd.all, 40, draw => draw.plain)
}

test "the rules hold while cameras are paused and resumed" (seed: u32) {
  random_run(seed, RingEnd.all, 80, draw => draw.pausing)
}

test "the rules hold while intervals change" (seed: u32) {
  random_run(seed, RingEnd.all, 40, draw => draw.changing)
}

test "the rules hold while intervals change and cameras are paused" (seed: u32) {
  random_run(seed, RingEnd.all, 80, draw => draw.both)
}

test "the rules hold when pauses are given their ends" (seed: u32) {
  random_run(seed, RingEnd.all, 80, draw => draw.ending)
  random_run(seed, RingEnd.all, 80, draw => draw.full)
}

type Capacity = Int where 1 <= it <= 4

// Generated numbers lean toward the ends of their ranges, where a sum could overflow.
data Trial {
  settings: [(Capacity, Interval, RingEnd); 3],
  max_spread: Time,
  max_wait: Time,
  // Which frames each call keeps. Any later calls keep none.
  keeps: List<List<Bool>>,
}

// One generated list is too short once the unwanted calls are left out, as are those in a record.
type Batches = [List<Call>; 4]

// Makes the wanted calls, apart from any for a camera that it doesn't have.
fn Trial.run(self, batches: Batches, is_wanted: fn(Call) -> Bool) {
  cameras =
    @settings.map(((capacity, min_interval, loses)) => Camera { capacity, min_interval, loses })
  calls = batches.flat_map(batch => batch).filter(call => (call.camera() else 0) < cameras.size)
  var world = World.new(cameras, @max_spread, @max_wait)
  var matcher = Matcher<Buffer>.new(cameras, @max_spread, @max_wait)
  for at, call in calls.filter(is_wanted) {
    world.keeps = @keeps.get(at) else []
    world.make(edit matcher, call)
  }

  world.finish(matcher)
}

test "the rules hold for times of any size" (trial: Trial, batches: Batches) {
  trial.run(batches, call => call is :push(_, _) | :expire(_))
}

test "the rules hold for pauses at times of any size" (trial: Trial, batches: Batches) {
  trial.run(batches, call => call is not :set_min_interval(_, _))
}

test "the rules hold for new intervals of any size" (trial: Trial, batches: Batches) {
  trial.run(batches, _ => true)
}

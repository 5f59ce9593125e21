// Random runs with small rings, deadlines, bad timestamps and kept buffers. After every call, the
// rules are checked from outside, on the frames that were pushed and haven't come back.
import framesets { Camera, Matcher, RingEnd, Time, max_time }
import random
import ./model { Choice, Streams, first_of, last_of, spread_of }
import ./rig { Buffer, Rig }

data World {
  cameras: List<Camera>,
  max_spread: Int,
  max_wait: Int,
  held: Streams,
  // The earliest time that each camera's next frame may have.
  horizons: List<Int>,
  previous_set: Choice? = none,
  // Which of the frames that a call lends are kept.
  keeps: List<Bool> = [],
}

fn World.new(cameras: [Camera], max_spread: Int, max_wait: Int) -> World {
  held = List.filled(cameras.size, List<Int>())
  World { cameras, max_spread, max_wait, held, horizons: List.filled(cameras.size, 0) }
}

// Returns false if the frame has to be refused.
fn World.arrive(edit self, camera: Size, time: Int) -> Bool {
  if time < @horizons[camera] { return false }
  @held[camera].push(time)
  @horizons[camera] = time + @cameras[camera].min_interval
  true
}

// Checks what one call reported, and takes its frames out of those that are held.
fn World.account_for(edit self, rig: Rig) {
  sets_in_hand = model.all_sets(@held, @max_spread)
  var used = List<(Int, Int)>(), kept = List<(Int, Int)>()
  for set in rig.sets {
    expect set.times.size == @cameras.size and spread_of(set.times) <= @max_spread
    if @previous_set is some(previous) {
      expect first_of(previous) < first_of(set.times) and last_of(previous) < last_of(set.times)
      for camera, time in set.times { expect previous[camera] < time }
    }

    @previous_set = set.times
    for camera, time in set.times {
      is_kept = @keeps.get(used.size + kept.size) == true
      if is_kept { kept.push((camera, time)) } else { used.push((camera, time)) }
    }
  }

  expect rig.returned_as(:used) == used and rig.kept == kept
  for (camera, time) in kept + rig.returned.map(frame => (Int(frame.camera), Int(frame.time))) {
    position = @held[camera].find(time) else panic("{(camera, time)} wasn't held")
    _ = @held[camera].remove(position)
  }

  // Not even an overflow or a deadline may cost a set whose frames are all held.
  expect rig.set_times() + model.all_sets(@held, @max_spread) == sets_in_hand
}

// Some of the things that could happen next: each camera in a group sends one more frame, as near
// to a common time as it can, and then all of them stop. The checks below only need one that suits.
fn World.futures(self) -> List<Streams> {
  var futures = List<Streams>()
  for time in Set.of(@held.flat_map(stream => stream)) {
    for group in 0..1 << @cameras.size {
      var future = copy @held
      for camera, horizon in @horizons {
        is_in_group = ((group >> camera) & 1) == 1
        if is_in_group and horizon <= max_time { future[camera].push(max(horizon, time)) }
      }

      futures.push(future)
    }
  }

  futures
}

fn World.expect_nothing_held_in_vain(self) {
  futures = @futures()
  next_sets = futures.filter_map(future => model.next_set(future, @max_spread))

  // A set that could come out now is waiting for a tighter one.
  if model.next_set(@held, @max_spread) is some(waiting) {
    expect next_sets.any(set => spread_of(set) < spread_of(waiting))
  }

  possible_sets = futures.flat_map(future => model.allowed_sets(future, @max_spread))
  for camera, stream in @held {
    expect stream.size <= @cameras[camera].capacity
    for time in stream { expect possible_sets.any(set => set[camera] == time) }
    if stream.first() is some(oldest) {
      expect futures.any(future => is_chosen(future, @max_spread, camera, oldest))
    }
  }
}

fn is_chosen(streams: Streams, max_spread: Int, camera: Size, time: Int) -> Bool {
  model.all_sets(streams, max_spread).any(set => set[camera] == time)
}

fn World.push(edit self, edit matcher: Matcher<Buffer>, camera: Size, time: Int) {
  was_held = @held[camera]
  was_full = was_held.size == @cameras[camera].capacity
  var rig = Rig { keeps: @keeps }
  rig.send(edit matcher, camera, [time])
  if not @arrive(camera, time) {
    expect rig.returned.size == 1 and rig.returned_as(:too_soon) == [(camera, time)]
    return
  }

  @account_for(rig)
  expect rig.returned_as(:too_soon) == [] and rig.returned_as(:timed_out) == []
  overflows = rig.returned_as(:overflow).size + rig.sets.count(set => set.is_forced)
  expect overflows <= if was_full { 1 } else { 0 }
  for (owner, taken) in rig.returned_as(:overflow) {
    lost = match @cameras[camera].loses {
      :oldest => was_held[0]
      :newest => time
    }

    expect owner == camera and taken == lost
    expect @held[camera].size == @cameras[camera].capacity
  }
}

fn World.expire(edit self, edit matcher: Matcher<Buffer>, now: Int) {
  var rig = Rig { keeps: @keeps }
  matcher.expire(now, edit rig)
  @account_for(rig)
  for (_, time) in rig.returned_as(:timed_out) { expect time + @max_wait <= now }
  for set in rig.sets {
    expect not set.is_forced or first_of(set.times) + @max_wait <= now
  }

  for stream in @held { expect stream.all(time => now < time + @max_wait) }
}

fn World.finish(edit self, take matcher: Matcher<Buffer>) {
  var rig = Rig { keeps: @keeps }
  matcher.finish(edit rig)
  @account_for(rig)
  expect @held.all(stream => stream.is_empty())
}

// Each camera's full ring loses one of these ends.
fn random_run(seed: Int, ends: [RingEnd]) {
  var rng = random.new(seed), cameras = List<Camera>()
  for _ in 0..2 + rng.below(3) {
    loses = ends[rng.below(ends.size)]
    cameras.push(Camera { capacity: 1 + rng.below(7), min_interval: 1 + rng.below(6), loses })
  }

  var world = World.new(cameras, rng.below(9), rng.below(30))
  var matcher = Matcher<Buffer>.new(cameras, world.max_spread, world.max_wait)
  jitters = List.filled_by(cameras.size, _ => 1 + rng.below(12))
  for _ in 0..40 {
    camera = rng.below(cameras.size)
    horizon = world.horizons[camera]
    world.keeps = List.filled_by(rng.below(20), _ => rng.chance(0.5))
    match rng.below(16) {
      0 => world.expire(edit matcher, horizon + rng.below(20))
      1 => world.push(edit matcher, camera, rng.below(horizon + 1))
      2 => world.push(edit matcher, camera, horizon + rng.below(30))
      else => world.push(edit matcher, camera, horizon + rng.below(jitters[camera]))
    }

    world.expect_nothing_held_in_vain()
    oldest = world.held.flat_map(stream => stream).min()
    expect matcher.deadline() == oldest.map(time => time + world.max_wait)
  }

  world.finish(matcher)
}

test "the rules hold through overflows, deadlines, bad timestamps and kept buffers" (seed: u32) {
  random_run(seed, [:oldest])
}

test "the rules hold when every full ring loses its newest frame" (seed: u32) {
  random_run(seed, [:newest])
}

test "the rules hold when the cameras differ in which frame they lose" (seed: u32) {
  random_run(seed, RingEnd.all)
}

type Capacity = Int where 1 <= it <= 4
type Interval = Time where it >= 1
type CameraIndex = Int where 0 <= it < 3
type Step = push(CameraIndex, Time) | expire(Int) | keep(List<Bool>)

// Generated numbers lean toward the ends of their ranges, where a sum could overflow.
test "the rules hold for times of any size" (
  settings: [(Capacity, Interval, RingEnd); 3],
  max_spread: Time,
  max_wait: Time,
  steps: List<Step>,
) {
  cameras =
    settings.map(((capacity, min_interval, loses)) => Camera { capacity, min_interval, loses })
  var world = World.new(cameras, max_spread, max_wait)
  var matcher = Matcher<Buffer>.new(cameras, max_spread, max_wait)
  for step in steps {
    match step {
      :push(camera, time) => world.push(edit matcher, camera, time)
      :expire(now) => world.expire(edit matcher, now)
      :keep(keeps) => world.keeps = keeps
    }

    world.expect_nothing_held_in_vain()
  }

  world.finish(matcher)
}

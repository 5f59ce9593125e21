// With room for every frame and no deadline, the sets are the model's in every order of arrival.
import framesets { Camera, Matcher }
import random
import ./model { Choice, History, Streams }
import ./rig { Buffer, Call, Rig }

// `order` names the camera of each arrival.
fn matched_sets(
  streams: Streams,
  cameras: [Camera],
  max_spread: Int,
  order: [Int],
) -> List<Choice> {
  var rig = Rig {}, matcher = Matcher<Buffer>.new(cameras, max_spread)
  var sent = List.filled(streams.size, 0)
  for camera in order {
    rig.send(edit matcher, camera, [streams[camera][sent[camera]]])
    sent[camera] += 1
  }

  matcher.finish(edit rig)
  expect rig.returned.size == order.size and rig.sets.all(set => not set.is_forced)
  rig.set_times()
}

fn every_order(counts: List<Int>) -> List<List<Int>> {
  if counts.sum() == 0 { return [[]] }

  var orders = List<List<Int>>()
  for camera, count in counts {
    if count == 0 { continue }
    var rest = copy counts
    rest[camera] -= 1
    for order in every_order(rest) { orders.push(order + [camera]) }
  }

  orders
}

expect every_order([2, 1]).size == 3 and every_order([2, 2, 2]).size == 90

// The times in 0..limit whose bits are set.
fn stream_of(bits: Int, limit: Int) -> List<Int> {
  List.filled_by(limit, time => time).filter(time => ((bits >> time) & 1) == 1)
}

fn check_small_world(camera_count: Size, time_count: Size, max_frames: Size) {
  cameras = List.filled(camera_count, Camera { capacity: time_count })
  for bits in 0..1 << (camera_count * time_count) {
    streams = List.filled_by(camera_count, at => stream_of(bits >> (at * time_count), time_count))
    if streams.sum(stream => stream.size) > max_frames { continue }

    orders = every_order(streams.map(stream => stream.size))
    for max_spread in 0..time_count {
      expected = model.all_sets(streams, max_spread)
      for order in orders {
        expect matched_sets(streams, cameras, max_spread, order) == expected
      }
    }
  }
}

test "every order of up to 6 frames from two cameras, over 6 ticks" { check_small_world(2, 6, 6) }

test "every order of up to 5 frames from three cameras, over 4 ticks" { check_small_world(3, 4, 5) }

test "longer streams at different rates, in many orders" (seed: u32) {
  var rng = random.new(seed)
  camera_count = 1 + rng.below(5)
  max_spread = rng.below(12)
  var cameras = List<Camera>(), streams = Streams(), order = List<Int>()
  for camera in 0..camera_count {
    min_interval = 1 + rng.below(8)
    jitter = 1 + rng.below(10)
    var stream = List<Int>(), time = rng.below(10)
    while time < 50 {
      stream.push(time)
      order.push(camera)
      time += min_interval + rng.below(jitter)
    }

    cameras.push(Camera { capacity: stream.size, min_interval })
    streams.push(stream)
  }

  expected = model.all_sets(streams, max_spread)

  // First each camera is a whole run behind the one before it, and then the other way round.
  expect matched_sets(streams, cameras, max_spread, order) == expected
  expect matched_sets(streams, cameras, max_spread, order.reversed()) == expected
  for _ in 0..8 {
    rng.shuffle(edit order)
    expect matched_sets(streams, cameras, max_spread, order) == expected
  }
}

// How many in a hundred of a camera's steps are of each kind, in each mix of calls.
table Step          | pausing: F64 | changing: F64 | ending: F64 | full: F64 {
  frame             | 85.0         | 60.0          | 71.0        | 50.0
  pause_then_resume | 15.0         | 10.0          | 4.0         | 3.0
  pause_until       | 0.0          | 0.0           | 25.0        | 17.0
  new_interval      | 0.0          | 30.0          | 0.0         | 30.0
}

// One camera's calls, in order. Some of its pauses are empty, and its last may never end. A new
// interval comes with no regard for the frames around it, so some of those are too soon.
fn random_calls(
  edit rng: random.Rng,
  camera: Size,
  first_interval: Int,
  max_spread: Int,
  weights: [F64],
) -> List<Call> {
  var calls = List<Call>(), time = rng.below(10), min_interval = first_interval
  while time < 80 {
    match Step.all[rng.weighted(weights) else panic("a mix has no steps")] {
      :frame => {
        calls.push(:push(camera, time))
        time += min_interval + rng.below(6)
      }
      :pause_then_resume => {
        calls.push(:pause(camera))
        if rng.chance(0.1) { break }
        time += rng.below(20)
        calls.push(:resume(camera, time))
        time += rng.below(max_spread + 1)
      }
      :pause_until => {
        time += rng.below(20)
        calls.push(:pause_until(camera, if rng.chance(0.2) { rng.below(time + 1) } else { time }))
        time += rng.below(max_spread + 1)
      }
      :new_interval => {
        min_interval = 1 + rng.below(12)
        if calls.last() is some(:push(_, taken)) and rng.chance(0.5) { time = taken + min_interval }
        calls.push(:set_min_interval(camera, min_interval))
      }
    }
  }

  calls
}

// A random order of the cameras' calls, in which some cameras lag far behind. No resume follows a
// frame that's stamped at or after its time, but a pause with an end can fall anywhere.
fn interleave(edit rng: random.Rng, take calls: List<List<Call>>) -> List<Call> {
  speeds = calls.map(_ => 0.02 + rng.float())
  var order = List<Call>()
  while calls.any(own => not own.is_empty()) {
    camera = rng.below(calls.size)
    call = calls[camera].first() else continue
    is_early = call is :push(_, stamp)
      and calls.any(own => own.any(later => later is :resume(_, time) and time <= stamp))
    if not is_early and rng.float() < speeds[camera] { order.push(calls[camera].remove(0)) }
  }

  order
}

// `mix` is one of Step's columns.
fn check_calls_in_many_orders(seed: Int, mix: fn(Step) -> F64) {
  var rng = random.new(seed)
  max_spread = rng.below(12)
  intervals = List.filled_by(1 + rng.below(4), _ => 1 + rng.below(8))
  cameras = intervals.map(min_interval => Camera { capacity: 80, min_interval })
  calls = List.filled_by(cameras.size, camera => {
    random_calls(edit rng, camera, intervals[camera], max_spread, Step.all.map(mix))
  })

  var outcomes = Set<List<Choice>>()
  for _ in 0..8 {
    var rig = Rig {}, matcher = Matcher<Buffer>.new(cameras, max_spread)
    var history = History.new(intervals)
    for call in interleave(edit rng, calls) {
      rig.make(edit matcher, call)
      _ = history.record(call, max_spread)
    }

    matcher.finish(edit rig)
    expect rig.set_times() == history.all_sets(history.streams(), max_spread)
    expect rig.sets.all(set => not set.is_forced)
    outcomes.add(rig.set_times())
  }

  expect outcomes.size == 1
}

test "frames, pauses and resumes, in many orders" (seed: u32) {
  check_calls_in_many_orders(seed, step => step.pausing)
}

test "frames, pauses, resumes and new intervals, in many orders" (seed: u32) {
  check_calls_in_many_orders(seed, step => step.changing)
}

test "pauses with an end, wherever they fall among the other cameras' calls" (seed: u32) {
  check_calls_in_many_orders(seed, step => step.ending)
  check_calls_in_many_orders(seed, step => step.full)
}

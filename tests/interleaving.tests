// With room for every frame and no deadline, the sets are the model's in every order of arrival.
import framesets { Camera, Matcher }
import random
import ./model { Choice, Streams }
import ./rig { Buffer, Rig }

// `order` names the camera of each arrival.
fn matched_sets(
  streams: Streams,
  cameras: [Camera],
  max_spread: Int,
  order: [Int],
) -> List<Choice> {
  var rig = Rig {}, matcher = Matcher<Buffer>.new(cameras, max_spread)
  var sent = List.filled(streams.size, 0)
  for camera in order {
    rig.send(edit matcher, camera, [streams[camera][sent[camera]]])
    sent[camera] += 1
  }

  matcher.finish(edit rig)
  expect rig.returned.size == order.size and rig.sets.all(set => not set.is_forced)
  rig.set_times()
}

fn every_order(counts: List<Int>) -> List<List<Int>> {
  if counts.sum() == 0 { return [[]] }

  var orders = List<List<Int>>()
  for camera, count in counts {
    if count == 0 { continue }
    var rest = copy counts
    rest[camera] -= 1
    for order in every_order(rest) { orders.push(order + [camera]) }
  }

  orders
}

expect every_order([2, 1]).size == 3 and every_order([2, 2, 2]).size == 90

// The times in 0..limit whose bits are set.
fn stream_of(bits: Int, limit: Int) -> List<Int> {
  List.filled_by(limit, time => time).filter(time => ((bits >> time) & 1) == 1)
}

fn check_small_world(camera_count: Size, time_count: Size, max_frames: Size) {
  cameras = List.filled(camera_count, Camera { capacity: time_count })
  for bits in 0..1 << (camera_count * time_count) {
    streams = List.filled_by(camera_count, at => stream_of(bits >> (at * time_count), time_count))
    if streams.sum(stream => stream.size) > max_frames { continue }

    orders = every_order(streams.map(stream => stream.size))
    for max_spread in 0..time_count {
      expected = model.all_sets(streams, max_spread)
      for order in orders {
        expect matched_sets(streams, cameras, max_spread, order) == expected
      }
    }
  }
}

test "every order of up to 6 frames from two cameras, over 6 ticks" { check_small_world(2, 6, 6) }

test "every order of up to 5 frames from three cameras, over 4 ticks" { check_small_world(3, 4, 5) }

test "longer streams at different rates, in many orders" (seed: u32) {
  var rng = random.new(seed)
  camera_count = 1 + rng.below(5)
  max_spread = rng.below(12)
  var cameras = List<Camera>(), streams = Streams(), order = List<Int>()
  for camera in 0..camera_count {
    min_interval = 1 + rng.below(8)
    jitter = 1 + rng.below(10)
    var stream = List<Int>(), time = rng.below(10)
    while time < 50 {
      stream.push(time)
      order.push(camera)
      time += min_interval + rng.below(jitter)
    }

    cameras.push(Camera { capacity: stream.size, min_interval })
    streams.push(stream)
  }

  expected = model.all_sets(streams, max_spread)

  // First each camera is a whole run behind the one before it, and then the other way round.
  expect matched_sets(streams, cameras, max_spread, order) == expected
  expect matched_sets(streams, cameras, max_spread, order.reversed()) == expected
  for _ in 0..8 {
    rng.shuffle(edit order)
    expect matched_sets(streams, cameras, max_spread, order) == expected
  }
}

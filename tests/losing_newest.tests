// A camera whose full ring loses its newest frame keeps the ones that a late camera needs next.
import framesets { Camera, Matcher, RingEnd, Time }
import random
import ./rig { Buffer, Matched, Returned, Rig, cameras }

fn losing_newest(capacity: Size, min_interval: Time = 1) -> List<Camera> {
  [Camera { capacity, min_interval, loses: :newest }]
}

// Both cameras take frames at 0, 1, 2 and so on, and camera 1's arrive `delay` later.
fn run_with_late_camera(settings: [Camera], max_spread: Time, frame_count: Int, delay: Int) -> Rig {
  var rig = Rig {}, matcher = Matcher<Buffer>.new(settings, max_spread, max_wait: 50)
  for now in 0..frame_count + delay {
    if now < frame_count { rig.send(edit matcher, 0, [now]) }
    if now >= delay { rig.send(edit matcher, 1, [now - delay]) }
  }

  matcher.finish(edit rig)
  expect rig.returned.size == 2 * frame_count
  rig
}

fn exact_sets(from: Int, count: Size) -> List<Matched> {
  List.filled_by(count, at => Matched { times: [from + at, from + at], is_forced: false })
}

test "a short ring that loses its newest doesn't starve a late camera" {
  rig = run_with_late_camera(losing_newest(8) + cameras(1), 5, frame_count: 1_000, delay: 15)
  expect rig.sets.size == 725 and rig.sets.count(set => set.is_forced) == 709
  expect rig.sets[..9] == exact_sets(0, 8) + [Matched { times: [16, 11], is_forced: true }]
}

test "however late a camera is, each slot of the other's ring gives a set per delay" (seed: u32) {
  var rng = random.new(seed)
  (capacity, delay, max_spread) = (1 + rng.below(10), rng.below(40), rng.below(10))
  rounds = 10
  settings = losing_newest(capacity) + cameras(1)
  rig = run_with_late_camera(settings, max_spread, rounds * (delay + 1), delay)
  expect rig.sets.size >= rounds * min(capacity, delay + 1)
  expect rig.sets[..capacity] == exact_sets(0, capacity)
}

test "by default, a short ring gives a late camera no set until the prompt one stops" {
  rig = run_with_late_camera(cameras(2), 5, frame_count: 1_000, delay: 15)
  expect rig.sets == exact_sets(992, 8)
}

test "a full ring gives back the frame that just arrived, and keeps the older ones" {
  settings = losing_newest(2) + cameras(1)
  var rig = Rig {}, matcher = Matcher<Buffer>.new(settings, max_spread: 5, max_wait: 50)
  rig.send(edit matcher, 0, [0, 10, 20])
  expect rig.returned_as(:overflow) == [(0, 20)]
  rig.send(edit matcher, 0, [30])
  expect rig.returned_as(:overflow) == [(0, 20), (0, 30)]
  rig.send(edit matcher, 1, [0])
  rig.send(edit matcher, 0, [40])
  rig.send(edit matcher, 1, [10, 20])
  expect rig.returned_as(:unmatched) == [(1, 20)]
  rig.send(edit matcher, 1, [30])
  expect rig.returned_as(:unmatched) == [(1, 20), (1, 30)]
  rig.send(edit matcher, 1, [40])
  expect rig.set_times() == [[0, 0], [10, 10], [40, 40]] and rig.sets.all(set => not set.is_forced)
  matcher.finish(edit rig)
}

test "by default, the same frames give only their last two sets" {
  settings = cameras(1, capacity: 2) + cameras(1)
  var rig = Rig {}, matcher = Matcher<Buffer>.new(settings, max_spread: 5, max_wait: 50)
  rig.send(edit matcher, 0, [0, 10, 20, 30])
  rig.send(edit matcher, 1, [0])
  rig.send(edit matcher, 0, [40])
  rig.send(edit matcher, 1, [10, 20, 30, 40])
  matcher.finish(edit rig)
  expect rig.set_times() == [[30, 30], [40, 40]]
}

test "a full ring sends out a waiting set before it loses its newest" {
  settings = losing_newest(1) + cameras(1)
  var rig = Rig {}, matcher = Matcher<Buffer>.new(settings, max_spread: 5, max_wait: 50)
  rig.send(edit matcher, 1, [100])
  rig.send(edit matcher, 0, [104])
  expect rig.sets == []
  rig.send(edit matcher, 0, [106])
  expect rig.sets == [Matched { times: [104, 100], is_forced: true }]
  expect rig.returned.size == 2 and matcher.deadline() == 156
  matcher.finish(edit rig)
}

test "a lost frame's only partner goes back with it, and min_interval counts from it" {
  settings = losing_newest(1, min_interval: 10) + cameras(2)
  var rig = Rig {}, matcher = Matcher<Buffer>.new(settings, max_spread: 5, max_wait: 50)
  rig.send(edit matcher, 0, [0])
  rig.send(edit matcher, 1, [0, 10])
  expect rig.returned == []
  rig.send(edit matcher, 0, [10])
  expect rig.returned == [
    Returned { camera: 0, time: 10, reason: :overflow },
    Returned { camera: 1, time: 10, reason: :unmatched },
  ]

  rig.send(edit matcher, 0, [15])
  expect rig.returned_as(:too_soon) == [(0, 15)]
  rig.send(edit matcher, 2, [0])
  expect rig.set_times() == [[0, 0, 0]]
  matcher.finish(edit rig)
}

test "a lost frame's partners go back from the middle of their ring, unless they have another" {
  settings = losing_newest(1, min_interval: 20) + cameras(2)
  var rig = Rig {}, matcher = Matcher<Buffer>.new(settings, max_spread: 5)
  rig.send(edit matcher, 0, [0])
  rig.send(edit matcher, 1, [0, 5, 15, 25, 35])
  expect rig.returned == []
  rig.send(edit matcher, 0, [20])
  expect rig.returned_as(:unmatched) == [(1, 15), (1, 25)]
  matcher.finish(edit rig)
}

test "losing the newest costs every set if a ring fills long before a slow camera's frame" {
  (loses, set_count) = each((RingEnd.oldest, 10), (RingEnd.newest, 0))
  settings = [Camera { capacity: 8, loses }, Camera { capacity: 8 }]
  var rig = Rig {}, matcher = Matcher<Buffer>.new(settings, max_spread: 5)
  for now in 0..1_000 {
    rig.send(edit matcher, 0, [now])

    // Any sooner, and it could be matched with the fast camera's next frame.
    if now % 100 == 99 { rig.send(edit matcher, 1, [now - 5]) }
  }

  matcher.finish(edit rig)
  expect rig.sets.size == set_count
}

// A caller that gives `push` the present time is safe from a frame that's stamped in the future.
import framesets { Camera, Matcher, max_time }
import random
import ./rig { Buffer, Matched, Returned, Rig, cameras }

test "the sets keep coming after a frame that's stamped far in the future" {
  var rig = Rig {}, matcher = Matcher<Buffer>.new(cameras(2), max_spread: 5, max_wait: 50)
  rig.send_at(edit matcher, 0, 100, now: 101)
  rig.send_at(edit matcher, 0, 1_000_000, now: 111)
  expect rig.returned == [Returned { camera: 0, time: 1_000_000, reason: :from_future }]
  expect matcher.deadline() == 150
  rig.send_at(edit matcher, 0, 120, now: 121)
  expect matcher.deadline() == 150

  rig.send_at(edit matcher, 1, 100, now: 125)
  expect rig.set_times() == [[100, 100]]
  rig.send_at(edit matcher, 1, 110, now: 125)
  expect rig.returned_as(:unmatched) == [(1, 110)]
  rig.send_at(edit matcher, 1, 120, now: 125)
  expect rig.set_times() == [[100, 100], [120, 120]]
  expect rig.returned.size == 6 and matcher.deadline() is none
  matcher.finish(edit rig)
}

test "a frame from the future isn't too soon, and min_interval doesn't count from it" {
  slow_and_fast = cameras(1, min_interval: 10) + cameras(1)
  var rig = Rig {}, matcher = Matcher<Buffer>.new(slow_and_fast, max_spread: 5, max_wait: 50)
  rig.send_at(edit matcher, 0, 100, now: 100)
  rig.send_at(edit matcher, 0, 105, now: 104)
  rig.send_at(edit matcher, 0, 111, now: 110)
  rig.send_at(edit matcher, 0, 110, now: 110)
  expect rig.returned.size == 2 and rig.returned_as(:from_future) == [(0, 105), (0, 111)]
  matcher.finish(edit rig)
  expect rig.returned_as(:unmatched) == [(0, 100), (0, 110)]
}

test "the present time isn't remembered, and times nothing out" {
  var rig = Rig {}, matcher = Matcher<Buffer>.new(cameras(2), max_spread: 5, max_wait: 50)
  rig.send_at(edit matcher, 0, 100, now: 100)
  rig.send_at(edit matcher, 1, 100, now: 500)
  expect rig.sets == [Matched { times: [100, 100], is_forced: false }]
  rig.send(edit matcher, 0, [900])
  expect rig.returned.size == 2 and matcher.deadline() == 950
  matcher.finish(edit rig)
}

// Pushes a frame that's stamped later than `now`, which has to come back with nothing else.
fn send_wild_frame(edit matcher: Matcher<Buffer>, edit rng: random.Rng, now: Int) {
  camera = rng.below(matcher.camera_count())
  time = if rng.chance(0.8) { now + 1 + rng.below(10) } else { max_time - rng.below(3) }
  var rig = Rig {}
  rig.send_at(edit matcher, camera, time, now)
  expect rig == Rig { returned: [Returned { camera, time, reason: :from_future }] }
}

// The plain matcher gets neither the wild frames nor the present time.
test "a run with frames from the future goes just as it does without them" (seed: u32) {
  var rng = random.new(seed)
  settings = List.filled_by(1 + rng.below(4), _ => {
    Camera { capacity: 1 + rng.below(4), min_interval: 1 + rng.below(4) }
  })

  (max_spread, max_wait) = (rng.below(9), rng.below(30))
  var rig = Rig {}, matcher = Matcher<Buffer>.new(settings, max_spread, max_wait)
  var plain_rig = Rig {}, plain = Matcher<Buffer>.new(settings, max_spread, max_wait)
  var times = List.filled(settings.size, 0)
  for _ in 0..100 {
    camera = rng.below(settings.size)
    match rng.below(10) {
      0 => {
        matcher.expire(times[camera], edit rig)
        plain.expire(times[camera], edit plain_rig)
      }
      1 | 2 => send_wild_frame(edit matcher, edit rng, times[camera])
      else => {
        times[camera] += rng.below(10)
        delay = if rng.chance(0.5) { 0 } else { rng.below(60) }
        rig.send_at(edit matcher, camera, times[camera], now: times[camera] + delay)
        plain_rig.send(edit plain, camera, [times[camera]])
      }
    }

    expect rig == plain_rig and matcher.deadline() == plain.deadline()
  }

  matcher.finish(edit rig)
  plain.finish(edit plain_rig)
  expect rig == plain_rig
}

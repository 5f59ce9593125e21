// Worked examples of giving a camera a new min_interval during a run.
import framesets { Camera, Matcher, max_time }
import sim
import tasks
import ./rig {
  Buffer, Returned, Rig, absent, cameras, matcher_after_first_set, matcher_of, unforced,
}

test "a shorter interval lets the cameras speed up" {
  var rig = Rig {}, matcher = matcher_after_first_set()
  for camera in 0..2 { matcher.set_min_interval(camera, 4, edit rig) }
  for camera in 0..2 { rig.send(edit matcher, camera, [110]) }
  for camera in 0..2 { rig.send(edit matcher, camera, [114 + camera]) }
  expect rig.sets == unforced([[110, 110], [114, 115]])
  rig.send(edit matcher, 0, [117])
  expect rig.returned_as(:too_soon) == [(0, 117)]
  matcher.finish(edit rig)
}

test "a longer interval counts from the last accepted frame" {
  var rig = Rig {}, matcher = matcher_after_first_set()
  matcher.set_min_interval(0, 30, edit rig)
  rig.send(edit matcher, 0, [129, 130])
  expect rig.returned_as(:too_soon) == [(0, 129)]
  rig.send(edit matcher, 1, [130])
  expect rig.sets == unforced([[130, 130]])
  rig.send(edit matcher, 1, [140])
  expect rig.returned_as(:unmatched) == [(1, 140)]
  matcher.finish(edit rig)
}

test "a longer interval gives back the frames that it leaves with no possible set" {
  var rig = Rig {}, matcher = matcher_after_first_set()
  rig.send(edit matcher, 1, [110, 120, 130])
  expect rig == Rig {} and matcher.deadline() == 160
  matcher.set_min_interval(0, 35, edit rig)
  expect rig.returned_as(:unmatched) == [(1, 110), (1, 120)] and matcher.deadline() == 180
  rig.send(edit matcher, 0, [135])
  expect rig.sets == unforced([[135, 130]])
  matcher.finish(edit rig)
}

test "a longer interval puts off a later pause" {
  var rig = Rig {}, matcher = matcher_after_first_set()
  matcher.set_min_interval(1, 30, edit rig)
  matcher.pause(1, edit rig)
  rig.send(edit matcher, 0, [120, 130])
  expect rig.returned_as(:unmatched) == [(0, 120)] and rig.sets == unforced([[130, absent]])
  matcher.finish(edit rig)
}

test "a new interval moves neither end of a pause, and doesn't judge the first frame after it" {
  is_after_resume = each(false, true)
  var rig = Rig {}, matcher = matcher_after_first_set()
  matcher.pause(1, edit rig)
  if not is_after_resume { matcher.set_min_interval(1, 50, edit rig) }
  rig.send(edit matcher, 0, [110])
  expect rig.sets == unforced([[110, absent]])
  matcher.resume(1, 120, edit rig)
  if is_after_resume { matcher.set_min_interval(1, 50, edit rig) }
  for camera in 0..2 { rig.send(edit matcher, camera, [120]) }
  expect rig.sets == unforced([[110, absent], [120, 120]])
  rig.send(edit matcher, 1, [169, 170])
  expect rig.returned_as(:too_soon) == [(1, 169)] and matcher.deadline() == 220
  matcher.finish(edit rig)
}

test "a longer interval ends a set's wait, and the same one does nothing" {
  var rig = Rig {}, matcher = matcher_of(cameras(2))
  rig.send(edit matcher, 0, [100])
  rig.send(edit matcher, 1, [104])
  matcher.set_min_interval(0, 1, edit rig)
  expect rig == Rig {}
  matcher.set_min_interval(0, 20, edit rig)
  expect rig.sets == unforced([[100, 104]])
  matcher.finish(edit rig)
}

test "before a camera's first frame, only its latest interval matters" {
  var rig = Rig {}, matcher = matcher_of(cameras(2, min_interval: 10))
  for min_interval in [200, 3] { matcher.set_min_interval(0, min_interval, edit rig) }
  rig.send(edit matcher, 0, [0, 2, 3])
  expect rig == Rig { returned: [Returned { camera: 0, time: 2, reason: :too_soon }] }
  matcher.finish(edit rig)
}

// If 0:110 were accepted, it would have a set only where 1:110 hadn't already gone back.
test "a time that was too soon stays so, whenever the other camera's frame arrives" {
  arrival = each(0..3)
  var rig = Rig {}, matcher = matcher_after_first_set()
  for step, min_interval in [10, 30, 10] {
    matcher.set_min_interval(0, min_interval, edit rig)
    if step == arrival { rig.send(edit matcher, 1, [110]) }
  }

  rig.send(edit matcher, 0, [110, 129, 130, 140])
  rig.send(edit matcher, 1, [130, 140])
  expect rig.returned_as(:too_soon) == [(0, 110), (0, 129)]
  expect rig.sets == unforced([[130, 130], [140, 140]])
  matcher.finish(edit rig)
}

test "a shorter interval brings a pause forward only once its camera has sent a frame" {
  var rig = Rig {}, matcher = matcher_after_first_set()
  for camera in 0..2 { matcher.set_min_interval(camera, 1, edit rig) }
  for min_interval in [30, 4] { matcher.set_min_interval(1, min_interval, edit rig) }
  (frames, start) = each((List<Int>(), 130), ([130], 136))
  rig.send(edit matcher, 1, frames)
  matcher.pause(1, edit rig)
  rig.send(edit matcher, 0, [start - 1, start])
  expect rig.set_times().filter(times => times.has(absent)) == [[start, absent]]
  matcher.finish(edit rig)
}

test "a longer interval strands frames behind a set that waits for a late camera" {
  var rig = Rig {}, matcher = matcher_after_first_set(camera_count: 3)
  rig.send(edit matcher, 0, [110])
  rig.send(edit matcher, 1, [110, 120, 130, 140])
  matcher.set_min_interval(0, 35, edit rig)
  expect rig.returned_as(:unmatched) == [(1, 120), (1, 130)] and rig.returned.size == 2
  rig.send(edit matcher, 2, [110])
  expect rig.sets == unforced([[110, 110, 110]])
  matcher.finish(edit rig)
}

test "a longer interval counts from a newest frame that overflowed" {
  var rig = Rig {}, matcher = matcher_of([Camera { capacity: 1, loses: :newest }] + cameras(1))
  rig.send(edit matcher, 0, [100, 110])
  matcher.set_min_interval(0, 30, edit rig)
  rig.send(edit matcher, 0, [139, 140])
  expect rig.returned_as(:too_soon) == [(0, 139)]
  expect rig.returned_as(:overflow) == [(0, 110), (0, 140)]
  matcher.finish(edit rig)
}

test "an interval that reaches past the last possible time can't be taken back" {
  var rig = Rig {}, matcher = matcher_after_first_set()
  rig.send(edit matcher, 1, [110, max_time])
  matcher.set_min_interval(0, max_time, edit rig)
  expect rig.returned_as(:unmatched) == [(1, 110), (1, max_time)]
  matcher.set_min_interval(0, 10, edit rig)
  rig.send(edit matcher, 0, [max_time])
  expect rig.returned_as(:too_soon) == [(0, max_time)]
  matcher.finish(edit rig)
}

test "an interval or a camera that's out of range panics" {
  sim.allow_panics(1)
  (camera, min_interval) = each((0, 0), (0, -1), (0, max_time + 1), (2, 10))
  expect tasks.isolated(() => {
    var rig = Rig {}, matcher = matcher_of(cameras(2))
    matcher.set_min_interval(camera, min_interval, edit rig)
    matcher.finish(edit rig)
  }) fails
}

// In microseconds, for 30 and 50 frames a second.
const slow = 33_333
const fast = 20_000

// Camera 2 goes fast for half a minute, from its frame 30 to its frame 1,530, and its frames arrive
// 45 ms late. `changes` has the interval that it's given just before a frame's push.
fn run_with_burst(changes: [(Int, Int)]) -> Rig {
  var frames = List<(Int, Int, Int)>()
  for camera in 0..3 {
    var time = 1_000 * camera, number = 0
    while time < 32_000_000 {
      frames.push((camera, number, time))
      time += if camera == 2 and 30 <= number < 1_530 { fast } else { slow }
      number += 1
    }
  }

  frames.sort_by(((camera, _, time)) => time + if camera == 2 { 45_000 } else { 0 })
  var rig = Rig {}
  var matcher = Matcher<Buffer>.new(cameras(3, min_interval: slow), max_spread: 12_000)
  for (camera, number, time) in frames {
    for (at, min_interval) in changes {
      if camera == 2 and number == at { matcher.set_min_interval(2, min_interval, edit rig) }
    }

    rig.send(edit matcher, camera, [time])
  }

  matcher.finish(edit rig)
  rig
}

test "calls at the times that the README advises lose no frame and no set" {
  rig = run_with_burst([(30, fast), (1_531, slow)])
  expect rig.returned_as(:too_soon) == [] and rig.sets.size == 960
  expect rig.sets == run_with_burst([(0, 1)]).sets
  expect run_with_burst([]).returned_as(:too_soon).size == 750
}

test "a shorter interval that's a frame late, or a longer one that's a frame early, costs a frame" {
  (shorter_at, longer_at) = each((31, 1_531), (30, 1_530))
  expect run_with_burst([(shorter_at, fast), (longer_at, slow)]).returned_as(:too_soon).size == 1
}

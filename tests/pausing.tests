// Worked examples of pausing a camera while the others go on.
import framesets { Camera, Matcher, RingEnd, max_time }
import ./rig {
  Buffer, Matched, Returned, Rig, absent, cameras, matcher_after_first_set, matcher_of, unforced,
}

test "a paused camera's last frame is still matched, however late the pause is called" {
  is_pause_last = each(false, true)
  var rig = Rig {}, matcher = matcher_of(cameras(3, min_interval: 10))
  rig.send(edit matcher, 2, [100])
  if not is_pause_last { matcher.pause(2, edit rig) }
  rig.send(edit matcher, 0, [101, 111])
  expect rig.returned == []
  rig.send(edit matcher, 1, [102])
  expect rig.sets == unforced([[101, 102, 100]])
  rig.send(edit matcher, 1, [112])
  if is_pause_last { matcher.pause(2, edit rig) }
  expect rig.sets == unforced([[101, 102, 100], [111, 112, absent]])
  matcher.finish(edit rig)
}

test "pausing a dead camera sends out the sets that were waiting for it" {
  var rig = Rig {}, matcher = matcher_of(cameras(3, min_interval: 10))
  for camera in 0..3 { rig.send(edit matcher, camera, [100]) }
  for time in [110, 120, 130] {
    for camera in 0..2 { rig.send(edit matcher, camera, [time + camera]) }
  }

  matcher.expire(160, edit rig)
  expect rig.returned_as(:timed_out) == [(0, 110)] and rig.returned_as(:unmatched) == [(1, 111)]
  expect rig.sets.size == 1
  matcher.pause(2, edit rig)
  expect rig.sets == unforced([[100, 100, 100], [120, 121, absent], [130, 131, absent]])
  expect rig.returned.size == 9 and matcher.deadline() is none
  matcher.finish(edit rig)
}

test "a frame goes back as paused until its camera's pause has ended" {
  var rig = Rig {}, matcher = matcher_of(cameras(2, min_interval: 10))
  matcher.pause(1, edit rig)
  rig.send(edit matcher, 0, [100])
  expect rig.sets == unforced([[100, absent]])
  rig.send(edit matcher, 1, [100])
  rig.send_at(edit matcher, 1, 300, now: 200)
  expect rig.returned_as(:paused) == [(1, 100)] and rig.returned_as(:from_future) == [(1, 300)]

  matcher.resume(1, 90, edit rig)
  rig.send(edit matcher, 1, [100, 101, 99])
  expect rig.returned_as(:paused) == [(1, 100), (1, 100), (1, 99)]
  expect rig.returned_as(:unmatched) == [(1, 101)]
  for camera in 0..2 { rig.send(edit matcher, camera, [110 + camera]) }
  expect rig.sets.size == 2

  matcher.resume(1, 500, edit rig)
  for camera in 0..2 { rig.send(edit matcher, camera, [120 + camera]) }
  expect rig.sets == unforced([[100, absent], [110, 111], [120, 121]])
  matcher.finish(edit rig)
}

test "no set crosses the end of a pause" {
  var rig = Rig {}, matcher = matcher_of(cameras(3, min_interval: 10))
  matcher.pause(2, edit rig)
  rig.send(edit matcher, 0, [99])
  matcher.resume(2, 100, edit rig)
  expect rig.returned == []
  rig.send(edit matcher, 1, [101])
  expect rig.returned_as(:unmatched) == [(0, 99), (1, 101)]
  matcher.finish(edit rig)
}

test "resuming gives back a frame that it leaves with no possible set" {
  var rig = Rig {}, matcher = matcher_of(cameras(3, min_interval: 10))
  matcher.pause(2, edit rig)
  rig.send(edit matcher, 0, [89])
  rig.send(edit matcher, 1, [91])
  expect rig.sets == unforced([[89, 91, absent]])
  rig.send(edit matcher, 0, [99])
  expect rig.returned.size == 2
  matcher.resume(2, 100, edit rig)
  expect rig.returned_as(:unmatched) == [(0, 99)]
  matcher.finish(edit rig)
}

test "pausing ends a set's wait, and every camera can be paused at once" {
  var rig = Rig {}, matcher = matcher_of(cameras(2))
  rig.send(edit matcher, 0, [100])
  rig.send(edit matcher, 1, [104])
  expect rig.sets == []
  matcher.pause(0, edit rig)
  expect rig.sets == unforced([[100, 104]])
  rig.send(edit matcher, 1, [105])
  expect rig.returned_as(:unmatched) == [(1, 105)]
  rig.send(edit matcher, 1, [106])
  expect rig.sets.size == 2

  for _ in 0..2 { matcher.pause(1, edit rig) }
  matcher.resume(0, 200, edit rig)
  rig.send(edit matcher, 0, [200])
  expect rig.sets == unforced([[100, 104], [absent, 106], [200, absent]])
  matcher.finish(edit rig)
}

test "a full ring doesn't force out a set that lacks its camera" {
  var rig = Rig {}, matcher = matcher_of(cameras(2) + cameras(1, capacity: 1))
  matcher.pause(2, edit rig)
  rig.send(edit matcher, 0, [100])
  rig.send(edit matcher, 1, [104])
  matcher.resume(2, 110, edit rig)
  rig.send(edit matcher, 2, [110, 120])
  expect rig == Rig { returned: [Returned { camera: 2, time: 110, reason: :overflow }] }
  matcher.expire(150, edit rig)
  expect rig.sets == [Matched { times: [100, 104, absent], is_forced: true }]
  expect matcher.deadline() == 170
  matcher.finish(edit rig)
}

test "a cut gives back the frames on both its sides, while an earlier set waits for a late camera" {
  var rig = Rig {}, matcher = matcher_of(cameras(4, min_interval: 10))
  rig.send(edit matcher, 0, [98, 109])
  rig.send(edit matcher, 1, [99, 112])
  rig.send(edit matcher, 2, [100])
  expect rig.returned == []
  matcher.pause(2, edit rig)
  expect rig.returned_as(:unmatched) == [(0, 109), (1, 112)]
  rig.send(edit matcher, 3, [100])
  expect rig.sets == unforced([[98, 99, 100, 100]])
  matcher.finish(edit rig)
}

test "an overflow in a later stretch gives back the frame that it strands there" {
  (loses, lost) = each((RingEnd.oldest, 110), (RingEnd.newest, 120))
  settings = cameras(3, min_interval: 10) + [Camera { capacity: 1, min_interval: 10, loses }]
  var rig = Rig {}, matcher = matcher_of(settings)
  for camera in 2..4 {
    matcher.pause(camera, edit rig)
    matcher.resume(camera, 110, edit rig)
  }

  rig.send(edit matcher, 0, [100])
  for camera in 2..4 { rig.send(edit matcher, camera, [110, 120]) }
  expect rig.returned == [
    Returned { camera: 3, time: lost, reason: :overflow },
    Returned { camera: 2, time: lost, reason: :unmatched },
  ]
  matcher.finish(edit rig)
}

// Camera 2 takes no frames from 1,000 to 1,999, and its frames arrive 25 late.
fn run_with_gap(is_told: Bool) -> Rig {
  var rig = Rig {}, matcher = matcher_of(cameras(3, min_interval: 10))
  for now in 0..3_025 {
    for camera, delay in [0, 3, 25] {
      time = now - delay
      is_taken = 0 <= time < 3_000 and time % 10 == camera
      if not is_taken or (camera == 2 and 1_000 <= time < 2_000) { continue }

      if is_told and time == 2_000 { matcher.resume(2, 2_000, edit rig) }
      rig.send(edit matcher, camera, [time])
      if is_told and time == 992 { matcher.pause(2, edit rig) }
    }
  }

  matcher.finish(edit rig)
  rig
}

test "two cameras keep their sets while a late third one is off" {
  rig = run_with_gap(is_told: true)
  expect rig.sets.size == 299 and rig.sets.all(set => not set.is_forced)
  pairs = rig.set_times().filter(times => times.has(absent))
  expect pairs.size == 99
  for at, times in pairs { expect times == [1_010 + 10 * at, 1_011 + 10 * at, absent] }
  unused = rig.returned.filter(frame => frame.reason != :used)
  expect unused.map(frame => Int(frame.time)) == [1_000, 1_001]
  expect run_with_gap(is_told: false).sets.size == 200
}

test "a huge max_spread or min_interval puts a pause off for good" {
  (max_spread, min_interval) = each((max_time, 1), (0, max_time))
  var rig = Rig {}
  var matcher = Matcher<Buffer>.new(cameras(1) + cameras(1, 8, min_interval), max_spread)
  for camera in 0..2 { rig.send(edit matcher, camera, [100]) }
  matcher.pause(1, edit rig)
  rig.send(edit matcher, 0, [200, max_time])
  expect rig.returned_as(:unmatched) == [(0, 200), (0, max_time)]
  matcher.resume(1, 300, edit rig)
  rig.send(edit matcher, 1, [max_time])
  expect rig.returned_as(:paused) == [(1, max_time)]
  matcher.finish(edit rig)
}

test "a pause can be given an end that another camera has already reached" {
  var rig = Rig {}, matcher = matcher_after_first_set()
  rig.send(edit matcher, 0, [110, 120, 130])
  rig.send(edit matcher, 1, [110])
  expect rig.sets == unforced([[110, 110]])
  matcher.pause_until(1, 130, edit rig)
  expect rig.sets == unforced([[110, 110], [120, absent]]) and matcher.deadline() == 180
  rig.send(edit matcher, 1, [130])
  expect rig.sets == unforced([[110, 110], [120, absent], [130, 130]])
  matcher.finish(edit rig)
}

test "the sets are the same if that end still lies ahead" {
  var rig = Rig {}, matcher = matcher_after_first_set()
  rig.send(edit matcher, 1, [110])
  matcher.pause_until(1, 130, edit rig)
  rig.send(edit matcher, 1, [130])
  rig.send(edit matcher, 0, [110, 120, 130])
  expect rig.sets == unforced([[110, 110], [120, absent], [130, 130]])
  matcher.finish(edit rig)
}

test "a strobed camera that's off for less time than its delay loses no frame" {
  var rig = Rig {}, matcher = matcher_of(cameras(2, min_interval: 10))
  for now in 0..20_025 by 5 {
    for camera, (period, delay) in [(10, 0), (20, 25)] {
      time = now - delay
      if not (0 <= time < 20_000 and time % period == 0) { continue }

      matcher.expire(now, edit rig)
      rig.send_at(edit matcher, camera, time, now)
      if camera == 1 { matcher.pause_until(1, time + period, edit rig) }
    }
  }

  expect rig.sets
    == unforced(List.filled_by(2_000, at => [10 * at, if at % 2 == 0 { 10 * at } else { absent }]))
  expect rig.returned_as(:used).size == 3_000
  matcher.finish(edit rig)
}

test "a pause whose end is before its beginning is empty" {
  var rig = Rig {}, matcher = matcher_after_first_set()
  rig.send(edit matcher, 0, [110, 120])
  matcher.pause_until(1, 50, edit rig)
  rig.send(edit matcher, 1, [109])
  expect rig == Rig { returned: [Returned { camera: 1, time: 109, reason: :paused }] }
  rig.send(edit matcher, 1, [110, 120])
  expect rig.sets == unforced([[110, 110], [120, 120]])
  matcher.finish(edit rig)
}

test "an end in the past cuts between frames that are already held" {
  var rig = Rig {}, matcher = matcher_after_first_set(3)
  for (camera, time) in [(0, 110), (1, 111), (0, 129), (1, 131)] {
    rig.send(edit matcher, camera, [time])
  }

  expect rig == Rig {}
  matcher.pause_until(2, 130, edit rig)
  expect rig.sets == unforced([[110, 111, absent]])
  expect rig.returned_as(:unmatched) == [(0, 129), (1, 131)]
  rig.send(edit matcher, 2, [129, 131])
  expect rig.returned_as(:paused) == [(2, 129)]
  expect rig.returned_as(:unmatched) == [(0, 129), (1, 131), (2, 131)]
  for camera in 0..3 { rig.send(edit matcher, camera, [140 + camera]) }
  expect rig.sets == unforced([[110, 111, absent], [140, 141, 142]])
  matcher.finish(edit rig)
}

test "for a paused camera, a pause with an end is just a resume" {
  var rig = Rig {}, matcher = matcher_after_first_set()
  matcher.pause(1, edit rig)
  rig.send(edit matcher, 0, [110, 120])
  expect rig.sets == unforced([[110, absent], [120, absent]])
  matcher.pause_until(1, 115, edit rig)
  next = each(121, 130)
  rig.send(edit matcher, 1, [120, next])
  expect rig.returned_as(:paused) == [(1, 120)]
  rig.send(edit matcher, 0, [130])
  expect rig.sets[2..] == unforced(if next == 130 { [[130, 130]] } else { [] })
  matcher.finish(edit rig)
}

test "a pause's end is final, whichever call gave it" {
  var rig = Rig {}, matcher = matcher_after_first_set()
  is_one_call = each(false, true)
  if is_one_call {
    matcher.pause_until(1, 1_000_000, edit rig)
  } else {
    matcher.pause(1, edit rig)
    matcher.resume(1, 1_000_000, edit rig)
  }

  matcher.resume(1, 200, edit rig)
  rig.send(edit matcher, 1, [200])
  rig.send(edit matcher, 0, [200])
  expect rig.returned_as(:paused) == [(1, 200)] and rig.sets == unforced([[200, absent]])

  matcher.pause(1, edit rig)
  matcher.resume(1, 210, edit rig)
  matcher.pause_until(1, 210, edit rig)
  rig.send(edit matcher, 1, [210])
  expect rig.returned_as(:paused) == [(1, 200), (1, 210)]
  matcher.finish(edit rig)
}

test "a pause with an end can follow another that isn't over" {
  var rig = Rig {}, matcher = matcher_after_first_set()
  for end in [130, 150] { matcher.pause_until(1, end, edit rig) }
  rig.send(edit matcher, 0, [110, 130])
  expect rig.sets == unforced([[110, absent], [130, absent]])
  rig.send(edit matcher, 1, [140])
  expect rig.returned_as(:paused) == [(1, 140)]
  for camera in 0..2 { rig.send(edit matcher, camera, [150]) }
  expect rig.sets[2..] == unforced([[150, 150]])
  matcher.finish(edit rig)
}

test "a pause with no end can follow one that isn't over" {
  var rig = Rig {}, matcher = matcher_after_first_set()
  matcher.pause_until(1, 130, edit rig)
  matcher.pause(1, edit rig)
  rig.send(edit matcher, 0, [120, 140])
  expect rig.sets == unforced([[120, absent], [140, absent]])
  matcher.resume(1, 135, edit rig)
  rig.send(edit matcher, 1, [140])
  expect rig.returned_as(:paused) == [(1, 140)]
  for camera in 0..2 { rig.send(edit matcher, camera, [150 + camera]) }
  expect rig.sets[2..] == unforced([[150, 151]])
  matcher.finish(edit rig)
}

test "a longer interval can put a pause's beginning after the end that it's given" {
  var rig = Rig {}, matcher = matcher_after_first_set()
  matcher.set_min_interval(1, 30, edit rig)
  matcher.pause_until(1, 120, edit rig)
  rig.send(edit matcher, 0, [120])
  expect rig.returned_as(:unmatched) == [(0, 120)]
  rig.send(edit matcher, 1, [129, 130])
  expect rig.returned_as(:paused) == [(1, 129)]
  rig.send(edit matcher, 0, [130])
  expect rig.sets == unforced([[130, 130]])
  rig.send(edit matcher, 1, [159])
  expect rig.returned_as(:too_soon) == [(1, 159)]
  matcher.finish(edit rig)
}

test "two cameras' pauses can overlap" {
  var rig = Rig {}, matcher = matcher_after_first_set(3)
  matcher.pause_until(1, 140, edit rig)
  rig.send(edit matcher, 2, [110])
  matcher.pause_until(2, 150, edit rig)
  rig.send(edit matcher, 0, [110, 120])
  expect rig.sets == unforced([[110, absent, 110], [120, absent, absent]])
  for camera in 0..2 { rig.send(edit matcher, camera, [140 + camera]) }
  expect rig.sets[2..] == unforced([[140, 141, absent]])
  for camera in 0..3 { rig.send(edit matcher, camera, [150 + camera]) }
  expect rig.sets[3..] == unforced([[150, 151, 152]])
  matcher.finish(edit rig)
}

test "frames time out before a late pause, and after its end" {
  var rig = Rig {}, matcher = matcher_after_first_set()
  rig.send(edit matcher, 0, [120, 130, 140])
  matcher.expire(170, edit rig)
  expect rig.returned_as(:timed_out) == [(0, 120)]
  matcher.pause_until(1, 140, edit rig)
  expect rig.sets == unforced([[130, absent]]) and matcher.deadline() == 190
  matcher.expire(190, edit rig)
  expect rig.returned_as(:timed_out) == [(0, 120), (0, 140)]
  rig.send(edit matcher, 1, [140])
  expect rig.returned_as(:unmatched) == [(1, 140)]
  matcher.finish(edit rig)
}

test "a pause sends out the frames that a full ring kept" {
  settings = [Camera { capacity: 2, min_interval: 10, loses: :newest }] + cameras(1, 8, 10)
  var rig = Rig {}, matcher = matcher_of(settings)
  for camera in 0..2 { rig.send(edit matcher, camera, [100]) }
  rig.send(edit matcher, 0, [110, 120, 130])
  expect rig.returned_as(:overflow) == [(0, 130)]
  matcher.pause_until(1, 130, edit rig)
  expect rig.sets == unforced([[100, 100], [110, absent], [120, absent]])
  rig.send(edit matcher, 1, [130])
  expect rig.returned_as(:unmatched) == [(1, 130)]
  for camera in 0..2 { rig.send(edit matcher, camera, [140]) }
  expect rig.sets[3..] == unforced([[140, 140]])
  matcher.finish(edit rig)
}

test "a pause can end at the last possible time" {
  var rig = Rig {}, matcher = matcher_after_first_set()
  matcher.pause_until(1, max_time, edit rig)
  rig.send(edit matcher, 0, [max_time - 10])
  expect rig.sets == unforced([[max_time - 10, absent]])
  rig.send(edit matcher, 1, [max_time - 1, max_time])
  expect rig.returned_as(:paused) == [(1, max_time - 1)] and matcher.deadline() == max_time + 50
  rig.send(edit matcher, 0, [max_time])
  expect rig.sets[1..] == unforced([[max_time, max_time]])
  matcher.finish(edit rig)
}

test "a camera that has sent nothing can be paused until a time in the past" {
  var rig = Rig {}, matcher = matcher_of(cameras(2, min_interval: 10))
  rig.send(edit matcher, 0, [100, 110])
  expect rig == Rig {}
  matcher.pause_until(1, 108, edit rig)
  expect rig.sets == unforced([[100, absent]]) and matcher.deadline() == 160
  rig.send(edit matcher, 1, [107, 108])
  expect rig.returned_as(:paused) == [(1, 107)] and rig.sets[1..] == unforced([[110, 108]])
  matcher.finish(edit rig)
}

test "without the present time, one camera's wild stamp shuts out another that's then resumed" {
  var rig = Rig {}, matcher = matcher_of(cameras(3, min_interval: 10))
  matcher.pause(2, edit rig)
  rig.send(edit matcher, 0, [100])
  rig.send(edit matcher, 1, [100, 1_000_000])
  matcher.pause(1, edit rig)
  matcher.resume(2, 110, edit rig)
  for camera in [2, 0] { rig.send(edit matcher, camera, [110]) }
  expect rig.returned_as(:paused) == [(2, 110)] and rig.returned_as(:unmatched) == [(0, 110)]
  matcher.finish(edit rig)
}

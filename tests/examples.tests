import framesets { Matcher, max_time }
import random
import ./rig { Buffer, Matched, Rig, cameras }

test "finishing gives back what's still held" {
  var rig = Rig {}, matcher = Matcher<Buffer>.new(cameras(3), max_spread: 10)
  rig.send(edit matcher, 0, [10, 20])
  rig.send(edit matcher, 2, [11])
  expect rig.returned == []
  matcher.finish(edit rig)
  expect rig.returned_as(:unmatched) == [(0, 10), (0, 20), (2, 11)]
}

test "a frame that's repeated, out of order or too soon goes straight back" {
  var rig = Rig {}, matcher = Matcher<Buffer>.new(cameras(2, min_interval: 10), max_spread: 10)
  rig.send(edit matcher, 0, [50, 50, 20, 59, 60])
  expect rig.returned_as(:too_soon) == [(0, 50), (0, 20), (0, 59)]
  matcher.finish(edit rig)
  expect rig.returned_as(:unmatched) == [(0, 50), (0, 60)]
}

test "a full ring gives back its oldest frame" {
  var rig = Rig {}, matcher = Matcher<Buffer>.new(cameras(2, capacity: 2), max_spread: 10)
  rig.send(edit matcher, 0, [10, 20, 30, 40])
  expect rig.returned_as(:overflow) == [(0, 10), (0, 20)]
  matcher.finish(edit rig)
}

test "frames that were taken together come out at once" {
  var rig = Rig {}, matcher = Matcher<Buffer>.new(cameras(3), max_spread: 0)
  for camera in 0..3 { rig.send(edit matcher, camera, [7]) }
  expect rig.sets == [Matched { times: [7, 7, 7], is_forced: false }]
  expect rig.returned_as(:used) == [(0, 7), (1, 7), (2, 7)]
  matcher.finish(edit rig)
}

test "a slow camera's frame gets the nearest frame of a fast one" {
  var rig = Rig {}, matcher = Matcher<Buffer>.new(cameras(2), max_spread: 50)
  rig.send(edit matcher, 0, [100])
  rig.send(edit matcher, 1, [71, 81, 91])
  expect rig.sets == [] and rig.returned_as(:beaten) == [(1, 71), (1, 81)]
  rig.send(edit matcher, 1, [101])
  expect rig.sets == []  // Camera 0 might yet send a frame that was taken at 101.
  rig.send(edit matcher, 0, [200])
  expect rig.set_times() == [[100, 101]]
  matcher.finish(edit rig)
}

test "a set doesn't wait for a frame that can't be taken soon enough to improve it" {
  // A frame at 107 would be nearer to 104 than 100 is. One at 108 would only be as near.
  min_interval = each(7, 8)
  var rig = Rig {}, matcher = Matcher<Buffer>.new(cameras(2, 8, min_interval), max_spread: 10)
  rig.send(edit matcher, 0, [100])
  rig.send(edit matcher, 1, [104])
  expect rig.sets.size == if min_interval == 8 { 1 } else { 0 }
  matcher.finish(edit rig)
  expect rig.sets == [Matched { times: [100, 104], is_forced: false }]
}

test "of two sets that are as tight as each other, the earlier comes out" {
  var rig = Rig {}, matcher = Matcher<Buffer>.new(cameras(2), max_spread: 10)
  rig.send(edit matcher, 0, [0, 10, 20])
  rig.send(edit matcher, 1, [5, 15, 25])
  matcher.finish(edit rig)
  expect rig.set_times() == [[0, 5], [10, 15], [20, 25]]
}

test "a dropped frame costs only the set that it would have been in" {
  var rig = Rig {}, matcher = Matcher<Buffer>.new(cameras(2, min_interval: 90), max_spread: 10)
  rig.send(edit matcher, 0, [0, 100, 200])
  rig.send(edit matcher, 1, [3, 203])
  expect rig.set_times() == [[0, 3], [200, 203]] and rig.returned_as(:unmatched) == [(0, 100)]
  matcher.finish(edit rig)
}

test "a frame goes back once it's beaten, before the late camera has been heard from" {
  fast_and_slow = cameras(1, min_interval: 10) + cameras(1, min_interval: 35)
  var rig = Rig {}, matcher = Matcher<Buffer>.new(fast_and_slow, max_spread: 100)
  rig.send(edit matcher, 1, [0])
  rig.send(edit matcher, 0, [0, 10, 20, 30, 40, 50])

  // The slow camera's next frame is at 35 or later, so 30 may still be the nearest.
  expect rig.returned_as(:beaten) == [(0, 10), (0, 20)]
  matcher.finish(edit rig)
}

test "a full ring sends out a waiting set, and doesn't break it up" {
  var rig = Rig {}, matcher = Matcher<Buffer>.new(cameras(2, capacity: 1), max_spread: 10)
  rig.send(edit matcher, 0, [0])
  rig.send(edit matcher, 1, [5, 15])
  expect rig.sets == [Matched { times: [0, 5], is_forced: true }]
  expect rig.returned_as(:overflow) == []
  matcher.finish(edit rig)
}

test "a ring doesn't overflow if the new frame makes the old one useless" {
  var rig = Rig {}, matcher = Matcher<Buffer>.new(cameras(2, capacity: 1), max_spread: 10)
  rig.send(edit matcher, 0, [9])
  rig.send(edit matcher, 1, [1, 5, 9])
  expect rig.sets == [Matched { times: [9, 9], is_forced: false }]
  expect rig.returned_as(:beaten) == [(1, 1), (1, 5)]
  matcher.finish(edit rig)
}

test "with one camera, every frame is a set" {
  var rig = Rig {}, matcher = Matcher<Buffer>.new(cameras(1), max_spread: 10)
  rig.send(edit matcher, 0, [1, 2, 3])
  expect rig.set_times() == [[1], [2], [3]]
  matcher.finish(edit rig)
}

test "the largest times and spreads don't overflow" {
  min_interval = each(1, max_time)
  var rig = Rig {}, matcher = Matcher<Buffer>.new(cameras(2, 8, min_interval), max_spread: max_time)
  rig.send(edit matcher, 0, [0])
  rig.send(edit matcher, 1, [max_time])
  rig.send(edit matcher, 0, [max_time])
  matcher.finish(edit rig)
  expect rig.set_times() == [[max_time, max_time]]
}

test "a set doesn't wait for a frame that would have to be later than the last time" {
  // With 4, camera 0 could still send a frame at max_time.
  min_interval = each(4, 5)
  var rig = Rig {}, matcher = Matcher<Buffer>.new(cameras(2, 8, min_interval), max_spread: 10)
  rig.send(edit matcher, 0, [max_time - 4])
  rig.send(edit matcher, 1, [max_time])
  expect rig.sets.size == if min_interval == 5 { 1 } else { 0 }
  matcher.finish(edit rig)
}

test "no buffer is held for a camera that can't send another frame" {
  single_shot_and_fast = cameras(1, min_interval: max_time) + cameras(1)
  var rig = Rig {}, matcher = Matcher<Buffer>.new(single_shot_and_fast, max_spread: max_time)
  rig.send(edit matcher, 0, [100])
  rig.send(edit matcher, 1, [100, 200])
  expect rig.returned_as(:unmatched) == [(1, 200)]
  matcher.finish(edit rig)
}

test "a waiting set comes out at its first frame's deadline" {
  var rig = Rig {}, matcher = Matcher<Buffer>.new(cameras(2), max_spread: 10, max_wait: 30)
  expect matcher.deadline() is none
  rig.send(edit matcher, 1, [104])
  rig.send(edit matcher, 0, [100])
  expect matcher.deadline() == 130
  matcher.expire(129, edit rig)
  expect rig.sets == []
  matcher.expire(130, edit rig)
  expect rig.sets == [Matched { times: [100, 104], is_forced: true }]
  expect matcher.deadline() is none
  matcher.finish(edit rig)
}

test "a silent camera can't hold the others' buffers, and sets resume when it's back" {
  var rig = Rig {}, matcher = Matcher<Buffer>.new(cameras(2), max_spread: 3, max_wait: 30)
  rig.send(edit matcher, 0, [100, 110, 120])
  matcher.expire(140, edit rig)
  expect rig.returned_as(:timed_out) == [(0, 100), (0, 110)] and matcher.deadline() == 150
  rig.send(edit matcher, 1, [110, 120])
  expect rig.set_times() == [[120, 120]] and rig.returned_as(:unmatched) == [(1, 110)]
  matcher.finish(edit rig)
}

test "a frame that arrives after its set was forced out can't make an earlier set" {
  var rig = Rig {}, matcher = Matcher<Buffer>.new(cameras(2), max_spread: 10, max_wait: 30)
  rig.send(edit matcher, 0, [100])
  rig.send(edit matcher, 1, [108])
  matcher.expire(130, edit rig)
  rig.send(edit matcher, 0, [107])
  rig.send(edit matcher, 1, [107, 115])
  matcher.finish(edit rig)
  expect rig.set_times() == [[100, 108], [107, 115]]
}

test "frames with no partner go back from the middle of a ring, while a third camera is late" {
  var rig = Rig {}, matcher = Matcher<Buffer>.new(cameras(3), max_spread: 2)
  rig.send(edit matcher, 0, [0, 10, 20, 30])
  rig.send(edit matcher, 1, [1, 31])
  expect rig.returned_as(:unmatched) == [(0, 10), (0, 20)]
  rig.send(edit matcher, 2, [2, 29])
  matcher.finish(edit rig)
  expect rig.set_times() == [[0, 1, 2], [30, 31, 29]]
}

test "a frame with no partner doesn't push a useful one out of a full ring" {
  var rig = Rig {}, matcher = Matcher<Buffer>.new(cameras(3, capacity: 2), max_spread: 2)
  rig.send(edit matcher, 1, [1, 41])
  rig.send(edit matcher, 0, [0, 10, 20, 30, 40])
  expect rig.returned_as(:unmatched) == [(0, 10), (0, 20), (0, 30)]
  expect rig.returned_as(:overflow) == []
  matcher.finish(edit rig)
}

// The rest show the limits that README.md tells a user of.

test "a chain of ever tighter sets gives only its last" {
  var rig = Rig {}, matcher = Matcher<Buffer>.new(cameras(2), max_spread: 10)
  rig.send(edit matcher, 0, [0, 19, 34, 45])
  rig.send(edit matcher, 1, [10, 27, 40, 49])
  matcher.finish(edit rig)
  expect rig.set_times() == [[45, 49]]
}

test "two jittering cameras that are half a period apart lose about a quarter of their sets" {
  var rng = random.new(1)
  var rig = Rig {}, matcher = Matcher<Buffer>.new(cameras(2), max_spread: 6_000)
  for period in 0..2_000 {
    for camera in 0..2 {
      rig.send(edit matcher, camera, [period * 10_000 + camera * 5_000 + rng.below(200)])
    }
  }

  matcher.finish(edit rig)
  expect 1_400 <= rig.sets.size <= 1_600
}

test "frames that would never be chosen can push a closer one out of a full ring" {
  (capacity, chosen) = each((6, 100), (4, 104))
  var rig = Rig {}, matcher = Matcher<Buffer>.new(cameras(3, capacity), max_spread: 10)
  rig.send(edit matcher, 1, [100, 200])
  rig.send(edit matcher, 0, [100, 102, 104, 106, 108, 110])
  rig.send(edit matcher, 2, [100])
  expect rig.sets == [Matched { times: [chosen, 100, 100], is_forced: false }]
  matcher.finish(edit rig)
}

test "without the present time, one timestamp that's far in the future stops the sets" {
  var rig = Rig {}, matcher = Matcher<Buffer>.new(cameras(2), max_spread: 5, max_wait: 50)
  rig.send(edit matcher, 0, [100, 1_000_000, 120])
  rig.send(edit matcher, 1, [100, 110, 120])
  expect rig.set_times() == [[100, 100]] and rig.returned_as(:too_soon) == [(0, 120)]
  expect matcher.deadline() == 1_000_050
  matcher.finish(edit rig)
}

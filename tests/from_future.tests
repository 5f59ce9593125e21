// A caller that gives `push` the present time is safe from a frame that's stamped in the future.
import framesets { Matcher }
import ./rig { Buffer, Matched, Returned, Rig, cameras }

test "the sets keep coming after a frame that's stamped far in the future" {
  var rig = Rig {}, matcher = Matcher<Buffer>.new(cameras(2), max_spread: 5, max_wait: 50)
  rig.send_at(edit matcher, 0, 100, now: 101)
  rig.send_at(edit matcher, 0, 1_000_000, now: 111)
  expect rig.returned == [Returned { camera: 0, time: 1_000_000, reason: :from_future }]
  expect matcher.deadline() == 150
  rig.send_at(edit matcher, 0, 120, now: 121)
  expect matcher.deadline() == 150

  rig.send_at(edit matcher, 1, 100, now: 125)
  expect rig.set_times() == [[100, 100]]
  rig.send_at(edit matcher, 1, 110, now: 125)
  expect rig.returned_as(:unmatched) == [(1, 110)]
  rig.send_at(edit matcher, 1, 120, now: 125)
  expect rig.set_times() == [[100, 100], [120, 120]]
  expect rig.returned.size == 6 and matcher.deadline() is none
  matcher.finish(edit rig)
}

test "a frame from the future isn't too soon, and min_interval doesn't count from it" {
  slow_and_fast = cameras(1, min_interval: 10) + cameras(1)
  var rig = Rig {}, matcher = Matcher<Buffer>.new(slow_and_fast, max_spread: 5, max_wait: 50)
  rig.send_at(edit matcher, 0, 100, now: 100)
  rig.send_at(edit matcher, 0, 105, now: 104)
  rig.send_at(edit matcher, 0, 111, now: 110)
  rig.send_at(edit matcher, 0, 110, now: 110)
  expect rig.returned.size == 2 and rig.returned_as(:from_future) == [(0, 105), (0, 111)]
  matcher.finish(edit rig)
  expect rig.returned_as(:unmatched) == [(0, 100), (0, 110)]
}

test "the present time isn't remembered, and times nothing out" {
  var rig = Rig {}, matcher = Matcher<Buffer>.new(cameras(2), max_spread: 5, max_wait: 50)
  rig.send_at(edit matcher, 0, 100, now: 100)
  rig.send_at(edit matcher, 1, 100, now: 500)
  expect rig.sets == [Matched { times: [100, 100], is_forced: false }]
  rig.send(edit matcher, 0, [900])
  expect rig.returned.size == 2 and matcher.deadline() == 950
  matcher.finish(edit rig)
}

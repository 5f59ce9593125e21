import framesets { Matcher }
import ./rig { Buffer, Rig, cameras }

test "finishing gives back what's still held" {
  var rig = Rig {}, matcher = Matcher<Buffer>.new(cameras(3))
  rig.send(edit matcher, 0, [10, 20])
  rig.send(edit matcher, 2, [11])
  expect rig.returned == []
  matcher.finish(edit rig)
  expect rig.returned_as(:unmatched) == [(0, 10), (0, 20), (2, 11)]
}

test "a frame that's repeated, out of order or too soon goes straight back" {
  var rig = Rig {}, matcher = Matcher<Buffer>.new(cameras(2, min_interval: 10))
  rig.send(edit matcher, 0, [50, 50, 20, 59, 60])
  expect rig.returned_as(:too_soon) == [(0, 50), (0, 20), (0, 59)]
  matcher.finish(edit rig)
  expect rig.returned_as(:unmatched) == [(0, 50), (0, 60)]
}

test "a full ring gives back its oldest frame" {
  var rig = Rig {}, matcher = Matcher<Buffer>.new(cameras(2, capacity: 2))
  rig.send(edit matcher, 0, [10, 20, 30, 40])
  expect rig.returned_as(:overflow) == [(0, 10), (0, 20)]
  matcher.finish(edit rig)
}

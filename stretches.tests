type CameraIndex = Int where 0 <= it < 3
type Gap = Int where 0 <= it <= 4

test "an empty pause cuts time, and leaves its camera on" {
  var stretches = Stretches.new(1)
  stretches.switch(0, 10)
  stretches.switch(0, 10)
  expect stretches.next_cut(9) == 10 and stretches.next_cut(10) == end_of_time
  expect stretches.is_on(0, 9) and stretches.is_on(0, 10)
  expect stretches.refuses(0, 9) and not stretches.refuses(0, 10)
}

test "it answers as a plain list of each camera's cuts does" (steps: List<(CameraIndex, Gap)>) {
  var stretches = Stretches.new(3), cuts = List.filled(3, List<Int>())
  for (camera, gap) in steps {
    cut = (cuts[camera].last() else 0) + gap
    stretches.switch(camera, cut)
    cuts[camera].push(cut)
  }

  for time in 0..stretches.latest_cut + 2 {
    later_cuts = cuts.flat_map(own => own.filter(cut => cut > time))
    expect stretches.next_cut(time) == (later_cuts.min() else end_of_time)
    for camera, own in cuts {
      expect stretches.is_on(camera, time) == (own.count(cut => cut <= time) % 2 == 0)
      expect stretches.refuses(camera, time) == (own.size % 2 == 1 or own.any(cut => cut > time))
    }
  }
}

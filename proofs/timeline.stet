// Facts about a timeline, so that other proofs seldom have to look at its switches. The prover
// applies those with an `about` line by itself, so they're needed even where nothing calls them.

part of timeline

pub proof fn next_cut_is_first(timeline: Timeline, time: Int) {
  decreases timeline.switches.size

  spec cut = timeline.next_cut(time)

  claim every switch in timeline.switches { not (time < switch.time < cut) }
  claim cut == end_of_time or any switch in timeline.switches { switch.time == cut }

  if timeline.switches.size > 0 { next_cut_is_first(timeline.without_last(), time) }
}

pub proof fn previous_cut_is_last(timeline: Timeline, time: Int) {
  decreases timeline.switches.size

  spec cut = timeline.previous_cut(time)

  claim every switch in timeline.switches { not (cut < switch.time < time) }
  claim cut == 0 or any switch in timeline.switches { switch.time == cut }

  if timeline.switches.size > 0 { previous_cut_is_last(timeline.without_last(), time) }
}

pub proof fn earlier_stretches_end_sooner(timeline: Timeline, earlier: Int, time: Int) {
  about timeline.next_cut(earlier), timeline.previous_cut(time)
  claim if 0 <= earlier < end_of_time and time <= end_of_time {
    if earlier < timeline.previous_cut(time) {
      timeline.next_cut(earlier) <= timeline.previous_cut(time)
    } else {
      time <= timeline.next_cut(earlier)
    }
  }
}

pub proof fn stretch_has_one_end(timeline: Timeline, earlier: Int, later: Int) {
  about timeline.next_cut(earlier), timeline.next_cut(later)

  decreases timeline.switches.size

  claim if earlier <= later < timeline.next_cut(earlier) {
    timeline.next_cut(later) == timeline.next_cut(earlier)
  }

  if timeline.switches.size > 0 { stretch_has_one_end(timeline.without_last(), earlier, later) }
}

pub proof fn stretch_has_same_cameras(timeline: Timeline, camera: Int, earlier: Int, later: Int) {
  about timeline.is_on(camera, earlier), timeline.is_on(camera, later)

  decreases timeline.switches.size

  claim if earlier <= later < timeline.next_cut(earlier) {
    timeline.is_on(camera, later) == timeline.is_on(camera, earlier)
  }

  if timeline.switches.size > 0 {
    stretch_has_same_cameras(timeline.without_last(), camera, earlier, later)
  }
}

pub proof fn switch_is_latest(
  before: Timeline,
  after: Timeline,
  camera: Int,
  cut: Int,
  other: Int,
) {
  about after.has_switched(before, camera, cut), after.latest(other)
  claim if after.has_switched(before, camera, cut) {
    switch = Switch { camera, time: cut, is_on: before.is_paused(camera) }
    after.latest(other) == if other == camera { switch } else { before.latest(other) }
  }
}

pub proof fn switch_holds_from_cut(
  before: Timeline,
  after: Timeline,
  camera: Int,
  cut: Int,
  other: Int,
  time: Int,
) {
  about after.has_switched(before, camera, cut), after.is_on(other, time)
  claim if after.has_switched(before, camera, cut) {
    after.is_on(other, time)
      == if other == camera and time >= cut {
        before.is_paused(camera)
      } else {
        before.is_on(other, time)
      }
  }
}

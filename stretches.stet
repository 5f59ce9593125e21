// Where the cameras' pauses cut time into stretches, and which cameras are on in each.
//
// Each camera has its own list, so a late camera's pause doesn't have to be inserted among the
// others' later ones.
import ./far_time { FarTime, end_of_time }
import ./framesets { Time, max_time }
import ./pauses { Pauses }
import ./timeline { Switch, Timeline, next_cut_is_first, previous_cut_is_last }

pub type Stretches {
  pub readonly cameras: List<Pauses>,
  pub readonly latest_cut: FarTime = 0,
  // From here on there's no cut and every camera is on, so nothing has to be looked up.
  steady_from: FarTime = 0,
  // Every pause there has been, including those that are forgotten.
  pub readonly timeline: ProofOnly<Timeline> = proof_only(Timeline {}),
  // The earliest time that it can still be asked about.
  pub readonly known_from: ProofOnly<FarTime> = proof_only(0),
}
  claim every switch in @timeline.switches {
    0 <= switch.camera < @cameras.size and switch.time <= @latest_cut
  }
  claim @latest_cut <= @steady_from and @timeline.next_cut(@latest_cut) == end_of_time
  claim every own in @cameras {
    own.switched_at <= @latest_cut and if own.is_paused { @steady_from == end_of_time }
  }
  claim every camera, own in @cameras { agrees(own, @timeline, camera, @known_from) }

// Whether a camera's pauses say what the timeline does, from this time on.
spec fn agrees(own: Pauses, timeline: Timeline, camera: Int, from: Int) -> Bool {
  own.is_paused == timeline.is_paused(camera)
    and own.switched_at == timeline.latest(camera).time
    and (every time in from..=max_time { own.is_on(time) == timeline.is_on(camera, time) })
    and every time in from + 1..=end_of_time { own.has_cut(time) == timeline.has_cut(camera, time) }
}

internal fn Stretches.new(camera_count: Size) -> Stretches {
  claim result.cameras.size == camera_count
    and result.timeline == Timeline {}
    and result.known_from == 0

  Stretches { cameras: List.filled(camera_count, Pauses.new()) }
}

internal fn Stretches.is_steady(self, time: Time) -> Bool { time >= @steady_from }

internal fn Stretches.is_paused(self, camera: Size) -> Bool {
  proved require camera < @cameras.size
  claim result == @timeline.is_paused(camera)

  @cameras[camera].is_paused
}

// Whether the camera is paused, or its latest pause ended after this time.
internal fn Stretches.refuses(self, camera: Size, time: Time) -> Bool {
  proved require camera < @cameras.size
  claim result == @timeline.refuses(camera, time)

  if @is_steady(time) { return false }
  @is_paused(camera) or time < @cameras[camera].switched_at
}

internal fn Stretches.is_on(self, camera: Size, time: Time) -> Bool {
  proved require camera < @cameras.size and time >= @known_from
  claim result == @timeline.is_on(camera, time)

  if @is_steady(time) { return true }
  time < @cameras[camera].next(time).from
}

// The first cut after this time, or end_of_time if there's none.
internal fn Stretches.next_cut(self, time: Time) -> FarTime {
  proved require time >= @known_from
  claim result == @timeline.next_cut(time)

  proof next_cut_is_first(@timeline, time)
  if time >= @latest_cut { return end_of_time }

  var cut = end_of_time
  for camera, own in @cameras {
    invariant every switch in @timeline.switches {
      switch.camera >= camera or not (time < switch.time < cut)
    }

    prove every switch in @timeline.switches {
      if switch.camera == camera and switch.time > time { own.has_cut(switch.time) }
    }

    cut = min(cut, own.next(time).cut_after(time))
  }

  cut
}

// The last cut before this time.
internal fn Stretches.previous_cut(self, time: FarTime) -> FarTime {
  proved require @timeline.previous_cut(time) > @known_from
  claim result == @timeline.previous_cut(time)

  proof previous_cut_is_last(@timeline, time)
  var cut: FarTime = 0
  for camera, own in @cameras {
    invariant every switch in @timeline.switches {
      switch.camera >= camera or not (max(cut, @known_from) < switch.time < time)
    }

    prove every switch in @timeline.switches {
      if switch.camera == camera and switch.time > @known_from { own.has_cut(switch.time) }
    }

    cut = max(cut, own.previous_cut(time))
  }

  cut
}

// No later frame can share a set with one from this time or earlier.
internal fn Stretches.latest_partner(self, time: FarTime, max_spread: Time) -> FarTime {
  proved require time >= @known_from
  claim result >= @timeline.latest_partner(time, max_spread)

  if time > max_time { return end_of_time }
  min(time + max_spread, @next_cut(time) - 1)
}

// Begins a pause of this camera, or ends the one that has begun.
internal fn Stretches.switch(edit self, camera: Size, time: FarTime) {
  proved require camera < @cameras.size and time >= @timeline.latest(camera).time
  claim @timeline.has_switched(old @timeline, camera, time)
  claim @cameras.size == old @cameras.size and @known_from == old @known_from

  spec switch = Switch { camera, time, is_on: @timeline.is_paused(camera) }
  @timeline = proof_only(Timeline { switches: @timeline.switches + [switch] })
  @cameras[camera].switch(time)
  @latest_cut = max(@latest_cut, time)
  @steady_from = if @cameras.any(own => own.is_paused) { end_of_time } else { @latest_cut }
}

// Nothing will be asked about an earlier time than this.
internal fn Stretches.forget_before(edit self, time: FarTime) {
  claim @known_from == max(old @known_from, time)
  claim @timeline == old @timeline and @cameras.size == old @cameras.size

  @known_from = proof_only(max(@known_from, time))
  for edit own in @cameras { own.forget_before(time) }
}

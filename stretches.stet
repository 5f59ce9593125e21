// Where the cameras' pauses cut time into stretches, and which cameras are on in each.
//
// Each camera has its own list, so a late camera's pause doesn't have to be inserted among the
// others' later ones.
import hint
import ./framesets { Time }
import ./lanes { FarTime, end_of_time }
import ./pauses { Pauses }

pub type Stretches {
  pub readonly cameras: List<Pauses>,
  pub readonly latest_cut: FarTime = 0,
  // From here on there's no cut and every camera is on, so nothing has to be looked up.
  steady_from: FarTime = 0,
}

internal fn Stretches.new(camera_count: Size) -> Stretches {
  Stretches { cameras: List.filled(camera_count, Pauses.new()) }
}

internal fn Stretches.is_steady(self, time: Time) -> Bool { time >= @steady_from }

internal fn Stretches.is_paused(self, camera: Size) -> Bool { @cameras[camera].is_paused }

// Whether the camera is paused, or its latest pause ended after this time.
internal fn Stretches.refuses(self, camera: Size, time: Time) -> Bool {
  if @is_steady(time) { return false }
  hint.cold_path()
  @is_paused(camera) or time < @cameras[camera].switched_at
}

internal fn Stretches.is_on(self, camera: Size, time: Time) -> Bool {
  if @is_steady(time) { return true }
  hint.cold_path()
  time < @cameras[camera].next(time).from
}

// The first cut after this time, or end_of_time if there's none.
internal fn Stretches.next_cut(self, time: Time) -> FarTime {
  if time >= @latest_cut { return end_of_time }
  hint.cold_path()

  var cut = end_of_time
  for own in @cameras {
    pause = own.next(time)
    cut = min(cut, if time < pause.from { pause.from } else { pause.to })
  }

  cut
}

// Begins a pause of this camera, or ends the one that has begun.
internal fn Stretches.switch(edit self, camera: Size, time: FarTime) {
  @cameras[camera].switch(time)
  @latest_cut = max(@latest_cut, time)
  @steady_from = if @cameras.any(own => own.is_paused) { end_of_time } else { @latest_cut }
}

// Nothing will be asked about an earlier time than this.
internal fn Stretches.forget_before(edit self, time: FarTime) {
  for edit own in @cameras { own.forget_before(time) }
}

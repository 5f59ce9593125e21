// The times at which one camera is off.
import ./lanes { FarTime, end_of_time }

// The camera is off in from..to. Both ends are cuts, even if they're the same.
pub data Pause { from: FarTime, to: FarTime }

pub type Pauses {
  // Oldest first, without those that have been forgotten.
  pub readonly ended: List<Pause> = [],
  pub readonly is_paused: Bool = false,
  // When its pause began if it's paused, and otherwise when its latest one ended.
  pub readonly switched_at: FarTime = 0,
}

internal fn Pauses.new() -> Pauses { Pauses {} }

// Begins a pause, or ends the one that has begun.
internal fn Pauses.switch(edit self, time: FarTime) {
  // An empty pause at the end of another cuts nothing new, and could be repeated without limit.
  if @is_paused and @ended.last()?.to != time {
    @ended.push(Pause { from: @switched_at, to: time })
  }

  @is_paused = not @is_paused
  @switched_at = time
}

// Forgets the pauses that are over at this time, once there are enough to pay for moving the rest.
internal fn Pauses.forget_before(edit self, time: FarTime) {
  count = @count_over(time)
  if 2 * count >= @ended.size { @ended.remove_range(0, count) }
}

// The first pause that isn't over at this time. One that hasn't been called for is at end_of_time.
internal fn Pauses.next(self, time: Int) -> Pause {
  @ended.get(@count_over(time))
    else Pause { from: if @is_paused { @switched_at } else { end_of_time }, to: end_of_time }
}

fn Pauses.count_over(self, time: Int) -> Size { @ended.partition_point(pause => pause.to <= time) }

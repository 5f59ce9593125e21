// The times at which one camera is off.
import ./far_time { FarTime, end_of_time }
import ./framesets { Time, max_time }

// The camera is off in from..until. Both ends are cuts, even if they're the same.
pub data Pause { from: FarTime, until: FarTime }

internal fn Pause.cut_after(self, time: Time) -> FarTime {
  if time < @from { @from } else { @until }
}

pub type Pauses {
  // Oldest first, without those that have been forgotten.
  pub readonly ended: List<Pause> = [],
  pub readonly is_paused: Bool = false,
  // When its pause began if it's paused, and otherwise when its latest one ended.
  pub readonly switched_at: FarTime = 0,
}
  claim every pause in @ended { pause.from <= pause.until <= @switched_at }
  claim every later in 0..@ended.size, earlier in 0..later {
    @ended[earlier].until <= @ended[later].from
  }

pub spec fn Pauses.is_on(self, time: Int) -> Bool {
  not (@is_paused and @switched_at <= time)
    and not any pause in @ended { pause.from <= time < pause.until }
}

pub spec fn Pauses.has_cut(self, time: Int) -> Bool {
  (@is_paused and @switched_at == time)
    or any pause in @ended { pause.from == time or pause.until == time }
}

internal fn Pauses.new() -> Pauses { Pauses {} }

// Begins a pause, or ends the one that has begun.
internal fn Pauses.switch(edit self, time: FarTime) {
  proved require time >= @switched_at
  claim @is_paused != old @is_paused and @switched_at == time
  claim every at: Time {
    @is_on(at) == if at < time { (old self).is_on(at) } else { old @is_paused }
  }

  claim every at: FarTime { @has_cut(at) == (at == time or (old self).has_cut(at)) }

  // An empty pause at the end of another cuts nothing new, and could be repeated without limit.
  if @is_paused and @ended.last()?.until != time {
    @ended.push(Pause { from: @switched_at, until: time })
  }

  @is_paused = not @is_paused
  @switched_at = time
}

// Forgets the pauses that are over at this time, once there are enough to pay for moving the rest.
internal fn Pauses.forget_before(edit self, time: FarTime) {
  claim every at in time..=max_time { @is_on(at) == (old self).is_on(at) }
  claim every at: FarTime { at <= time or @has_cut(at) == (old self).has_cut(at) }

  count = @count_over(time)
  if 2 * count >= @ended.size { @ended.remove_range(0, count) }
}

// The first pause that isn't over at this time. One that hasn't been called for is at end_of_time.
internal fn Pauses.next(self, time: Time) -> Pause {
  claim (time < result.from) == @is_on(time)
  claim time < result.cut_after(time)
    and not any at in time + 1..result.cut_after(time) { @has_cut(at) }
  claim result.cut_after(time) == end_of_time or @has_cut(result.cut_after(time))

  @ended.get(@count_over(time))
    else Pause { from: if @is_paused { @switched_at } else { end_of_time }, until: end_of_time }
}

// The last cut before this time, or 0 if it remembers none.
internal fn Pauses.previous_cut(self, time: FarTime) -> FarTime {
  claim result == 0 or (result < time and @has_cut(result))
  claim not any at in result + 1..time { @has_cut(at) }

  if @is_paused and @switched_at < time { return @switched_at }
  pause = @ended[..@ended.partition_point(each => each.from < time)].last() else return 0
  if pause.until < time { pause.until } else { pause.from }
}

fn Pauses.count_over(self, time: Int) -> Size {
  @ended.partition_point(pause => pause.until <= time)
}

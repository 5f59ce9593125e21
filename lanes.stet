// What's known of each camera: the frames that are held for it, and how soon its next can be.
import ./far_time { FarTime, end_of_time }
import ./framesets { RingEnd, Time, max_time }
import ./ring { Ring }
import ./stretches { Stretches }
import ./tracks { Track, are_in_order, were_on }

pub type Lane<Buffer: Any + Owned> {
  capacity: Size,
  min_interval: Time,
  pub readonly loses: RingEnd,
  pub readonly ring: Ring<Buffer>,
  // The earliest time that a future frame can have, or end_of_time if there can be none. While its
  // camera is paused, this is the pause's beginning, and the resume moves it to the pause's end.
  pub readonly horizon: FarTime = 0,
  // One past the time of its last accepted frame, or 0 if it has had none.
  pub readonly accepted_until: FarTime = 0,
  accepted: ProofOnly<List<Time>> = proof_only([]),
}
  claim @min_interval >= 1 and 1 <= @capacity < @ring.slot_count()
  claim every time in @ring.times { @accepted.has(time) }
  claim every time in @accepted { time < @horizon }
  claim every time in @accepted { time < @accepted_until }
  claim @accepted_until == if @accepted.last() is some(time) { time + 1 } else { 0 }
  // Nothing waits for a frame that can't be pushed.
  claim @horizon <= max_time or @horizon == end_of_time

pub spec fn Lane.track(self) -> Track {
  claim result.is_in_order()

  Track {
    capacity: @capacity,
    min_interval: @min_interval,
    loses: @loses,
    times: @ring.times,
    accepted: @accepted,
    horizon: @horizon,
  }
}

// The time of the frame at that position, or none if it's past the last.
pub spec fn Lane.time_at(self, position_in: pure fn(Ring<Buffer>) -> Size) -> Int? {
  @track().times.get(position_in(@ring))
}

pub spec fn tracks_of<Buffer: Any + Owned>(lanes: [Lane<Buffer>]) -> [Track] {
  claim result.size == lanes.size and every camera, lane in lanes { result[camera] == lane.track() }

  claim are_in_order(result)

  lanes.map(lane => lane.track())
}

// Whether each frame that's held lies in a stretch that isn't forgotten, and has its camera on.
pub spec fn lie_in(known: [Track], stretches: Stretches) -> Bool {
  stretches.cameras.size == known.size
    and were_on(known, stretches.timeline)
    and every track in known, time in track.times { stretches.known_from <= time }
}

// The ring has a spare slot, since a new frame may make room for itself by settling an old one.
internal fn Lane.new(capacity: Size, min_interval: Time, loses: RingEnd) -> Lane<Buffer> {
  require capacity >= 1 and min_interval >= 1
  claim result.track() == Track { capacity, min_interval, loses }

  Lane { capacity, min_interval, loses, ring: Ring.new(capacity) }
}

internal fn Lane.push(edit self, time: Time, take buffer: Buffer) {
  proved require time >= @horizon and not @is_overfull()
  claim @track() == (old @track()).with_frame(time)

  @ring.push(time, buffer)
  @horizon = horizon_at(time + @min_interval)
  @accepted_until = time + 1
  @accepted = proof_only(@accepted + [time])
}

fn horizon_at(time: FarTime) -> FarTime {
  if time <= max_time { time } else { end_of_time }
}

// The new interval counts from its last frame, unless that's from before `since`. The horizon never
// moves back, since sets and buffers may already have gone out on the strength of it.
internal fn Lane.set_min_interval(edit self, min_interval: Time, since: FarTime) {
  proved require min_interval >= 1
  claim @track() == (old @track()).with_min_interval(min_interval, since)

  @min_interval = min_interval
  if @accepted_until > since {
    @horizon = max(@horizon, horizon_at(@accepted_until - 1 + min_interval))
  }
}

// When a pause would begin. That's too late to cut any set that has one of its frames.
internal fn Lane.pause_start(self, max_spread: Time) -> FarTime {
  claim result >= @horizon and (result <= max_time or result == end_of_time)
  claim every time in @track().accepted { time + max_spread < result }
  claim result == @horizon
    or any time in @track().accepted { min(result - 1, max_time) <= time + max_spread }

  if @accepted_until == 0 {
    @horizon
  } else {
    max(@horizon, horizon_at(@accepted_until + max_spread))
  }
}

// Records that no more frames will come from before this time.
internal fn Lane.skip_to(edit self, time: FarTime) {
  proved require time >= @horizon and (time <= max_time or time == end_of_time)
  claim @track() == Track { ..old @track(), horizon: time }

  @horizon = time
}

internal fn Lane.pop(edit self) -> Buffer {
  proved require @ring.size > 0
  claim @track() == (old @track()).without_oldest(1)

  @ring.pop()
}

// The time of the frame that it loses if it overflows.
internal fn Lane.time_to_lose(self) -> Time {
  proved require @ring.size > 0

  match @loses {
    :oldest => @ring.time(0)
    :newest => @ring.time(@ring.size - 1)
  }
}

internal fn Lane.lose(edit self) -> Buffer {
  proved require @ring.size > 0
  claim @track() == match @loses {
    :oldest => (old @track()).without_oldest(1)
    :newest => (old @track()).without_newest()
  }

  match @loses {
    :oldest => @ring.pop()
    :newest => @ring.pop_newest()
  }
}

// Hands over the frames that were taken before `limit`.
internal fn Lane.remove_before(edit self, limit: Int, removed: fn(Time, take Buffer)) {
  claim @track().is_end_of(old @track()) and @track().has_lost_zone(old @track(), 0, limit)

  while @ring.size > 0 and @ring.time(0) < limit {
    decreases @ring.size

    removed(@ring.time(0), @ring.pop())
  }
}

// Hands over the frames that were taken in from..until.
internal fn Lane.remove(edit self, from: Int, until: Int, removed: fn(Time, take Buffer)) {
  proved require from <= until
  claim @track().has_lost_zone(old @track(), from, until)

  @ring.remove(@ring.count_before(from), @ring.count_before(until), removed)
}

internal fn Lane.is_overfull(self) -> Bool { @ring.size > @capacity }

internal fn Lane.close(take self) {
  proved require @ring.size == 0

  @ring.close()
}

// The earliest time that's later than every accepted frame.
internal fn past_all_frames<Buffer: Any + Owned>(lanes: [Lane<Buffer>]) -> FarTime {
  claim result <= max_time or result == end_of_time
  claim every track in tracks_of(lanes), taken in track.accepted { taken < result }
  claim result == 0
    or any track in tracks_of(lanes) { track.accepted.has(min(result - 1, max_time)) }

  var time = 0
  for lane in lanes { time = max(time, lane.accepted_until) }
  horizon_at(time)
}

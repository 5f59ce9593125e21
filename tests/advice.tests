// Checks the README's advice on `capacity` and `max_wait`, on runs in which each frame arrives some
// time after it's taken, and the caller keeps to the deadlines.
import framesets { Camera, Matcher, max_time }
import random
import ./model { History, Streams }
import ./rig { Buffer, Call, Rig, absent }

data Event { at: Int, call: Call }

// Each camera's events are listed in the order that they happen.
data Run { min_intervals: List<Int>, max_spread: Int, events: List<Event> }

fn Event.taken(self) -> Int? {
  if @call is :push(_, taken) { taken } else { none }
}

// No frame in these runs is too soon, or taken in a pause.
fn Run.history(self) -> History {
  var history = History.new(@min_intervals)
  for event in @events.sorted_by(each => each.at) {
    is_accepted = history.record(event.call, @max_spread)
    expect is_accepted
  }

  history
}

fn Run.closest_sets(self) -> List<List<Int>> {
  history = @history()
  history.all_sets(history.streams(), @max_spread)
}

fn Run.longest_delay(self) -> Int {
  @events.filter_map(event => event.taken().map(taken => event.at - taken)).max() else 0
}

// A time in which a camera takes no frame, though the matcher counts it as on.
data Gap { length: Int, ends_in_pause: Bool = false }

// A camera that starts after the others, or stops before them, has a gap there too.
fn Run.gaps(self) -> List<Gap> {
  times = @events.filter_map(event => event.taken()).sorted()
  first = times.first() else return []
  var gaps = List<Gap>()
  for camera in 0..@min_intervals.size {
    var since = first
    own = @events.filter(event => event.call.camera() == camera)
    for Event { at, call } in own {
      if call is :push(_, taken) { gaps.push(Gap { length: taken - since }) }
      if call is :pause(_) | :pause_until(_, _) {
        gaps.push(Gap { length: at - since, ends_in_pause: true })
      }

      if call is :push(_, time) | :resume(_, time) | :pause_until(_, time) { since = time }
    }

    if own.last()?.call != :pause(camera) {
      gaps.push(Gap { length: times[times.size - 1] - since })
    }
  }

  gaps
}

fn longest_of(gaps: [Gap]) -> Int { gaps.map(gap => gap.length).max() else 0 }

// The most frames that each camera takes in any stretch of this length.
fn Run.capacities_for(self, length: Int) -> List<Int> {
  @history().streams().map(stream => {
    stream.map(from => stream.count(time => from <= time <= from + length)).max() else 1
  })
}

// The least that the README allows.
fn Run.advised_wait(self) -> Int {
  until_paused = longest_of(@gaps().filter(gap => gap.ends_in_pause))
  max(@longest_delay() + 2 * @max_spread, until_paused) + 1
}

fn Run.advised_capacities(self) -> List<Int> {
  @capacities_for(@longest_delay() + longest_of(@gaps()) + 2 * @max_spread)
}

// A deadline that falls just as a call is made goes first, which is the worse order for the sets.
fn Run.play(self, capacities: [Int], max_wait: Int) -> Rig {
  cameras = List.filled_by(capacities.size, camera => {
    Camera { capacity: capacities[camera], min_interval: @min_intervals[camera] }
  })

  var rig = Rig {}, matcher = Matcher<Buffer>.new(cameras, @max_spread, max_wait)
  for event in @events.sorted_by(each => each.at) {
    matcher.expire(event.at, edit rig)
    rig.make(edit matcher, event.call)
  }

  matcher.finish(edit rig)
  rig
}

// Cameras start and stop at times of their own, and drop frames. Some are always as late as they
// can be, since that's what tests a limit. A pause can come at once or long after the last frame,
// before a camera's first, or straight after another, and may never end.
fn random_run(edit rng: random.Rng, pause_chance: F64) -> Run {
  var run = Run { min_intervals: [], max_spread: rng.below(12), events: [] }
  lateness = if rng.chance(0.7) { rng.below(60) } else { 0 }
  for camera in 0..2 + rng.below(3) {
    min_interval = 1 + rng.below(14)
    jitter = 1 + rng.below(8)
    delay = if rng.chance(0.4) { 0 } else { rng.below(25) }
    is_steady = rng.chance(0.5)
    stop = 50 + rng.below(30)
    var taken = rng.below(30), at = 0, pause_start = 0
    while taken < stop {
      if rng.chance(pause_chance) {
        at += rng.below(lateness + 1)
        end = pause_start + rng.below(25)
        is_for_good = rng.chance(0.1)
        if is_for_good or (at < end and rng.chance(0.5)) {
          run.events.push(Event { at, call: :pause(camera) })
          if is_for_good { break }
          at += rng.below(end - at)
          run.events.push(Event { at, call: :resume(camera, end) })
        } else {
          run.events.push(Event { at, call: :pause_until(camera, end) })
        }

        pause_start = end
        taken = end + rng.below(jitter)
        continue
      }

      at = max(at, taken + if is_steady { delay } else { rng.below(delay + 1) })
      run.events.push(Event { at, call: :push(camera, taken) })
      pause_start = taken + max(min_interval, run.max_spread + 1)
      taken += min_interval * (if rng.chance(0.1) { 2 } else { 1 }) + rng.below(jitter)
    }

    run.min_intervals.push(min_interval)
  }

  run
}

fn random_runs(seed: Int) -> List<Run> {
  var rng = random.new(seed)
  List.filled_by(8, at => random_run(edit rng, pause_chance: if at < 4 { 0.0 } else { 0.2 }))
}

fn without_delay(streams: Streams) -> List<Event> {
  var events = List<Event>()
  for camera, stream in streams {
    for taken in stream { events.push(Event { at: taken, call: :push(camera, taken) }) }
  }

  events
}

test "deadlines at the advised wait don't change the sets, in rings that cover it" (seed: u32) {
  for run in random_runs(seed) {
    rig = run.play(run.capacities_for(run.advised_wait()), run.advised_wait())
    expect rig.set_times() == run.closest_sets() and rig.returned_as(:overflow) == []
  }
}

test "rings of the advised capacity never overflow, even with no deadline" (seed: u32) {
  for run in random_runs(seed) {
    rig = run.play(run.advised_capacities(), max_time)
    expect rig.returned_as(:overflow) == [] and rig.sets.all(set => not set.is_forced)
    expect rig.set_times() == run.closest_sets()
  }
}

test "a wait that covers only one spread can force out a set just before a closer one" {
  events = without_delay([[100, 112], [110]])
  run = Run { min_intervals: [12, 12], max_spread: 10, events }
  expect run.play([8, 8], 11).set_times() == [[100, 110]]
  expect run.play([8, 8], run.advised_wait()).set_times() == [[112, 110]]
}

test "the closest set can end almost two spreads after a waiting one starts" {
  events = without_delay([[100, 119], [110]])
  run = Run { min_intervals: [1, 1], max_spread: 10, events }
  expect run.play([8, 8], 19).set_times() == [[100, 110]]
  expect run.play([8, 8], run.advised_wait()).set_times() == [[119, 110]]
}

test "the time before a camera's first frame counts as a gap" {
  // No two frames are more than 10 apart, but camera 0's pile up until camera 1 starts.
  events = without_delay([[0, 10, 20, 30, 40, 50], [40, 50]])
  run = Run { min_intervals: [10, 10], max_spread: 0, events }
  expect run.play(run.capacities_for(10), max_time).returned_as(:overflow).size == 3
  expect run.play(run.advised_capacities(), max_time).returned_as(:overflow) == []
}

test "the advised wait loses no set to a camera that's paused long after its last frame" {
  times = List.filled_by(9, at => 100 + 10 * at)
  events = without_delay([times, [100]]) + [Event { at: 180, call: :pause(1) }]
  run = Run { min_intervals: [10, 10], max_spread: 5, events }
  sets: List<List<Int>> = times.map(time => [time, if time == 100 { time } else { absent }])

  hasty = run.play([8, 8], 50)
  expect hasty.returned_as(:timed_out) == [(0, 110), (0, 120), (0, 130)]
  expect hasty.set_times() == sets[..1] + sets[4..]

  patient = run.play([8, 8], run.advised_wait())
  expect patient.set_times() == sets and patient.returned_as(:timed_out) == []
  expect run.advised_wait() == 81 and (hasty.sets + patient.sets).all(set => not set.is_forced)
}

test "for a camera that has sent nothing, the wait counts from the first frame or its pause's end" {
  (has_earlier_pause, since) = each((false, 100), (true, 120))
  var events = without_delay([[100, 120]])
  if has_earlier_pause { events.push(Event { at: 0, call: :pause_until(1, since) }) }

  events.push(Event { at: 150, call: :pause(1) })
  run = Run { min_intervals: [10, 10], max_spread: 5, events }
  expect run.play([8, 8], 150 - since).returned_as(:timed_out) == [(0, since)]
  expect run.advised_wait() == 150 - since + 1
  expect run.play([8, 8], run.advised_wait()).set_times() == [[100, absent], [120, absent]]
}

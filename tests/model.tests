// The rules for choosing sets, in the plainest form: it sees all the frames at once, and tries
// every combination. It shares no code with the package.
import ./rig { Call, absent }

// The times of each camera's frames, in order.
pub type Streams = List<List<Int>>

// The time of one frame from each camera, or `absent`.
pub type Choice = List<Int>

pub fn first_of(choice: Choice) -> Int {
  choice.filter(time => time != absent).min() else panic("a set is empty")
}

pub fn last_of(choice: Choice) -> Int { choice.max() else panic("a set is empty") }

pub fn spread_of(choice: Choice) -> Int { last_of(choice) - first_of(choice) }

// Every way to take one frame from each camera within the allowed spread.
pub fn allowed_sets(streams: Streams, max_spread: Int) -> List<Choice> {
  var choices: List<Choice> = [[]]
  for stream in streams {
    choices = choices
      .flat_map(choice => stream.map(time => choice + [time]))
      .filter(choice => spread_of(choice) <= max_spread)
  }

  choices
}

fn beats(rival: Choice, choice: Choice) -> Bool {
  spread_of(rival) < spread_of(choice)
    and first_of(rival) <= last_of(choice)
    and first_of(choice) <= last_of(rival)
}

// The earliest allowed set that doesn't overlap a tighter one.
fn next_set(streams: Streams, max_spread: Int) -> Choice? {
  var allowed = allowed_sets(streams, max_spread)
  allowed.sort_by(choice => (first_of(choice), choice))
  allowed.first_where(choice => not allowed.any(rival => beats(rival, choice)))
}

pub fn all_sets(streams: Streams, max_spread: Int) -> List<Choice> {
  var rest = streams, sets = List<Choice>()
  while next_set(rest, max_spread) is some(set) {
    for camera, used in set { rest[camera].retain(time => time > used) }
    sets.push(set)
  }

  sets
}

expect all_sets([[0, 10, 20], [1, 18]], 5) == [[0, 1], [20, 18]]
expect all_sets([[0, 10], [6, 11]], 9) == [[10, 11]]
expect all_sets([[0], [6]], 5) == []

// A pause that hasn't been resumed lasts until the largest Int.
data Pause { camera: Int, from: Int, until: Int = Int.max_value(), is_resumed: Bool = false }

// The pauses that a run's calls have made, and the accepted frames that their times depend on.
pub data History {
  pauses: List<Pause> = [],
  frames: List<(Int, Int)> = [],
  // Every min_interval that each camera has had since its last accepted frame, in order.
  intervals: List<List<Int>>,
}

pub fn History.new(min_intervals: [Int]) -> History {
  History { intervals: min_intervals.map(interval => List.filled(1, interval)) }
}

// Takes note of a call, and returns false if it pushes a frame that has to be refused.
pub fn History.record(edit self, call: Call, max_spread: Int) -> Bool {
  match call {
    :push(camera, time) => {
      if @is_paused(camera) or time < @horizon(camera) { return false }
      @accept(camera, time)
    }
    :expire(_) => {}
    :pause(camera) => @pause(camera, max_spread)
    :resume(camera, time) => @resume(camera, time)
    :pause_until(camera, time) => @pause_until(camera, time, max_spread)
    :set_min_interval(camera, interval) => @set_min_interval(camera, interval)
  }

  true
}

// The frames that have been accepted.
pub fn History.streams(self) -> Streams {
  var streams = List.filled(@intervals.size, List<Int>())
  for (camera, time) in @frames { streams[camera].push(time) }
  streams
}

fn History.set_min_interval(edit self, camera: Int, min_interval: Int) {
  @intervals[camera].push(min_interval)
}

fn History.accept(edit self, camera: Int, time: Int) {
  @frames.push((camera, time))
  @intervals[camera] = @intervals[camera].last_items(1)
}

fn History.longest_interval(self, camera: Int) -> Int {
  @intervals[camera].max() else panic("a camera always has a min_interval")
}

// The camera's last accepted frame, unless it has been paused since.
fn History.last_frame(self, camera: Int) -> Int? {
  end = @latest_end(camera)
  @frames.last_where(((owner, time)) => owner == camera and time >= end).map(frame => frame.1)
}

// The earliest time that the camera's next frame may have. If it's paused, that takes a resume.
pub fn History.horizon(self, camera: Int) -> Int {
  if @last_frame(camera) is some(time) { return time + @longest_interval(camera) }
  pause = @latest_pause(camera) else return 0
  if pause.is_resumed { pause.until } else { pause.from }
}

fn History.latest_pause(self, camera: Int) -> edit Pause? {
  @pauses.last_where(pause => pause.camera == camera)
}

pub fn History.is_paused(self, camera: Int) -> Bool { @latest_pause(camera)?.is_resumed == false }

pub fn History.latest_end(self, camera: Int) -> Int { @latest_pause(camera)?.until else 0 }

fn History.pause(edit self, camera: Int, max_spread: Int) {
  if @is_paused(camera) { return }
  from = match @last_frame(camera) {
    some(time) => time + max(@longest_interval(camera), max_spread + 1)
    none => @latest_end(camera)
  }

  @pauses.push(Pause { camera, from })
}

fn History.resume(edit self, camera: Int, time: Int) {
  if not @is_paused(camera) { return }
  latest_stamp = @frames.map(frame => frame.1).max() else -1
  @end_pause(camera, max(time, latest_stamp + 1))
}

fn History.pause_until(edit self, camera: Int, time: Int, max_spread: Int) {
  if @is_paused(camera) {
    @resume(camera, time)
  } else {
    @pause(camera, max_spread)
    @end_pause(camera, time)
  }
}

fn History.end_pause(edit self, camera: Int, time: Int) {
  edit pause = @latest_pause(camera) else panic("a paused camera has a pause")
  pause.until = max(time, pause.from)
  pause.is_resumed = true
}

pub fn History.is_on(self, camera: Int, time: Int) -> Bool {
  not @pauses.any(pause => pause.camera == camera and pause.from <= time < pause.until)
}

// When the stretch that has this time begins.
pub fn History.stretch_of(self, time: Int) -> Int {
  cuts = @pauses.map(pause => pause.from) + @pauses.map(pause => pause.until)
  cuts.filter(cut => cut <= time).max() else 0
}

// Treats each stretch as a run of its own, among the cameras that are on in it.
fn History.by_stretch(
  self,
  streams: Streams,
  sets_of: fn(Streams) -> List<Choice>,
) -> List<Choice> {
  var sets = List<Choice>()
  starts = Set.of(streams.flat_map(stream => stream.map(time => @stretch_of(time))))
  for start in starts.keys().sorted() {
    on = List.filled_by(streams.size, camera => camera).filter(camera => @is_on(camera, start))
    own = on.map(camera => streams[camera].filter(time => @stretch_of(time) == start))
    for set in sets_of(own) {
      sets.push(
        List.filled_by(streams.size, camera => on.find(camera).map(at => set[at]) else absent)
      )
    }
  }

  sets
}

pub fn History.allowed_sets(self, streams: Streams, max_spread: Int) -> List<Choice> {
  @by_stretch(streams, own => allowed_sets(own, max_spread))
}

pub fn History.all_sets(self, streams: Streams, max_spread: Int) -> List<Choice> {
  @by_stretch(streams, own => all_sets(own, max_spread))
}

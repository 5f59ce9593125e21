// The rules for choosing sets, in the plainest form: it sees all the frames at once, and tries
// every combination. It shares no code with the package.

// The times of each camera's frames, in order.
pub type Streams = List<List<Int>>

// The time of one frame from each camera.
pub type Choice = List<Int>

pub fn first_of(choice: Choice) -> Int { choice.min() else panic("a set is empty") }

pub fn last_of(choice: Choice) -> Int { choice.max() else panic("a set is empty") }

pub fn spread_of(choice: Choice) -> Int { last_of(choice) - first_of(choice) }

// Every way to take one frame from each camera within the allowed spread.
pub fn allowed_sets(streams: Streams, max_spread: Int) -> List<Choice> {
  var choices: List<Choice> = [[]]
  for stream in streams {
    choices = choices
      .flat_map(choice => stream.map(time => choice + [time]))
      .filter(choice => spread_of(choice) <= max_spread)
  }

  choices
}

fn beats(rival: Choice, choice: Choice) -> Bool {
  spread_of(rival) < spread_of(choice)
    and first_of(rival) <= last_of(choice)
    and first_of(choice) <= last_of(rival)
}

// The earliest allowed set that doesn't overlap a tighter one.
pub fn next_set(streams: Streams, max_spread: Int) -> Choice? {
  var allowed = allowed_sets(streams, max_spread)
  allowed.sort_by(choice => (first_of(choice), choice))
  allowed.first_where(choice => not allowed.any(rival => beats(rival, choice)))
}

pub fn all_sets(streams: Streams, max_spread: Int) -> List<Choice> {
  var rest = streams, sets = List<Choice>()
  while next_set(rest, max_spread) is some(set) {
    for camera, used in set { rest[camera].retain(time => time > used) }
    sets.push(set)
  }

  sets
}

expect all_sets([[0, 10, 20], [1, 18]], 5) == [[0, 1], [20, 18]]
expect all_sets([[0, 10], [6, 11]], 9) == [[10, 11]]
expect all_sets([[0], [6]], 5) == []

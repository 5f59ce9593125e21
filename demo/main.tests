import system { FakeLog, FakeStdout }

test "the demo prints its sets, and gets every buffer back" {
  var stdout = FakeStdout.new()
  with Console = edit stdout, Log = FakeLog.new() { main() }
  expect stdout.out.utf8_lossy().lines() == [
    "at  67.0 ms: brightfield  53.6, green  61.0, red  52.6, spread   8.4",
    "at  99.6 ms: brightfield  83.6, green  81.0, red  85.6, spread   4.6",
    "at 114.0 ms: red is paused",
    "at 127.1 ms: brightfield 118.6, green 121.1, red   off, spread   2.5",
    "at 147.1 ms: brightfield 143.6, green 141.1, red   off, spread   2.4",
    "at 167.1 ms: brightfield 158.7, green 161.1, red   off, spread   2.4",
    "at 190.0 ms: red is resumed",
    "at 231.6 ms: brightfield 218.6, green 221.1, red 217.6, spread   3.5",
    "57 frames: 3 timed_out, 33 unmatched, 15 used, 6 beaten",
    "0 buffers are still out",
  ]
}

// The line that counts the frames by the reason that they went back for.
fn summary_of(events: [Event]) -> Text {
  var stdout = FakeStdout.new()
  with Console = edit stdout, Log = FakeLog.new() { run(events) }
  printed = stdout.out.utf8_lossy()
  [.., summary, "0 buffers are still out"] = printed.lines() else panic("a buffer was lost")
  summary
}

test "the red channel comes back after it's off for less time than its delay" {
  expect not summary_of(simulated_events(100_000, 105_000)).contains("paused")
}

type Millisecond = Int where 0 <= it <= run_time / 1_000

test "no frame goes back as paused, whenever the red channel is off" (off_at: Millisecond) {
  for length in [0, 1, Channel.red.delay - 1, Channel.red.delay, Channel.red.delay + 1, 50_000] {
    events = simulated_events(1_000 * off_at, 1_000 * off_at + length)
    expect not summary_of(events).contains("paused")
  }
}

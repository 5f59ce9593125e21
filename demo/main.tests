import system { FakeLog, FakeStdout }

test "the demo prints its sets, and gets every buffer back" {
  var stdout = FakeStdout.new()
  with Console = edit stdout, Log = FakeLog.new() { main() }
  expect stdout.out.utf8_lossy().lines() == [
    "at  67.0 ms: brightfield  53.6, green  61.0, red  52.6, spread   8.4",
    "at  99.6 ms: brightfield  83.6, green  81.0, red  85.6, spread   4.6",
    "at 132.7 ms: brightfield 118.6, green 121.1, red 118.7, spread   2.5",
    "at 167.1 ms: brightfield 153.7, green 161.1, red 151.6, spread   9.5",
    "at 231.6 ms: brightfield 218.6, green 221.1, red 217.6, spread   3.5",
    "60 frames: 3 timed_out, 39 unmatched, 15 used, 3 beaten",
    "0 buffers are still out",
  ]
}

# framesets
This Stet package groups the frames of unsynchronized cameras by time. The cameras may run at different rates, drop frames and deliver them late. A *matcher* holds each camera's buffer handles in a short ring, forms *sets* of one frame from each camera that are as close together in time as it can find, and gives the other buffers back as early as it can. It never sees a pixel, reads a clock or waits.

## Matching frames
Add the package with `stet add PATH_TO_THIS_FOLDER lab/framesets`. Make a matcher, push each frame as it arrives, and finish the matcher when the run is over. Your *receiver* is told of each set, and gets every buffer back.

```stet
import lab/framesets { Camera, Frame, FrameSet, Matcher, Reason, Receiver }

// A buffer handle can be any type that holds no borrow. Here it's an Int.
data Microscope {}

Microscope is Receiver<Int> {
  fn matched(edit self, edit set: FrameSet<Int>) {
    Console.print("buffers {set.buffer(0)} and {set.buffer(1)} are {set.spread} ms apart")
  }

  fn give_back(edit self, take frame: Frame<Int>, reason: Reason) {
    Console.print("buffer {frame.buffer} goes back to camera {frame.camera}: {reason.name}")
  }
}

fn main() {
  // Camera 0 takes a frame about every 10 ms, and camera 1 about every 30 ms.
  cameras = [Camera { capacity: 8, min_interval: 9 }, Camera { capacity: 4, min_interval: 29 }]
  var matcher = Matcher<Int>.new(cameras, max_spread: 5, max_wait: 20)
  var microscope = Microscope {}

  // Each entry has a frame's camera, when it was taken and when it arrived.
  arrivals = [(0, 100, 101), (0, 110, 111), (1, 108, 115), (0, 120, 121)]
  for buffer, (camera, time, now) in arrivals {
    matcher.expire(now, edit microscope)
    matcher.push(Frame { camera, time, buffer }, edit microscope, now)
  }

  matcher.finish(edit microscope)
}
```
```text
buffer 0 goes back to camera 0: unmatched
buffers 1 and 2 are 2 ms apart
buffer 1 goes back to camera 0: used
buffer 2 goes back to camera 1: used
buffer 3 goes back to camera 0: unmatched
```
Times are whole numbers from 0 to `max_time`, which is 2^62 - 1. They can be in any unit, but must all come from one clock. Cameras are numbered from 0 up to `camera_count()` - 1, and each one's frames have to be pushed in the order that they were taken.

- **`push`** tells the receiver of every set and buffer that the new frame decides. A set has a `start`, a `spread` from its first frame to its last, and each camera's `time` and `buffer`. Its buffers go back when `matched` returns.
- **`expire`** stops waiting for the frames that were taken `max_wait` or more before `now`. One that has a set comes out in it, and the others go back as `timed_out`. Call it at the time that `deadline()` gives, which is none if nothing is held.
- **`finish`** sends out the waiting sets and gives back the rest. Code that could skip it doesn't compile.

demo/main.stet is a simulated microscope whose loop keeps to the deadlines. Build it with `stet build demo/main.stet -o tmp/demo`, and run `tmp/demo`.

### Which sets come out
Among the frames that are later than the previous set's, the next set is the earliest one within `max_spread` that doesn't overlap a tighter one in time. It comes out as soon as no future frame could change that. If a deadline or a full ring sends it out sooner, its `is_forced` is true. A buffer goes back in the call that leaves it no possible set (`unmatched`) or, if it's its camera's oldest, no chance of being chosen (`beaten`).

Closeness comes before the number of sets, even where the tighter set is passed over too. With frames at 0, 19, 34, 45 and at 10, 27, 40, 49, and a `max_spread` of 10, only (45, 49) comes out, where four sets could. Two jittering cameras at one rate, half a period apart, lose about a quarter of their sets that way.

### Choosing the settings
A frame's *delay* is the time from when it's taken until you push it.

- **`max_spread`** is the widest spread that you can use.
- **`min_interval`** is the shortest time between two of a camera's frames, allowing for jitter. The nearer it is to the truth, the less a set has to wait. A frame that comes sooner goes back as `too_soon`.
- **`max_wait`** should be more than the longest delay plus twice `max_spread`. Deadlines then never change the sets, though they may still send one out as forced. In the example that's more than 7 + 10 ms. If you leave it out, there's in effect no deadline.
- **`capacity`** is the most frames that are held for a camera between calls. It's always enough if it covers the frames that the camera takes in the longest delay, plus the longest gap between any camera's frames, plus twice `max_spread`. In the example that's 7 + 30 + 10 ms. A camera that starts after the others, or stops before them, has a gap there too. If you keep to the deadlines, it's also enough to cover `max_wait`, and far fewer will often do.

## Rarer needs
### Keeping a buffer for longer
To work on a buffer after `matched` returns, take it with `set.keep(camera)`, and return it to its camera yourself. If you assign to `set.buffer(camera)`, the new handle goes back, and the old one is yours to return.

### When a ring is full
An arrival first decides all that it can. If its ring is then still over capacity, a waiting set that has its camera comes out, forced. If there's none, one frame goes back as `overflow`, along with any that it leaves with no possible set. A ring that's much too short can lose every set, so watch for that reason. Each `Camera` says which frame it loses.

- **`loses: :oldest`** is the default. It suits a camera whose partners haven't been *taken* yet, as when it's much faster than another. It can lose every set to a camera that's late.
- **`loses: :newest`** gives back the frame that just arrived, though `min_interval` still counts from it. It suits a camera whose partners *arrive* late, if its ring can't cover the delay. It can lose every set if the ring fills long before a slow camera takes its frame, and that frame arrives `max_spread` or more late.

A frame whose possible sets would all lose may be held until it's its camera's oldest, and any earlier stretches (see the next section) hold nothing. It takes up a slot meanwhile, and so can cost a full ring a closer frame.

### Pausing a camera
When a camera is switched off or dies, pause it so that the others can go on. Every camera may be paused at once. Sets then lack the paused cameras, so check `set.has(camera)` before you ask for a time or a buffer, or keep one. Like `push`, these calls tell the receiver of all that they decide.

- **`pause(camera, receiver)`** goes after the push of the camera's last frame. It does nothing if the camera is already paused.
- **`resume(camera, time, receiver)`** goes before the push of any frame that's stamped at or after `time`, or the pause's end will depend on the order of arrival. It does nothing if the camera isn't paused.
- **`pause_until(camera, time, receiver)`** takes the place of both, and goes where `pause` would. Use it if the camera may be on again before its last frame arrives, as a strobed one may. Without overflow or timeouts, the sets are the same wherever it falls among the other cameras' frames. The camera doesn't then count as paused. For one that's already paused, this is just a `resume`.

A pause *begins* `max_spread` + 1 after the camera's last accepted frame, or when its next frame would no longer be too soon, whichever is later. If it has had no frame since an earlier pause, the new one begins where that ended, and with neither a frame nor a pause, it begins at 0. A pause *ends* at `time` or its own beginning, whichever is later. A `resume` also ends it no sooner than one past the latest stamp accepted from any camera. A frame goes straight back as `paused` if it's pushed while its camera is paused, or is stamped before that camera's latest pause ended.

Each beginning and end cuts time into *stretches*, even if the pause is empty, and a frame that's stamped exactly at a cut is in the later one. Each stretch is matched as a run of its own, among the cameras that are on in it, so a cut loses the sets that would cross it. A lone camera's frames are sets of spread 0.

The others' frames wait for a camera until you pause it, so `max_wait` should also be more than the time from its last frame until that call. If it has sent none since an earlier pause, count from that pause's end. If it has had neither a frame nor a pause, count from the earliest frame of any camera, or pause it before you push any. For `capacity`, that same time counts as a gap, and so does the time from a pause's end to the camera's next frame. The pause itself doesn't.

Pausing has these limits:
- **A pause's end is final.** If it's far ahead by mistake, the camera is shut out until then, unless you make a new matcher. If you aren't sure of the time, use `pause`, and `resume` with the clock's time just as you switch the camera on.
- **The others' frames need the camera until its pause begins.** So a huge `max_spread` or `min_interval` delays the pause, and with `max_time` the others never go on without a camera that has sent a frame.
- **`resume` and `pause_until` may allocate and free memory,** because pauses are remembered until every camera has passed them.

### Changing a camera's rate
`set_min_interval(camera, min_interval, receiver)` gives one camera a new value from 1 to `max_time`, at any time, even while it's paused, and tells the receiver of all that this decides. A camera's next frame is too soon unless it follows its last accepted one by the longest `min_interval` that the camera has had since. Its first frame, and its first after a pause, are never too soon.

- **To speed a camera up, call early,** before you push its last frame at the slower rate. If you only hear of the change afterward, call at once, and its frames go back as `too_soon` until the old interval has passed once more.
- **To slow a camera down, call late,** once you've pushed its last frame at the faster rate. Otherwise the frames that are still on their way could be too soon.

If in doubt, keep the shorter value for longer, since it refuses no good frame. Check a value before you pass it on, because a huge one shuts the camera out for that long even if you correct it, and no later set can form until then. `capacity` can't change, so choose it for the camera's fastest rate.

### Wild timestamps
Read `push`'s `now` from the frames' clock, after the frame has arrived. A frame that's stamped later than `now` goes straight back as `from_future`, as if it had never been pushed. That reason comes before `paused`, which comes before `too_soon`. `now` isn't remembered, and times nothing out.

If you leave `now` out, stamps are trusted. After one that's far in the future, its camera's good frames go back as `too_soon`, and the sets stop. It also shuts out any other camera that's then resumed, since that pause ends after the wild stamp. A clock that's set back stops the sets with or without `now`, and needs a new matcher.

### Threads and other languages
A matcher has one owner, so if each camera has a thread, send their frames to it through a queue. std's queue drops a frame that it refuses, so return that buffer yourself. It can't carry a `must finish` handle like the demo's.

A Python caller can't keep a matcher between calls. A matcher is `must finish`, and a wrapper that exports a handle with one in it doesn't build for Python.

### Speed and long recordings
In bench/main.stet, on one core of a server, a frame took about 15 ns with two cameras, 20 to 35 ns with four and 170 ns with sixteen. It took 80 ns with 4,000 frames waiting for a late camera, and 600 ns when frames had to leave from the middle of such a ring. With a pause after each of one camera's frames, it took 110 to 350 ns.

The package is made for short rings, so replay a recording in time order, merging the cameras' frames by their stamps. If you push one camera's frames after another's, into rings that hold them all, the time can grow with the square of the frames. Three cameras' 1,440,000 frames took 99 s that way, and under a second in time order.

## What's proved and what's tested
These things are **proved** for any cameras, settings and sequence of calls:
- Every set lies in one stretch, has one frame from exactly the cameras that are on in it, and has its true spread, which is within `max_spread`. Sets come out in time order, and no frame is in two.
- Until a frame finds its ring full or `expire` finds a deadline passed, the sets are exactly those in "Which sets come out". None is forced, and after `finish` none is missing. So the order of calls can't change them, unless it changes which frames are accepted, or when a pause begins or ends.
- The next set waits only while a future frame could improve it, and is marked as forced exactly when a tighter one was still possible.
- Frames are accepted, and pauses begin and end, just as described above. A frame that's refused for its `now` or for a pause leaves the matcher exactly as it was. `pause_until` and `set_min_interval` force no set, and a new `min_interval` makes and moves no cut.
- Between calls, no camera holds more than its `capacity`, and every frame that's held could still be in a set within `max_spread` and its stretch.
- `deadline` is `max_wait` after the oldest held frame's time. `expire` does nothing before then, and leaves nothing whose deadline has passed.
- `finish` leaves no buffer behind, and the package can't copy or drop a handle. So each goes back exactly once, unless your receiver keeps or replaces it.
- Every loop ends, and no check can fail, apart from the run-time checks below.
- `push`, `deadline`, `expire` and `set_min_interval` never allocate or free memory, given `u64` handles and a receiver that doesn't allocate.

The proofs are checked for the handle types and receivers in this repository, and your own receiver can still panic or hang. `stet add` doesn't run them, so it reports 28 unproved guards and 4 loops that may not end. `stet prove deps` runs them.

These things are **only tested,** mostly in random runs that are compared with a plain model:
- Each handle stays with its own camera and time, and a refused frame goes back with the right reason. A receiver sees just the sets that the proofs are about, which are recorded just before `matched` is called.
- The right frames overflow, time out or go back as `beaten`, and an overflow or a deadline never costs a set whose frames are all held. The sets after one are still the closest, and none is missing. Pausing and resuming force nothing even then.
- The advice on `capacity` and `max_wait` holds in runs with delays, dropped frames and pauses, but no changes of `min_interval`. The advice on changing a rate holds in a worked example.
- Memory doesn't grow with the stretches that every camera has passed. A long backlog, many pauses and a wide `max_spread` don't slow a frame much in the runs in test/.
- A new project can add the package, and release and run the example above.

A caller's bugs are **checked at run time,** and panic. They are a matcher with no cameras, a camera number or a `min_interval` that's out of range, use of an absent camera's time or buffer, use of a buffer after it's kept, and a receiver that swaps its set for one with another number of cameras. The 4 calls of `panic` that `stet add` reports are among those checks. `Matcher.new` can also run out of memory.

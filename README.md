# framesets
A Stet package that groups the frames of unsynchronized cameras by time. The cameras may run at different rates, drop frames and deliver them late. It holds their buffer handles in short rings, forms sets with one frame from each camera, and gives the other buffers back as early as it can. A camera can change its rate, or be paused while the others go on. It never sees a pixel, reads a clock or waits.

Add it with `stet add PATH_TO_THIS_FOLDER lab/framesets`.

```stet
import lab/framesets { Camera, Frame, FrameSet, Matcher, Reason, Receiver }

// A buffer handle can be any type that holds no borrow. Here it's an Int.
data Microscope {}

Microscope is Receiver<Int> {
  fn matched(edit self, edit set: FrameSet<Int>) {
    if set.has(1) {
      Console.print("buffers {set.buffer(0)} and {set.buffer(1)} are {set.spread} ms apart")
    } else {
      Console.print("buffer {set.buffer(0)} was taken while camera 1 was off")
    }
  }

  fn give_back(edit self, take frame: Frame<Int>, reason: Reason) {
    Console.print("buffer {frame.buffer} goes back to camera {frame.camera}: {reason.name}")
  }
}

fn main() {
  cameras = [Camera { capacity: 8, min_interval: 9 }, Camera { capacity: 4, min_interval: 30 }]
  var matcher = Matcher<Int>.new(cameras, max_spread: 5, max_wait: 50)
  var microscope = Microscope {}
  matcher.push(Frame { camera: 0, time: 100, buffer: 1 }, edit microscope, now: 101)
  matcher.push(Frame { camera: 0, time: 110, buffer: 2 }, edit microscope, now: 111)
  matcher.push(Frame { camera: 1, time: 108, buffer: 3 }, edit microscope, now: 115)
  matcher.push(Frame { camera: 0, time: 140, buffer: 4 }, edit microscope, now: 141)
  matcher.expire(190, edit microscope)

  // Camera 1 has been switched off, and will be on again at 300.
  matcher.pause(1, edit microscope)
  matcher.push(Frame { camera: 0, time: 200, buffer: 5 }, edit microscope, now: 201)
  matcher.resume(1, 300, edit microscope)

  // Camera 0 is about to speed up. The matcher is told before its last slow frame is pushed.
  matcher.set_min_interval(0, 4, edit microscope)
  matcher.push(Frame { camera: 0, time: 210, buffer: 6 }, edit microscope, now: 211)
  matcher.push(Frame { camera: 0, time: 215, buffer: 7 }, edit microscope, now: 216)
  matcher.finish(edit microscope)
}
```
```text
buffer 1 goes back to camera 0: unmatched
buffers 2 and 3 are 2 ms apart
buffer 2 goes back to camera 0: used
buffer 3 goes back to camera 1: used
buffer 4 goes back to camera 0: timed_out
buffer 5 was taken while camera 1 was off
buffer 5 goes back to camera 0: used
buffer 6 was taken while camera 1 was off
buffer 6 goes back to camera 0: used
buffer 7 was taken while camera 1 was off
buffer 7 goes back to camera 0: used
```
demo/main.stet runs a simulated microscope, with a loop that keeps to the deadlines and a channel that's paused for a while. Build it with `stet build demo/main.stet -o tmp/demo`, and run `tmp/demo`.

## The calls
| Call | What it does |
|-|-|
| `Matcher.new(cameras, max_spread, max_wait)` | Allocates the rings. Without `max_wait`, there's in effect no deadline. |
| `camera_count()` | Says how many cameras it has. A frame's `camera` has to be less than that. |
| `push(frame, receiver, now)` | Takes a frame, and tells the receiver of every set and buffer that this decides. `now` can be left out. |
| `deadline()` | Says when to call `expire`, or none if nothing is held. |
| `expire(now, receiver)` | Stops waiting for frames that were taken `max_wait` or more before `now`. |
| `pause(camera, receiver)` | Lets the others go on without a camera, once its last frame has been pushed. |
| `resume(camera, time, receiver)` | Ends its pause, from `time` if it can. |
| `pause_until(camera, time, receiver)` | Pauses a camera and gives that pause its end, which may be past or ahead. |
| `set_min_interval(camera, min_interval, receiver)` | Gives a camera a new `min_interval`, when its rate changes. |
| `finish(receiver)` | Sends out the waiting sets and gives back the rest. Code that could skip it doesn't compile. |

A set has a `start`, a `spread`, and the `time` and `buffer` of each camera that it `has`. Its buffers go back when `matched` returns. To work on one for longer, take it with `set.keep(camera)`, and return it to its camera yourself. If you assign to `set.buffer(camera)`, the new handle goes back, and the old one is yours to return.

Times are whole numbers from 0 to 2^62 - 1, in any unit, and all on one clock. A matcher has one owner, so if each camera has a thread, send their frames to it through a queue. std's queue drops a frame that it refuses, so return that buffer yourself. It can't carry a `must finish` handle like the demo's.

## Wild timestamps
Give `push` the present time as `now`, read from the frames' clock after the frame has arrived. A frame that's stamped later than `now` goes straight back as `from_future`, and all else is as if it had never been pushed. `now` judges that frame alone. It isn't remembered, and times nothing out.

Without `now`, stamps are trusted. After one that's far in the future, its camera's good frames go back as `too_soon`, and the sets stop. A clock that's set back does the same, with or without `now`, and still needs a new matcher.

## Which sets come out
A set's spread is the time from its first frame to its last. Among the frames that are later than the previous set's, the next set is the earliest one within `max_spread` that doesn't overlap a tighter one in time. It comes out as soon as no future frame could change that. If a deadline or a full ring sends it out sooner, its `is_forced` is true.

Closeness comes before the number of sets, even where the tighter set is passed over too. With frames at 0, 19, 34, 45 and at 10, 27, 40, 49, and a `max_spread` of 10, only (45, 49) comes out, where four sets could. Two jittering cameras at one rate, half a period apart, lose about a quarter of their sets that way.

A buffer goes back in the call that leaves it no possible set or, if it's its camera's oldest, no chance of being chosen. A frame further back, whose possible sets would all lose, may be held until it's its camera's oldest, and any earlier stretches (see "Pausing a camera") hold nothing. It takes up a slot until then, and so can cost a full ring a closer frame.

Three settings need care:
- **`min_interval`** is the shortest time between two of a camera's frames, allowing for jitter. With it, a set seldom has to wait for the next frame. A frame that comes sooner goes back as `too_soon`. To change it in a run, see "Changing a camera's rate".
- **`capacity`** is always enough if it covers the frames that a camera takes in this time: the longest delay of any camera, plus the longest gap between any camera's frames, plus twice `max_spread`. If a camera starts after the others or stops before them, that counts as a gap. A pause doesn't, but the time from a camera's last frame until you pause it does, counted as for `max_wait` below. So does the time from a pause's end to its camera's next frame. If you keep to the deadlines, it's also enough to cover `max_wait`. Far fewer will often do, since frames with no possible set don't stay. A ring that's much too short can lose every set, so watch for the reason `overflow`, and see the next section.
- **`max_wait`** should be more than the longest delay plus twice `max_spread`, since a tighter set can start as a waiting one ends. It should also be more than the time from when a camera took its last frame until you pause it, since the others' frames wait for it until then. If it has sent none since an earlier pause, count from that pause's end. If it has had neither a frame nor a pause, count from the earliest frame of any camera, or just pause it before you push any. Then deadlines never change the sets, though they may still send one out as forced.

## Which frame a full ring loses
An arrival first decides all that it can. If its ring is then still over capacity, a waiting set that has its camera comes out, forced. If there's none, one frame goes back as `overflow`, and its `Camera` says which, as in `Camera { capacity: 8, loses: :newest }`. Any frame that's then left with no possible set goes back in the same call.

- **`loses: :oldest`,** the default, suits a camera whose partners haven't been *taken* yet, as when it's much faster than another. But it can lose every set to a camera that's late, since the oldest frame is the one that's needed next.
- **`loses: :newest`** gives back the frame that just arrived, though `min_interval` still counts from it. Choose it when the partners have been taken but *arrive* late, and the ring can't be made long enough to cover the delay. It can cost every set too, as when a fast camera's ring fills up long before a slow camera takes its frame, and that frame arrives `max_spread` or more late.

Say that two cameras each take 1,000 frames, 1 ms apart, with rings of 8 and a `max_spread` of 5 ms, and one is 15 ms late. If the prompt one loses its oldest, there are 8 sets. If it loses its newest, there are 725, of which 709 are forced.

## Pausing a camera
When a camera is switched off or dies, call `pause` once you've pushed its last frame, and less than `max_wait` after that was taken. A later call still pauses it, but the others' frames may have timed out by then, as buffer 4 does in the example at the top. Call `resume` before you push its next frame. Both tell the receiver of every set and buffer that they decide, and force nothing. Calling `pause` for a paused camera, or `resume` for one that isn't, does nothing, and every camera may be paused at once.

**Use `pause_until` if the camera may be on again before its last frame arrives,** as a strobed one is when it's off for less time than its delay. A `resume` would then come either before the pause, and do nothing, or after the others' later frames, and lose this camera's. Call it when you'd call `pause`, with the time that the camera comes back on. The camera doesn't then count as paused, and needs no `resume`. All else is as after those two calls, except that without overflow or timeouts, the sets are the same wherever the call falls among the other cameras' frames. For a camera that's already paused, it's just a `resume`.

- **The pause begins** `min_interval` or `max_spread` + 1 after the camera's last accepted frame, whichever is longer, so its frames can still be matched. That's the longest `min_interval` that it has had since that frame. If it has had no frame since an earlier pause, the new one begins where that ended. If it has had neither, it begins at 0.
- **The pause ends** at the latest of `resume`'s `time`, its own beginning, and one past the latest stamp accepted from any camera. `time` may lie ahead. Resume before you push any frame that's stamped at or after it, or the end will depend on the order of arrival. With `pause_until`, it ends at `time` or its own beginning, whichever is later, whatever the others have sent.
- **A frame goes straight back as `paused`** if it's pushed between `pause` and `resume`, or is stamped before its camera's latest pause ended. `from_future` comes before this reason, and `too_soon` after it.

Each beginning and end cuts time into *stretches*, even if the pause is empty. A frame that's stamped exactly at a cut is in the later one. Each stretch is matched as a run of its own, among the cameras that are on in it, and a lone camera's frames are sets of spread 0. Cameras keep their numbers, so check `set.has(camera)` before you ask for a time or a buffer, or keep one.

Pausing has these limits:
- **A pause's end is final,** whether `resume` or `pause_until` gave it. If it's far ahead by mistake, the camera's frames go back as `paused` until then, even after another pause and resume, unless you make a new matcher. So check an operator's time before you pass it on, and only give one that lies ahead if you're sure of it. Otherwise use `pause`, and `resume` with the clock's time just as you switch the camera on.
- **A cut loses the sets that would cross it.**
- **The others' frames before a pause begins still need the paused camera.** So a huge `max_spread` or `min_interval` delays the pause, and with `max_time` the others never go on without a camera that has sent a frame.
- **`resume` and `pause_until` may allocate and free memory.** A late camera can be any number of stretches behind, and the pauses are remembered until every camera has passed them. A paused camera passes them as the others' frames do.

## Changing a camera's rate
`set_min_interval` gives one camera a new `min_interval`, from 1 to `max_time`, between any two calls and as often as you like. It tells the receiver of every set and buffer that it decides, forces nothing and cuts no stretch. Frames that were accepted stay accepted, and giving a camera the value that it has does nothing.

- **To speed a camera up, call early:** before you push its last frame at the slower rate, as in the example at the top. A shorter value counts from the camera's *next* accepted frame. So make the call, push one more of its frames, and then change the camera. If you only hear of the change afterward, call at once. Its frames go back as `too_soon` until the old interval has passed once more.
- **To slow a camera down, call late:** once you've pushed its last frame at the faster rate, allowing for its delay. A longer value counts at once, from the camera's *last* accepted frame, so faster frames that are still on their way could go back as `too_soon`.

If in doubt, keep the shorter value in force for longer. It refuses no good frame, though sets and buffers may wait longer.

A paused camera can be given a new value too, which moves neither end of its pause. A camera's first frame, and its first after a pause, are never `too_soon`.

The call has these limits:
- **A time that was too soon stays so,** because sets and buffers may already have gone out on the promise that no frame would come then. A camera's next frame, or its next pause, waits for the longest `min_interval` that it has had since its last frame. So check an operator's value before you pass it on. A huge one shuts the camera out for that long even if you correct it, and no later set can form until then, unless you make a new matcher.
- **`capacity` stays as it is,** so choose it for the camera's fastest rate.

## Speed
bench/main.stet times runs of four million frames. On one core of a server, a frame took about 15 ns with two cameras, 20 to 35 ns with four and 170 ns with sixteen. With 4,000 frames waiting for a late camera, it took 80 ns, and no more if shorter rings were losing their newest. It took 600 ns if another camera was half as late. Frames then leave from the middle of a ring, which takes time in proportion to its length.

In test/many_pauses.stet, one of three cameras is paused and resumed after each of its frames. With those calls, a frame took about 110 ns, or 350 ns when another camera was 200,000 stretches behind. A wide `max_spread` adds little to that. In test/wide_spread.stet, 20,000 frames in 10,000 stretches took under 10 ms, whether it was 5 or `max_time`.

**Replay a recording in time order,** merging the cameras' frames by their stamps. The package is made for short rings. If you push one camera's frames after another's, into rings that hold them all, the time can grow with the square of the frames. Three cameras' 1,440,000 frames took 99 s that way, and under a second in time order with rings of 8.

## What's proved and what's tested
**Proved,** for any cameras, settings and sequence of calls:
- Every set lies in one stretch, and has one frame from exactly the cameras that are on in it. No later pause or resume changes that. It has its true spread, which is within `max_spread`. Sets come out in time order, and no frame is in two (state.stet).
- As long as no frame finds its ring full and `expire` finds no deadline passed, the sets are exactly those in "Which sets come out". None is forced, and after `finish` none is missing. So the order of calls can't change the sets, unless it changes which frames are accepted, or when a pause begins or ends (closest.stet).
- A pause begins and ends just when "Pausing a camera" says. Calling `pause` for a paused camera, or `resume` for one that isn't paused, does nothing. `pause_until` never leaves its camera paused, and forces no set in any run.
- A frame that's stamped later than `now`, or is refused for its camera's pause, leaves the matcher exactly as it was, so it changes no set, no deadline and no other frame's fate.
- Any other frame is accepted if it's its camera's first, or its first after a pause. Otherwise it's accepted exactly when it follows that camera's last accepted frame by at least the longest `min_interval` that the camera has had since.
- `set_min_interval` forces no set in any run, cuts no stretch, moves no pause that you've already asked for, and leaves accepted frames accepted. With the value that the camera already has, it leaves the matcher exactly as it was.
- The next set is kept waiting only while a future frame could improve it. A set is marked as forced exactly when a tighter one was still possible.
- Between calls, no camera holds more than its `capacity`, and every frame that's held could still be in a set within `max_spread` and its stretch.
- `deadline` is `max_wait` after the oldest held frame's time. `expire` does nothing before then, and leaves nothing whose deadline has passed.
- `finish` leaves no buffer behind. The compiler doesn't let the package copy or drop a handle, so each one goes back exactly once, unless your receiver keeps or replaces it.
- Apart from what's under "Checked at run time", no index, sum or other check inside the package can fail. Every loop ends (proved.stet).
- `push`, `deadline`, `expire` and `set_min_interval` never allocate or free memory. That's for `u64` handles and a receiver that doesn't allocate.

**Where the proofs stop:**
- They're checked for the handle types and receivers in this repository. Your own build doesn't repeat them, and your receiver can still panic or hang.
- Once a frame has found its ring full, or `expire` has found a deadline passed, it's only tested that the later sets are the closest, and that none is missing. Which frames overflow or time out is only tested too.
- Two rules on a full ring are proved for the step of `push` that makes room, but only tested for the whole call. A ring with `loses: :newest` keeps its older frames, unless a waiting set has its camera. A full ring forces no set out if its camera is off in the earliest stretch that holds a frame.
- The proofs follow frames by their camera and time. That each handle stays with its own camera and time, and so goes back to the right one, is only tested.
- The rules on sets are about a record that's made just before `matched` is called. That a receiver sees those sets and no others is only tested.

**Checked at run time:** a matcher with no cameras, a camera number or a `min_interval` that's out of range, an absent camera's time or buffer, a buffer that's used after it's kept, and a receiver that swaps its set for one with another number of cameras. Each is the caller's bug, and panics. `Matcher.new` can also run out of memory.

`stet add` reports 4 calls of `panic`, which are among those checks. It also reports 28 unproved guards and 4 loops that may not end, because it doesn't run the proofs. `stet prove deps` runs them.

**Tested:**
- The sets equal those of a plain model that tries every combination, in every order of arrival for small cases, and in random orders for longer ones.
- With pauses and changes of `min_interval`, they equal that model's for each stretch, in random orders in which no resume follows a frame from its time or later. A `pause_until` falls anywhere among the other cameras' calls.
- Through overflows, deadlines, bad timestamps, pauses, changes of `min_interval` and `finish`, each buffer is kept or goes back once, with its own camera and time. None times out early, or overflows from a ring that has room.
- A frame from the future goes back in its own `push`, as `from_future`, and the receiver is told nothing else. For other frames, `now` changes nothing.
- A frame from a pause goes back in its own `push`, as `paused`. Pausing and resuming force nothing, even after an overflow or a deadline.
- Memory doesn't grow with the stretches that every camera has passed, and a camera that's 200,000 stretches behind loses no set.
- With `pause_until`, a strobed camera that's off for less time than its delay loses no frame, and the demo's loop has none refused as `paused`.
- An overflow or a deadline never costs a set whose frames are all held, whichever frame each ring loses.
- With two cameras at one rate, a ring that loses its newest keeps the sets coming, for drawn capacities and delays.
- After every call, each camera's oldest frame could still be chosen, if no earlier stretch holds a frame.
- With the advice on `capacity` and `max_wait` above, no ring overflows and the sets are the model's, in random runs with delays, dropped frames and pauses, but no changes of `min_interval`.
- With the advice on changing a rate, a camera that goes from 30 to 50 frames a second and back has no frame refused, and loses no set.
- An hour of four cameras gives the same sets when their delays are reversed.
- A fast camera's frame costs at most ten times as much when a hundred times as many are waiting for slow cameras.
- With frames waiting in thousands of stretches, a run takes at most ten times as long with a `max_spread` of `max_time` as with 5. For one such pattern of calls, in two orders, the time grows about in proportion to the frames.
- A new project can add the package, and release and run the example above.

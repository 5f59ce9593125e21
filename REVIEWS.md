# Reviews

## 2027-01-08, at 590250c
I found no fault in the matching, and one promise in README.md that the package doesn't keep.

Unless a case says otherwise, there are two cameras, each with capacity 8 and `min_interval` 10, `max_spread` is 5 and `max_wait` is 50. Each case begins after 0:100 and 1:100 have given (100, 100), where 0:100 is a push of camera 0's frame stamped 100.

### Bug: the advised `max_wait` loses sets when a camera is paused late
- **Input:** Camera 1 is switched off. For each t in 110, 120, … 180, call `expire(t)` and push 0:t. Then pause camera 1, and finish.
- **Right answer, by README.md:** eight more sets, (110, -) to (180, -), as there are without `expire`. No frame is delayed, so `max_wait` is "more than the longest delay plus twice `max_spread`", and "then deadlines never change the sets". It also says to call `pause` "however long afterward".
- **What it did:** 0:110, 0:120 and 0:130 went back as `timed_out`, and only five more sets came out. At the least advised `max_wait`, deadlines changed the sets in 2,174 of 3,000 random runs where each `pause` came 30 after its camera's last push, and in none where it came at once.

Case 2 of the ticket on pausing asks for such a timeout, so it and the README's promise can't both stand.

### Gaps for the owner to decide
These follow the written rules, but could hurt a user.
1. **A resume's time can't be brought forward.** Pause camera 1, and resume it with 1,000,000. Resuming it with 200 then does nothing, nor does pausing it and resuming it with 200. 1:200 goes back as `paused`, and 0:200 gives (200, -). So a mistyped time or a change of plan needs a new matcher, and README.md doesn't list that among the limits.
2. **A long `min_interval` can't be taken back, and stops every camera's sets** (the open question in NOTES.md). Give camera 1 the value 1,000,000, and then 10. 1:110 is `too_soon`, and camera 0's frames are `unmatched`, even once camera 1 is paused. It needn't be a mistake. Start camera 1 at 10,000, give it 10, and run both cameras every 10 from 110: 999 sets are lost. Pausing it for the change, and resuming it with 110, loses the same 999.
3. **Without `now`, one camera's wild stamp shuts out another that's resumed.** In a new matcher with three cameras, pause camera 2, and push 0:100, 1:100 and 1:1,000,000. Pause the faulty camera 1, and resume camera 2 with 110. 2:110 is `paused`, and 0:110 is `unmatched`.

The other named gaps behave as described, and earlier tickets accepted them: a chain of ever tighter sets, frames further back that cost a full ring a closer one, a short ring with a late camera, a clock that's set back, and a `max_spread` that puts a pause off for good.

### What I tried
All of it went through `stet add`, from projects that aren't committed.
- 100,000 random runs against a model written from README.md, with 1 to 5 cameras, many ties, times at both ends of their range, pauses, new intervals, both kinds of overflow, deadlines and kept buffers. Every set, refusal and deadline agreed, and each handle came back once, to its own camera.
- For 31,000 frames that were their camera's oldest, in runs with no pauses, a search for a future in which the frame is used. There always was one.
- The advice on `capacity`, `max_wait` and changing a rate, in 6,000 runs with delays, pauses and new intervals together. Only the bug above showed.
- Drifting and staggered cameras, 256 cameras, and a backlog of a million frames.
- Handles that are text, lists, tuples, `none`, empty records, `Frozen` values and 4 KB arrays.
- Slips in a copy, to see what the proofs catch. They caught a bad index in `finish` and in `FrameSet.time`, and an endless loop in `Matcher.new`. They passed a `push` that empties every ring after an overflow, though README.md called two rules on full rings proved. Ten tests failed on that one.

## 2027-01-08, at aea5a7a
I found no new bug. The bug and the three gaps above are still open. The settings and the notation are as above, but these cases begin with a new matcher.

### Gaps for the owner to decide
These follow the written rules, but could hurt a user. The worst is first.
1. **A camera that's off for less time than its delay can't be paused as README.md says.** `pause` has to follow its last frame's arrival, and `resume` has to come before any frame from the resume's time is pushed. For such a camera that puts `resume` first, unless the caller holds back the other cameras' frames. README.md doesn't list this limit, and either order loses frames.
   - **Pausing first.** Camera 0 takes a frame every 10 from 0, with no delay. Camera 1 takes one every 20, and they arrive 25 late. After pushing each 1:t, pause camera 1 and resume it with t + 20. Of its 1,000 frames, 999 go back as `paused`, and one is in a set. With a delay of 19, or without the two calls, all 1,000 are in sets.
   - **Resuming on time,** as the demo's loop does. After (100, 100), push 0:110 and 0:120, resume camera 1 with 130, push 0:130 and the late 1:110, and pause camera 1. The resume did nothing, so the camera stays paused. 1:130 and all its later frames go back as `paused`.
2. **Replaying a recording one camera at a time can take minutes.** Three cameras take frames every 10, 20 and 20 from 0, with those values as `min_interval`, `max_spread` 4 and capacity 720,000. The first takes 720,000 frames, an hour's worth at 200 a second. Pushing all of camera 0's, then camera 1's and then camera 2's took 162 s. The same 360,000 sets took 0.3 s with the cameras reversed, and 0.1 s in time order. Four times the frames take about sixteen times as long. README.md names this cost under "Speed", but its worst figure is 600 ns a frame, and this was 110,000 ns. The spec does ask only for short rings.
3. **A wide `max_spread` makes a camera that's many stretches behind slow.** Take three cameras with capacity 10,000 and a `max_spread` of `max_time`, and pause camera 2. For each t in 0, 10, … 99,990, push 0:t, resume camera 2 with t + 5 and pause it again, as a watchdog might. Then push camera 1's frames at the same times. Those 20,000 frames took 36 s, against 17 ms with a `max_spread` of 5. Twice the frames take about four times as long.
4. **A Python caller can't keep a matcher between calls,** since it's `must finish`. A wrapper that exports a handle with a `Matcher<Int>` in it doesn't build for Python. It builds for C inside a copy of this package, but not in a project that used `stet add`. README.md only promises a Stet package, so this matters if the spec's "other programs" include those in other languages.

Three more named gaps behave as described:
- With a dead camera that's never paused, 10 million pauses of another took 154 MB. With it paused, memory didn't grow.
- With a `max_spread` of `max_time`, a camera that's paused after a frame never comes back, and the sets stop.
- When `matched` panicked inside `tasks.isolated`, none of the four buffers that were held went back.

### What I tried
The callers aren't committed.
- 30,000 random runs with overflows, deadlines, refused frames, pauses and new intervals. No call's sets, reasons or deadline changed when the cameras were renumbered, when a camera that's always paused was added, or in a `--dev` build.
- 5,000 runs with known sets planted among stray and missing frames, with 2 to 8 cameras, shuffled or camera by camera, and times up to nearly `max_time`. Each gave just those sets.
- Timings with 200,000 pauses or frames in the backlog, cleared by one `expire`, one `pause` or one frame, and with a new interval after every frame. All grew about in proportion, apart from gaps 2 and 3.
- Three tasks sending frames through std's queue to a matcher whose receiver sleeps, which lost nothing.
- The demo, and what README.md says of `stet add` and `stet prove deps`, which holds.

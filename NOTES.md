# Notes

## Rules that must always hold
1. Every buffer goes back to its own camera exactly once. One that a receiver keeps or replaces is the receiver's to return.
2. Every set lies in one stretch, and has one frame from exactly the cameras that are on in it. It has its true spread, which is within the allowed one. Sets come out in time order, and no frame is in two.
3. Unless a ring overflows or a deadline passes, each stretch has its closest sets, however different cameras' frames, pauses and changes of `min_interval` are interleaved. A resume's place matters only if it follows a frame that's stamped at or after its time. The place of a `pause_until` never does, unless its camera was already paused.
4. A set is kept waiting only while a future frame could improve it. Nothing is kept past its deadline, and a buffer that can't be in any set is never held.
5. A frame changes no set, no deadline and no other frame's fate if it's stamped later than its push's `now`, if its camera is paused, or if it's stamped before its camera's latest pause ended.
6. Only a full ring or a deadline forces a set, and only pausing and resuming cut time. No call moves a pause's beginning or end once it's set, or takes back a frame's acceptance.
7. Once a time is too soon for a camera's next frame, it stays so, and no pause of that camera begins there. A camera's first frame, or its first after a pause, is never too soon.
8. Memory doesn't grow with the stretches that every camera has passed, and a new `min_interval` never allocates or frees.
9. With README.md's advice on `capacity` and `max_wait`, no ring overflows and deadlines never change the sets, in runs with pauses too.

## Other rules
- If a camera has several frames between a set's first and last, the set gets the earliest, which leaves the most for later sets.
- Two sets may overlap in time, but each camera's frame is later in the later set.
- A set's `camera_count` includes the cameras that are absent from it.
- A frame that overflows goes back before any that its loss leaves with no possible set.
- A frame that arrives after its deadline is still matched if it can be. Only `expire` times frames out.
- A paused camera has passed a stretch once no resume could put it there: its pause began at or after the stretch's end, or a frame has been accepted from the stretch's last moment or later.
- A pause that would begin after the last possible time cuts nothing. Its camera's frames go back as `paused` from then on, even after a resume.

# Notes

## Rules that must always hold
1. Every buffer goes back to its own camera exactly once. One that a receiver keeps or replaces is the receiver's to return.
2. No frame is in two sets, and every set lies in one stretch and has one frame from exactly the cameras that are on in it.
3. Sets come out in time order, each with its true spread, which is within the allowed one.
4. Unless a ring overflows or a deadline passes, each stretch has its closest sets, however different cameras' frames, pauses and changes of `min_interval` are interleaved. A resume's place matters only if it follows a frame that's stamped at or after its time. The place of a pause with an end never does, unless its camera was already paused.
5. A set is kept waiting only while a future frame could improve it, and nothing is kept past its deadline.
6. A buffer that can't be in any set is never held, in any stretch.
7. A frame that's stamped later than its push's `now` goes back exactly once, and changes no set, no deadline and no other frame's fate. So does one whose camera is paused, or that's stamped before its camera's latest pause ended.
8. Pausing and resuming force nothing, and memory doesn't grow with the stretches that every camera has passed.
9. A new `min_interval` forces nothing, cuts no stretch, moves no pause that has been called for, and never allocates or frees. Accepted frames stay accepted, and a camera's first frame, or its first after a pause, is never `too_soon`.
10. Once a time is too soon for a camera's next frame, it stays so, and no pause of that camera begins there. So a longer `min_interval` counts from the camera's last accepted frame, and a shorter one from its next.
11. A pause that's given its end begins as any other, and ends at that time or its own beginning, whichever is later, whatever the other cameras have sent. Its camera doesn't then count as paused. For a camera that's already paused, the call is just a resume. No later call moves a pause's end, however it was given.
12. With README.md's advice on `capacity` and `max_wait`, no ring overflows and deadlines never change the sets, in runs with pauses too.

## Other rules
- Closeness comes before the number of sets. A set that overlaps a tighter one is passed over, even where the tighter one is passed over too.
- A frame further back, whose possible sets would all lose, may be held until it's its camera's oldest and the earlier stretches hold nothing.
- A receiver may replace a buffer in a set, and then answers for the old one.
- Deadlines count from when a frame was taken, and not from its arrival.
- If a camera has several frames between a set's first and last, the set gets the earliest, which leaves the most for later sets.
- Two sets may overlap in time, but each camera's frame is later in the later set.
- A frame that overflows goes back before any that its loss leaves with no possible set.
- A frame that's both from the future and too soon goes back as `from_future`.
- A frame that arrives after its deadline is still matched if it can be. Only `expire` times frames out.
- A paused camera has passed a stretch once no resume could put it there: its pause began at or after the stretch's end, or a frame has been accepted from the stretch's last moment or later.
- A pause that would begin after the last possible time cuts nothing. Its camera's frames go back as `paused` from then on, even after a resume.
- A set's `camera_count` includes the cameras that are absent from it.
- A camera number that's out of range, a `min_interval` outside 1 to `max_time`, use of an absent camera's time or buffer, use of a buffer that was kept from its set, or swapping a set for one with another number of cameras is the caller's bug, and panics.

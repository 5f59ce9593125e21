# Notes

## Rules that must always hold
1. Every buffer goes back to its own camera exactly once. One that a receiver keeps or replaces is the receiver's to return.
2. No frame is in two sets, and every set lies in one stretch and has one frame from exactly the cameras that are on in it.
3. Sets come out in time order, each with its true spread, which is within the allowed one.
4. Unless a ring overflows or a deadline passes, each stretch has its closest sets, however different cameras' frames and pauses are interleaved. A resume's place matters only if it follows a frame that's stamped at or after its time.
5. A set is kept waiting only while a future frame could improve it, and nothing is kept past its deadline.
6. A buffer that can't be in any set is never held, in any stretch.
7. A frame that's stamped later than its push's `now` goes back exactly once, and changes no set, no deadline and no other frame's fate. So does one whose camera is paused, or that's stamped before its camera's latest pause ended.
8. Pausing and resuming force nothing, and memory doesn't grow with the stretches that every camera has passed.

## Other rules
- Closeness comes before the number of sets. A set that overlaps a tighter one is passed over, even where the tighter one is passed over too.
- A frame further back, whose possible sets would all lose, may be held until it's its camera's oldest and the earlier stretches hold nothing.
- A receiver may replace a buffer in a set, and then answers for the old one.
- Deadlines count from when a frame was taken, and not from its arrival.
- If a camera has several frames between a set's first and last, the set gets the earliest, which leaves the most for later sets.
- Two sets may overlap in time, but each camera's frame is later in the later set.
- A frame that overflows goes back before any that its loss leaves with no possible set.
- A frame that's both from the future and too soon goes back as `from_future`.
- A frame that arrives after its deadline is still matched if it can be. Only `expire` times frames out.
- A paused camera has passed a stretch once no resume could put it there: its pause began at or after the stretch's end, or a frame has been accepted from the stretch's last moment or later.
- A pause that would begin after the last possible time cuts nothing. Its camera's frames go back as `paused` from then on, even after a resume.
- A set's `camera_count` includes the cameras that are absent from it.
- A camera number that's out of range, use of an absent camera's time or buffer, use of a buffer that was kept from its set, or swapping a set for one with another number of cameras is the caller's bug, and panics.

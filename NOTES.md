# Notes

## Rules that must always hold
1. Every buffer goes back to its own camera exactly once. One that a receiver keeps or replaces is the receiver's to return.
2. No frame is in two sets, and every set has one frame from each camera.
3. Sets come out in time order, each with its true spread, which is within the allowed one.
4. Unless a ring overflows or a deadline passes, the sets are the closest ones, however the arrivals are interleaved.
5. A set is kept waiting only while a future frame could improve it, and nothing is kept past its deadline.
6. A buffer that can't be in any set is never held.
7. A frame that's stamped later than its push's `now` goes back exactly once, and changes no set, no deadline and no other frame's fate.

## Other rules
- Closeness comes before the number of sets. A set that overlaps a tighter one is passed over, even where the tighter one is passed over too.
- A frame further back, whose possible sets would all lose, may be held until it's its camera's oldest.
- A receiver may replace a buffer in a set, and then answers for the old one.
- Deadlines count from when a frame was taken, and not from its arrival.
- If a camera has several frames between a set's first and last, the set gets the earliest, which leaves the most for later sets.
- Two sets may overlap in time, but each camera's frame is later in the later set.
- A frame that overflows goes back before any that its loss leaves with no possible set.
- A frame that's both from the future and too soon goes back as `from_future`.
- A frame that arrives after its deadline is still matched if it can be. Only `expire` times frames out.
- A camera number that's out of range, use of a buffer that was kept from its set, or swapping a set for one with another number of cameras is the caller's bug, and panics.

# Notes

## Open questions
- **How close is "as close together as it can"?** It's read as: a set never comes out if a set that overlaps it in time is tighter. So a set within the allowed spread may be passed over, and closeness is put before the number of sets. That holds even if the tighter set is passed over too. With frames at 0, 19, 34, 45 and at 10, 27, 40, 49, and a spread of 10, only (45, 49) comes out, where four sets could. The alternative is to let only a set that does come out displace another, which means waiting longer.
- **How early is "as early as possible"?** A buffer goes back in the very call that leaves it no possible set within the allowed spread, or, if it's its camera's oldest, no chance of being chosen. A frame further back that still has possible sets, all of which would lose, is held until it's the oldest. Such frames can push a better one out of a full ring. If one camera sends 100, 102, … 110 into a ring of four, a second has sent 100 and 200, and a third's 100 is late, the set gets 104 and not 100. Finding them all sooner would take a search over all that the other cameras might send.
- **May a receiver replace a buffer in a set?** It can, through `set.buffer`, and then the replacement goes back. That allows work in place, or a swap for a spare. But assigning one camera's Int handle to another's loses one and returns the other twice. The alternative is to lend a buffer only to a closure that reads it, which would change every caller.
- **When does the deadline start?** It's counted from the time at which a frame was taken, and not from its arrival, so the caller has to be able to read the clock that stamps the frames.

## Rules that must always hold
1. Every buffer goes back to its own camera exactly once. One that a receiver keeps or replaces is the receiver's to return.
2. No frame is in two sets, and every set has one frame from each camera.
3. Sets come out in time order, each with its true spread, which is within the allowed one.
4. Unless a ring overflows or a deadline passes, the sets are the closest ones, however the arrivals are interleaved.
5. A set is kept waiting only while a future frame could improve it, and nothing is kept past its deadline.
6. A buffer that can't be in any set is never held.
7. A frame that's stamped later than its push's `now` goes back exactly once, and changes no set, no deadline and no other frame's fate.

## Other rules
- If a camera has several frames between a set's first and last, the set gets the earliest, which leaves the most for later sets.
- Two sets may overlap in time, but each camera's frame is later in the later set.
- A frame that overflows goes back before any that its loss leaves with no possible set.
- A frame that's both from the future and too soon goes back as `from_future`.
- A frame that arrives after its deadline is still matched if it can be. Only `expire` times frames out.
- A camera number that's out of range, use of a buffer that was kept from its set, or swapping a set for one with another number of cameras is the caller's bug, and panics.

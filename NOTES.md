# Notes

## Open questions
- **How close is "as close together as it can"?** It's read as: a set never comes out if a set that overlaps it in time is tighter. So a set within the allowed spread may be passed over, and closeness is put before the number of sets.
- **How early is "as early as possible"?** A buffer goes back in the very call that leaves it no possible set within the allowed spread, or, if it's its camera's oldest, no chance of being chosen. A frame further back that still has possible sets, all of which would lose, is held until it's the oldest. Finding those sooner would take a search over all that the other cameras might send.
- **When does the deadline start?** It's counted from the time at which a frame was taken, and not from its arrival, so the caller has to be able to read the clock that stamps the frames.

## Rules that must always hold
1. Every buffer goes back to its own camera exactly once.
2. No frame is in two sets, and every set has one frame from each camera.
3. Sets come out in time order, each with its true spread, which is within the allowed one.
4. Unless a ring overflows or a deadline passes, the sets are the closest ones, however the arrivals are interleaved.
5. A set is kept waiting only while a future frame could improve it, and nothing is kept past its deadline.
6. A buffer that can't be in any set is never held.

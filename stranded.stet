// The steps that give back stranded frames, which a change has left with no possible set. That
// change can be an arrival, a pause or its end, a new min_interval or an overflow.

part of framesets

// Gives back the frames that a change has stranded, wherever they are in their rings. Losing them
// changes no other frame's chances, so there's nothing to settle afterward.
//
// `changed_at` is the earliest time that the change touched. The frames in doubt run from that
// time's earliest partner through `last_in_doubt`. Callers don't work out the first of those edges,
// since it takes a search for a cut, which `first_dead_zone` only makes if it has to.
//
// It's inline since every arrival comes here, and most have nothing to search. A call cost them 5%.
inline fn State.give_back_unmatched(
  edit self,
  changed_at: Int,
  last_in_doubt: Int,
  edit receiver: any Receiver<Buffer>,
) {
  spec first_in_doubt = old @timeline().earliest_partner(changed_at, @max_spread)

  proved require @is_settled() and @have_chances_outside(first_in_doubt, last_in_doubt)
  claim @have_chances(0, max_time)
  claim has_kept_chances(old @tracks(), @tracks(), @timeline(), @max_spread)
  claim @is_settled() and has_same_oldest(old @tracks(), @tracks(), @front?.end else max_time)

  front = @front else return

  // A frame has a chance if it's near the front window and in its stretch, or so recent that every
  // camera may yet send it a partner, with no cut between them.
  recent = max(@latest_horizon - @max_spread, @stretches.latest_cut)
  last = min(last_in_doubt, recent - 1)
  var unchecked = max(changed_at - @max_spread, min(front.start + @max_spread + 1, front.cut))
  prove @have_chances(0, min(front.start + @max_spread, front.cut - 1))

  proof recent_frames_have_chances(@tracks(), @timeline(), @max_spread, recent)

  if unchecked > last { return }
  while first_dead_zone(@lanes, @stretches, unchecked, last, @max_spread, changed_at)
      is some(zone) {
    invariant @is_settled()
      and unchecked > front.end
      and has_same_oldest(old @tracks(), @tracks(), front.end)

    // Only the frames in unchecked..=last are still in doubt.
    invariant @have_chances_outside(unchecked, last)
    invariant has_kept_chances(old @tracks(), @tracks(), @timeline(), @max_spread)
    invariant every time in 0..=max_time {
      if has_chance(old @tracks(), @timeline(), @max_spread, time) {
        has_chance(@tracks(), @timeline(), @max_spread, time)
      }
    }

    decreases last - unchecked

    spec held = @tracks()
    @give_back_zone(zone, edit receiver)
    proof other_frames_keep_chances(held, @tracks(), @timeline(), @max_spread, zone, last + 1)
    unchecked = zone.until
  }
}

fn State.give_back_zone(edit self, zone: DeadZone, edit receiver: any Receiver<Buffer>) {
  spec before = old @tracks()

  proved require zone.from <= zone.until
    and is_dead(before, @timeline(), @max_spread, zone.from, zone.until)
  proved require @is_settled() and @front is some(front) and front.end < zone.from
  claim have_lost_zone(before, @tracks(), zone.from, zone.until)
  claim @is_settled()
  claim every time in 0..=max_time {
    if has_chance(before, @timeline(), @max_spread, time) {
      has_chance(@tracks(), @timeline(), @max_spread, time)
    }
  }

  for camera in 0..@lanes.size {
    invariant every at, lane in @lanes {
      if at < camera {
        lane.track().has_lost_zone(before[at], zone.from, zone.until)
      } else {
        lane.track() == before[at]
      }
    }

    @lanes[camera].remove(zone.from, zone.until, (time, take buffer) => {
      receiver.give_back(Frame { camera, time, buffer }, :unmatched)
    })
  }

  proof dead_frames_cost_no_chance(before, @tracks(), @timeline(), @max_spread, zone)
  proof if not @was_rushed {
    losing_dead_keeps_course(
      before,
      @tracks(),
      @timeline(),
      @max_spread,
      @sent,
      zone.from,
      zone.until,
    )
  }

  proof if @front is some(front) {
    dead_frames_end_no_wait(before, @tracks(), @timeline(), @max_spread, zone, front)
  }
}

// What happens when an arrival leaves its ring over capacity.

part of framesets

// A set that's only waiting to be improved is better sent early than broken up.
fn State.make_room(edit self, camera: Size, edit receiver: any Receiver<Buffer>) {
  spec before = old @tracks()

  require camera < @lanes.size
  proved require @lanes[camera].is_overfull() and @is_settled()
  proved require @have_chances(0, max_time)
  claim @is_settled() and @have_chances(0, max_time)

  // Unless it's in a waiting set, a camera that loses its newest frame keeps all that it was
  // holding. One that's off in the oldest frame's stretch costs that stretch none of its oldest
  // frames.
  spec oldest = (old @front)?.start else 0
  spec is_on = (old @timeline()).is_on(camera, oldest)
  claim if before[camera].loses is :newest
      and not (is_on and holds_set_in(before, @timeline(), oldest, max_time)) {
    has_same_oldest(before, @tracks(), @front?.end else max_time)
      and every time in before[camera].without_newest().times { @tracks()[camera].times.has(time) }
  } else if not is_on {
    has_same_oldest(before, @tracks(), @front?.end else max_time)
  } else {
    has_lost_oldest(before, @tracks(), @timeline())
  }

  claim is_on or @sent == old @sent
  claim @tracks()[camera].times.size < before[camera].times.size

  @was_rushed = proof_only(true)
  prove before[camera].times.size > 0 and @front is not none
  front = @front else never
  is_front_camera = @stretches.is_on(camera, front.start)
  sends_set = is_front_camera and front.is_complete
  changes_front = sends_set or (is_front_camera and @lanes[camera].loses is :oldest)
  lost_at = @lanes[camera].time_to_lose()
  if sends_set {
    @emit(front, true, edit receiver)
  } else {
    receiver.give_back(Frame { camera, time: lost_at, buffer: @lanes[camera].lose() }, :overflow)
  }

  spec left = @tracks()
  if changes_front {
    // There's a new front window to settle. No frame beyond it is stranded, since the frames that
    // are now the oldest are even nearer partners for it.
    proof if not sends_set {
      front_frame_is_oldest(before, left, @timeline(), front, camera)
    }

    @settle(edit receiver)
    proof losses_add_up(before, left, @tracks(), @timeline())
    proof old_frames_cost_no_chance(before, @tracks(), @timeline(), @max_spread, @front)
  } else {
    // The front window stays as it is and gains no rival, so there's nothing to settle. But the
    // lost frame may have been the only partner for others near it.
    prove has_same_oldest(before, left, front.end)
    proof loss_strands_only_neighbors(before, left, @timeline(), @max_spread, camera, lost_at)
    @give_back_unmatched(lost_at, @stretches.latest_partner(lost_at, @max_spread), edit receiver)
  }
}

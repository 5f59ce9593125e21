// What happens when an arrival leaves its ring over capacity.

part of framesets

// A set that's only waiting to be improved is better sent early than broken up.
fn State.make_room(edit self, camera: Size, edit receiver: any Receiver<Buffer>) {
  spec before = old @tracks()

  require camera < @lanes.size
  proved require @lanes[camera].is_overfull() and @is_settled()
  proved require @have_chances(0, max_time)
  claim @is_settled() and @have_chances(0, max_time)

  // Unless it's in a waiting set, a camera that loses its newest frame keeps all that it was
  // holding. One that's off in the oldest frame's stretch costs that stretch none of its oldest
  // frames.
  spec oldest = (old @front)?.start else 0
  spec is_on = (old @timeline()).is_on(camera, oldest)
  claim if before[camera].loses is :newest
      and not (is_on and holds_set_in(before, @timeline(), oldest, max_time)) {
    has_same_oldest(before, @tracks(), @front?.end else max_time)
      and every time in before[camera].without_newest().times { @tracks()[camera].times.has(time) }
  } else if not is_on {
    has_same_oldest(before, @tracks(), @front?.end else max_time)
  } else {
    has_lost_oldest(before, @tracks(), @timeline())
  }

  claim is_on or @sent == old @sent
  claim @tracks()[camera].times.size < before[camera].times.size

  @was_rushed = proof_only(true)
  front = @front else never
  is_in_front = @stretches.is_on(camera, front.start)
  if is_in_front and front.is_complete {
    @emit(front, true, edit receiver)
  } else if @lanes[camera].loses is :newest or not is_in_front {
    @overflow_behind_front(camera, edit receiver)
    return
  } else {
    receiver.give_back(pop(edit @lanes, camera), :overflow)
    prove @tracks()[camera] == before[camera].without_oldest(1)
    proof front_frame_is_oldest(before, @tracks(), @timeline(), front, camera)
  }

  spec left = @tracks()
  prove has_lost_oldest(before, left, @timeline())
  @settle(edit receiver)
  proof losses_add_up(before, left, @tracks(), @timeline())
  proof old_frames_cost_no_chance(before, @tracks(), @timeline(), @max_spread, @front)
}

// Gives back the frame that an overfull ring loses, and any others that had no possible set without
// it. That frame isn't in the front window, which stays as it is and gains no rival, so there's
// nothing to settle afterward.
fn State.overflow_behind_front(edit self, camera: Size, edit receiver: any Receiver<Buffer>) {
  spec before = old @tracks()

  require camera < @lanes.size
  proved require @lanes[camera].is_overfull() and @was_rushed
  proved require @is_settled()
    and @front is some(front)
    and if @timeline().is_on(camera, front.start) {
      before[camera].loses is :newest and not front.is_complete
    }

  proved require @have_chances(0, max_time)
  claim @is_settled()
    and @have_chances(0, max_time)
    and has_same_oldest(before, @tracks(), @front?.end else max_time)
  claim @tracks()[camera].times.size < before[camera].times.size
  claim if before[camera].loses is :newest {
    every time in before[camera].without_newest().times { @tracks()[camera].times.has(time) }
  }

  edit lane = @lanes[camera]
  (time, buffer) = match lane.loses {
    :oldest => (lane.ring.time(0), lane.pop())
    :newest => (lane.ring.time(lane.ring.size - 1), lane.pop_newest())
  }

  receiver.give_back(Frame { camera, time, buffer }, :overflow)
  proof loss_strands_only_neighbors(before, @tracks(), @timeline(), @max_spread, camera, time)
  @give_back_unmatched(time, @stretches.latest_partner(time, @max_spread), edit receiver)
}

// One camera's frames, oldest first, in memory that's allocated once.
//
// A Buffer is `Any` throughout the package, so the compiler refuses code that copies or drops one.

import ./framesets { Time }

type Slot<Buffer: Any + Owned> { time: Time, buffer: Buffer? }

// The number of slots is a power of two, so that a position wraps around with a mask.
pub type Ring<Buffer: Any + Owned> {
  slots: List<Slot<Buffer>>,
  head: Size,
  pub readonly size: Size,
  // The frames' times as a plain list, so that other modules' proofs needn't know about slots.
  pub readonly times: ProofOnly<List<Time>>,
} where slots.size.is_power_of_two()
  claim @head < @slots.size and @size <= @slots.size and @times.size == @size
  // The slots from the head on have the frames, and the others have no buffer.
  claim every index, slot in @slots {
    position = position_of(@slots, @head, index)
    if position < @size {
      slot.buffer is not none and slot.time == @times[position]
    } else {
      slot.buffer is none
    }
  }
  claim every later in 0..@size, earlier in 0..later { @times[earlier] < @times[later] }

fn index_of<Buffer: Any + Owned>(slots: [Slot<Buffer>], head: Size, position: Size) -> Int {
  claim if slots.size.is_power_of_two() and head < slots.size and position <= slots.size {
    result == head + position - if head + position < slots.size { 0 } else { slots.size }
  }

  (head + position) & (slots.size - 1)
}

spec fn position_of<Buffer: Any + Owned>(slots: [Slot<Buffer>], head: Int, index: Int) -> Int {
  if index >= head { index - head } else { index - head + slots.size }
}

internal fn Ring.slot_count(self) -> Size { @slots.size }

// It has at least one slot more than `capacity`.
internal fn Ring.new(capacity: Size) -> Ring<Buffer> {
  claim result.size == 0 and result.slot_count() > capacity

  slot_count = 1 << capacity.bit_width()
  var slots = List<Slot<Buffer>>()
  slots.reserve(slot_count)
  for _ in 0..slot_count { slots.push(Slot { time: 0, buffer: none }) }
  Ring { slots, head: 0, size: 0, times: proof_only([]) }
}

internal fn Ring.time(self, position: Size) -> Time {
  claim if position < @size { result == @times[position] }

  @slots[index_of(@slots, @head, position)].time
}

// The number of frames that were taken before `time`, which is also the position of the next one.
internal fn Ring.count_before(self, time: Int) -> Size {
  claim result <= @size
  claim every position, taken in @times { (taken < time) == (position < result) }

  if @size == 0 or @time(0) >= time { return 0 }
  if @time(@size - 1) < time { return @size }
  if @time(1) >= time { return 1 }  // A search for a rival usually skips just the oldest frame.

  var low = 2, high = @size - 1
  while low < high {
    invariant @times[low - 1] < time <= @times[high]

    middle = (low + high) >> 1  // Dividing a signed number made long rings 10% slower.
    if @time(middle) < time { low = middle + 1 } else { high = middle }
  }

  low
}

internal fn Ring.push(edit self, time: Time, take buffer: Buffer) {
  require @size < @slot_count()
  proved require every taken in @times { taken < time }
  claim @times == old @times + [time] and @slot_count() == old @slot_count()

  edit slot = @slots[index_of(@slots, @head, @size)]
  if replace(edit slot.buffer, buffer) is some(_held) { never }
  slot.time = time
  @size += 1
  @times = proof_only(@times + [time])
}

internal fn Ring.pop(edit self) -> Buffer {
  proved require @size > 0
  claim @times == (old @times)[1..]
  claim @size == old @size - 1 and @slot_count() == old @slot_count()

  buffer = @slots[index_of(@slots, @head, 0)].buffer.take() else never
  @head = index_of(@slots, @head, 1)
  @size -= 1
  @times = proof_only(@times[1..])
  buffer
}

internal fn Ring.pop_newest(edit self) -> Buffer {
  proved require @size > 0
  claim @times == (old @times)[..old @size - 1]
  claim @size == old @size - 1 and @slot_count() == old @slot_count()

  buffer = @slots[index_of(@slots, @head, @size - 1)].buffer.take() else never
  @size -= 1
  @times = proof_only(@times[..@size])
  buffer
}

// Hands over the frames at the positions from..until, and closes the gap that they leave.
internal fn Ring.remove(edit self, from: Size, until: Size, removed: fn(Time, take Buffer)) {
  require from <= until <= @size
  claim @times == (old @times)[..from] + (old @times)[until..]
  claim @slot_count() == old @slot_count()

  if from == until { return }
  for position in from..until {
    invariant has_gap(@slots, @head, @times[..from] + @times[position..], from, position - from)

    edit slot = @slots[index_of(@slots, @head, position)]
    removed(slot.time, slot.buffer.take() else never)
  }

  @times = proof_only(@times[..from] + @times[until..])

  // The shorter side moves, since most gaps in a long ring are near one of its ends.
  gap = until - from
  if from < @size - until {
    for position in reverse 0..from {
      invariant has_gap(@slots, @head, @times, position, gap)

      @slots.swap(index_of(@slots, @head, position), index_of(@slots, @head, position + gap))
    }

    @head = index_of(@slots, @head, gap)
  } else {
    for position in until..@size {
      invariant has_gap(@slots, @head, @times, position - gap, gap)

      @slots.swap(index_of(@slots, @head, position), index_of(@slots, @head, position - gap))
    }
  }

  @size -= gap
}

// The slots have these frames and no others, with `gap` empty slots at the position `from`.
spec fn has_gap<Buffer: Any + Owned>(
  slots: [Slot<Buffer>],
  head: Int,
  times: [Time],
  from: Int,
  gap: Int,
) -> Bool {
  every index, slot in slots {
    position = position_of(slots, head, index)
    time = if position < from {
      times.get(position)
    } else if position < from + gap {
      none
    } else {
      times.get(position - gap)
    }

    if slot.buffer is none { time is none } else { time == slot.time }
  }
}

// Frees a ring that's empty.
internal fn Ring.close(take self) {
  proved require @size == 0

  for slot in take @slots {
    if take slot.buffer is some(_held) { never }
  }
}

// One camera's frames, oldest first, in memory that's allocated once.
//
// A Buffer is `Any` throughout the package, so the compiler refuses code that copies or drops one.

type Slot<Buffer: Any + Owned> { time: Int, buffer: Buffer? }

// The number of slots is a power of two, so that a position wraps around with a mask.
pub type Ring<Buffer: Any + Owned> {
  slots: List<Slot<Buffer>>,
  head: Size,
  pub readonly size: Size,
} where slots.size.is_power_of_two()

pub fn Ring.new(capacity: Size) -> Ring<Buffer> {
  var slot_count = 1
  while slot_count < capacity { slot_count *= 2 }

  var slots = List<Slot<Buffer>>()
  slots.reserve(slot_count)
  for _ in 0..slot_count { slots.push(Slot { time: 0, buffer: none }) }
  Ring { slots, head: 0, size: 0 }
}

fn Ring.slot_of(self, position: Size) -> Int { (@head + position) & (@slots.size - 1) }

pub fn Ring.time(self, position: Size) -> Int { @slots[@slot_of(position)].time }

// The number of frames that were taken before `time`, which is also the position of the next one.
pub fn Ring.count_before(self, time: Int) -> Size {
  if @size == 0 or @time(0) >= time { return 0 }
  if @time(@size - 1) < time { return @size }

  var low = 1, high = @size - 1
  while low < high {
    middle = (low + high) / 2
    if @time(middle) < time { low = middle + 1 } else { high = middle }
  }

  low
}

// Adds a frame, which has to be later than the others.
pub fn Ring.push(edit self, time: Int, take buffer: Buffer) {
  edit slot = @slots[@slot_of(@size)]
  if replace(edit slot.buffer, buffer) is some(_held) { panic("a full ring was given a frame") }
  slot.time = time
  @size += 1
}

pub fn Ring.pop(edit self) -> Buffer {
  buffer = @take_buffer(0)
  @head = @slot_of(1)
  @size -= 1
  buffer
}

// Hands over the frames at the positions from..to, and closes the gap that they leave.
pub fn Ring.remove(edit self, from: Size, to: Size, removed: fn(Int, take Buffer)) {
  require from <= to <= @size

  if from == to { return }
  for position in from..to { removed(@time(position), @take_buffer(position)) }

  // The shorter side moves, since most gaps in a long ring are near one of its ends.
  gap = to - from
  if from < @size - to {
    for position in reverse 0..from { @slots.swap(@slot_of(position), @slot_of(position + gap)) }
    @head = @slot_of(gap)
  } else {
    for position in to..@size { @slots.swap(@slot_of(position), @slot_of(position - gap)) }
  }

  @size -= gap
}

fn Ring.take_buffer(edit self, position: Size) -> Buffer {
  @slots[@slot_of(position)].buffer.take() else panic("a ring has no frame at that position")
}

// Frees a ring that's empty.
pub fn Ring.close(take self) {
  for slot in take @slots {
    if take slot.buffer is some(_held) { panic("a ring was closed with a frame in it") }
  }
}

type Position = Int where 0 <= it <= 5
type Step = push | pop | pop_newest | remove(Position, Position)

test "a ring behaves like a list" (capacity: Position, steps: List<Step>) {
  var ring = Ring<Text>.new(capacity), model = List<Int>()
  for index, step in steps {
    time = 2 * index
    match step {
      :push => if model.size < capacity {
        ring.push(time, "taken at {time}")
        model.push(time)
      }
      :pop => if not model.is_empty() { expect ring.pop() == "taken at {model.remove(0)}" }
      :pop_newest => if model.pop() is some(taken) {
        expect ring.pop_newest() == "taken at {taken}"
      }
      :remove(from, to) => if from <= to <= model.size {
        var removed = List<(Int, Text)>()
        ring.remove(from, to, (taken, take buffer) => removed.push((taken, buffer)))
        expect removed == model[from..to].map(taken => (taken, "taken at {taken}"))
        model.remove_range(from, to)
      }
    }

    expect List.filled_by(ring.size, position => ring.time(position)) == model
    for limit in 0..=time + 1 {
      expect ring.count_before(limit) == model.count(taken => taken < limit)
    }
  }
}

test "a frame can be removed from the middle of a ring that has wrapped around" {
  var ring = Ring<Int>.new(4)
  for time in 0..3 { ring.push(time, time) }
  for _ in 0..2 { _ = ring.pop() }
  for time in 3..6 { ring.push(time, time) }
  ring.remove(1, 2, (_, take buffer) => { expect buffer == 3 })
  expect [ring.pop(), ring.pop(), ring.pop()] == [2, 4, 5]
  ring.close()
}

type Step = take_a | take_b | release_a | release_b

test "a buffer has one holder at a time, and its rivals are woken in order" (steps: List<Step>) {
  var buffers = Buffers(2), is_held = [false, false], rivals = List.filled(2, Deque<StageId>())
  for i, step in steps {
    (id, stage) = (BufferId(Int(step) % 2), StageId(i + 1))
    if step is :take_a | :take_b {
      expect buffers.take_or_wait(id, stage) == not is_held[id]
      if is_held[id] { rivals[id].push_back(stage) }
      is_held[id] = true
    } else if is_held[id] {
      expect buffers.release(id) == rivals[id].pop_front()
      is_held[id] = false
    }
  }
}

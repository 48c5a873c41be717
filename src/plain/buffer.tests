fn piece(packet: Size, index: u32, of: u32) -> Flit {
  Flit { packet, index, is_last: index == of - 1, payload: 0 }
}

test "a packet keeps the lane until its last piece has left" {
  var buffer = Buffer(2)
  expect not buffer.offer(piece(1, 1, 4))
  expect buffer.offer(piece(1, 0, 4)) and buffer.pop() == piece(1, 0, 4)

  // It's empty, but packet 1 is still passing through.
  expect not buffer.offer(piece(2, 0, 4)) and not buffer.offer(piece(2, 1, 4))
  expect not buffer.offer(piece(1, 2, 4))
  expect buffer.offer(piece(1, 1, 4)) and buffer.offer(piece(1, 2, 4))
  expect not buffer.offer(piece(1, 3, 4))
  expect buffer.pop() == piece(1, 1, 4) and buffer.offer(piece(1, 3, 4))
  expect buffer.pop() == piece(1, 2, 4) and not buffer.offer(piece(2, 0, 4))
  expect buffer.pop() == piece(1, 3, 4) and buffer.offer(piece(2, 0, 4))
}

type Step = send_a | send_b | send_c | pop

test "competing senders' packets come out whole" (steps: List<Step>) {
  var buffer = Buffer(2), sent = [0, 0, 0], out = List<Flit>()
  for step in steps {
    if step is :pop {
      if buffer.size() > 0 { out.push(buffer.pop()) }
    } else {
      sender = Int(step)
      flit = piece(sender + sent[sender] / 3 * 3, u32(sent[sender] % 3), 3)
      if buffer.offer(flit) { sent[sender] += 1 }
    }
  }

  for i, flit in out { expect flit == piece(out[i - i % 3].packet, u32(i % 3), 3) }
}

test "a deep buffer fills and drains in order" {
  size: u32 = 100_000
  var buffer = Buffer(size)
  for index in 0..size { expect buffer.offer(piece(7, u32(index), size)) }
  for index in 0..size { expect buffer.pop() == piece(7, u32(index), size) }
  expect buffer.is_free()
}

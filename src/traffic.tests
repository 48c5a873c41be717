import ./samples

test "hosts send to all the others on their island, and to no one else" (seed: Int) {
  fabric = samples.build(4, [0, 2, 1, 3, 1, 2], [(0, 1)])
  packets = uniform(fabric, 64, seed)
  expect packets.size == 5 * 64 and packets == uniform(fabric, 64, seed)
  expect Set.of(packets.map(packet => (Int(packet.sender), Int(packet.receiver))))
    == Set.of([(0, 2), (0, 4), (2, 0), (2, 4), (4, 0), (4, 2), (1, 5), (5, 1)])
}

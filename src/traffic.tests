import ./samples

test "hosts send to all the others on their island, and to no one else" (seed: Int) {
  fabric = samples.build(4, [0, 2, 1, 3, 1, 2], [(0, 1)])
  receivers = uniform(fabric, 64, seed)
  expect receivers.map(list => list.size) == [64, 64, 64, 0, 64, 64]
  expect receivers == uniform(fabric, 64, seed)
  expect receivers.map(list => Set.of(list).keys().sorted())
    == [[2, 4], [5], [0, 4], [], [0, 2], [1]]
}

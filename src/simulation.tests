import ./plain/simulation as plain { Packet }
import ./samples { RoutedFabric, routed }
import ./traffic

// Each pair is a packet's sender and its receiver.
fn receivers_of(sample: RoutedFabric, packets: [(Int, Int)]) -> List<List<u32>> {
  var receivers = List.filled(sample.fabric.hosts.size, List<u32>())
  for (sender, receiver) in packets { receivers[sender].push(u32(receiver)) }
  receivers
}

fn send(sample: RoutedFabric, packets: [(Int, Int)], flits: Positive, depth: Positive) -> Outcome {
  settings = Settings { flits, depth, lane_count: sample.lane_count }
  run(sample.fabric, sample.columns, receivers_of(sample, packets), settings)
}

// The first flit crosses 4 cables, and the other 9 follow one a tick. A buffer that has room for
// only one flit halves that rate.
test "a lone packet takes a tick for each cable and each further flit" {
  sample = routed(samples.ring(5))
  expect send(sample, [(0, 2)], 10, 2)
    == Outcome { delivered: 1, ticks: 14, total_latency: 13, frozen_on: [] }

  expect send(sample, [(0, 2)], 10, 1).total_latency == 4 + 2 * 9
  expect send(sample, [(0, 2)], 1, 1).total_latency == 4
}

test "two lanes share one cable's time" {
  var sample = routed(samples.build(2, [0, 0, 1, 1], [(0, 1)]))
  sample.columns[3].set_lane(0, 1)
  sample.lane_count = 2
  outcome = send(sample, [(0, 2), (1, 3)], 50, 2)

  // The 100 flits take turns, so the packets end a tick apart.
  expect outcome.ticks == 103 and outcome.total_latency == 101 + 102
}

test "a ring freezes in one lane, and not in the tables' lanes" {
  sample = routed(samples.ring(5))
  packets = List.filled_by(5, i => (i, (i + 2) % 5))
  expect send(sample, packets, 8, 2).delivered == 5

  settings = Settings { flits: 8, depth: 2, lane_count: none }
  frozen = run(sample.fabric, sample.columns, receivers_of(sample, packets), settings)
  expect frozen.delivered == 0
  expect frozen.frozen_on.map(id => sample.fabric.channels[id].to) == [1, 2, 3, 4, 0]
}

// Tries the tables' lanes, and then a single lane, which may freeze.
fn compare_with_plain(
  sample: RoutedFabric,
  count: u32,
  seed: Int,
  flits: Positive,
  depth: Positive,
) {
  receivers = traffic.uniform(sample.fabric, count, seed)
  var packets = List<Packet>()
  for sender, list in receivers {
    for receiver in list { packets.push(Packet { sender: u32(sender), receiver }) }
  }

  lane_counts: List<Size?> = [sample.lane_count, none]
  for lane_count in lane_counts {
    settings = Settings { flits, depth, lane_count }
    outcome = run(sample.fabric, sample.columns, receivers, settings)
    var expected = plain.run(sample.fabric, sample.columns, packets, settings)
    if not expected.frozen_on.is_empty() { expected.total_latency = 0 }
    expect outcome == expected
    expect lane_count is none or outcome.delivered == packets.size
  }
}

type Small = u32 where 1 <= it <= 6

test "the outcome is the plain simulation's" (seed: Int, flits: Small, depth: Small) {
  compare_with_plain(routed(samples.damaged(seed)), 8, seed, flits, depth)
}

test "so it is in a torus and a fat tree, with buffers of any depth" {
  sample = routed(if each(true, false) { samples.torus(6) } else { samples.fat_tree(6, 4) })
  compare_with_plain(sample, 6, 1, 16, each(1, 2, Positive(u32.max_value())))
}

// With room for one flit there are gaps, and a packet can find a link in use by the buffer's
// holder.
test "and in a crowded single lane" {
  compare_with_plain(routed(samples.fat_tree(8, 6)), 12, each(1..4), each(1, 2, 5), each(1, 2))
}

fn Network.ready_ids(self) -> List<StageId> { @ready.ids[..@ready.size].filter(id => id != idle) }

test "the shortcut for one lane readies the same stages as the long way, in every tick" (
  seed: Int,
  flits: Small,
  depth: Small,
) {
  sample = routed(each(samples.damaged(seed), samples.fat_tree(4, 3)))
  receivers = traffic.uniform(sample.fabric, 6, seed)
  settings = Settings { flits, depth: depth + 1, lane_count: none }
  var quick = Network(sample.fabric, sample.columns, receivers, settings)
  var long = Network(sample.fabric, sample.columns, receivers, settings, may_stream: false)
  expect quick.stages.is_streaming and not long.stages.is_streaming
  while not long.ready_ids().is_empty() {
    quick.tick()
    long.tick()
    expect quick.ready_ids() == long.ready_ids() and quick.outcome == long.outcome
  }
}

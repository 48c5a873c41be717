import ../samples

// The plain way to run a tick is to ask every buffer. Any that could move has to be awake.
fn Network.expect_none_oversleeps(self) {
  expect Set.of(@ready).size == @ready.size
  for id, stage in @stages {
    flit = stage.buffer.front() else continue
    if @ready.has(StageId(id)) { continue }
    expect stage.place is not :inbox(_)
    if @stages[stage.target].buffer.accepts(flit) {
      expect flit.index == 0 and @ready.any(rival => @stages[rival].target == stage.target)
    }
  }
}

type Small = u32 where 1 <= it <= 4

test "when every host sends to every other at once, all packets arrive" (
  seed: Int,
  flits: Small,
  depth: Small,
) {
  sample = samples.routed(samples.damaged(seed))
  var packets = List<Packet>()
  for group in sample.fabric.host_groups() {
    for sender in group {
      for receiver in group {
        packets.push(Packet { sender: u32(sender), receiver: u32(receiver) })
      }
    }
  }

  settings = Settings { flits, depth, lane_count: sample.lane_count }
  var network = Network(sample.fabric, sample.columns, packets, settings)
  while not network.ready.is_empty() {
    network.tick()
    network.expect_none_oversleeps()
  }

  expect network.progress.all(progress => progress.received == flits)
  expect network.stages.all(stage => stage.buffer.is_free())
}

import ./lanes
import ./routing
import ./samples

data Plan { fabric: Fabric, columns: List<Column>, lane_count: Size }

fn plan_for(fabric: Fabric) -> Plan {
  var columns = routing.balance(fabric).columns
  lane_count = lanes.assign(fabric, edit columns, 256).size
  Plan { fabric, columns, lane_count }
}

fn Plan.send(self, packets: [Packet], flits: Positive, depth: Positive) -> Outcome {
  run(@fabric, @columns, packets, Settings { flits, depth, lane_count: @lane_count })
}

// The first flit crosses 4 cables, and the other 9 follow one a tick. A buffer that has room for
// only one flit halves that rate.
test "a lone packet takes a tick for each cable and each further flit" {
  plan = plan_for(samples.ring(5))
  expect plan.send([Packet { sender: 0, receiver: 2 }], 10, 2)
    == Outcome { delivered: 1, ticks: 14, total_latency: 13, frozen_on: [] }

  expect plan.send([Packet { sender: 0, receiver: 2 }], 10, 1).total_latency == 4 + 2 * 9
  expect plan.send([Packet { sender: 0, receiver: 2 }], 1, 1).total_latency == 4
}

test "two lanes share one cable's time" {
  var plan = plan_for(samples.build(2, [0, 0, 1, 1], [(0, 1)]))
  plan.columns[3].lane[0] = 1
  plan.lane_count = 2
  outcome = plan.send([Packet { sender: 0, receiver: 2 }, Packet { sender: 1, receiver: 3 }], 50, 2)

  // The 100 flits take turns, so the packets end a tick apart.
  expect outcome.ticks == 103 and outcome.total_latency == 101 + 102
}

test "a ring freezes in one lane, and not in the tables' lanes" {
  plan = plan_for(samples.ring(5))
  packets = List.filled_by(5, i => Packet { sender: u32(i), receiver: u32((i + 2) % 5) })
  expect plan.send(packets, 8, 2).delivered == 5

  frozen =
    run(plan.fabric, plan.columns, packets, Settings { flits: 8, depth: 2, lane_count: none })
  expect frozen.delivered == 0
  expect frozen.frozen_on.map(id => plan.fabric.channels[id].to) == [1, 2, 3, 4, 0]
}

// The plain way to run a tick is to ask every buffer. Any that could move has to be awake.
fn Network.expect_none_oversleeps(self) {
  expect Set.of(@ready).size == @ready.size
  for id, stage in @stages {
    flit = stage.buffer.front() else continue
    if @ready.has(StageId(id)) { continue }
    expect stage.place is not :inbox(_)
    if @stages[stage.target].buffer.accepts(flit) {
      expect flit.index == 0 and @ready.any(rival => @stages[rival].target == stage.target)
    }
  }
}

type Small = u32 where 1 <= it <= 4

test "when every host sends to every other at once, all packets arrive" (
  seed: Int,
  flits: Small,
  depth: Small,
) {
  plan = plan_for(samples.damaged(seed))
  var packets = List<Packet>()
  for group in plan.fabric.host_groups() {
    for sender in group {
      for receiver in group {
        packets.push(Packet { sender: u32(sender), receiver: u32(receiver) })
      }
    }
  }

  settings = Settings { flits, depth, lane_count: plan.lane_count }
  var network = Network(plan.fabric, plan.columns, packets, settings)
  while not network.ready.is_empty() {
    network.tick()
    network.expect_none_oversleeps()
  }

  expect network.progress.all(progress => progress.received == flits)
  expect network.stages.all(stage => stage.buffer.is_free())
}

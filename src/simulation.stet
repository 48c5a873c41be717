// Sends packets through the tables, a flit at a time, by wormhole switching: a packet's first flit
// takes one buffer after another, and each is held until its last flit has left.
//
// In a tick, each direction of a cable carries one flit, for whichever of its lanes has waited
// longest. A flit that can't enter the next buffer sleeps until that buffer changes, so a tick
// costs nothing for the parts of the network that are idle or jammed.
//
// A buffer's flits are all of one packet and in order, so they're only counted. The counts are kept
// with the packet, in a row of *stages* with one for each buffer on its route. So a flit moves by
// changing two neighbors in memory, and the network's own buffers are only visited by a packet's
// first flit and its last.
part simulation/starts, simulation/ticks

import ./buffer { Buffers, BufferId, StageId }
import ./fabric { ChannelId, Fabric, SwitchId }
import ./tables { Column, Lane }

pub type Positive = u32 where it > 0, "must be at least 1"

// With a `lane_count` of none, the tables' lanes are ignored and everything shares one.
pub data Settings { flits: Positive, depth: Positive, lane_count: Size? }

pub data Outcome {
  delivered: Int,
  ticks: Int,
  // From a packet's first flit leaving its sender to its last one arriving, or 0 after a freeze.
  total_latency: Int,
  frozen_on: List<ChannelId>,  // a circle of waiting buffers, or empty if everything was delivered
}

// A stage's state is `flit` times the number of flits in it, plus these flags.
type State = Int

const feeder_sleeps: State = 1  // until this stage has room
const is_outbox: State = 2
const is_inbox: State = 4
const flit: State = 8

// The packet's first flit has come this far, and its last hasn't.
const is_filling: State = 1 << 40

// The state of a receiver, which is so far below zero that it's never full, and never empty.
const bottomless: State = (-1 << 62) | is_filling

// Where a place in a list was kept for a stage that turns out not to need it, this stands in. The
// stage after it is always full, so it drops out as soon as it's tried.
const idle: StageId = 1
const idle_states: [State; 3] = [0, 0, 3 * is_filling]

// A list that's long enough for whatever a tick adds, so that the hot loops can store an item first
// and then decide, without a branch, whether to count it.
type Batch { ids: List<StageId> = [], size: Size = 0 }

type LaneBits = Int where 0 <= it <= 8

// The links are the channels, then a link from each host, one to each host, and one within each
// host, out of its inbox. A buffer's id is its link and then its lane, in `lane_bits` bits.
//
// A packet's row has its sender's outbox, which starts out with all of the flits, a stage for each
// switch, its receiver's inbox, and then the receiver. When the packet has arrived, the row is used
// again for a route of the same length.
type Network {
  fabric: read Fabric,
  columns: [Column],
  receivers: [List<u32>],
  settings: Settings,
  lane_bits: LaneBits,
  homes: List<SwitchId>,  // of each host
  started: List<u32>,     // how many of each host's packets
  buffers: Buffers,
  used_at: List<Int>,  // the latest tick in which each link carried a flit
  // For each stage. The first few are `idle_states`, and a receiver's `wanted` is the size of its
  // row.
  states: List<State> = idle_states.list(),
  wanted: List<BufferId>,
  spare_rows: List<List<StageId>> = [],  // by size
  ready: Batch = Batch {},               // the stages that have a flit and aren't asleep
  trying: Batch = Batch {},
  moved: Batch = Batch {},
  tails: Batch = Batch {},   // the places in `ready` of the stages that a last flit has just left
  outboxes: List<u32> = [],  // scratch space
  inboxes: List<u32> = [],
  starts: List<Start> = [],
  hops: List<(u32, ChannelId)> = [],  // of the starts' routes
  outcome: Outcome = Outcome { delivered: 0, ticks: 0, total_latency: 0, frozen_on: [] },
}

fn Network.new(
  fabric: Fabric,
  columns: [Column],
  receivers: [List<u32>],
  settings: Settings,
) -> Network {
  lane_bits: LaneBits = u64((settings.lane_count else 1) - 1).bit_width()
  links = fabric.channels.size + 2 * fabric.hosts.size
  var network = Network {
    fabric,
    columns,
    receivers,
    settings,
    lane_bits,
    homes: fabric.hosts.map(host => host.switch),
    started: List.filled(fabric.hosts.size, u32(0)),
    buffers: Buffers(links << lane_bits),
    used_at: List.filled(links + fabric.hosts.size + 1, 0),
    wanted: List.filled(idle_states.size, buffer_id(links + fabric.hosts.size, 0, lane_bits)),
  }

  for host, packets in receivers {
    if not packets.is_empty() {
      network.starts.push(Start { place: network.starts.size, sender: u32(host) })
    }
  }

  network.ready = Batch {
    ids: List.filled(network.starts.size, StageId(0)),
    size: network.starts.size,
  }

  network.start_packets()
  network
}

inline fn buffer_id(link: Int, lane: Lane, lane_bits: LaneBits) -> BufferId {
  BufferId((link << lane_bits) + lane)
}

// When nothing can move, every flit waits for a buffer that has one too. So following the waits for
// as many steps as there are buffers and outboxes has to end up on a circle.
fn Network.circle_of_waits(self) -> List<ChannelId> {
  var waits_for = Map<BufferId, BufferId>()
  for id in idle_states.size..@states.size {
    has_flits = @states[id] & ~is_filling >= flit
    if has_flits and @states[id] & is_outbox == 0 { waits_for[@wanted[id - 1]] = @wanted[id] }
  }

  var start = waits_for.keys().min() else panic("a packet vanished")
  links = @fabric.channels.size + 2 * @homes.size
  for _ in 0..links * (@settings.lane_count else 1) + @homes.size {
    start = waits_for.get(start) else panic("a flit that could move was left asleep")
  }

  var circle = List<ChannelId>(), id = start
  loop {
    circle.push(id >> @lane_bits)
    id = waits_for.get(id) else panic("the walk above has been round the circle")
    if id == start { return circle }
  }
}

// Runs until every packet has arrived or nothing can move. `receivers` has a list for each host,
// of the hosts that it sends a packet to, in order. Each packet needs a route in the tables.
pub fn run(
  fabric: Fabric,
  columns: [Column],
  receivers: [List<u32>],
  settings: Settings,
) -> Outcome {
  var network = Network(fabric, columns, receivers, settings)
  while network.ready.ids[..network.ready.size].any(id => id != idle) { network.tick() }
  if network.outcome.delivered == receivers.sum(packets => packets.size) { return network.outcome }
  Outcome { ..network.outcome, total_latency: 0, frozen_on: network.circle_of_waits() }
}

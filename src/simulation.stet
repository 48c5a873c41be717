// Sends packets through the tables, a flit at a time, by wormhole switching: a packet's first flit
// takes one buffer after another, and each is held until its last flit has left.
//
// In a tick, each direction of a cable carries one flit, for whichever of its lanes has waited
// longest. A flit that can't enter the next buffer sleeps until that buffer changes, so a tick
// costs nothing for the parts of the network that are idle or jammed.
//
// This module decides which flits to try, and stages.stet moves them.
part simulation/routes, simulation/starts, simulation/ticks, proofs/simulation

import ./buffer { BufferId, StageId }
import ./fabric { ChannelId, Fabric, Host, SwitchId }
import ./stages { Phase, Stages, at_switch, idle, inbox, outbox }
import ./tables { Column, Lane }

pub type Positive = u32 where it > 0, "must be at least 1"

// With a `lane_count` of none, the tables' lanes are ignored and everything shares one.
pub data Settings { flits: Positive, depth: Positive, lane_count: Size? }

pub data Outcome {
  delivered: Int,
  ticks: Int,
  // From a packet's first flit leaving its sender to its last one arriving, or 0 after a freeze.
  total_latency: Int,
  frozen_on: List<ChannelId>,  // a circle of waiting buffers, or empty if everything was delivered
}

// A list that's long enough for whatever a tick adds, so that the hot loops can store an item first
// and then decide, without a branch, whether to count it.
type Batch { ids: List<StageId> = [], size: Size = 0 }

type LaneBits = Int where 0 <= it <= 8

// The links are the channels, then a link from each host, one to each host, and one within each
// host, out of its inbox. A buffer's id is its link and then its lane, in `lane_bits` bits.
type Network {
  fabric: read Fabric,
  columns: [Column],
  receivers: [List<u32>],
  settings: Settings,
  lane_bits: LaneBits,
  homes: List<SwitchId>,  // of each host
  started: List<u32>,     // how many of each host's packets
  stages: Stages,
  used_at: List<Int>,       // the latest tick in which each link carried a flit
  ready: Batch = Batch {},  // the stages that have a flit and aren't asleep
  trying: Batch = Batch {},
  moved: Batch = Batch {},
  // For each role, the places in `ready` of the stages that have sent their last flit.
  tails: [List<u32>; 4] = [[], [], [], []],
  starts: List<Start> = [],
  routes: List<Route> = [],  // scratch space
  outcome: Outcome = Outcome { delivered: 0, ticks: 0, total_latency: 0, frozen_on: [] },
}
  // Each packet goes by the tables from its sender to its receiver, and keeps to the lane that they
  // give it.
  claim every id: Int {
    if @stages.has(id) { is_route(@setup(), @stages.route_of(id)) }
  }
  // What Stages proves is about packets and buffers of the sizes that were asked for.
  claim @stages.flits == @settings.flits and @stages.depth == @settings.depth
  claim @homes == @fabric.hosts.map(host => host.switch)
  // Each stage that may move is in the list for its phase, once, and no other is.
  claim lists(@stages, :due, @trying.ids, 0, @trying.size)
  claim lists(@stages, :sent, @moved.ids, 0, @moved.size)
  claim lists_ready(@stages, @ready.ids, @ready.size)
  claim every role in 0..4 {
    lists_tails(@stages, role, @tails[role], 0, @ready.ids, @ready.size)
  }
  claim keeps_places(@starts, 0, @ready.ids, @ready.size)
  // The shortcut is only taken where no two buffers share a link.
  claim if @stages.is_streaming { @lane_bits == 0 }

spec fn Network.has_no_tails(self) -> Bool {
  every places in @tails { places.is_empty() }
}

spec fn Network.is_between_ticks(self) -> Bool {
  @trying.size == 0 and @moved.size == 0 and @starts.is_empty() and @has_no_tails()
}

// Tests turn off `may_stream`, to compare the shortcut with the long way.
fn Network.new(
  fabric: Fabric,
  columns: [Column],
  receivers: [List<u32>],
  settings: Settings,
  may_stream: Bool = true,
) -> Network {
  claim result.is_between_ticks()

  lane_bits: LaneBits = u64((settings.lane_count else 1) - 1).bit_width()
  links = fabric.channels.size + 2 * fabric.hosts.size
  var starts = List<Start>()
  for host, packets in receivers {
    if not packets.is_empty() { starts.push(Start { place: starts.size, sender: u32(host) }) }
  }

  var network = Network {
    fabric,
    columns,
    receivers,
    settings,
    lane_bits,
    homes: fabric.hosts.map(host => host.switch),
    started: List.filled(fabric.hosts.size, u32(0)),
    stages: Stages(
      links << lane_bits,
      settings.flits,
      settings.depth,
      buffer_id(links + fabric.hosts.size, 0, lane_bits),
      is_streaming: may_stream and lane_bits == 0 and settings.depth > 1,
    ),
    used_at: List.filled(links + fabric.hosts.size + 1, 0),
    ready: Batch { ids: List.filled(starts.size, idle), size: starts.size },
    starts,
  }

  network.start_packets()
  network
}

inline fn buffer_id(link: Int, lane: Lane, lane_bits: LaneBits) -> BufferId {
  require lane < 1 << lane_bits
  claim is_buffer(result, link, lane, lane_bits)

  BufferId((link << lane_bits) + lane)
}

// When nothing can move, every flit waits for a buffer that has one too. So following the waits for
// as many steps as there are buffers and outboxes has to end up on a circle.
fn Network.circle_of_waits(self) -> List<ChannelId> {
  waits_for = @stages.waits()
  var start = waits_for.keys().min() else panic("a packet vanished")
  links = @fabric.channels.size + 2 * @homes.size
  for _ in 0..links * (@settings.lane_count else 1) + @homes.size {
    start = waits_for.get(start) else panic("a flit that could move was left asleep")
  }

  var circle = List<ChannelId>(), id = start
  loop {
    circle.push(id >> @lane_bits)
    id = waits_for.get(id) else panic("the walk above has been round the circle")
    if id == start { return circle }
  }
}

// Runs until every packet has arrived or nothing can move. `receivers` has a list for each host,
// of the hosts that it sends a packet to, in order. Each packet needs a route in the tables.
pub fn run(
  fabric: Fabric,
  columns: [Column],
  receivers: [List<u32>],
  settings: Settings,
) -> Outcome {
  var network = Network(fabric, columns, receivers, settings)
  while network.ready.ids[..network.ready.size].any(id => id != idle) { network.tick() }

  if network.outcome.delivered == receivers.sum(packets => packets.size) { return network.outcome }
  Outcome { ..network.outcome, total_latency: 0, frozen_on: network.circle_of_waits() }
}

// Which buffers the tables send a packet through, in words that only proofs use.
part of simulation

spec data Setup {
  fabric: Fabric,
  columns: List<Column>,
  receivers: List<List<u32>>,
  has_lanes: Bool,
  lane_bits: LaneBits,
}

spec fn Network.setup(self) -> Setup {
  Setup {
    fabric: @fabric,
    columns: @columns,
    receivers: @receivers,
    has_lanes: @settings.lane_count is not none,
    lane_bits: @lane_bits,
  }
}

spec fn is_buffer(id: BufferId, link: Int, lane: Lane, lane_bits: LaneBits) -> Bool {
  id >> lane_bits == link and id % (1 << lane_bits) == lane
}

// The switch at the far end of a route's ith buffer, whose link is a channel unless it's the first.
spec fn switch_at(setup: Setup, sender: Host, buffers: [BufferId], i: Int) -> SwitchId {
  if i == 0 { return sender.switch }
  id = buffers.get(i) else return 0
  setup.fabric.channels.get(id >> setup.lane_bits)?.to else 0
}

spec fn lane_for(setup: Setup, column: Column, sender: Host) -> Lane {
  if setup.has_lanes { column.lane_at(sender.switch) } else { 0 }
}

// The buffers lead from the sender to this switch, each by the channel that the switch before has
// for the receiver, and all in the lane that the sender's switch has for it.
spec fn leads_to(
  setup: Setup,
  sender: u32,
  receiver: u32,
  buffers: [BufferId],
  switch: SwitchId,
) -> Bool {
  host = setup.fabric.hosts.get(sender) else return false
  column = setup.columns.get(receiver) else return false
  lane = lane_for(setup, column, host)
  buffers.size > 0
    and is_buffer(buffers[0], setup.fabric.channels.size + sender, lane, setup.lane_bits)
    and switch_at(setup, host, buffers, buffers.size - 1) == switch
    and every i in 1..buffers.size {
      channel = column.channel_at(setup.fabric, switch_at(setup, host, buffers, i - 1))
      channel < setup.fabric.channels.size and is_buffer(buffers[i], channel, lane, setup.lane_bits)
    }
}

// They lead to the receiver's switch, and then to its inbox in the same lane. The last is no real
// buffer.
spec fn is_route_between(setup: Setup, sender: u32, receiver: u32, buffers: [BufferId]) -> Bool {
  Fabric { hosts, channels, .. } = setup.fabric
  sender < hosts.size
    and receiver < min(hosts.size, setup.columns.size)
    and buffers.size >= 3
    and leads_to(setup, sender, receiver, buffers[..buffers.size - 2], hosts[receiver].switch)
    and is_buffer(
      buffers[buffers.size - 2],
      channels.size + hosts.size + receiver,
      lane_for(setup, setup.columns[receiver], hosts[sender]),
      setup.lane_bits,
    )
}

spec fn is_sent(setup: Setup, sender: u32, receiver: u32) -> Bool {
  setup.receivers.get(sender) is some(receivers) and receivers.has(receiver)
}

spec fn is_route(setup: Setup, buffers: [BufferId]) -> Bool {
  opaque
  any sender: u32 {
    any receiver: u32 {
      is_sent(setup, sender, receiver) and is_route_between(setup, sender, receiver, buffers)
    }
  }
}

// The part of a cluster's interconnect that still works. Failed cables are left out when it's
// built, so nothing that follows can use one.

pub type Port = u32

// These are positions in a Fabric's lists. They're narrow because the tables hold millions of them.
pub type SwitchId = u32
pub type ChannelId = u32

pub data Host { name: Text, switch: SwitchId, port: Port }

// One direction of a cable between two switches. It leaves `from` by `port`.
pub data Channel { from: SwitchId, port: Port, to: SwitchId }

pub type Fabric {
  pub readonly switches: List<Text>,
  pub readonly hosts: List<Host>,
  // They're sorted by switch and port, and those that leave switch s begin at first_channel[s].
  pub readonly channels: List<Channel>,
  pub readonly first_channel: List<ChannelId>,
  pub readonly far_ends: List<SwitchId>,  // each channel's `to`, packed together for the hot loops
}

pub data End { switch: SwitchId, port: Port }
pub data Cable { a: End, b: End }

pub fn Fabric.new(take switches: List<Text>, take hosts: List<Host>, cables: [Cable]) -> Fabric {
  var first_channel = List.filled(switches.size + 1, ChannelId(0))
  for cable in cables {
    first_channel[cable.a.switch] += 1
    first_channel[cable.b.switch] += 1
  }

  // Each count becomes the end of its switch's channels, and falls to their start as they're
  // placed.
  for switch in 0..switches.size { first_channel[switch + 1] += first_channel[switch] }
  var channels = List.filled(2 * cables.size, Channel { from: 0, port: 0, to: 0 })
  for cable in reverse cables {
    for (near, far) in [(cable.b, cable.a), (cable.a, cable.b)] {
      first_channel[near.switch] -= 1
      channels[first_channel[near.switch]] = Channel {
        from: near.switch,
        port: near.port,
        to: far.switch,
      }
    }
  }

  for switch in 0..switches.size {
    channels[first_channel[switch]..first_channel[switch + 1]].sort_by_int(channel => channel.port)
  }

  far_ends = channels.map(channel => channel.to)
  Fabric { switches, hosts, channels, first_channel, far_ends }
}

// Names a channel by the port that it leaves from and the switch that it leads to, as in a:2->b.
pub fn Fabric.channel_name(self, id: ChannelId) -> Text {
  channel = @channels[id]
  "{@switches[channel.from]}:{channel.port}->{@switches[channel.to]}"
}

// Returns the switches where routes begin, which are those that have a host, in order.
pub fn Fabric.sources(self) -> List<SwitchId> {
  claim every host in @hosts { result.has(host.switch) }

  var sources = @hosts.map(host => host.switch).sorted()
  sources.dedup()
  sources
}

// Returns the positions of each switch's hosts.
pub fn Fabric.residents(self) -> List<List<Int>> {
  var residents = List.filled(@switches.size, List<Int>())
  for id, host in @hosts { residents[host.switch].push(id) }
  residents
}

pub fn Fabric.has_hosts(self) -> List<Bool> {
  var has_hosts = List.filled(@switches.size, false)
  for host in @hosts { has_hosts[host.switch] = true }
  has_hosts
}

// Groups the switches into islands, which are joined within by working cables and cut off from each
// other. Returns a number for each switch, which is the first switch of its island.
pub fn Fabric.islands(self) -> List<SwitchId> {
  var island = List.filled_by(@switches.size, switch => SwitchId(switch))
  var pending = List<SwitchId>()
  for start in 0..@switches.size {
    if island[start] != start { continue }
    pending.push(SwitchId(start))
    while pending.pop() is some(switch) {
      for channel in @channels[@first_channel[switch]..@first_channel[switch + 1]] {
        if island[channel.to] == start { continue }
        island[channel.to] = SwitchId(start)
        pending.push(channel.to)
      }
    }
  }

  island
}

// Returns the positions of the hosts, in groups that can reach each other.
pub fn Fabric.host_groups(self) -> List<List<Int>> {
  island = @islands()
  var groups = Map<SwitchId, List<Int>>()
  for id, host in @hosts { groups.get_or_insert(island[host.switch], []).push(id) }
  groups.values()
}

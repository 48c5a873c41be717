// A cluster's switches and hosts, and some of the cables between them. No Fabric has a failed
// cable, and the one that gets routed has no drained cable either, so no route can use one.

pub type Port = u32

// These are positions in a Fabric's lists. They're narrow because the tables hold millions of them.
pub type SwitchId = u32
pub type ChannelId = u32

pub data Host { name: Text, switch: SwitchId, port: Port }

// One direction of a cable between two switches. It leaves `from` by `port`.
pub data Channel { from: SwitchId, port: Port, to: SwitchId }

pub type Fabric {
  pub readonly switches: List<Text>,
  pub readonly hosts: List<Host>,
  // They're sorted by switch and port, and those that leave switch s begin at first_channel[s].
  pub readonly channels: List<Channel>,
  pub readonly first_channel: List<ChannelId>,
  pub readonly far_ends: List<SwitchId>,  // each channel's `to`, packed together for the hot loops
}
  claim @far_ends == @channels.map(channel => channel.to)
  // A port holds one cable, so there's no doubt where a packet that's sent by it goes.
  claim has_one_cable_per_port(@hosts, @channels)

// A cluster with and without its drained cables. They share one Fabric if there are no drains.
pub data Fabrics {
  working: Frozen<Fabric>,  // has the drained cables, and so says which hosts must be connected
  in_use: Frozen<Fabric>,   // lacks them, and is what the tables are for
  drained_cables: Size,
}

pub fn Fabrics.undrained(working: Frozen<Fabric>) -> Fabrics {
  Fabrics { working, in_use: working, drained_cables: 0 }
}

pub data End { switch: SwitchId, port: Port }
pub data Cable { a: End, b: End }

pub spec fn Host.end(self) -> End { End { switch: @switch, port: @port } }
pub spec fn Channel.start(self) -> End { End { switch: @from, port: @port } }
pub spec fn Cable.fills(self, end: End) -> Bool { @a == end or @b == end }

pub fn Channel.between(near: End, far: End) -> Channel {
  Channel { from: near.switch, port: near.port, to: far.switch }
}

pub spec fn Cable.carries(self, channel: Channel) -> Bool {
  channel == Channel.between(@a, @b) or channel == Channel.between(@b, @a)
}

pub spec fn has_one_cable_per_port(hosts: [Host], channels: [Channel]) -> Bool {
  (every j, host in hosts {
    every i in 0..j { hosts[i].end() != host.end() }
  })
    and every j, channel in channels {
      (every i in 0..j { channels[i].start() != channel.start() })
        and every host in hosts { host.end() != channel.start() }
    }
}

pub spec fn share_no_port(hosts: [Host], cables: [Cable]) -> Bool {
  (every j, host in hosts {
    every i in 0..j { hosts[i].end() != host.end() }
  })
    and every j, cable in cables {
      cable.a != cable.b
        and (every i in 0..j {
          not cables[i].fills(cable.a) and not cables[i].fills(cable.b)
        })
        and every host in hosts { not cable.fills(host.end()) }
    }
}

// The channels are the two directions of each of these cables, and no others.
pub spec fn Fabric.is_joined_by(self, cables: [Cable]) -> Bool {
  (every channel in @channels {
    any cable in cables { cable.carries(channel) }
  })
    and every cable in cables {
      @channels.has(Channel.between(cable.a, cable.b))
        and @channels.has(Channel.between(cable.b, cable.a))
    }
}

pub fn Fabric.new(take switches: List<Text>, take hosts: List<Host>, cables: [Cable]) -> Fabric {
  proved require share_no_port(hosts, cables)
  claim result.switches == switches and result.hosts == hosts
  claim result.is_joined_by(cables)

  var channels = cables.map(cable => Channel.between(cable.a, cable.b))
  channels.append(cables.map(cable => Channel.between(cable.b, cable.a)))
  prove every i, cable in cables {
    channels[i] == Channel.between(cable.a, cable.b)
      and channels[cables.size + i] == Channel.between(cable.b, cable.a)
  }

  channels.sort_by_int(channel => (Int(channel.from) << 32) + channel.port)

  var first_channel = List.filled(switches.size + 1, ChannelId(0))
  for channel in channels { first_channel[channel.from + 1] += 1 }
  for switch in 0..switches.size { first_channel[switch + 1] += first_channel[switch] }

  far_ends = channels.map(channel => channel.to)
  Fabric { switches, hosts, channels, first_channel, far_ends }
}

// Returns the channels that leave a switch, in order of port.
pub inline fn Fabric.channels_from(self, switch: Int) -> [Channel] {
  @channels[@first_channel[switch]..@first_channel[switch + 1]]
}

// Returns the switch that each of those leads to.
pub inline fn Fabric.neighbors(self, switch: Int) -> [SwitchId] {
  @far_ends[@first_channel[switch]..@first_channel[switch + 1]]
}

// A channel's *exit* is its number among those that leave its switch, counting from 1.
pub inline fn Fabric.exit_of(self, switch: Int, channel: Int) -> Int {
  channel - @first_channel[switch] + 1
}

pub inline fn Fabric.channel_of(self, switch: Int, exit: u32) -> ChannelId {
  @first_channel[switch] + (exit - 1)
}

// Names a channel by the port that it leaves from and the switch that it leads to, as in a:2->b.
pub fn Fabric.channel_name(self, id: ChannelId) -> Text {
  channel = @channels[id]
  "{@switches[channel.from]}:{channel.port}->{@switches[channel.to]}"
}

// Returns the switches where routes begin, which are those that have a host, in order.
pub fn Fabric.sources(self) -> List<SwitchId> {
  claim every host in @hosts { result.has(host.switch) }

  var sources = @hosts.map(host => host.switch).sorted()
  sources.dedup()
  sources
}

// Returns the positions of each switch's hosts.
pub fn Fabric.residents(self) -> List<List<Int>> {
  var residents = List.filled(@switches.size, List<Int>())
  for id, host in @hosts { residents[host.switch].push(id) }
  residents
}

// Returns for each switch whether it has a host, and so is a source.
pub fn Fabric.source_flags(self) -> List<Bool> {
  claim every switch, is_source in result { is_source == @hosts.any(host => host.switch == switch) }

  var is_source = List.filled(@switches.size, false)
  for host in @hosts { is_source[host.switch] = true }
  is_source
}

// Groups the switches into islands, which are joined within by working cables and cut off from each
// other. Returns a number for each switch, which is the first switch of its island.
pub fn Fabric.islands(self) -> List<SwitchId> {
  var island = List.filled_by(@switches.size, switch => SwitchId(switch))
  var pending = List<SwitchId>()
  for start in 0..@switches.size {
    if island[start] != start { continue }
    pending.push(SwitchId(start))
    while pending.pop() is some(switch) {
      for channel in @channels_from(switch) {
        if island[channel.to] == start { continue }
        island[channel.to] = SwitchId(start)
        pending.push(channel.to)
      }
    }
  }

  island
}

// Returns the positions of the hosts, in groups that can reach each other.
pub fn Fabric.host_groups(self) -> List<List<Int>> {
  island = @islands()
  var groups = Map<SwitchId, List<Int>>()
  for id, host in @hosts { groups.get_or_insert(island[host.switch], []).push(id) }
  groups.values()
}

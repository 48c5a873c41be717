// Forwarding tables, which are stored by destination since that's how they're built and checked.
import io
import ./fabric { ChannelId, Fabric, SwitchId }

// Stands for no channel: at the destination's own switch, and at those that can't reach it.
pub const no_channel: ChannelId = ChannelId.max_value()

pub type Lane = u8

// What every switch does with the packets for one host. The tables have a Column for each host.
pub data Column {
  next: List<ChannelId>,  // the channel that each switch sends them along
  lane: List<Lane>,       // the lane that those from each switch's own hosts keep to, all the way
}

// Writes each switch's table, a switch at a time.
pub fn write(fabric: Fabric, columns: [Column], add: fn([u8]) fails io.Error) {
  sources = Set.of(fabric.sources())
  var text = ""
  for switch, name in fabric.switches {
    has_hosts = sources.has(SwitchId(switch))
    text.clear()
    text.add("switch {name}\n")
    for id, host in fabric.hosts {
      next = columns[id].next[switch]
      if host.switch != switch and next == no_channel { continue }
      port = if host.switch == switch { host.port } else { fabric.channels[next].port }
      text.add("  {host.name} port {port}")
      if has_hosts { text.add(" lane {columns[id].lane[switch]}") }
      text.push('\n')
    }

    add(text)
  }
}

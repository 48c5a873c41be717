// What accepted tables promise, and what a shortage of lanes does, in words that only proofs use.
// Nothing here knows how the tables were made or checked.
import ./fabric { Channel, ChannelId, End, Fabric, Host, Port, SwitchId }
import ./lanes { Route }
import ./tables { Column, Lane, no_channel }

// The switch sends the packet along a working channel that really starts there.
pub spec fn forwards(channels: [Channel], next: [ChannelId], switch: Int) -> Bool {
  0 <= switch < next.size
    and next[switch] != no_channel
    and next[switch] < channels.size
    and channels[next[switch]].from == switch
}

// Where a packet is after some hops. It stays at a switch that doesn't forward it.
pub spec fn switch_after(channels: [Channel], next: [ChannelId], start: Int, hops: Int) -> Int {
  if hops <= 0 { return start }
  switch = switch_after(channels, next, start, hops - 1)
  if forwards(channels, next, switch) { Int(channels[next[switch]].to) } else { switch }
}

// The packet gets to its destination's switch, which doesn't send it on to another.
pub spec fn arrives(channels: [Channel], next: [ChannelId], start: Int, home: Int) -> Bool {
  0 <= home < next.size
    and next[home] == no_channel
    and any hops in 0..=next.size { switch_after(channels, next, start, hops) == home }
}

// The port that a switch's table gives for a host, or none if it has no line for that host.
pub spec fn port_for(fabric: Fabric, column: Column, host: Host, switch: Int) -> Port? {
  if column.exit_at(switch) == 0 {
    return if host.switch == switch { host.port } else { none }
  }

  fabric.channels.get((try fabric.first_channel.get(switch)) + column.exit_at(switch) - 1)?.port
}

pub spec type Place = switch(SwitchId) | host(Int) | lost

// Where the working cable in a port leads.
pub spec fn far_end(fabric: Fabric, end: End) -> Place {
  if fabric.hosts.find_where(host => host.end() == end) is some(id) { return :host(id) }
  id = fabric.channels.find_where(channel => channel.start() == end) else return :lost
  :switch(fabric.channels[id].to)
}

// Where a packet for a host is, after some switches have each sent it by the port in their table.
pub spec fn place_after(
  fabric: Fabric,
  column: Column,
  host: Host,
  start: SwitchId,
  hops: Int,
) -> Place {
  if hops <= 0 { return :switch(start) }
  :switch(switch) = place_after(fabric, column, host, start, hops - 1) else return :lost
  port = port_for(fabric, column, host, switch) else return :lost
  far_end(fabric, End { switch, port })
}

// The ports in the tables take a packet all the way to the host that it's for.
pub spec fn delivers(fabric: Fabric, column: Column, start: SwitchId, destination: Int) -> Bool {
  fabric.hosts.get(destination) is some(host) and any hops: Int {
    place_after(fabric, column, host, start, hops) == :host(destination)
  }
}

// A working channel leads from each of these switches to the one after it.
pub spec fn is_path(channels: [Channel], path: [SwitchId]) -> Bool {
  path.size > 0 and every i in 1..path.size {
    any channel in channels { channel.from == path[i - 1] and channel.to == path[i] }
  }
}

// Wherever the working channels have a path from one host to another, the tables deliver. Those
// include the drained channels, which the fabric doesn't have.
pub spec fn connects_reachable_pairs(
  working: [Channel],
  fabric: Fabric,
  columns: [Column],
) -> Bool {
  columns.size == fabric.hosts.size and every destination, receiver in fabric.hosts {
    every sender in fabric.hosts {
      every path: List<SwitchId> {
        if is_path(working, path)
            and path[0] == sender.switch
            and path[path.size - 1] == receiver.switch {
          arrives(
            fabric.channels,
            columns[destination].channels(fabric),
            sender.switch,
            receiver.switch,
          ) and delivers(fabric, columns[destination], sender.switch, destination)
        }
      }
    }
  }
}

// Whatever path there is, the packet gets home by at most `extra` more cables than that has.
pub spec fn is_short(fabric: Fabric, column: Column, start: Int, home: Int, extra: Int) -> Bool {
  every path: List<SwitchId> {
    if is_path(fabric.channels, path) and path[0] == start and path[path.size - 1] == home {
      any hops in 0..=path.size - 1 + extra {
        switch_after(fabric.channels, column.channels(fabric), start, hops) == home
      }
    }
  }
}

// No route between hosts is more than `extra` cables longer than the shortest.
pub spec fn detours_at_most(fabric: Fabric, columns: [Column], extra: Int) -> Bool {
  columns.size == fabric.hosts.size and every destination, receiver in fabric.hosts {
    every sender in fabric.hosts {
      is_short(fabric, columns[destination], sender.switch, receiver.switch, extra)
    }
  }
}

// How many hosts have a route to this one that's longer than the shortest.
pub spec fn longer_routes_to(fabric: Fabric, columns: [Column], destination: Int) -> Int {
  receiver = fabric.hosts.get(destination) else return 0
  column = columns.get(destination) else return 0
  fabric.hosts.count(sender => not is_short(fabric, column, sender.switch, receiver.switch, 0))
}

pub spec fn longer_routes(fabric: Fabric, columns: [Column]) -> Int {
  range_list(0, fabric.hosts.size).sum(id => longer_routes_to(fabric, columns, id))
}

// After this many hops, the packet takes the channel `held`, and straight after it `wanted`.
pub spec fn turns(
  channels: [Channel],
  next: [ChannelId],
  start: Int,
  hops: Int,
  held: ChannelId,
  wanted: ChannelId,
) -> Bool {
  here = switch_after(channels, next, start, hops)
  there = switch_after(channels, next, start, hops + 1)
  hops >= 0
    and forwards(channels, next, here)
    and forwards(channels, next, there)
    and next[here] == held
    and next[there] == wanted
}

// Some host's packet may hold this lane's buffer on one channel while it waits for the other's.
pub spec fn waits_for(
  fabric: Fabric,
  columns: [Column],
  lane: Lane,
  held: ChannelId,
  wanted: ChannelId,
) -> Bool {
  any column in columns {
    any sender in fabric.hosts {
      column.lane_at(sender.switch) == lane and any hops: Int {
        turns(fabric.channels, column.channels(fabric), sender.switch, hops, held, wanted)
      }
    }
  }
}

// Each channel's buffer waits for the next one's, and the last channel is the first again. A packet
// never changes lanes, so a cycle can't either.
pub spec fn is_cycle(fabric: Fabric, columns: [Column], lane: Lane, chain: [ChannelId]) -> Bool {
  chain.size > 1
    and chain[0] == chain[chain.size - 1]
    and every i in 1..chain.size { waits_for(fabric, columns, lane, chain[i - 1], chain[i]) }
}

pub spec fn has_no_cycle(fabric: Fabric, columns: [Column]) -> Bool {
  every lane: Lane {
    every chain: List<ChannelId> { not is_cycle(fabric, columns, lane, chain) }
  }
}

pub spec fn stays_within(fabric: Fabric, columns: [Column], lane_count: Int) -> Bool {
  every column in columns {
    every sender in fabric.hosts { column.lane_at(sender.switch) < lane_count }
  }
}

// Some host's packets take this route, and on it they hold one channel while they wait for the
// other.
pub spec fn makes_wait(
  fabric: Fabric,
  columns: [Column],
  route: Route,
  held: ChannelId,
  wanted: ChannelId,
) -> Bool {
  route.destination < columns.size
    and (any sender in fabric.hosts { sender.switch == route.source })
    and any hops: Int {
      turns(
        fabric.channels,
        columns[route.destination].channels(fabric),
        route.source,
        hops,
        held,
        wanted,
      )
    }
}

// Routes are given their lanes in order of destination, and then of source.
pub spec fn comes_before(route: Route, other: Route) -> Bool {
  route.destination < other.destination
    or (route.destination == other.destination and route.source < other.source)
}

// The refused route would close this cycle in the lane. Each wait is made by the route that's named
// for it, which is the refused one or one that's in the lane already.
pub spec fn closes_cycle(
  fabric: Fabric,
  columns: [Column],
  refused: Route,
  lane: Int,
  chain: [ChannelId],
  routes: [Route],
) -> Bool {
  chain.size == routes.size + 1
    and chain[0] == chain[routes.size]
    and routes.has(refused)
    and every i, route in routes {
      makes_wait(fabric, columns, route, chain[i], chain[i + 1])
        and (route == refused
          or (comes_before(route, refused)
            and columns[route.destination].lane_at(route.source) == lane))
    }
}

// These tables have the same routes as the unfinished ones, and the same lanes before the refused
// route.
pub spec fn finishes(
  fabric: Fabric,
  finished: [Column],
  unfinished: [Column],
  refused: Route,
) -> Bool {
  finished.size == unfinished.size and every destination, column in unfinished {
    finished[destination].channels(fabric) == column.channels(fabric) and every source: SwitchId {
      if comes_before(Route { source, destination }, refused) {
        finished[destination].lane_at(source) == column.lane_at(source)
      }
    }
  }
}

// Whichever of the lanes the remaining routes were given, the tables would have a cycle.
pub spec fn cannot_be_finished(
  fabric: Fabric,
  columns: [Column],
  refused: Route,
  lane_count: Int,
) -> Bool {
  every finished: List<Column> {
    if finishes(fabric, finished, columns, refused) and stays_within(fabric, finished, lane_count) {
      not has_no_cycle(fabric, finished)
    }
  }
}

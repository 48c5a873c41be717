// Measures how much longer the tables' routes are than the shortest, trusting nothing about the
// code that made them. Here a route is an ordered pair of different hosts that working cables join.
import parallel
import ./descent { Descent, no_way }
import ./fabric { Channel, ChannelId, Fabric, SwitchId }
import ./promises {
  detours_at_most, is_path, is_short, longer_routes, longer_routes_to, switch_after,
}
import ./tables { Column, no_channel }

// `sender` and `receiver` are positions of hosts, and `extra` is a number of cables.
pub data Detour { extra: Size, sender: Size, receiver: Size }

pub type Detours {
  pub readonly routes: Int,
  pub readonly longer: Int,  // than the shortest
  // Of those with the most extra cables, it has the first sender and then the first receiver. If no
  // route is longer, its hosts mean nothing.
  pub readonly worst: Detour,
}

// No more routes are longer than it says, and none by more cables.
pub spec fn Detours.covers(self, fabric: Fabric, columns: [Column]) -> Bool {
  detours_at_most(fabric, columns, @worst.extra) and longer_routes(fabric, columns) <= @longer
}

// No channel leads more than one hop closer, so no path is shorter than its start's distance.
spec fn are_lower_bounds(channels: [Channel], distances: [u32], home: Int) -> Bool {
  distances.get(home) == 0 and every channel in channels {
    distances.get(channel.from) is some(from)
      and distances.get(channel.to) is some(to)
      and (to == no_way or (from != no_way and from <= to + 1))
  }
}

fn checked_distances(fabric: Fabric, home: SwitchId) -> List<u32> {
  claim are_lower_bounds(fabric.channels, result, home)

  distances = Descent(fabric, home).distances()
  is_sound = distances[home] == 0 and fabric.channels.all(channel => {
    (from, to) = (distances[channel.from], distances[channel.to])
    to == no_way or (from != no_way and from <= to + 1)
  })

  if not is_sound { panic("the distances failed their check") }
  distances
}

// The routes to one host. `sender` is the first whose route has `extra` cables, which is the most.
type Tally { routes: Int, longer: Int, extra: Size, sender: Size }

fn route_length(channels: [Channel], next: [ChannelId], start: SwitchId, home: SwitchId) -> Size {
  claim switch_after(channels, next, start, result) == home

  var switch = start
  for hops in 0..next.size {
    if switch == home { return hops }
    id = next[switch]
    if id == no_channel or channels[id].from != switch { break }
    switch = channels[id].to
  }

  panic("a route leads home")
}

fn tally(
  fabric: Fabric,
  column: Column,
  home: SwitchId,
  sources: [SwitchId],
  distances: [u32],
) -> Tally {
  proved require are_lower_bounds(fabric.channels, distances, home)
  proved require every host in fabric.hosts { sources.has(host.switch) }
  claim every host in fabric.hosts { is_short(fabric, column, host.switch, home, result.extra) }
  claim fabric.hosts.count(host => not is_short(fabric, column, host.switch, home, 0))
    <= result.longer

  next = column.next(fabric)
  var by_switch = List.filled(distances.size, Size(0))
  for i, source in sources {
    invariant every done in sources[..i] {
      done < by_switch.size and is_short(fabric, column, done, home, by_switch[done])
    }

    proof paths_are_no_shorter(fabric.channels, distances, source, home)
    if distances[source] == no_way { continue }
    by_switch[source] = route_length(fabric.channels, next, source, home) - distances[source]
  }

  extras = fabric.hosts.map(sender => by_switch[sender.switch])
  sender = extras.find_max_by(extra => extra) else panic("the receiver is a host")
  Tally {
    routes: fabric.hosts.count(host => distances[host.switch] != no_way) - 1,
    longer: extras.count(extra => extra > 0),
    extra: extras[sender],
    sender,
  }
}

pub fn measure(fabric: Fabric, columns: [Column]) -> Detours {
  require columns.size == fabric.hosts.size
  claim result.covers(fabric, columns)

  (sources, is_source) = (fabric.sources(), fabric.source_flags())
  distances = parallel.filled_by(is_source.size, home => {
    if is_source[home] { checked_distances(fabric, SwitchId(home)) } else { List<u32>() }
  })

  tallies = parallel.filled_by(fabric.hosts.size, id => {
    home = fabric.hosts[id].switch
    tally(fabric, columns[id], home, sources, distances[home])
  })

  var worst = Detour { extra: 0, sender: 0, receiver: 0 }
  for receiver, found in tallies {
    invariant every earlier in tallies[..receiver] { earlier.extra <= worst.extra }

    if found.extra > worst.extra or (found.extra == worst.extra and found.sender < worst.sender) {
      worst = Detour { extra: found.extra, sender: found.sender, receiver }
    }
  }

  prove every id, receiver in fabric.hosts {
    every sender in fabric.hosts {
      is_short(fabric, columns[id], sender.switch, receiver.switch, worst.extra)
    }
  } by {
    prove is_short(fabric, columns[id], sender.switch, receiver.switch, tallies[id].extra)
    prove tallies[id].extra <= worst.extra
  }

  prove every id, found in tallies { longer_routes_to(fabric, columns, id) <= found.longer }
  Detours {
    routes: tallies.sum(found => found.routes),
    longer: tallies.sum(found => found.longer),
    worst,
  }
}

spec fn is_bound(distances: [u32], switch: Int, hops: Int) -> Bool {
  distances.get(switch) is some(distance) and distance != no_way and distance <= hops
}

proof fn rest_is_no_shorter(channels: [Channel], distances: [u32], path: [SwitchId], i: Int) {
  require is_path(channels, path), 0 <= i < path.size
  require are_lower_bounds(channels, distances, path[path.size - 1])
  claim is_bound(distances, path[i], path.size - 1 - i)
  decreases path.size - i

  if i + 1 < path.size { rest_is_no_shorter(channels, distances, path, i + 1) }
}

proof fn paths_are_no_shorter(channels: [Channel], distances: [u32], start: Int, home: Int) {
  require are_lower_bounds(channels, distances, home)
  claim every path: List<SwitchId> {
    if is_path(channels, path) and path[0] == start and path[path.size - 1] == home {
      is_bound(distances, start, path.size - 1)
    }
  } by {
    rest_is_no_shorter(channels, distances, path, 0)
  }
}

// Measures how much longer the tables' routes are than the shortest, trusting nothing about the
// code that made them. Here a route is an ordered pair of different hosts that working cables join.
import parallel
import ./descent { Descent, no_way }
import ./fabric { Fabric, SwitchId }
import ./tables { Column }

// `sender` and `receiver` are positions of hosts, and `extra` is a number of cables.
pub data Detour { extra: Size, sender: Size, receiver: Size }

pub type Detours {
  pub readonly routes: Int,
  pub readonly longer: Int,  // than the shortest
  // Of those with the most extra cables, it has the first sender and then the first receiver. If no
  // route is longer, its hosts mean nothing.
  pub readonly worst: Detour,
}

// The routes to one host. `sender` is the first whose route has `extra` cables, which is the most.
type Tally { routes: Int, longer: Int, extra: Size, sender: Size }

fn route_length(fabric: Fabric, column: Column, start: SwitchId, home: SwitchId) -> Size {
  var switch = start
  for hops in 0..fabric.switches.size {
    if switch == home { return hops }
    switch = fabric.channels[column.channel(fabric, switch)].to
  }

  panic("a route doesn't loop")
}

fn tally(
  fabric: Fabric,
  column: Column,
  home: SwitchId,
  sources: [SwitchId],
  distances: [u32],
) -> Tally {
  var by_switch = List.filled(distances.size, Size(0))
  for source in sources {
    if distances[source] == no_way { continue }
    by_switch[source] = route_length(fabric, column, source, home) - distances[source]
  }

  extras = fabric.hosts.map(sender => by_switch[sender.switch])
  sender = extras.find_max_by(extra => extra) else panic("the receiver is a host")
  Tally {
    routes: fabric.hosts.count(host => distances[host.switch] != no_way) - 1,
    longer: extras.count(extra => extra > 0),
    extra: extras[sender],
    sender,
  }
}

pub fn measure(fabric: Fabric, columns: [Column]) -> Detours {
  (sources, has_hosts) = (fabric.sources(), fabric.has_hosts())
  distances = parallel.filled_by(has_hosts.size, home => {
    if has_hosts[home] { Descent(fabric, SwitchId(home)).distances() } else { List<u32>() }
  })

  tallies = parallel.filled_by(fabric.hosts.size, id => {
    home = fabric.hosts[id].switch
    tally(fabric, columns[id], home, sources, distances[home])
  })

  var worst = Detour { extra: 0, sender: 0, receiver: 0 }
  for receiver, found in tallies {
    if found.extra > worst.extra or (found.extra == worst.extra and found.sender < worst.sender) {
      worst = Detour { extra: found.extra, sender: found.sender, receiver }
    }
  }

  Detours {
    routes: tallies.sum(found => found.routes),
    longer: tallies.sum(found => found.longer),
    worst,
  }
}

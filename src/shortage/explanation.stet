// Explains a shortage of lanes. Each wait in a cycle is traced back through the tables to a route
// that makes it, so that the operator can confirm the cycle by hand.
import ../fabric { ChannelId, Fabric }
import ../lanes { LaneCount, Route }
import ../shortage { Cycle, Shortage, makes_turn }
import ../tables { Column }
import ./replay

// Returns a route that was placed in the lane and makes this turn, or else the refused route.
fn cause(
  fabric: Fabric,
  columns: [Column],
  refused: Route,
  lane: Int,
  held: ChannelId,
  wanted: ChannelId,
) -> Route {
  sources = fabric.sources()
  channel = fabric.channels[held]
  for destination, column in columns[..refused.destination + 1] {
    if column.channel(fabric, channel.from) != held { continue }
    next = column.next(fabric)
    if next[channel.to] != wanted { continue }
    for source in sources {
      route = Route { source, destination }
      if route == refused { break }
      if column.lane(source) == lane and makes_turn(fabric, next, source, held, wanted) {
        return route
      }
    }
  }

  refused
}

// Returns a cycle for each lane, which `shortage.confirm` has yet to check.
pub fn find_cycles(
  fabric: Fabric,
  columns: [Column],
  refused: Route,
  available: LaneCount,
) -> List<Cycle> {
  var cycles = List<Cycle>()
  for lane, circle in replay.cycles(fabric, columns, refused, available) {
    chain = circle + [circle[0]]
    routes = List.filled_by(
      circle.size,
      i => cause(fabric, columns, refused, lane, chain[i], chain[i + 1]),
    )
    cycles.push(Cycle { chain, routes })
  }

  cycles
}

fn route_name(fabric: Fabric, route: Route) -> Text {
  "the route from {fabric.switches[route.source]} to {fabric.hosts[route.destination].name}"
}

pub fn explain(shortage: Shortage) -> Text {
  Shortage { fabric, refused, cycles, .. } = shortage
  var text = "not enough lanes: {route_name(fabric, refused)} closes a cycle in every lane"
  for lane, cycle in cycles {
    text.add("\nin lane {lane}:")
    for i, route in cycle.routes {
      (held, wanted) = (cycle.chain[i], cycle.chain[i + 1])
      text.add("\n  {fabric.channel_name(held)} waits for {fabric.channel_name(wanted)}")
      text.add(" on {route_name(fabric, route)}")
    }
  }

  text
}

// With more than one lane, the routes might have fitted if the earlier ones had been in others.
pub fn verdict(shortage: Shortage) -> Text {
  lanes = shortage.cycles.size
  if lanes == 1 { return "these routes don't fit in 1 lane" }
  "couldn't fit these routes in {lanes} lanes, but didn't try every assignment"
}

// Explains a shortage of lanes. Each wait in a cycle is traced back through the tables to a route
// that makes it, so that the operator can confirm the cycle by hand.
import ./fabric { ChannelId, Fabric, SwitchId }
import ./lanes { LaneCount, Route }
import ./replay
import ./tables { Column, no_channel }

fn makes_turn(
  fabric: Fabric,
  next: [ChannelId],
  source: SwitchId,
  held: ChannelId,
  wanted: ChannelId,
) -> Bool {
  var channel = next[source]
  while channel != no_channel and channel != held { channel = next[fabric.channels[channel].to] }
  channel == held and next[fabric.channels[held].to] == wanted
}

// Returns a route that was placed in the lane and makes this turn, or else the refused route.
fn cause(
  fabric: Fabric,
  columns: [Column],
  refused: Route,
  lane: Int,
  held: ChannelId,
  wanted: ChannelId,
) -> Route {
  sources = fabric.sources()
  channel = fabric.channels[held]
  for destination, column in columns[..refused.destination + 1] {
    if column.channel(fabric, channel.from) != held { continue }
    next = column.next(fabric)
    if next[channel.to] != wanted { continue }
    for source in sources {
      route = Route { source, destination }
      if route == refused { break }
      if column.lane(source) == lane and makes_turn(fabric, next, source, held, wanted) {
        return route
      }
    }
  }

  if makes_turn(fabric, columns[refused.destination].next(fabric), refused.source, held, wanted) {
    return refused
  }

  panic("every turn in a lane comes from a route")
}

fn route_name(fabric: Fabric, route: Route) -> Text {
  "the route from {fabric.switches[route.source]} to {fabric.hosts[route.destination].name}"
}

pub fn explain(fabric: Fabric, columns: [Column], refused: Route, available: LaneCount) -> Text {
  var text = "not enough lanes: {route_name(fabric, refused)} closes a cycle in every lane"
  for lane, cycle in replay.cycles(fabric, columns, refused, available) {
    text.add("\nin lane {lane}:")
    for place, held in cycle {
      wanted = cycle[(place + 1) % cycle.size]
      route = cause(fabric, columns, refused, lane, held, wanted)
      text.add("\n  {fabric.channel_name(held)} waits for {fabric.channel_name(wanted)}")
      text.add(" on {route_name(fabric, route)}")
    }
  }

  text
}

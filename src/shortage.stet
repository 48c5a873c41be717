// Decides whether the lanes really fall short, trusting nothing about the code that says so. That
// code supplies the evidence: a cycle for each lane, with a route for each of its waits.
//
// The evidence comes from shortage/. There replay.stet finds the cycles, using the graph in
// witness.stet, and explanation.stet finds their routes and puts a confirmed Shortage into words.
import ./fabric { ChannelId, Fabric, SwitchId }
import ./lanes { LaneCount, Route }
import ./promises {
  cannot_be_finished, closes_cycle, finishes, has_no_cycle, is_cycle, makes_wait, stays_within,
  switch_after, turns, waits_for,
}
import ./tables { Column, no_channel }

// On `routes[i]`, `chain[i]` waits for the channel after it. The last channel is the first again.
pub data Cycle { chain: List<ChannelId>, routes: List<Route> }

pub type Shortage {
  pub readonly fabric: read Fabric,
  pub readonly columns: [Column],
  pub readonly refused: Route,
  pub readonly cycles: List<Cycle>,  // one for each lane
}
  // Each cycle is a real one.
  claim are_real(@fabric, @columns, @refused, @cycles)
  // No tables are given up that these routes and lanes could still have become.
  claim cannot_be_finished(@fabric, @columns, @refused, @cycles.size)

spec fn are_real(fabric: Fabric, columns: [Column], refused: Route, cycles: [Cycle]) -> Bool {
  cycles.size > 0 and every lane, cycle in cycles {
    closes_cycle(fabric, columns, refused, lane, cycle.chain, cycle.routes)
  }
}

pub fn confirm(
  fabric: Fabric,
  columns: [Column],
  refused: Route,
  available: LaneCount,
  take cycles: List<Cycle>,
) -> Shortage? {
  claim if result is some(shortage) {
    shortage.fabric == fabric
      and shortage.columns == columns
      and shortage.refused == refused
      and shortage.cycles.size == available
  }

  if cycles.size != available { return none }
  for lane, cycle in cycles {
    if not check_cycle(fabric, columns, refused, lane, cycle) { return none }
  }

  prove cannot_be_finished(fabric, columns, refused, cycles.size) by {
    no_lane_will_do(fabric, columns, refused, cycles)
  }

  Shortage { fabric, columns, refused, cycles }
}

fn check_cycle(fabric: Fabric, columns: [Column], refused: Route, lane: Int, cycle: Cycle) -> Bool {
  claim if result {
    closes_cycle(fabric, columns, refused, lane, cycle.chain, cycle.routes)
  }

  Cycle { chain, routes } = cycle
  if chain.size != routes.size + 1 or chain.first() != chain.last() { return false }
  for i, route in routes {
    column = columns.get(route.destination) else return false
    if not fabric.hosts.any(host => host.switch == route.source) { return false }
    if not makes_turn(fabric, column.next(fabric), route.source, chain[i], chain[i + 1]) {
      return false
    }

    is_earlier = (route.destination, route.source) < (refused.destination, refused.source)
    if route != refused and not (is_earlier and column.lane(route.source) == lane) { return false }
  }

  routes.has(refused)
}

// Whether the route from `source` takes the channel `held`, and straight after it `wanted`.
pub fn makes_turn(
  fabric: Fabric,
  next: [ChannelId],
  source: SwitchId,
  held: ChannelId,
  wanted: ChannelId,
) -> Bool {
  claim if result {
    any hops: Int { turns(fabric.channels, next, source, hops, held, wanted) }
  }

  var switch = source, previous = no_channel
  for hops in 0..next.size {
    invariant switch == switch_after(fabric.channels, next, source, hops)
    invariant if previous != no_channel {
      before = switch_after(fabric.channels, next, source, hops - 1)
      hops > 0 and promises.forwards(fabric.channels, next, before) and next[before] == previous
    }

    id = next[switch]
    if id == no_channel { return false }
    channel = fabric.channels.get(id) else return false
    if channel.from != switch { return false }
    if previous == held and id == wanted and held != no_channel { return true }

    (switch, previous) = (channel.to, id)
  }

  false
}

proof fn no_lane_will_do(fabric: Fabric, columns: [Column], refused: Route, cycles: [Cycle]) {
  require are_real(fabric, columns, refused, cycles)
  claim cannot_be_finished(fabric, columns, refused, cycles.size)

  prove every finished: List<Column> {
    if finishes(fabric, finished, columns, refused)
        and stays_within(fabric, finished, cycles.size) {
      not has_no_cycle(fabric, finished)
    }
  } by {
    lane = finished[refused.destination].lane_at(refused.source)
    Cycle { chain, routes } = cycles[lane]
    prove every i in 1..chain.size { waits_for(fabric, finished, lane, chain[i - 1], chain[i]) }
  }
}

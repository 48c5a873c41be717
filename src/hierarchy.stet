// Puts the switches of each lane in an order that rules out cycles.
//
// A channel goes *up* if it leads to an earlier switch, and *down* if it leads to a later one. A
// cycle would have to go down and then up somewhere, so routes that never do that can't make one.
// Each island's first switch is its *root*, and every other has a cable to an earlier one. So there
// is always a route that goes up to the root and then down.
import ./descent { Descent, no_way }
import ./fabric { Channel, Fabric, SwitchId }
import ./tables { Column, Lane, no_channel }

pub data Hierarchy {
  positions: List<Size>,    // of each switch, from 1, or 0 on an island with no hosts
  parents: List<SwitchId>,  // a neighbor that's earlier, or for a root, itself
}

// Which of the switches that have hosts makes the best root.
pub type Rooting = best_connected | most_remote

// Which switch comes next. The first two go by its cables to earlier ones. That keeps the order
// from spreading evenly around the root, which in a torus would draw all the long routes through
// there. The last does spread evenly.
pub type Preference = most_cables | largest_share | longest_wait

fn Preference.score(self, cables_up: Size, cables: Size, since: Size) -> F64 {
  match self {
    :most_cables => F64(cables_up)
    :largest_share => F64(cables_up) / F64(cables)
    :longest_wait => -F64(since)
  }
}

// A tie goes to the switch that has waited longest.
type Candidate { switch: SwitchId, score: F64, since: Size }

fn goes_first(a: Candidate, b: Candidate) -> Bool {
  a.score > b.score or (a.score == b.score and a.since < b.since)
}

fn Hierarchy.add_island(edit self, fabric: Fabric, root: SwitchId, preference: Preference) {
  var cables_up = List.filled(@positions.size, Size(0)), since = copy cables_up
  var candidates = Heap.of([Candidate { switch: root, score: 0.0, since: 0 }], goes_first)
  var position: Size = 0, seen: Size = 0
  while candidates.pop(goes_first) is some(next) {
    if @positions[next.switch] > 0 { continue }
    position += 1
    @positions[next.switch] = position
    for switch in fabric.neighbors(next.switch) {
      if @positions[switch] > 0 { continue }
      if cables_up[switch] == 0 {
        seen += 1
        (since[switch], @parents[switch]) = (seen, next.switch)
      }

      cables_up[switch] += 1
      score = preference.score(cables_up[switch], fabric.neighbors(switch).size, since[switch])
      candidates.push(Candidate { switch, score, since: since[switch] }, goes_first)
    }
  }
}

pub fn Hierarchy.goes_down(self, channel: Channel) -> Bool {
  @positions[channel.to] > @positions[channel.from]
}

// Whether none of a column's routes from these switches goes down and then up.
pub fn Hierarchy.allows(self, fabric: Fabric, column: Column, sources: [SwitchId]) -> Bool {
  next = column.next(fabric)
  for source in sources {
    var switch = source, has_gone_down = false
    while next[switch] != no_channel {
      channel = fabric.channels[next[switch]]
      if has_gone_down and not @goes_down(channel) { return false }
      (switch, has_gone_down) = (channel.to, @goes_down(channel))
    }
  }

  true
}

// Returns ranks for the channels, which every route climbs unless it goes down and then up.
pub fn Hierarchy.ranks(self, fabric: Fabric) -> List<Int> {
  fabric.channels.map(channel => {
    if @goes_down(channel) { @positions[channel.to] } else { -@positions[channel.from] }
  })
}

// Returns the median distance from a switch to the `sources` that it reaches. A leaf's is larger
// than a core switch's, and a few failed cables don't change it.
fn remoteness(fabric: Fabric, sources: [SwitchId], source: SwitchId) -> Int {
  distances = Descent(fabric, source).distances()
  reached = sources.map(other => distances[other]).filter(distance => distance != no_way).sorted()
  reached[reached.size / 2]
}

// Returns the switches that have hosts, with the best root first. A tie goes by their cables.
fn Rooting.roots(self, fabric: Fabric) -> List<SwitchId> {
  sources = fabric.sources()
  ranked = sources.map(root => {
    cables = fabric.neighbors(root).size
    merit: Int = match self {
      :best_connected => cables
      :most_remote => remoteness(fabric, sources, root)
    }

    (-merit, -cables, root)
  })

  ranked.sorted().map(((_, _, root)) => root)
}

pub data Hierarchies {
  lanes: List<Hierarchy>,
  nearest: List<Lane>,  // for each switch, the lane whose root is nearest
}

// Each root has hosts, and is as far as it can be from those of the lanes before, so that the lanes
// forbid different routes. `rooting` breaks a tie.
pub fn Hierarchies.new(
  fabric: Fabric,
  lane_count: Size,
  rooting: Rooting,
  preference: Preference,
) -> Hierarchies {
  claim result.lanes.size == lane_count

  switches = fabric.switches.size
  var lanes = List<Hierarchy>(), nearest = List.filled(switches, Lane(0))
  var gaps = List.filled(switches, no_way)
  roots = rooting.roots(fabric)
  for lane in 0..lane_count {
    var hierarchy = Hierarchy {
      positions: List.filled(switches, Size(0)),
      parents: List.filled_by(switches, switch => SwitchId(switch)),
    }

    for root in roots.sorted_by(root => -Int(gaps[root])) {
      if hierarchy.positions[root] > 0 { continue }
      hierarchy.add_island(fabric, root, preference)
      for switch, distance in Descent(fabric, root).distances() {
        if distance < gaps[switch] { (gaps[switch], nearest[switch]) = (distance, Lane(lane)) }
      }
    }

    lanes.push(hierarchy)
  }

  Hierarchies { lanes, nearest }
}

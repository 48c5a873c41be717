// Puts the switches of each lane in an order that rules out cycles.
//
// A channel goes *up* if it leads to an earlier switch, and *down* if it leads to a later one. A
// cycle would have to go down and then up somewhere, so routes that never do that can't make one.
// Each island's first switch is its *root*, and every other has a cable to an earlier one. So there
// is always a route that goes up to the root and then down.
import ./descent { Descent, no_way }
import ./fabric { Channel, Fabric, SwitchId }
import ./tables { Lane }

pub data Hierarchy {
  depths: List<Size>,       // each switch's position from 1, or 0 on an island with no hosts
  parents: List<SwitchId>,  // a neighbor that's earlier, or for a root, itself
}

// Which switch comes next, going by its cables to earlier ones. Either keeps the order from
// spreading evenly around the root, which would draw all the long routes through there. The first
// suits a fat tree, and the second a torus.
pub type Preference = most_cables | largest_share

fn Preference.score(self, cables_up: Size, cables: Size) -> F64 {
  match self {
    :most_cables => F64(cables_up)
    :largest_share => F64(cables_up) / F64(cables)
  }
}

// A tie goes to the switch that has waited longest.
type Candidate { switch: SwitchId, score: F64, since: Size }

fn goes_first(a: Candidate, b: Candidate) -> Bool {
  a.score > b.score or (a.score == b.score and a.since < b.since)
}

fn neighbors(fabric: Fabric, switch: SwitchId) -> [SwitchId] {
  fabric.far_ends[fabric.first_channel[switch]..fabric.first_channel[switch + 1]]
}

fn Hierarchy.add_island(edit self, fabric: Fabric, root: SwitchId, preference: Preference) {
  var cables_up = List.filled(@depths.size, Size(0)), since = copy cables_up
  var candidates = Heap.of([Candidate { switch: root, score: 0.0, since: 0 }], goes_first)
  var depth: Size = 0, seen: Size = 0
  while candidates.pop(goes_first) is some(next) {
    if @depths[next.switch] > 0 { continue }
    depth += 1
    @depths[next.switch] = depth
    for switch in neighbors(fabric, next.switch) {
      if @depths[switch] > 0 { continue }
      if cables_up[switch] == 0 {
        seen += 1
        (since[switch], @parents[switch]) = (seen, next.switch)
      }

      cables_up[switch] += 1
      score = preference.score(cables_up[switch], neighbors(fabric, switch).size)
      candidates.push(Candidate { switch, score, since: since[switch] }, goes_first)
    }
  }
}

pub fn Hierarchy.goes_down(self, channel: Channel) -> Bool {
  @depths[channel.to] > @depths[channel.from]
}

// Returns ranks for the channels, which every route climbs unless it goes down and then up.
pub fn Hierarchy.ranks(self, fabric: Fabric) -> List<Int> {
  fabric.channels.map(channel => {
    if @goes_down(channel) { @depths[channel.to] } else { -@depths[channel.from] }
  })
}

pub data Hierarchies {
  lanes: List<Hierarchy>,
  nearest: List<Lane>,  // for each switch, the lane whose root is nearest
}

// Each root has hosts, and is as far as it can be from those of the lanes before, so that the lanes
// forbid different routes. A tie goes to the one with the most cables.
pub fn Hierarchies.new(fabric: Fabric, lane_count: Size, preference: Preference) -> Hierarchies {
  claim result.lanes.size == lane_count

  switches = fabric.switches.size
  var lanes = List<Hierarchy>(), nearest = List.filled(switches, Lane(0))
  var gaps = List.filled(switches, no_way)
  for lane in 0..lane_count {
    var hierarchy = Hierarchy {
      depths: List.filled(switches, Size(0)),
      parents: List.filled_by(switches, switch => SwitchId(switch)),
    }

    roots = fabric.sources().sorted_by(root => (-Int(gaps[root]), -neighbors(fabric, root).size))
    for root in roots {
      if hierarchy.depths[root] > 0 { continue }
      hierarchy.add_island(fabric, root, preference)
      for switch, distance in Descent(fabric, root).distances() {
        if distance < gaps[switch] { (gaps[switch], nearest[switch]) = (distance, Lane(lane)) }
      }
    }

    lanes.push(hierarchy)
  }

  Hierarchies { lanes, nearest }
}

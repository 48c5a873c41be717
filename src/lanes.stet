// Puts each route in the first lane where it closes no cycle.
//
// A route that takes one channel and then another makes a *turn*: its packets hold a buffer of the
// first while they wait for one of the second. Each lane keeps a graph of its turns. All the hosts
// on a switch share their route to a destination, and so they share its lane.
//
// Nearly every route either has a turn that a lane has banned, or has only turns that it holds
// already. One sweep over a destination's routes finds those for a whole *bank* of lanes, and only
// the rest go to the graphs. A bank depends on nothing but the routes that the one before passes
// on.
import masks
import ./acyclic { Edge, Graph, Shape }
import ./fabric { ChannelId, Fabric, SwitchId }
import ./tables { Column, Lane }

pub type LaneCount = Int where 1 <= it <= 256, "must be from 1 to 256"

// `destination` is the position of a host.
pub data Route { source: SwitchId, destination: Size }

// Where a channel leads, and its position among the channels that lead there.
data Hop { to: SwitchId, entry: u32 }

// What all the banks share.
pub type Layout {
  hops: List<Hop>,
  // Where each switch's turns begin. There's a row of them for each exit, with one for each entry,
  // so that those on the way to one destination are close together.
  first_turn: List<Int>,
  degrees: List<u32>,
  turn_count: Size,
  shape: Shape,
  is_source: List<Bool>,
}

pub fn Layout.new(fabric: Fabric) -> Layout {
  var hops = List<Hop>(), degrees = List.filled(fabric.switches.size, u32(0))
  for to in fabric.far_ends {
    hops.push(Hop { to, entry: degrees[to] })
    degrees[to] += 1
  }

  var first_turn = List<Int>(), turn_count: Size = 0
  for degree in degrees {
    first_turn.push(turn_count)
    turn_count += Int(degree) * degree
  }

  Layout {
    hops,
    first_turn,
    degrees,
    turn_count,
    shape: Shape(fabric),
    is_source: fabric.source_flags(),
  }
}

pub const bank_size = 4

// What's known of a turn, or of any turn on a route, in each of a bank's lanes. The low bits say
// which lanes lack it, and the high bits which can't take it. That never stops being true.
type Status = u8

const lacking: Status = 0x01
const barred: Status = 0x10

// The status bars every lane of a bank but the first `size`.
spec fn bars_from(status: Status, size: Int) -> Bool {
  every lane in 0..bank_size {
    if lane >= size { (status >> (bank_size + lane)) & 1 == 1 }
  }
}

// The first lane that doesn't bar a route, counting within the bank, or `bank_size` if they all do.
inline fn first_open(status: Status) -> u8 {
  open = ~status >> 4
  min(
    bank_size,
    u8(Int(open & 1 == 0)) + u8(Int(open & 3 == 0)) + u8(Int(open & 7 == 0)) + u8(Int(open == 0)),
  )
}

// Whether that lane lacks any of its turns.
inline fn needs_graph(status: Status) -> Bool {
  open = ~status >> 4
  status & open & (0 -% open) != 0
}

pub type Bank {
  pub readonly first_lane: Lane,
  pub readonly available: LaneCount,  // in all the banks
  is_last: Bool,
  absent: Status,       // bars the lanes past the last one
  graphs: List<Graph>,  // for the lanes that have been tried
  turns: List<Status>,
  // For each switch, on the way to the current destination.
  hops: List<Hop>,
  rows: List<Int>,  // where the turns into its exit begin
  routes: List<Status>,
  is_undecided: List<u8>,
  // Scratch space.
  walked: List<SwitchId>,
  gaps: List<u32>,
  edges: List<Edge> = [],
}
  // It takes no lane that's another bank's, or that doesn't exist.
  claim @graphs.size <= bank_size and @first_lane + @graphs.size <= @available
  claim bars_from(@absent, @available - @first_lane)
  claim every status in @routes { bars_from(status, @available - @first_lane) }

pub fn Bank.new(layout: Layout, first_lane: Lane, available: LaneCount) -> Bank {
  require first_lane < available

  (size, switches) = (min(available - first_lane, bank_size), layout.is_source.size)
  Bank {
    first_lane,
    available,
    is_last: first_lane + size == available,
    absent: u8.wrap(0xf0 << size),
    graphs: [Graph(layout.shape)],
    turns: List.filled(layout.turn_count, Status(0x0f)),
    hops: List.filled(switches, Hop { to: 0, entry: 0 }),
    rows: List.filled(switches, 0),
    routes: List.filled(switches, Status(0xf0)),
    is_undecided: List.filled(switches.round_up(64), u8(0)),
    walked: List.filled(switches, SwitchId(0)),
    gaps: List.filled(switches, u32(0)),
  }
}

// Finds the status of every route. `far` has the switches whose routes have a turn, nearest first.
simd fn Bank.sweep(edit self, fabric: Fabric, layout: Layout, next: [ChannelId], far: [SwitchId]) {
  edit rows = @rows[..next.size]
  edit hops = @hops[..next.size]
  edit routes = @routes[..next.size]
  (first_channel, first_turn, degrees) =
    (fabric.first_channel[..next.size], layout.first_turn[..next.size], layout.degrees[..next.size])

  // This only wraps for a switch with no exit, whose row isn't used.
  for switch, channel in next {
    rows[switch] =
      first_turn[switch] +% Int.wrap(u64(channel -% first_channel[switch]) * u64(degrees[switch]))
  }

  routes.fill(@absent)
  for switch in far {
    hop = layout.hops[next[switch]]
    hops[switch] = hop
    routes[switch] = routes[hop.to] | @turns[rows[hop.to] + hop.entry]
  }
}

// A route that's still waiting has the bank's first lane. This gives each its lane, or the next
// bank's first, unless that takes a graph, or there's no next bank.
simd fn Bank.decide_by_status(edit self, is_source: [Bool], edit lanes: [Lane]) {
  (first_lane, is_last) = (@first_lane, @is_last)
  (routes, sources) = (@routes[..lanes.size], is_source[..lanes.size])
  edit is_undecided = @is_undecided[..lanes.size]
  for switch, edit lane in lanes {
    status = routes[switch]
    is_waiting = sources[switch] & (lane == first_lane)
    is_hard = needs_graph(status) | (is_last & (status >= 0xf0))
    is_undecided[switch] = u8(Int(is_waiting & is_hard))

    // This can't wrap, since lane 255 is in the last bank.
    lane = if is_waiting & (not is_hard) { lane +% first_open(status) } else { lane }
  }
}

// Adds all the turns of the route from `source` to a lane, or else bars it from there. Either
// way, `routes` then says so.
simd fn Bank.admit(edit self, layout: Layout, next: [ChannelId], source: SwitchId, lane: u8) {
  proved require lane < bank_size and @first_lane + lane < @available

  (lacks, bars) = (lacking << lane, barred << lane)
  edit routes = @routes[..]
  (hops, rows) = (@hops[..routes.size], @rows[..routes.size])
  edit walked = @walked[..routes.size]
  edit gaps = @gaps[..routes.size]

  // Routes to one destination merge, so most soon come to a switch whose own is settled.
  var at = source, status = routes[at], walked_count: Size = 0, gap_count: Size = 0
  while status & (lacks | bars) == lacks {
    hop = hops[at]
    turn = @turns[rows[hop.to] + hop.entry]
    walked[walked_count] = at
    gaps[gap_count] = u32(walked_count)
    walked_count += 1
    gap_count += Int(turn & lacks != 0)
    at = hop.to
    status = routes[at] | (turn & bars)
  }

  if status & bars == 0 {
    @edges.clear()
    for place in gaps[..gap_count] {
      switch = walked[place]
      @edges.push(Edge { tail: next[switch], head: next[hops[switch].to] })
    }

    while @graphs.size <= lane { @graphs.push(Graph(layout.shape)) }
    clash = @graphs[lane].add(layout.shape, @edges) else {
      for switch in walked[..walked_count] {
        @turns[rows[hops[switch].to] + hops[switch].entry] &= ~lacks
        routes[switch] &= ~lacks
      }

      return
    }

    place = gaps[clash.start]
    hop = hops[walked[place]]
    @turns[rows[hop.to] + hop.entry] |= bars * u8(Int(clash.is_alone))
    walked_count = place + 1
  }

  for switch in walked[..walked_count] { routes[switch] |= bars }
}

// What became of the routes to one destination.
pub type Progress = placed | passed_on | refused(SwitchId)

// Places those of a column's routes that have got as far as this bank. `far` has the switches that
// are two or more hops from the destination, nearest first.
pub simd fn Bank.place(
  edit self,
  fabric: Fabric,
  layout: Layout,
  far: [SwitchId],
  edit column: Column,
) -> Progress {
  next = column.next(fabric)
  @sweep(fabric, layout, next, far)

  var lanes = column.lanes.take()
  lanes.grow_to(next.size, 0)
  @decide_by_status(layout.is_source, edit lanes)

  for first in 0..lanes.size by 64 {
    flags = @is_undecided[first..first + 64]
    var undecided = masks.bitmask_x64(i => flags[i] != 0)
    while undecided != 0 {
      source = SwitchId(first + undecided.trailing_zeros())
      undecided &= undecided - 1

      // An earlier route may have settled the rest of this one's way.
      hop = @hops[source]
      var status = @routes[hop.to] | @turns[@rows[hop.to] + hop.entry] | (@routes[source] & 0xf0)
      @routes[source] = status
      while needs_graph(status) {
        @admit(layout, next, source, first_open(status))
        status = @routes[source]
      }

      if status >= 0xf0 and @is_last {
        column.lanes = lanes
        return :refused(source)
      }

      lanes[source] += first_open(status)
    }
  }

  var highest: Lane = 0
  for lane in lanes { highest = max(highest, lane) }
  if highest > 0 { column.lanes = lanes }
  if highest < Int(@first_lane) + bank_size { :placed } else { :passed_on }
}

// For each lane that the bank has taken, returns ranks for the channels, which every route in that
// lane climbs. The bank can't be used again.
pub fn Bank.take_ranks(edit self) -> List<List<Int>> {
  claim result.size <= bank_size and @first_lane + result.size <= @available

  var ranks = List<List<Int>>()
  for graph in take @graphs.take() { ranks.push(graph.into_ranks()) }
  ranks
}

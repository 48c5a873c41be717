// Puts each route in the first lane where it closes no cycle.
//
// A route that takes one channel and then another makes a *turn*: its packets hold a buffer of the
// first while they wait for one of the second. Each lane keeps a graph of its turns. All the hosts
// on a switch share their route to a destination, and so they share its lane.
//
// Nearly every route either has a turn that a lane has banned, or has only turns that it holds
// already. One sweep over a destination's routes finds those for a whole *bank* of lanes, and only
// the rest go to the graphs. A bank depends on nothing but the routes that the one before passes
// on.
import hint
import ./acyclic { Edge, Graph, Shape }
import ./fabric { ChannelId, Fabric, SwitchId }
import ./tables { Column, Lane, no_channel }

pub type LaneCount = Int where 1 <= it <= 256, "must be from 1 to 256"

// `destination` is the position of a host.
pub data Route { source: SwitchId, destination: Size }

// The turn from this channel into channel c has the id `turn_offset + c`.
pub data Hop { to: SwitchId, turn_offset: Int }

// What all the banks share.
pub data Layout { hops: List<Hop>, turn_count: Size, shape: Shape, is_source: List<Bool> }

pub fn Layout.new(fabric: Fabric) -> Layout {
  var hops = List<Hop>(), turn_count = 0
  for to in fabric.far_ends {
    first: Int = fabric.first_channel[to]
    hops.push(Hop { to, turn_offset: turn_count - first })
    turn_count += fabric.first_channel[to + 1] - first
  }

  Layout { hops, turn_count, shape: Shape(fabric), is_source: fabric.has_hosts() }
}

pub const bank_size = 4

// What's known of a turn, or of any turn on a route, in each of a bank's lanes. The low bits say
// which lanes lack it, and the high bits which can't take it. That never stops being true.
type Status = u8

const lacking: Status = 0x01
const barred: Status = 0x10

// The first lane that doesn't bar a route, counting within the bank, or `bank_size` if they all do.
inline fn first_open(status: Status) -> u8 {
  open = ~status >> 4
  u8(Int(open & 1 == 0)) + u8(Int(open & 3 == 0)) + u8(Int(open & 7 == 0)) + u8(Int(open == 0))
}

// Whether that lane lacks any of its turns.
inline fn needs_graph(status: Status) -> Bool {
  open = ~status >> 4
  status & open & (0 -% open) != 0
}

// A turn that a lane lacks, and its position on the route.
type Gap { id: Size, place: Size }

pub type Bank {
  first_lane: Lane,
  is_last: Bool,
  graphs: List<Graph>,  // for the lanes that have been tried
  turns: List<Status>,
  // The rest is for the current destination. `routes` has the status of each switch's route.
  routes: List<Status>,
  is_undecided: List<u8>,
  walked: List<SwitchId> = [],
  gaps: List<Gap> = [],
  edges: List<Edge> = [],
  absent: Status,  // bars the lanes past the last one
}

pub fn Bank.new(layout: Layout, first_lane: Lane, available: LaneCount) -> Bank {
  require first_lane < available

  size = min(available - first_lane, bank_size)
  Bank {
    first_lane,
    is_last: first_lane + size == available,
    graphs: [Graph(layout.shape)],
    turns: List.filled(layout.turn_count, Status(0x0f)),
    routes: List.filled(layout.is_source.size, Status(0)),
    is_undecided: List.filled(layout.is_source.size, u8(0)),
    absent: u8.wrap(0xf0 << size),
  }
}

// Finds the status of every route. `far` has the switches whose routes have a turn, nearest first.
fn sweep(hops: [Hop], turns: [Status], next: [ChannelId], far: [SwitchId], edit routes: [Status]) {
  require routes.size == next.size

  hint.no_inline()

  for switch in far {
    hop = hops[next[switch]]
    routes[switch] = routes[hop.to] | turns[hop.turn_offset + next[hop.to]]
  }
}

// A route that's still waiting has the bank's first lane. This gives each its lane, or the next
// bank's first, unless that takes a graph, or there's no next bank.
simd fn Bank.decide_by_status(edit self, is_source: [Bool], edit lanes: [Lane]) {
  (first_lane, is_last) = (@first_lane, @is_last)
  (routes, sources) = (@routes[..lanes.size], is_source[..lanes.size])
  edit is_undecided = @is_undecided[..lanes.size]
  for switch, edit lane in lanes {
    status = routes[switch]
    is_waiting = sources[switch] & (lane == first_lane)
    is_hard = needs_graph(status) | (is_last & (status >= 0xf0))
    is_undecided[switch] = u8(Int(is_waiting & is_hard))

    // This can't wrap, since lane 255 is in the last bank.
    lane = if is_waiting & (not is_hard) { lane +% first_open(status) } else { lane }
  }
}

// Adds all the turns of the route from `source` to a lane, or else bars it from there.
inline fn Bank.admit(
  edit self,
  layout: Layout,
  next: [ChannelId],
  source: SwitchId,
  lane: u8,
) -> Bool {
  (lacks, bars) = (lacking << lane, barred << lane)
  edit routes = @routes[..]
  @walked.clear()
  @gaps.clear()
  @edges.clear()

  // Routes to one destination merge, so most soon come to a switch whose own is settled.
  var at = source, status = routes[at]
  while status & (lacks | bars) == lacks {
    held = next[at]
    hop = layout.hops[held]
    wanted = next[hop.to]
    id: Size = hop.turn_offset + wanted
    @walked.push(at)
    if @turns[id] & lacks != 0 {
      @gaps.push(Gap { id, place: @walked.size })
      @edges.push(Edge { tail: held, head: wanted })
    }

    at = hop.to
    status = routes[at] | (@turns[id] & bars)
  }

  var barred_count = @walked.size
  if status & bars == 0 {
    while @graphs.size <= lane { @graphs.push(Graph(layout.shape)) }
    refusal = @graphs[lane].add(layout.shape, @edges) else {
      for gap in @gaps { @turns[gap.id] &= ~lacks }
      for switch in @walked { routes[switch] &= ~lacks }
      return true
    }

    gap = @gaps[refusal.start]
    if refusal.is_alone { @turns[gap.id] |= bars }
    barred_count = gap.place
  }

  for switch in @walked[..barred_count] { routes[switch] |= bars }
  false
}

// What became of the routes to one destination.
pub type Progress = placed | passed_on | refused(SwitchId)

// Places those of a column's routes that have got as far as this bank. `far` has the switches that
// are two or more hops from the destination, nearest first.
pub simd fn Bank.place(
  edit self,
  fabric: Fabric,
  layout: Layout,
  far: [SwitchId],
  edit column: Column,
) -> Progress {
  next = column.next(fabric)
  @routes.fill(@absent)
  sweep(layout.hops, @turns, next, far, edit @routes)

  var lanes = column.lanes.take()
  lanes.grow_to(next.size, 0)
  @decide_by_status(layout.is_source, edit lanes)

  var source: Size = 0
  loop {
    source += @is_undecided[source..].find_or_end(1)
    if source == lanes.size { break }

    var lane = first_open(@routes[source])
    while lane < bank_size and not @admit(layout, next, SwitchId(source), lane) {
      lane = first_open(@routes[source])
    }

    if lane == bank_size and @is_last {
      column.lanes = lanes
      return :refused(SwitchId(source))
    }

    lanes[source] += lane
    source += 1
  }

  var highest: Lane = 0
  for lane in lanes { highest = max(highest, lane) }
  if highest > 0 { column.lanes = lanes }
  if highest < Int(@first_lane) + bank_size { :placed } else { :passed_on }
}

// For each lane that the bank has taken, returns ranks for the channels, which every route in that
// lane climbs.
pub fn Bank.ranks(self) -> List<List<Int>> { @graphs.map(graph => graph.ranks) }

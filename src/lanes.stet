// Puts each route in the first lane where it closes no cycle.
//
// A route that takes one channel and then another makes a *turn*: its packets hold a buffer of the
// first while they wait for one of the second. Each lane keeps a graph of its turns. All the hosts
// on a switch share their route to a destination, and so they share its lane.
import ./acyclic { Graph }
import ./fabric { ChannelId, Fabric, SwitchId }
import ./tables { Column, Lane, no_channel }

pub type LaneCount = Int where 1 <= it <= 256, "must be from 1 to 256"

// `destination` is the position of a host.
pub data Route { source: SwitchId, destination: Size }

// The route fits in no lane. For each lane, `cycles` has channels of which each would wait for the
// next, and the last for the first.
pub data Shortage { route: Route, cycles: List<List<ChannelId>> }

// A turn is banned once it's known to close a cycle by itself. That never stops being true.
type TurnState = unused | used | banned

// Whether the route from a switch to the current destination can go in a lane. If it fits, all its
// turns are there already. Routes to one destination merge, so most stop at a known switch soon.
type Fit = unknown | fits | clashes

// `id` is the turn's place in a Layer's `turns`. The held channel leaves `switch`.
type Turn { switch: SwitchId, held: ChannelId, wanted: ChannelId, id: Size }

// The turn from this channel into channel c has the id `turn_offset + c`.
type Hop { to: SwitchId, turn_offset: Int }

type Layout { hops: List<Hop>, turn_count: Size }

// What's known about one lane. `route` and `added` are scratch space.
type Layer {
  graph: Graph,
  turns: List<TurnState>,
  fit: List<Fit>,
  route: List<Turn> = [],
  added: List<Turn> = [],
}

fn Layout.new(fabric: Fabric) -> Layout {
  var hops = List<Hop>(), turn_count = 0
  for channel in fabric.channels {
    first: Int = fabric.first_channel[channel.to]
    hops.push(Hop { to: channel.to, turn_offset: turn_count - first })
    turn_count += fabric.first_channel[channel.to + 1] - first
  }

  Layout { hops, turn_count }
}

// Returns the first turn on the route from a switch, or none if it has fewer than two channels.
inline fn Layout.first_turn(self, next: [ChannelId], switch: SwitchId) -> Turn? {
  held = next[switch]
  if held == no_channel { return none }
  hop = @hops[held]
  wanted = next[hop.to]
  if wanted == no_channel { return none }
  Turn { switch, held, wanted, id: hop.turn_offset + wanted }
}

fn Layer.new(fabric: Fabric, layout: Layout) -> Layer {
  Layer {
    graph: Graph(fabric.channels.size),
    turns: List.filled(layout.turn_count, TurnState.unused),
    fit: List.filled(fabric.switches.size, Fit.unknown),
  }
}

// Adds all the turns of the route from `source`, or else returns false and adds none.
fn Layer.admit(edit self, layout: Layout, next: [ChannelId], source: SwitchId) -> Bool {
  @route.clear()
  var at = source
  while @fit[at] == :unknown and layout.first_turn(next, at) is some(turn) {
    @route.push(turn)
    if @turns[turn.id] == :banned { return @reject(@route.size) }
    at = layout.hops[turn.held].to
  }

  if @fit[at] == :clashes { return @reject(@route.size) }

  // Starting from the far end shows just which of the switches on the way clash too.
  @added.clear()
  for place in reverse 0..@route.size {
    turn = @route[place]
    if @turns[turn.id] == :used { continue }
    if @graph.add(turn.held, turn.wanted) is some(path) {
      if not @added.any(new => path.has(new.held)) { @turns[turn.id] = :banned }
      for new in reverse @added { @graph.undo(new.held, new.wanted) }
      return @reject(place + 1)
    }

    @added.push(turn)
  }

  for turn in @added { @turns[turn.id] = :used }
  for turn in @route { @fit[turn.switch] = :fits }
  true
}

// Notes that the routes from the first `count` switches of this one clash, and returns false.
fn Layer.reject(edit self, count: Size) -> Bool {
  for turn in @route[..count] { @fit[turn.switch] = :clashes }
  false
}

// Returns the cycle that keeps a route out. It leaves some of the route's turns in the graph.
fn Layer.cycle(edit self, layout: Layout, next: [ChannelId], source: SwitchId) -> List<ChannelId> {
  var at = source
  while layout.first_turn(next, at) is some(turn) {
    if @graph.add(turn.held, turn.wanted) is some(path) { return path }
    at = layout.hops[turn.held].to
  }

  panic("a route that was refused closes a cycle")
}

// Fills in each column's lanes. For each lane that it took, it returns ranks for the channels,
// which every route in that lane climbs. If it fails, the routes before the one that it names have
// their lanes, in order of destination and then of source.
pub fn assign(fabric: Fabric, edit columns: [Column], available: LaneCount) -> List<List<Int>> {
  claim if succeeds { result.size <= available }

  layout = Layout(fabric)
  sources = fabric.sources()
  var layers: List<Layer> = [Layer(fabric, layout)]
  for destination, edit column in columns {
    for edit layer in layers { layer.fit.fill(:unknown) }
    next = column.next(fabric)
    for source in sources {
      var lane = 0
      while not layers[lane].admit(layout, next, source) {
        lane += 1
        if lane == available {
          var cycles = List<List<ChannelId>>()
          for edit layer in layers { cycles.push(layer.cycle(layout, next, source)) }
          fail Shortage { route: Route { source, destination }, cycles }
        }

        if lane == layers.size { layers.push(Layer(fabric, layout)) }
      }

      column.set_lane(source, Lane(lane))
    }
  }

  layers.map(layer => layer.graph.ranks())
}

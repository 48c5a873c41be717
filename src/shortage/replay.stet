// Finds the cycles that keep a route out of every lane. The graphs that choose the lanes only say
// yes or no, so this goes through each lane's routes again, with a graph that remembers its paths.
// That's several times slower, and is only done to explain a shortage.
import parallel
import ../fabric { ChannelId, Fabric, SwitchId }
import ../lanes { LaneCount, Route }
import ../tables { Column, no_channel }
import ./witness { Graph }

// A turn is banned once it's known to close a cycle by itself. That never stops being true.
type TurnState = unused | used | banned

// Whether the route from a switch to the current destination can go in a lane. If it fits, all its
// turns are there already. Routes to one destination merge, so most stop at a known switch soon.
type Fit = unknown | fits | clashes

// `id` is the turn's place in a Layer's `turns`. The held channel leaves `switch`.
type Turn { switch: SwitchId, held: ChannelId, wanted: ChannelId, id: Size }

// The turn from this channel into channel c has the id `turn_offset + c`.
type Hop { to: SwitchId, turn_offset: Int }

type Layout { hops: List<Hop>, turn_count: Size }

// What's known about one lane. `route` and `added` are scratch space.
type Layer {
  graph: Graph,
  turns: List<TurnState>,
  fit: List<Fit>,
  route: List<Turn> = [],
  added: List<Turn> = [],
}

fn Layout.new(fabric: Fabric) -> Layout {
  var hops = List<Hop>(), turn_count = 0
  for to in fabric.far_ends {
    hops.push(Hop { to, turn_offset: turn_count - fabric.first_channel[to] })
    turn_count += fabric.channels_from(to).size
  }

  Layout { hops, turn_count }
}

// Returns the first turn on the route from a switch, or none if it has fewer than two channels.
inline fn Layout.first_turn(self, next: [ChannelId], switch: SwitchId) -> Turn? {
  held = next[switch]
  if held == no_channel { return none }
  hop = @hops[held]
  wanted = next[hop.to]
  if wanted == no_channel { return none }
  Turn { switch, held, wanted, id: hop.turn_offset + wanted }
}

fn Layer.new(fabric: Fabric, layout: Layout) -> Layer {
  Layer {
    graph: Graph(fabric.channels.size),
    turns: List.filled(layout.turn_count, TurnState.unused),
    fit: List.filled(fabric.switches.size, Fit.unknown),
  }
}

// Adds all the turns of the route from `source`, or else returns false and adds none.
fn Layer.admit(edit self, layout: Layout, next: [ChannelId], source: SwitchId) -> Bool {
  @route.clear()
  var at = source
  while @fit[at] == :unknown and layout.first_turn(next, at) is some(turn) {
    @route.push(turn)
    if @turns[turn.id] == :banned { return @reject(@route.size) }
    at = layout.hops[turn.held].to
  }

  if @fit[at] == :clashes { return @reject(@route.size) }

  // Starting from the far end shows just which of the switches on the way clash too.
  @added.clear()
  for place in reverse 0..@route.size {
    turn = @route[place]
    if @turns[turn.id] == :used { continue }
    if @graph.add(turn.held, turn.wanted) is some(path) {
      if not @added.any(new => path.has(new.held)) { @turns[turn.id] = :banned }
      for new in reverse @added { @graph.undo(new.held, new.wanted) }
      return @reject(place + 1)
    }

    @added.push(turn)
  }

  for turn in @added { @turns[turn.id] = :used }
  for turn in @route { @fit[turn.switch] = :fits }
  true
}

// Notes that the routes from the first `count` switches of this one clash, and returns false.
fn Layer.reject(edit self, count: Size) -> Bool {
  for turn in @route[..count] { @fit[turn.switch] = :clashes }
  false
}

// Returns the cycle that keeps a route out. It leaves some of the route's turns in the graph.
fn Layer.cycle(edit self, layout: Layout, next: [ChannelId], source: SwitchId) -> List<ChannelId> {
  var at = source
  while layout.first_turn(next, at) is some(turn) {
    if @graph.add(turn.held, turn.wanted) is some(path) { return path }
    at = layout.hops[turn.held].to
  }

  panic("a route that was refused closes a cycle")
}

// Offers a lane the routes that it was offered before, up to the refused one.
fn cycle_in(
  fabric: Fabric,
  layout: Layout,
  columns: [Column],
  refused: Route,
  lane: Int,
) -> List<ChannelId> {
  sources = fabric.sources()
  var layer = Layer(fabric, layout)
  for destination, column in columns {
    next = column.next(fabric)
    layer.fit.fill(:unknown)
    for source in sources {
      is_refused = refused == Route { source, destination }
      if not is_refused and column.lane(source) < lane { continue }
      if layer.admit(layout, next, source) != (not is_refused and column.lane(source) == lane) {
        panic("both graphs agree on which routes fit")
      }

      if is_refused { return layer.cycle(layout, next, source) }
    }
  }

  panic("the refused route is in the tables")
}

// Returns for each lane some channels of which each would wait for the next, and the last for the
// first. The routes before the refused one need their lanes.
pub fn cycles(
  fabric: Fabric,
  columns: [Column],
  refused: Route,
  available: LaneCount,
) -> List<List<ChannelId>> {
  layout = Layout(fabric)
  parallel.filled_by(available, lane => cycle_in(fabric, layout, columns, refused, lane))
}

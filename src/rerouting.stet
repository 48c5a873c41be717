// Moves the routes until they fit in the lanes, and lengthens some if it has to.
//
// Each lane has a hierarchy, and is *open* to the routes that never go down and then up in it. The
// routes to a destination grow outward from its switch, a hop at a time. A switch joins as soon as
// a neighbor offers a route that some lane is open to, and takes the lightest such offer.
//
// That can strand a switch, if no lane is open to any neighbor's route with one more hop. So each
// destination has an *escape lane*. The way down from that lane's root is always kept open. If a
// switch is stranded, so is its way up to the root, and the routes are grown again.
import parallel
import ./fabric { ChannelId, Fabric, SwitchId }
import ./hierarchy { Hierarchies, Preference, Rooting }
import ./lanes { LaneCount }
import ./tables { Column, Lane, no_channel }

// `load` and `ranks` are as in a Plan.
pub data Rerouted {
  attempt: Attempt,
  columns: List<Column>,
  load: List<Int>,
  ranks: List<List<Int>>,
}

// A bit for each lane.
type LaneSet = u64

const most_lanes = 64

// How often each destination is routed again. A third round would only gain a few percent.
const rounds = 2

// No one kind of hierarchy suits every cluster, so each of these is tried. If `keeps_columns`, a
// destination's shortest routes stay as they are if lane 0 is open to them all.
//
// `from_edge` is for fat trees. Its root is a leaf, so the whole core comes before the other pods,
// and stays open to the routes between them. Most columns then fit as they are, and moving them
// could upset the balance.
pub table Attempt | rooting: Rooting | preference: Preference | keeps_columns: Bool {
  by_cables       | :best_connected  | :most_cables           | false
  by_share        | :best_connected  | :largest_share         | false
  from_edge       | :most_remote     | :longest_wait          | true
}

// Starts from shortest routes that didn't fit and their load, and ignores their lanes. Each attempt
// is made on a core of its own.
pub fn reroute(fabric: Fabric, columns: [Column], load: [Int], available: LaneCount) -> Rerouted {
  claim result.ranks.size <= available

  var results = parallel.map(Attempt.all, attempt => attempt.make(fabric, columns, load, available))
  results.swap_remove(find_winner(results, load))
}

// The winner is the first of those whose busiest channel carries least. But if `from_edge`
// lengthens no route, as in an undamaged fat tree, none is lengthened for the sake of balance. The
// other attempts have no such say, since in a damaged tree their shortest routes can be several
// times as busy.
fn find_winner(results: [Rerouted], shortest_load: [Int]) -> Size {
  shortest = shortest_load.sum()
  must_be_shortest =
    results.any(moved => moved.attempt is :from_edge and moved.load.sum() == shortest)
  winner = results.find_min_by(moved => {
    is_ruled_out = must_be_shortest and moved.load.sum() != shortest
    (is_ruled_out, moved.load.max() else 0)
  })

  winner else panic("there are attempts")
}

fn Attempt.make(
  self,
  fabric: Fabric,
  take columns: List<Column>,
  take load: List<Int>,
  available: LaneCount,
) -> Rerouted {
  claim result.ranks.size <= available

  hierarchies = Hierarchies(fabric, min(available, most_lanes), @rooting, @preference)
  sources = fabric.sources()
  is_kept =
    columns.map(column => @keeps_columns and hierarchies.lanes[0].allows(fabric, column, sources))

  var router = Router(fabric, hierarchies, load)
  for _ in 0..rounds {
    for id, edit column in columns {
      if is_kept[id] {
        column.lanes = []
        continue
      }

      router.add_load(column, -1)
      column = router.route(fabric.hosts[id].switch)
      router.add_load(column, 1)
    }
  }

  lanes = router.hierarchies.lanes
  ranks = close_gaps(edit columns, lanes.size).map(lane => lanes[lane].ranks(fabric))
  Rerouted { attempt: self, columns, load: take router.load, ranks }
}

// A channel, as the switch that it leads to sees it.
type Inlet { channel: ChannelId, from: SwitchId, down: LaneSet }

// The route from a switch to the current destination.
type Way {
  hops: Size,
  weight: F64,
  channel: ChannelId,
  open: LaneSet,
  down: LaneSet,  // the lanes in which it only goes down
}

// What a switch's route has to do in the escape lane.
type Duty = nothing | stay_open | go_down

fn Way.meets(self, duty: Duty, escape: Lane) -> Bool {
  match duty {
    :nothing => @open != 0
    :stay_open => (@open >> escape) & 1 == 1
    :go_down => (@down >> escape) & 1 == 1
  }
}

type Router {
  fabric: read Fabric,
  hierarchies: Hierarchies,
  inlets: List<List<Inlet>>,  // of each switch
  islands: List<SwitchId>,
  host_counts: List<Int>,
  load: List<Int>,
}

fn Router.new(fabric: Fabric, take hierarchies: Hierarchies, take load: List<Int>) -> Router {
  var inlets = List.filled(fabric.switches.size, List<Inlet>())
  for id, channel in fabric.channels {
    var down: LaneSet = 0
    for lane, hierarchy in hierarchies.lanes {
      if hierarchy.goes_down(channel) { down |= u64(1) << lane }
    }

    inlets[channel.to].push(Inlet { channel: ChannelId(id), from: channel.from, down })
  }

  host_counts: List<Int> = fabric.residents().map(hosts => hosts.size)
  Router { fabric, hierarchies, inlets, islands: fabric.islands(), host_counts, load }
}

// It rises steeply, so that a route will cross several quiet channels to avoid a busy one.
fn weight(load: Int) -> F64 {
  square = F64(load) * F64(load)
  square * square
}

// Returns the route of each switch that isn't stranded or on another island.
fn Router.grow(self, home: SwitchId, duties: [Duty], escape: Lane) -> List<Way?> {
  all = LaneSet.max_value() >> (most_lanes - @hierarchies.lanes.size)
  var ways = List<Way?>.filled(duties.size, none), queue: List<SwitchId> = [home], done = 0
  ways[home] = Way { hops: 0, weight: 0.0, channel: no_channel, open: all, down: all }
  while queue.get(done) is some(switch) {
    done += 1
    rest = ways[switch] else panic("a switch has a route before it's queued")
    for inlet in @inlets[switch] {
      edit best = ways[inlet.from]
      if best is some(way) and way.hops <= rest.hops { continue }
      offer = Way {
        hops: rest.hops + 1,
        weight: rest.weight + weight(@load[inlet.channel]),
        channel: inlet.channel,
        open: rest.down | (rest.open & ~inlet.down),
        down: rest.down & inlet.down,
      }

      if not offer.meets(duties[inlet.from], escape) { continue }
      if best is some(way) and way.weight <= offer.weight { continue }
      if best is none { queue.push(inlet.from) }
      best = offer
    }
  }

  ways
}

// Gives a duty to a switch and to those on its way up, as far as one that has a duty already.
fn assign_duty(edit duties: [Duty], parents: [SwitchId], start: Int, duty: Duty) {
  var switch = start
  while duties[switch] is :nothing {
    duties[switch] = duty
    switch = parents[switch]
  }
}

// A switch with a duty is never stranded, since its neighbor on the way has one too, and so offers
// a route that meets it. So each attempt that fails gives more switches a duty, until one succeeds.
fn Router.find_ways(self, home: SwitchId) -> List<Way?> {
  escape = @hierarchies.nearest[home]
  parents = @hierarchies.lanes[escape].parents
  var duties = List.filled(parents.size, Duty.nothing)
  assign_duty(edit duties, parents, home, :go_down)
  loop {
    ways = @grow(home, duties, escape)
    var is_complete = true
    for switch, way in ways {
      if way is none and @islands[switch] == @islands[home] {
        assign_duty(edit duties, parents, switch, :stay_open)
        is_complete = false
      }
    }

    if is_complete { return ways }
  }
}

// Each route takes the first lane that's open to it.
fn Router.route(self, home: SwitchId) -> Column {
  var column = Column(@fabric)
  for switch, found in @find_ways(home) {
    way = found else continue
    if switch == home { continue }
    column.set_exit(switch, @fabric.exit_of(switch, way.channel))
    if @host_counts[switch] > 0 { column.set_lane(switch, Lane(way.open.trailing_zeros())) }
  }

  column
}

// Adds a column's routes to the load, or with a `sign` of -1, takes them off. A switch passes its
// routes on once all those that feed it have.
fn Router.add_load(edit self, column: Column, sign: Int) {
  next = column.next(@fabric)
  var feeders = List.filled(next.size, 0), passing = copy @host_counts
  for channel in next {
    if channel != no_channel { feeders[@fabric.far_ends[channel]] += 1 }
  }

  for start in 0..next.size {
    var switch = start
    while feeders[switch] == 0 and next[switch] != no_channel {
      ahead = @fabric.far_ends[next[switch]]
      @load[next[switch]] += sign * passing[switch]
      passing[ahead] += passing[switch]
      feeders[ahead] -= 1
      feeders[switch] = -1
      switch = ahead
    }
  }
}

// Renumbers the lanes so that none is left empty, and returns the old number of each.
fn close_gaps(edit columns: [Column], lane_count: Size) -> List<Lane> {
  claim result.size <= lane_count

  var is_taken = List.filled_by(lane_count, lane => lane == 0)
  for column in columns {
    for lane in column.lanes { is_taken[lane] = true }
  }

  numbers = List.filled_by(lane_count, lane => Lane(is_taken[..lane].count(taken => taken)))
  for edit column in columns {
    for edit lane in column.lanes { lane = numbers[lane] }
  }

  List.filled_by(lane_count, lane => Lane(lane)).filter(lane => is_taken[lane])
}

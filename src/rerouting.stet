// Moves the routes until they fit in the lanes, and lengthens some if it has to.
//
// Each lane has a hierarchy, and is *open* to the routes that never go down and then up in it. The
// routes to a destination grow outward from its switch, a hop at a time. A switch joins as soon as
// a neighbor offers a route that some lane is open to, and takes the lightest such offer.
//
// That can strand a switch, if no lane is open to any neighbor's route with one more hop. So each
// destination has an *escape lane*. The way down from that lane's root is always kept open. If a
// switch is stranded, so is its way up to the root, and the routes are grown again.
import parallel
import ./fabric { ChannelId, Fabric, SwitchId }
import ./hierarchy { Hierarchies, Preference }
import ./lanes { LaneCount }
import ./tables { Column, Lane, no_channel }

// `load` and `ranks` are as in a Plan.
pub data Rerouted { columns: List<Column>, load: List<Int>, ranks: List<List<Int>> }

// A bit for each lane.
type LaneSet = u64

const most_lanes = 64

// How often each destination is routed again. A third round would only gain a few percent.
const rounds = 2

// A channel, as the switch that it leads to sees it.
type Inlet { channel: ChannelId, from: SwitchId, down: LaneSet }

// The route from a switch to the current destination.
type Way {
  hops: Size,
  weight: F64,
  channel: ChannelId,
  open: LaneSet,
  down: LaneSet,  // the lanes in which it only goes down
}

// What a switch's route has to do in the escape lane.
type Duty = nothing | stay_open | go_down

fn Way.meets(self, duty: Duty, escape: Lane) -> Bool {
  match duty {
    :nothing => @open != 0
    :stay_open => (@open >> escape) & 1 == 1
    :go_down => (@down >> escape) & 1 == 1
  }
}

type Router {
  fabric: read Fabric,
  hierarchies: Hierarchies,
  inlets: List<List<Inlet>>,  // of each switch
  islands: List<SwitchId>,
  host_counts: List<Int>,
  load: List<Int>,
}

fn Router.new(fabric: Fabric, take hierarchies: Hierarchies, take load: List<Int>) -> Router {
  var inlets = List.filled(fabric.switches.size, List<Inlet>())
  for id, channel in fabric.channels {
    var down: LaneSet = 0
    for lane, hierarchy in hierarchies.lanes {
      if hierarchy.goes_down(channel) { down |= u64(1) << lane }
    }

    inlets[channel.to].push(Inlet { channel: ChannelId(id), from: channel.from, down })
  }

  host_counts: List<Int> = fabric.residents().map(hosts => hosts.size)
  Router { fabric, hierarchies, inlets, islands: fabric.islands(), host_counts, load }
}

// It rises steeply, so that a route will cross several quiet channels to avoid a busy one.
fn weight(load: Int) -> F64 {
  square = F64(load) * F64(load)
  square * square
}

// Returns the route of each switch that isn't stranded or on another island.
fn Router.grow(self, home: SwitchId, duties: [Duty], escape: Lane) -> List<Way?> {
  all = LaneSet.max_value() >> (most_lanes - @hierarchies.lanes.size)
  var ways = List<Way?>.filled(duties.size, none), queue: List<SwitchId> = [home], done = 0
  ways[home] = Way { hops: 0, weight: 0.0, channel: no_channel, open: all, down: all }
  while queue.get(done) is some(switch) {
    done += 1
    rest = ways[switch] else panic("a switch has a route before it's queued")
    for inlet in @inlets[switch] {
      edit best = ways[inlet.from]
      if best is some(way) and way.hops <= rest.hops { continue }
      offer = Way {
        hops: rest.hops + 1,
        weight: rest.weight + weight(@load[inlet.channel]),
        channel: inlet.channel,
        open: rest.down | (rest.open & ~inlet.down),
        down: rest.down & inlet.down,
      }

      if not offer.meets(duties[inlet.from], escape) { continue }
      if best is some(way) and way.weight <= offer.weight { continue }
      if best is none { queue.push(inlet.from) }
      best = offer
    }
  }

  ways
}

// Gives a duty to a switch and to those on its way up, as far as one that has a duty already.
fn assign_duty(edit duties: [Duty], parents: [SwitchId], start: Int, duty: Duty) {
  var switch = start
  while duties[switch] is :nothing {
    duties[switch] = duty
    switch = parents[switch]
  }
}

// A switch with a duty is never stranded, since its neighbor on the way has one too, and so offers
// a route that meets it. So each attempt that fails gives more switches a duty, until one succeeds.
fn Router.find_ways(self, home: SwitchId) -> List<Way?> {
  escape = @hierarchies.nearest[home]
  parents = @hierarchies.lanes[escape].parents
  var duties = List.filled(parents.size, Duty.nothing)
  assign_duty(edit duties, parents, home, :go_down)
  loop {
    ways = @grow(home, duties, escape)
    var is_complete = true
    for switch, way in ways {
      if way is none and @islands[switch] == @islands[home] {
        assign_duty(edit duties, parents, switch, :stay_open)
        is_complete = false
      }
    }

    if is_complete { return ways }
  }
}

// Each route takes the first lane that's open to it.
fn Router.route(self, home: SwitchId) -> Column {
  var column = Column(@fabric)
  for switch, found in @find_ways(home) {
    way = found else continue
    if switch == home { continue }
    column.set_exit(switch, way.channel - @fabric.first_channel[switch] + 1)
    if @host_counts[switch] > 0 { column.set_lane(switch, Lane(way.open.trailing_zeros())) }
  }

  column
}

// Adds a column's routes to the load, or with a `sign` of -1, takes them off. A switch passes its
// routes on once all those that feed it have.
fn Router.add_load(edit self, column: Column, sign: Int) {
  next = column.next(@fabric)
  var feeders = List.filled(next.size, 0), passing = copy @host_counts
  for channel in next {
    if channel != no_channel { feeders[@fabric.far_ends[channel]] += 1 }
  }

  for start in 0..next.size {
    var switch = start
    while feeders[switch] == 0 and next[switch] != no_channel {
      ahead = @fabric.far_ends[next[switch]]
      @load[next[switch]] += sign * passing[switch]
      passing[ahead] += passing[switch]
      feeders[ahead] -= 1
      feeders[switch] = -1
      switch = ahead
    }
  }
}

// Renumbers the lanes so that none is left empty, and returns the old number of each.
fn close_gaps(edit columns: [Column], lane_count: Size) -> List<Lane> {
  claim result.size <= lane_count

  var is_taken = List.filled_by(lane_count, lane => lane == 0)
  for column in columns {
    for lane in column.lanes { is_taken[lane] = true }
  }

  numbers = List.filled_by(lane_count, lane => Lane(is_taken[..lane].count(taken => taken)))
  for edit column in columns {
    for edit lane in column.lanes { lane = numbers[lane] }
  }

  List.filled_by(lane_count, lane => Lane(lane)).filter(lane => is_taken[lane])
}

fn reroute_by(
  fabric: Fabric,
  take columns: List<Column>,
  take load: List<Int>,
  available: LaneCount,
  preference: Preference,
) -> Rerouted {
  claim result.ranks.size <= available

  var router = Router(fabric, Hierarchies(fabric, min(available, most_lanes), preference), load)

  // In a fat tree most columns fit this order as they are, and moving them could upset the balance.
  sources = fabric.sources()
  stays = columns.map(column => {
    preference is :from_edge and router.hierarchies.lanes[0].allows(fabric, column, sources)
  })

  for _ in 0..rounds {
    for id, edit column in columns {
      if stays[id] {
        column.lanes = []
        continue
      }

      router.add_load(column, -1)
      column = router.route(fabric.hosts[id].switch)
      router.add_load(column, 1)
    }
  }

  lanes = router.hierarchies.lanes
  ranks = close_gaps(edit columns, lanes.size).map(lane => lanes[lane].ranks(fabric))
  Rerouted { columns, load: take router.load, ranks }
}

// Starts from shortest routes that didn't fit and their load, and ignores their lanes. It tries
// each kind of hierarchy, on a core of its own, and keeps the one whose busiest channel carries
// least.
pub fn reroute(fabric: Fabric, columns: [Column], load: [Int], available: LaneCount) -> Rerouted {
  claim result.ranks.size <= available

  var attempts = parallel.map(
    Preference.all,
    preference => reroute_by(fabric, columns, load, available, preference),
  )

  // An undamaged fat tree needs no longer routes, and doesn't get any for the sake of balance. In a
  // damaged one, an attempt that avoids them can be several times as busy.
  shortest = load.sum()
  if attempts[Int(Preference.from_edge)].load.sum() == shortest {
    attempts.retain(attempt => attempt.load.sum() == shortest)
  }

  best = attempts.find_min_by(attempt => attempt.load.max() else 0) else panic("one was kept")
  attempts.swap_remove(best)
}

// Finds all the shortest paths to one switch. They don't depend on the load, so any core can do it.
import ./fabric { ChannelId, Fabric, SwitchId }

// A switch's position in `Descent.order`.
pub type Place = u32

const unreached: Place = Place.max_value()

// A channel that leads one hop closer to home.
pub data Step { channel: ChannelId, to: Place }

pub data Descent {
  order: List<SwitchId>,    // the switches that can reach home, nearest first, and so home itself
  places: List<Place>,      // of each switch
  level_ends: List<Place>,  // where the switches at each distance end
  // Those that leave the switch at place p begin at first_step[p], in order of port.
  steps: List<Step>,
  first_step: List<u32>,
}

pub fn Descent.new(fabric: Fabric, home: SwitchId) -> Descent {
  // With few channels on a switch, which of them reach a new one is too hard to predict for a
  // branch.
  if fabric.channels.size < 12 * fabric.switches.size {
    search(fabric, home, is_sparse: true)
  } else {
    search(fabric, home, is_sparse: false)
  }
}

inline fn search(fabric: Fabric, home: SwitchId, is_sparse: Bool) -> Descent {
  switches = fabric.switches.size
  var order = List.filled(switches + 1, home), places = List.filled(switches, unreached)
  var first_step = List.filled(switches + 1, u32(0)), level_ends: List<Place> = [1]

  // Only one direction of a cable can be a step. Each is stored before it's known to be one.
  var steps = List.filled(fabric.channels.size / 2 + 1, Step { channel: 0, to: 0 })
  var reached: Size = 1, step_count: Size = 0, level_start: Place = 0
  places[home] = 0
  while level_start < reached {
    level_end = Place(reached)
    for place in level_start..level_end {
      switch = order[place]
      first = fabric.channel_of(switch, exit: 1)
      for i, switch_ahead in fabric.neighbors(switch) {
        to = places[switch_ahead]
        steps[step_count] = Step { channel: ChannelId(first + i), to }
        step_count += Int(to < level_start)
        if is_sparse {
          places[switch_ahead] = min(to, Place(reached))
          order[reached] = switch_ahead
          reached += Int(to == unreached)
        } else if to == unreached {
          places[switch_ahead] = Place(reached)
          order[reached] = switch_ahead
          reached += 1
        }
      }

      first_step[place + 1] = u32(step_count)
    }

    if reached > level_end { level_ends.push(Place(reached)) }
    level_start = level_end
  }

  order.truncate(reached)
  steps.truncate(step_count)
  Descent { order, places, level_ends, steps, first_step }
}

// Returns the switches that are two or more hops from home, nearest first.
pub fn Descent.far(self) -> List<SwitchId> { @order[@level_ends[min(1, @level_ends.size - 1)]..] }

pub const no_way: u32 = u32.max_value()

// Returns the fewest hops from each switch to home, or `no_way`.
pub fn Descent.distances(self) -> List<u32> {
  var distances = List.filled(@places.size, no_way), start: Place = 0
  for hops, end in @level_ends {
    for switch in @order[start..end] { distances[switch] = u32(hops) }
    start = end
  }

  distances
}

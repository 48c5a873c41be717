import ./planning
import ./samples
import ./shortage/explanation

type Flaw =
  | spare_lane
  | swapped_lanes
  | open_chain
  | skipped_wait
  | wrong_route
  | no_such_route
  | moved_route
  | no_such_source
  | other_refused
  | no_waits

test "a shortage with a flaw is not confirmed" {
  fabric = samples.torus(8)
  plan = planning.plan(fabric, 2)
  :fall_short(found) = plan.lanes else panic("it needs more lanes")
  var columns = copy plan.columns, refused = copy found, available: LaneCount = 2
  var cycles = explanation.find_cycles(fabric, columns, refused, available)
  expect confirm(fabric, columns, refused, available, cycles) is not none

  place = cycles[1].routes.find_where(route => route != refused) else panic("it takes two routes")
  placed = cycles[1].routes[place]
  match each(Flaw.all) {
    :spare_lane => available = 3
    :swapped_lanes => cycles.swap(0, 1)
    :open_chain => {
      _ = cycles[1].chain.remove(0)
      _ = cycles[1].routes.remove(0)
    }
    :skipped_wait => {
      _ = cycles[1].chain.remove(1)
      _ = cycles[1].routes.remove(1)
    }
    :wrong_route => cycles[1].routes.fill(refused)
    :no_such_route => cycles[1].routes[place].destination = columns.size
    :no_such_source => cycles[1].routes[place].source = 64
    :moved_route => columns[placed.destination].set_lane(placed.source, 0)
    :other_refused => refused.destination += 1
    :no_waits => cycles[1] = Cycle { chain: [0], routes: [] }
  }

  expect confirm(fabric, columns, refused, available, cycles) is none
}

// The ring has 10 channels, two from each switch. The first of switch 1 leads back to switch 0.
test "a route that goes astray makes no turn" {
  fabric = samples.ring(5)
  expect makes_turn(fabric, [0, 3, no_channel, 6, 8], 0, 0, 3)
  expect not makes_turn(fabric, [0, 3, no_channel, 6, 8], 1, 0, 3)
  wanted = each(ChannelId(5), 10)
  expect not makes_turn(fabric, [0, wanted, no_channel, 6, 8], 0, 0, wanted)
  expect not makes_turn(fabric, [0, 2, no_channel, 6, 8], 0, 0, 3)
}

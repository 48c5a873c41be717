import ./descent { Descent }
import ./plain/routing
import ./planning
import ./shortage/replay
import ./samples

type Turns = List<(Int, Int)>

fn turns_of(fabric: Fabric, column: Column, source: Int) -> Turns {
  route = samples.follow(fabric, column, source)
  List.filled_by(max(route.size - 1, 0), i => (route[i], route[i + 1]))
}

// Drops the turns that nothing leads to, until none is left or only cycles keep the rest.
fn has_cycle(take turns: Turns) -> Bool {
  loop {
    wanted = Set.of(turns.map(turn => turn.1))
    size = turns.size
    turns.retain(turn => wanted.has(turn.0))
    if turns.size == size { return size > 0 }
  }
}

// The plain version tries each route in each lane, and looks for a cycle from scratch.
data Plain { columns: List<Column>, lanes: List<Turns>, refused: Route? = none }

fn plain_assign(fabric: Fabric, available: Size) -> Plain {
  var plain = Plain { columns: routing.balance(fabric).columns, lanes: List.filled(available, []) }
  for destination in 0..fabric.hosts.size {
    for source in 0..fabric.switches.size {
      if not fabric.hosts.any(host => host.switch == source) { continue }
      turns = turns_of(fabric, plain.columns[destination], source)
      lane = plain.lanes.find_where(others => not has_cycle(others + turns)) else {
        plain.refused = Route { source: SwitchId(source), destination }
        return plain
      }

      for turn in turns { plain.lanes[lane].push_unique(turn) }
      plain.columns[destination].set_lane(source, Lane(lane))
    }
  }

  plain
}

fn compare_with_plain(fabric: Fabric, available: LaneCount) {
  plain = plain_assign(fabric, available)
  planning.Plan { columns, lanes, .. } = planning.plan(fabric, available)
  if lanes is :fall_short(refused) {
    expect plain.refused == refused and columns == plain.columns
    cycles = replay.cycles(fabric, columns, refused, available)
    expect cycles.size == available
    own = turns_of(fabric, columns[refused.destination], refused.source)
    for lane, cycle in cycles {
      expect cycle.size > 0
      for i, held in cycle {
        expect (plain.lanes[lane] + own).has((held, cycle[(i + 1) % cycle.size]))
      }
    }

    return
  }

  expect plain.refused is none and columns == plain.columns
  expect lanes is :suffice(ranks)
    and ranks.size == max(1, plain.lanes.count(turns => not turns.is_empty()))
}

test "the lanes are the plain version's, and a shortage shows real cycles" (seed: Int) {
  compare_with_plain(samples.damaged(seed), each(1, 3))
}

test "a torus, which takes several lanes, agrees with the plain version" {
  compare_with_plain(samples.torus(6), each(1, 2, 3, 8))
}

// It takes more than one bank, and a replay panics if it would have chosen any other lane.
test "a larger torus is refused by each bank in turn, until there are enough lanes" {
  fabric = samples.torus(14)
  needed = samples.routed(fabric).lane_count
  expect needed > bank_size + 2 and lanes_for(fabric, needed) == needed

  available = each(bank_size, bank_size + 1, needed - 1)
  plan = planning.plan(fabric, available)
  :fall_short(refused) = plan.lanes else panic("it needs more lanes")
  expect replay.cycles(fabric, plan.columns, refused, available).size == available
}

fn lanes_for(fabric: Fabric, available: LaneCount) -> Size? {
  :suffice(ranks) = planning.plan(fabric, available).lanes else return none
  ranks.size
}

expect lanes_for(samples.fat_tree(6, 4), 8) == 1
expect lanes_for(samples.ring(5), 8) == 2
expect lanes_for(samples.ring(5), 1) is none

test "a bank that has only some of its lanes takes no others" {
  (fabric, available) = (samples.torus(14), each(1..=bank_size))
  layout = Layout(fabric)
  var bank = Bank(layout, 0, available), columns = routing.balance(fabric).columns
  for id, edit column in columns {
    far = Descent(fabric, fabric.hosts[id].switch).far()
    if bank.place(fabric, layout, far, edit column) is :refused(_) { break }
  }

  expect bank.take_ranks().size == available
  expect columns.all(column => column.lanes.all(lane => lane < available))
}

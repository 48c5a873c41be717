// Chooses the routes. Every route is a shortest one, and among those, each destination takes the
// ones that carry the fewest routes so far.
//
// A channel's *key* has its load in the high bits and its exit in the low ones. So the least sum of
// a key and the load that lies beyond gives both the lightest path and the exit that starts it, and
// a tie goes to the lowest port.
import ./descent { Descent, Place }
import ./fabric { Fabric, SwitchId }
import ./tables { Column }

const tile_width = 16

// Up to `tile_width` switches at one distance from home, from place `first` on.
type Tile { first: Place, first_row: u32, end_row: u32 }

// The steps laid out for vector code. A tile has a row of cells for each switch that its own step
// to, with a cell for each of them. Switches that were reached together tend to share neighbors, so
// in a cluster such as a fat tree most cells have a step.
type Tiling {
  tiles: List<Tile>,
  targets: List<Place>,  // where each row's steps lead
  cells: List<u32>,      // of each step, counting across the rows
}

fn Tiling.new(descent: Descent) -> Tiling {
  var tiles = List<Tile>(), targets = List<Place>(), cells = List.filled(descent.steps.size, u32(0))

  // For each place, the cell after the latest that leads there.
  var next_cell = List.filled(descent.order.size, 0)
  for level in 1..descent.level_ends.size {
    level_end: Int = descent.level_ends[level]
    for first in Int(descent.level_ends[level - 1])..level_end by tile_width {
      (size, first_row) = (min(tile_width, level_end - first), targets.size)
      for column in 0..size {
        for i in descent.first_step[first + column]..descent.first_step[first + column + 1] {
          to = descent.steps[i].to
          latest = next_cell[to] - 1
          var cell = (latest & -tile_width) + column

          // Parallel cables take a row each.
          if latest < first_row * tile_width or cell == latest {
            cell = targets.size * tile_width + column
            targets.push(to)
          }

          next_cell[to] = cell + 1
          cells[i] = u32(cell)
        }
      }

      tiles.push(Tile {
        first: Place(first),
        first_row: u32(first_row),
        end_row: u32(targets.size),
      })
    }
  }

  Tiling { tiles, targets, cells }
}

// What can be worked out ahead for the routes to one switch's hosts.
pub type Survey {
  pub readonly descent: Descent,
  tiling: Tiling?,
  senders: List<u32>,  // how many hosts are at each place
}

// `host_counts` has a number for each switch.
pub fn Survey.new(fabric: Fabric, host_counts: [u32], home: SwitchId) -> Survey {
  descent = Descent(fabric, home)

  // Tiles take time to fill, which pays if they're used often and there's much to choose from.
  is_worth_tiling = host_counts[home] >= 2 and descent.steps.size >= 2 * descent.order.size
  tiling: Tiling? = if is_worth_tiling { Tiling(descent) } else { none }
  senders = descent.order.map(switch => host_counts[switch])
  Survey { descent, tiling, senders }
}

type ExitBits = Int where 0 <= it <= 32

pub type Balancer {
  exit_bits: ExitBits,
  keys: List<Int>,
  top_key: Int,           // No key is higher.
  cells: List<u32> = [],  // scratch space
}

pub fn Balancer.new(fabric: Fabric) -> Balancer {
  keys: List<Int> =
    List.filled_by(fabric.channels.size, id => fabric.exit_of(fabric.channels[id].from, id))

  top_key = keys.max() else 0
  Balancer { exit_bits: u32(top_key).bit_width(), keys, top_key }
}

pub fn Balancer.load(self) -> List<Int> { @keys.map(key => key >> @exit_bits) }

// A cell with no step has this key, and every real sum of keys has to be lower.
const no_step: u32 = 1 << 31

// Returns a column for each host of the survey's switch. Every route starts out in lane 0.
pub fn Balancer.route(edit self, fabric: Fabric, survey: Survey) -> List<Column> {
  if survey.tiling is some(tiling) and @exit_bits <= 8 {
    new_routes = i128(survey.senders[0]) * fabric.hosts.size
    highest_key = @top_key + (new_routes << @exit_bits)
    if highest_key * survey.descent.level_ends.size < no_step {
      return @route_by_tiles(fabric, survey, tiling)
    }
  }

  List.filled_by(survey.senders[0], _ => @route_by_steps(fabric, survey))
}

fn Balancer.route_by_steps(edit self, fabric: Fabric, survey: Survey) -> Column {
  Descent { order, places, steps, first_step, .. } = survey.descent
  (exit_bits, exit_mask) = (@exit_bits, (1 << @exit_bits) - 1)
  edit keys = @keys[..]
  var least = List.filled(order.size, 0)
  for place in 1..order.size {
    var best = Int.max_value()
    for step in steps[first_step[place]..first_step[place + 1]] {
      best = min(best, keys[step.channel] + (least[step.to] & ~exit_mask))
    }

    least[place] = best
  }

  var column = Column(fabric), passing = copy survey.senders, top_key = @top_key
  for place in reverse 1..order.size {
    (switch, exit) = (order[place], least[place] & exit_mask)
    channel = fabric.channel_of(switch, u32(exit))
    keys[channel] += Int(passing[place]) << exit_bits
    top_key = max(top_key, keys[channel])
    passing[places[fabric.far_ends[channel]]] += passing[place]
    column.set_exit(switch, exit)
  }

  @top_key = top_key
  column
}

// Finds for each place the least load on a path home, and the cell of that path's first step.
// A tile writes a whole row, and the next tile overwrites what's past its end.
simd fn lightest_cells(
  tiling: Tiling,
  cells: [u32],
  exit_mask: u32,
  edit cost: [u32],
  edit chosen: [u32],
) {
  for tile in tiling.tiles {
    var best = [no_step; tile_width], best_row = [u32(0); tile_width]
    targets = tiling.targets[tile.first_row..tile.end_row]
    start = Int(tile.first_row) * tile_width
    rows = cells[start..start + targets.size * tile_width]
    for row, target in targets {
      beyond = cost[target]
      for k in 0..tile_width {
        // This can't wrap, since neither is above no_step and one is below it.
        total = rows[row * tile_width + k] +% beyond
        best_row[k] = if total < best[k] { u32(row) } else { best_row[k] }
        best[k] = min(best[k], total)
      }
    }

    edit tile_cost = cost[tile.first..Int(tile.first) + tile_width]
    for k in 0..tile_width { tile_cost[k] = best[k] & ~exit_mask }
    edit tile_chosen = chosen[tile.first..Int(tile.first) + tile_width]
    for k in 0..tile_width {
      tile_chosen[k] = u32(start) +% best_row[k] *% tile_width +% u32(k)
    }
  }
}

fn Balancer.route_by_tiles(
  edit self,
  fabric: Fabric,
  survey: Survey,
  tiling: Tiling,
) -> List<Column> {
  Descent { order, steps, .. } = survey.descent
  exit_mask = u32((1 << @exit_bits) - 1)
  @cells.clear()
  @cells.grow_to(tiling.targets.size * tile_width, no_step)
  edit cells = @cells[..tiling.targets.size * tile_width]
  edit keys = @keys[..]
  step_cells = tiling.cells[..steps.size]
  for i, step in steps { cells[step_cells[i]] = u32(keys[step.channel]) }

  senders: List<u32> = survey.senders.map(count => count << @exit_bits)
  var cost = List.filled(order.size + tile_width, u32(0)), chosen = copy cost
  var passing = copy senders, columns = List<Column>()
  for _ in 0..survey.senders[0] {
    lightest_cells(tiling, cells, exit_mask, edit cost, edit chosen)
    var column = Column(fabric)
    passing.copy_from(senders)
    follow_cells(
      tiling.targets,
      order,
      chosen[..order.size],
      exit_mask,
      edit passing,
      edit cells,
      edit column.exits,
    )
    columns.push(column)
  }

  var top_key = @top_key
  for i, step in steps {
    key: Int = cells[step_cells[i]]
    keys[step.channel] = key
    top_key = max(top_key, key)
  }

  @top_key = top_key
  columns
}

// Adds the routes to one destination to the load of the chosen cells, and notes their exits.
fn follow_cells(
  targets: [Place],
  order: [SwitchId],
  chosen: [u32],
  exit_mask: u32,
  edit passing: [u32],
  edit cells: [u32],
  edit exits: [u8],
) {
  require chosen.size == order.size, passing.size == order.size, exit_mask <= 255
  require cells.size == targets.size * tile_width

  for place in reverse 1..order.size {
    (cell, routes) = (chosen[place], passing[place])
    key = cells[cell] + routes
    cells[cell] = key
    passing[targets[cell / tile_width]] += routes
    exits[order[place]] = u8(key & exit_mask)
  }
}

// Clusters for the tests, and a plain way to follow a route.
import random
import ./fabric { Cable, End, Fabric, Host, Port, SwitchId }
import ./planning
import ./tables { Column, no_channel }

// Builds a fabric from the switch of each host and the switches at the ends of each cable.
pub fn build(switch_count: Size, homes: [Int], pairs: [(Int, Int)]) -> Fabric {
  hosts = List.filled_by(homes.size, id => Host {
    name: "h{id}",
    switch: SwitchId(homes[id]),
    port: Port(id),
  })

  cables = List.filled_by(pairs.size, i => Cable {
    a: End { switch: SwitchId(pairs[i].0), port: Port(homes.size + 2 * i) },
    b: End { switch: SwitchId(pairs[i].1), port: Port(homes.size + 2 * i + 1) },
  })

  Fabric(List.filled_by(switch_count, id => "s{id}"), hosts, cables)
}

pub fn ring(size: Size) -> Fabric {
  build(size, List.filled_by(size, i => i), List.filled_by(size, i => (i, (i + 1) % size)))
}

pub fn torus(side: Size) -> Fabric {
  var pairs = List<(Int, Int)>()
  for i in 0..side * side {
    pairs.push((i, i - i % side + (i + 1) % side))
    pairs.push((i, (i + side) % (side * side)))
  }

  build(side * side, List.filled_by(side * side, i => i), pairs)
}

// Every leaf has a cable to every spine, and as many hosts as there are spines.
pub fn fat_tree(leaves: Size, spines: Size) -> Fabric {
  pairs = List.filled_by(leaves * spines, i => (i / spines, leaves + i % spines))
  build(leaves + spines, List.filled_by(leaves * spines, i => i / spines), pairs)
}

// A fat tree of three tiers, like those of examples/generate.py, with `half` cables up from each
// leaf. Each leaf has `per_leaf` hosts, and each of `cores` names a core switch to put one more on.
// The switches are numbered in no order.
pub fn tall_tree(half: Size, per_leaf: Size, cores: [Int], seed: Int) -> Fabric {
  leaves = 2 * half * half
  var rng = random.new(seed), ids = List.filled_by(2 * leaves + half * half, id => Int(id))
  rng.shuffle(edit ids)

  var pairs = List<(Int, Int)>()
  for leaf in 0..leaves {
    for up in 0..half {
      pairs.push((ids[leaf], ids[leaves + leaf - leaf % half + up]))
      pairs.push((ids[leaves + leaf], ids[2 * leaves + leaf % half * half + up]))
    }
  }

  homes = List.filled_by(leaves * per_leaf, i => ids[i / per_leaf])
  build(ids.size, homes + cores.map(core => ids[2 * leaves + core]), pairs)
}

// Two switches with many parallel cables, and enough hosts to use them all.
pub fn bundle(cables: Size) -> Fabric {
  build(2, List.filled_by(cables + 1, i => Int(i > 0)), List.filled(cables, (0, 1)))
}

// A ring with gaps and a few extra cables. It may have islands, parallel cables, a cable from a
// switch to itself, and switches with several hosts or none.
pub fn damaged(seed: Int) -> Fabric {
  var rng = random.new(seed), pairs = List<(Int, Int)>()
  size = 1 + rng.below(16)
  for i in 0..size {
    if rng.chance(0.9) { pairs.push((i, (i + 1) % size)) }
  }

  for _ in 0..rng.below(size) { pairs.push((rng.below(size), rng.below(size))) }
  build(size, List.filled_by(size + rng.below(size), _ => rng.below(size)), pairs)
}

// Two or three tiers with many cables between them, some of them parallel, and hosts in no order.
pub fn dense(seed: Int) -> Fabric {
  var rng = random.new(seed)
  (width, tiers) = (2 + rng.below(20), 2 + rng.below(2))
  pairs = List.filled_by(6 * width * tiers, _ => {
    low = width * rng.below(tiers - 1)
    (low + rng.below(width), low + width + rng.below(width))
  })

  build(width * tiers, List.filled_by(24, _ => rng.below(min(width, 6))), pairs)
}

// Cables at random, about three to a switch, so that it has long cycles and no symmetry.
pub fn tangle(seed: Int) -> Fabric {
  var rng = random.new(seed)
  size = 10 + rng.below(30)
  pairs = List.filled_by(size * 3 / 2, i => (i % size, rng.below(size)))
  build(size, List.filled_by(size, _ => rng.below(size)), pairs)
}

// Returns the channels that a packet takes from a switch.
pub fn follow(fabric: Fabric, column: Column, start: Int) -> List<Int> {
  next = column.next(fabric)
  var route = List<Int>(), at = start
  while next[at] != no_channel {
    expect fabric.channels[next[at]].from == at and route.size < fabric.switches.size
    route.push(next[at])
    at = fabric.channels[next[at]].to
  }

  route
}

// A fabric with its finished tables.
pub data RoutedFabric {
  fabric: Fabric,
  columns: List<Column>,
  lane_count: Size,
  ranks: List<List<Int>>,
}

pub fn routed(fabric: Fabric) -> RoutedFabric {
  plan = planning.plan(fabric, 256)
  :suffice(ranks) = plan.lanes else panic("a sample fits in 256 lanes")
  RoutedFabric { fabric, columns: plan.columns, lane_count: ranks.size, ranks }
}

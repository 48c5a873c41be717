import random
import ./acceptance
import ./fabric { Fabrics }
import ./planning
import ./samples

// Returns the lanes that are used.
fn check(fabric: Fabric, available: LaneCount, attempt: Attempt) -> Size {
  plan = planning.plan(fabric, available)
  Rerouted { columns, load, ranks, .. } = attempt.make(fabric, plan.columns, plan.load, available)
  fabrics = Fabrics.undrained(Frozen.of(fabric))
  expect acceptance.accept(fabrics, columns, ranks) is not none and ranks.size <= available

  // The final check leaves out the switches with no hosts.
  islands = fabric.islands()
  var crossings = List.filled(fabric.channels.size, 0), lanes = Set.of([Lane(0)])
  for id, host in fabric.hosts {
    for switch, island in islands {
      last = samples.follow(fabric, columns[id], switch).last()
      end = last.map(channel => Int(fabric.channels[channel].to)) else switch
      expect end == if island == islands[host.switch] { Int(host.switch) } else { switch }
    }

    for sender in fabric.hosts {
      lanes.add(columns[id].lane(sender.switch))
      for channel in samples.follow(fabric, columns[id], sender.switch) { crossings[channel] += 1 }
    }
  }

  expect load == crossings and lanes.size == ranks.size
  ranks.size
}

test "any cluster fits in any number of lanes, with its load and lanes counted right" (seed: Int) {
  fabric = each(samples.damaged(seed), samples.dense(seed))
  _ = check(fabric, each(1, 2, 3, 256), each(Attempt.all))
}

test "so does one where many switches get stranded" (seed: Int) {
  _ = check(samples.tangle(seed), each(1, 2, 5), each(Attempt.all))
}

test "so do a torus, and a switch with more exits than a byte can count" {
  (available, attempt) = (each(1, 2, 4), each(Attempt.all))
  expect check(samples.torus(10), available, attempt) == available
  expect check(samples.bundle(300), available, attempt) == 1
}

test "a whole fat tree with a few hosts on its core loses little in one lane" (seed: Int) {
  var rng = random.new(seed)
  half = rng.between(3, 5)
  cores = List.filled_by(rng.between(2, 6), _ => Int(rng.below(half * half)))
  fabric = samples.tall_tree(half, rng.between(1, half), cores, seed)
  plan = planning.plan(fabric, 1)
  moved = reroute(fabric, plan.columns, plan.load, 1)
  expect moved.load.sum() == plan.load.sum()  // So no route is longer.

  // The routes between the core's hosts may have to share a channel.
  limit = (plan.load.max() else panic("it has cables")) + cores.size * cores.size
  expect moved.load.all(load => load <= limit)
}

// Each attempt has a load on two channels. The shortest routes' add up to 10.
fn winner_of(loads: [[Int; 2]]) -> Attempt {
  results = Attempt.all.map(attempt => Rerouted {
    attempt,
    columns: [],
    load: copy loads[Int(attempt)][..],
    ranks: [],
  })

  results[find_winner(results, [5, 5])].attempt
}

test "the least busy attempt wins, unless it's longer and the one from the edge isn't" {
  expect winner_of([[7, 7], [6, 6], [6, 5]]) == :by_share
  expect winner_of([[9, 1], [6, 6], [7, 7]]) == :by_share
  expect winner_of([[9, 1], [6, 6], [8, 2]]) == :from_edge
  expect winner_of([[7, 3], [6, 6], [8, 2]]) == :by_cables
}

test "an empty lane gives its number to the next" {
  var columns: List<Column> = [Column { lanes: [5, 0] }, Column {}, Column { lanes: [2, 5] }]
  expect close_gaps(edit columns, 8) == [0, 2, 5]
  expect columns.map(column => column.lanes) == [[2, 0], [], [1, 2]]
}

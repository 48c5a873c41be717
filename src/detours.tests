import random
import ./planning
import ./rerouting
import ./samples

fn rerouted(fabric: Fabric, available: Size) -> List<Column> {
  plan = planning.plan(fabric, available)
  rerouting.reroute(fabric, plan.columns, plan.load, available).columns
}

// Returns every route, by sender and then by receiver, as its length less the shortest.
fn plain_detours(fabric: Fabric, columns: [Column]) -> List<Detour> {
  shortest = samples.routed(fabric).columns
  var all = List<Detour>()
  for sender, from in fabric.hosts {
    for receiver, to in fabric.hosts {
      least = samples.follow(fabric, shortest[receiver], from.switch).size
      if sender == receiver or (least == 0 and from.switch != to.switch) { continue }
      extra = samples.follow(fabric, columns[receiver], from.switch).size - least
      all.push(Detour { extra, sender, receiver })
    }
  }

  all
}

test "the counts and the worst route are the plain version's" (seed: Int) {
  fabric = each(samples.damaged(seed), samples.tangle(seed))
  columns = rerouted(fabric, each(1, 2))
  (detours, all) = (measure(fabric, columns), plain_detours(fabric, columns))
  longer = all.filter(detour => detour.extra > 0).sorted_by(detour => -detour.extra)
  expect detours.routes == all.size and detours.longer == longer.size
  expect if longer.first() is some(worst) {
    detours.worst == worst
  } else {
    detours.worst.extra == 0
  }
}

// Some switch can't pass packets straight on, so its neighbors have to go the long way round.
test "on a ring in one lane, the worst detour is the least possible" (seed: Int) {
  size = each(3..=12)
  var rng = random.new(seed), order = List.filled_by(size, i => i)
  rng.shuffle(edit order)
  var cables = List.filled_by(size, i => (order[i], order[(i + 1) % size]))
  rng.shuffle(edit cables)
  rng.shuffle(edit order)
  fabric = samples.build(size, order, cables)
  expect measure(fabric, rerouted(fabric, 1)).worst.extra == max(size - 4, 0)
}

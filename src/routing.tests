import ./plain/routing as plain
import ./planning
import ./samples

fn balance(fabric: Fabric) -> plain.Routes {
  var plan = planning.plan(fabric, 256)
  for edit column in plan.columns { column.lanes = [] }
  plain.Routes { columns: plan.columns, load: plan.load }
}

// Returns the fewest hops from each switch to `home`, by relaxing every channel again and again.
fn plain_distances(fabric: Fabric, home: Int) -> List<Int?> {
  var distance = List<Int?>.filled(fabric.switches.size, none)
  distance[home] = 0
  for _ in fabric.switches {
    for channel in fabric.channels {
      beyond = distance[channel.to] else continue
      distance[channel.from] = min(distance[channel.from] else beyond + 1, beyond + 1)
    }
  }

  distance
}

test "every switch that can reach a host has a shortest route to it" (seed: Int) {
  fabric = samples.damaged(seed)
  columns = balance(fabric).columns
  for id, host in fabric.hosts {
    for switch, distance in plain_distances(fabric, host.switch) {
      route = samples.follow(fabric, columns[id], switch)
      expect route.size == (distance else 0)
      if route.last() is some(last) { expect fabric.channels[last].to == host.switch }
    }
  }
}

test "a channel's load is the number of routes that cross it" (seed: Int) {
  fabric = samples.damaged(seed)
  routes = balance(fabric)
  var load = List.filled(fabric.channels.size, 0)
  for column in routes.columns {
    for sender in fabric.hosts {
      for channel in samples.follow(fabric, column, sender.switch) { load[channel] += 1 }
    }
  }

  expect routes.load == load
}

test "parallel cables share the routes equally" {
  fabric = samples.build(2, [0, 0, 0, 1, 1, 1], [(0, 1), (0, 1), (0, 1)])
  expect balance(fabric).load == List.filled(6, 3)
}

test "a whole fat tree is balanced perfectly" {
  expect balance(samples.fat_tree(6, 4)).load == List.filled(48, 20)
}

fn compare_with_plain(fabric: Fabric) {
  (routes, expected) = (balance(fabric), plain.balance(fabric))
  expect routes.columns == expected.columns and routes.load == expected.load
}

test "the routes are the plain version's" (seed: Int) {
  compare_with_plain(samples.damaged(seed))
  compare_with_plain(samples.dense(seed))
}

test "so they are in larger clusters, and past the exits that a byte can count" {
  compare_with_plain(samples.torus(8))
  compare_with_plain(samples.fat_tree(20, 18))
  compare_with_plain(samples.bundle(each(255, 256, 300)))
}

// A load that's the same on every channel changes no choice, since rival paths are equally long.
test "and when the loads outgrow a tile's cells" {
  fabric = samples.fat_tree(6, 8)
  host_counts = fabric.residents().map(hosts => u32(hosts.size))
  expect Survey(fabric, host_counts, 0).tiling is not none

  var balancer = Balancer(fabric), columns = List<Column>()
  extra = (1 << each(20..34)) / 3 - each(0, 400)
  for edit key in balancer.keys { key += extra << balancer.exit_bits }
  balancer.top_key += extra << balancer.exit_bits
  for home in 0..6 {
    columns.append(balancer.route(fabric, Survey(fabric, host_counts, SwitchId(home))))
    expect balancer.keys.all(key => key <= balancer.top_key)
  }

  expected = plain.balance(fabric)
  expect columns == expected.columns and balancer.load() == expected.load.map(load => load + extra)
}

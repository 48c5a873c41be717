import ./samples

fn roots(hierarchy: Hierarchy) -> List<Int> {
  List
    .filled_by(hierarchy.positions.size, i => i)
    .filter(switch => hierarchy.positions[switch] == 1)
}

test "each island with hosts has one root, and its other switches have a way up" (seed: Int) {
  fabric = each(samples.damaged(seed), samples.dense(seed))
  for hierarchy in Hierarchies(fabric, 3, each(Rooting.all), each(Preference.all)).lanes {
    expect roots(hierarchy).size == fabric.host_groups().size
    expect fabric.hosts.all(host => hierarchy.positions[host.switch] > 0)
    for switch, parent in hierarchy.parents {
      if hierarchy.positions[switch] <= 1 { continue }
      expect 0 < hierarchy.positions[parent] < hierarchy.positions[switch]
      expect fabric.neighbors(switch).has(parent)
    }
  }
}

test "a turn climbs the ranks unless it goes down and then up" (seed: Int) {
  fabric = samples.damaged(seed)
  hierarchy = Hierarchies(fabric, 1, each(Rooting.all), each(Preference.all)).lanes[0]
  ranks = hierarchy.ranks(fabric)
  for i, held in fabric.channels {
    for j, wanted in fabric.channels {
      is_turn = held.to == wanted.from and held.from != held.to and wanted.from != wanted.to
      if not is_turn or hierarchy.positions[held.to] == 0 { continue }
      is_forbidden = hierarchy.goes_down(held) and not hierarchy.goes_down(wanted)
      expect (ranks[i] < ranks[j]) != is_forbidden
    }
  }
}

test "the roots spread out around a ring" {
  hierarchies = Hierarchies(samples.ring(8), 4, each(Rooting.all), each(Preference.all))
  expect hierarchies.lanes.flat_map(roots) == [0, 4, 2, 6]
  expect hierarchies.nearest == [0, 0, 2, 1, 1, 1, 3, 0]
}

import ./samples { RoutedFabric, routed }

fn is_accepted(sample: RoutedFabric) -> Bool {
  accept(Fabrics.undrained(Frozen.of(sample.fabric)), sample.columns, sample.ranks) is not none
}

// The claims would hold of a check that refused everything.
test "the tables that we build are accepted" (seed: Int) {
  expect is_accepted(routed(samples.damaged(seed)))
}

test "so are those of larger clusters" {
  expect is_accepted(routed(samples.torus(12)))
  expect is_accepted(routed(samples.fat_tree(16, 8)))
}

test "tables have to connect hosts that only a drained cable joins" {
  triangle = [(0, 1), (1, 2), (2, 0)]
  (drained_cables, is_connected) = each((1, true), (2, false))
  sample = routed(samples.build(3, [0, 1, 2], triangle[..3 - drained_cables]))
  working = Frozen.of(samples.build(3, [0, 1, 2], triangle))
  fabrics = Fabrics { working, in_use: Frozen.of(sample.fabric), drained_cables }
  expect is_accepted(sample)
  expect (accept(fabrics, sample.columns, sample.ranks) is not none) == is_connected
}

type Flaw =
  | gap
  | loop_back
  | overshoot
  | foreign_channel
  | no_such_channel
  | no_such_lane
  | one_lane
  | lost_column

// The ring has 10 channels, two from each switch. The first of switch 1 leads back to switch 0.
test "tables with a flaw are refused" {
  var sample = routed(samples.ring(5))
  expect is_accepted(sample)
  match each(Flaw.all) {
    :gap => sample.columns[2].set_exit(1, 0)
    :loop_back => sample.columns[2].set_exit(1, 1)
    :overshoot => sample.columns[1].set_exit(1, 2)
    :foreign_channel => sample.columns[1].set_exit(3, 3)
    :no_such_channel => sample.columns[1].set_exit(0, 11)
    :no_such_lane => sample.columns[1].set_lane(0, 2)
    :one_lane => for edit column in sample.columns { column.lanes.fill(0) }
    :lost_column => sample.columns.truncate(4)
  }

  expect not is_accepted(sample)
}

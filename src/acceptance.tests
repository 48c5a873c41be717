import ./lanes
import ./routing
import ./samples

data Draft { fabric: Fabric, columns: List<Column>, ranks: List<List<Int>> }

fn draft_for(fabric: Fabric) -> Draft {
  var columns = routing.balance(fabric).columns
  ranks = lanes.assign(fabric, edit columns, 256)
  Draft { fabric, columns, ranks }
}

fn Draft.is_accepted(self) -> Bool { accept(@fabric, @columns, @ranks) is not none }

// The claims would hold of a check that refused everything.
test "the tables that we build are accepted" (seed: Int) {
  expect draft_for(samples.damaged(seed)).is_accepted()
}

test "so are those of larger clusters" {
  expect draft_for(samples.torus(12)).is_accepted()
  expect draft_for(samples.fat_tree(16, 8)).is_accepted()
}

type Flaw =
  | gap
  | loop_back
  | overshoot
  | foreign_channel
  | no_such_channel
  | no_such_lane
  | one_lane
  | lost_column

// The ring has 10 channels, two from each switch. The first of switch 1 leads back to switch 0.
test "tables with a flaw are refused" {
  var draft = draft_for(samples.ring(5))
  expect draft.is_accepted()
  match each(Flaw.all) {
    :gap => draft.columns[2].set_exit(1, 0)
    :loop_back => draft.columns[2].set_exit(1, 1)
    :overshoot => draft.columns[1].set_exit(1, 2)
    :foreign_channel => draft.columns[1].set_exit(3, 3)
    :no_such_channel => draft.columns[1].set_exit(0, 11)
    :no_such_lane => draft.columns[1].set_lane(0, 2)
    :one_lane => for edit column in draft.columns { column.lanes.fill(0) }
    :lost_column => draft.columns.truncate(4)
  }

  expect not draft.is_accepted()
}

import ./lanes
import ./routing
import ./samples

data Draft { fabric: Fabric, columns: List<Column>, ranks: List<List<Int>> }

fn draft_for(fabric: Fabric) -> Draft {
  var columns = routing.balance(fabric).columns
  ranks = lanes.assign(fabric, edit columns, 256)
  Draft { fabric, columns, ranks }
}

fn Draft.is_accepted(self) -> Bool { accept(@fabric, @columns, @ranks) is not none }

// The claims would hold of a check that refused everything.
test "the tables that we build are accepted" (seed: Int) {
  expect draft_for(samples.damaged(seed)).is_accepted()
}

test "so are those of larger clusters" {
  expect draft_for(samples.torus(12)).is_accepted()
  expect draft_for(samples.fat_tree(16, 8)).is_accepted()
}

type Flaw =
  | gap
  | loop_back
  | overshoot
  | foreign_channel
  | no_such_channel
  | no_such_lane
  | one_lane
  | lost_column

// In the ring, channels 0 and 1 leave switch 0, and channel 2 leads from switch 1 back to it.
test "tables with a flaw are refused" {
  var draft = draft_for(samples.ring(5))
  expect draft.is_accepted()
  match each(Flaw.all) {
    :gap => draft.columns[2].next[1] = no_channel
    :loop_back => draft.columns[2].next[1] = 2
    :overshoot => draft.columns[1].next[1] = 3
    :foreign_channel => draft.columns[1].next[3] = 0
    :no_such_channel => draft.columns[1].next[0] = 10
    :no_such_lane => draft.columns[1].lane[0] = 2
    :one_lane => for edit column in draft.columns { column.lane.fill(0) }
    :lost_column => draft.columns.truncate(4)
  }

  expect not draft.is_accepted()
}

// What ties the stages' packed states to the flits that have passed, and keeps each move safe.
part of stages

// The stage's packet holds it open for more flits. A receiver is open from the start.
spec fn Stages.is_open(self, id: Int) -> Bool {
  id > @rows[id].first and @left[id - 1] < @flits and (@entered[id] > 0 or id == @rows[id].end - 1)
}

spec fn Stages.packed_state(self, id: Int) -> Int {
  row = @rows[id]
  flit * @count(id)
    + (if @is_open(id) { is_filling } else { 0 })
    + (if id == row.first { is_outbox } else { 0 })
    + (if id == row.end - 2 { is_inbox } else { 0 })
    + (if id == row.end - 1 { bottomless - is_filling } else { 0 })
    + (if id > row.first and @phases[id - 1] is :asleep { feeder_sleeps } else { 0 })
}

spec fn Stages.is_in_phase(self, id: Int) -> Bool {
  (row, phase) = (@rows[id], @phases[id])
  if id == row.end - 1 { return phase is :empty and @left[id] == 0 }
  (phase is :empty) == (@count(id) == 0)
    // A flit can't be sent on in the tick in which it arrives.
    and (id == row.first or @left[id] + Int(phase is not :empty | :ready) <= @left[id - 1])
    and match phase {
      :asleep => id + 1 < row.end - 1 and @count(id + 1) == @depth
      :waiting => @entered[id + 1] == 0
      :leaving => @left[id] == @flits - 1
      else => true
    }
}

spec fn Stages.is_spare(self, first: Int, size: Int) -> Bool {
  @has(first)
    and @rows[first].first == first
    and @rows[first].end == first + size
    and every id in first..first + size - 1 { @left[id] == @flits }
}

// Gives all of a row's stages this item, adding them if they're new.
spec fn with_row<T: Exact>(items: [T], row: Row, item: T) -> [T] {
  require row.first <= items.size
  claim result.size == max(items.size, row.end)
  claim every id, found in result {
    if row.first <= id < row.end { identical(found, item) } else { identical(found, items[id]) }
  }

  range_list(0, max(items.size, row.end))
    .map(id => if row.first <= id < row.end { item } else { items[id] })
}

proof fn earlier_stages_are_left(stages: Stages, id: Int) {
  require stages.has(id), id < stages.rows[id].end - 1, stages.left[id] == stages.flits
  claim every earlier in stages.rows[id].first..id + 1 { stages.left[earlier] == stages.flits }
  decreases id

  if id > stages.rows[id].first { earlier_stages_are_left(stages, id - 1) }
}

// Where every packet's flits are. This is the only code that moves one, or that takes a buffer.
//
// A buffer's flits are all of one packet and in order, so they're only counted. The counts are kept
// with the packet, in a row of *stages* with one for each buffer on its route. So a flit moves by
// changing two neighbors in memory, and the network's own buffers are only visited by a packet's
// first flit and its last.
//
// A packet's row has its sender's outbox, which starts out with all of the flits, a stage for each
// switch, its receiver's inbox, and then the receiver. When the packet has arrived, the row is used
// again for a route of the same length.
part proofs/stages

import ./buffer { Buffers, BufferId, StageId }

// A stage's state is `flit` times the number of flits in it, plus these flags. It's far from an
// Int's limits, so the hot paths use wrapping operators to save a test.
type State = Int

const feeder_sleeps: State = 1  // until this stage has room
const is_outbox: State = 2
const is_inbox: State = 4
const flit: State = 8

// The packet's first flit has come this far, and its last hasn't.
const is_filling: State = 1 << 40

// The state of a receiver, which is so far below zero that it's never full, and never empty.
const bottomless: State = (-1 << 62) | is_filling

// Where a place in a list was kept for a stage that turns out not to need it, this stands in. The
// stage after it is always full, so it drops out as soon as it's tried.
pub const idle: StageId = 1
const idle_states: [State; 3] = [0, 0, 3 * is_filling]
const first_stage = idle_states.size

// What a stage that can send is, by its two flags. No stage has both.
pub type Role = Int where 0 <= it <= 3

pub const at_switch: Role = 0
pub const outbox: Role = is_outbox / 2
pub const inbox: Role = is_inbox / 2

// The stages of one packet, from its outbox up to its receiver.
pub data Row { first: Size, end: Size }

// What a stage is doing with the flit at its front.
pub type Phase =
  | empty    // It has none.
  | ready    // It's to be tried in the next tick.
  | due      // It's to be tried in this one.
  | asleep   // The next buffer is its packet's, but has no room.
  | waiting  // The next buffer is another packet's.
  | sent     // It has entered the next stage, and has yet to leave this one.
  | leaving  // The same, and it's known to be its packet's last.

pub type Stages {
  pub readonly flits: u32,  // in each packet
  pub readonly depth: u32,  // of each buffer
  full: State,              // the state of a buffer that has no more room
  // Whether a flit is sent whenever its packet has room for it, as it is if no links are shared.
  pub readonly is_streaming: Bool,
  buffers: Buffers,
  states: List<State>,
  // The buffer that each stage sends to. A receiver has the size of its row instead.
  pub readonly wanted: List<BufferId>,
  spare_rows: List<List<StageId>> = [],  // by size
  // Only proofs have these. A packet's flits are numbered from 0, and a stage has those from `left`
  // up to `entered`.
  pub readonly rows: ProofOnly<List<Row>> =
    proof_only(range_list(0, 3).map(_ => Row { first: 0, end: 0 })),
  phases: ProofOnly<List<Phase>> = proof_only([:empty, :empty, :empty]),
  entered: ProofOnly<List<Int>> = proof_only([0, 0, 0]),
  left: ProofOnly<List<Int>> = proof_only([0, 0, 0]),
}
  claim @wanted.size == @states.size and @states.size <= StageId.max_value()
  claim @rows.size == @states.size and @phases.size == @states.size
  claim @entered.size == @states.size and @left.size == @states.size
  claim @flits > 0 and @depth > 0 and @full == is_filling + @depth * flit
  // Each stage is in one packet's row.
  claim every id in first_stage..@states.size {
    row = @rows[id]
    first_stage <= row.first <= id < row.end <= @states.size
      and row.end - row.first >= 4
      and @wanted[row.end - 1] == row.end - row.first
      and every other in row.first..row.end { @rows[other] == row }
  }
  // Pieces of different packets never mix: no two stages are ever in the same lane's buffer.
  claim every id in first_stage..@states.size {
    every other in first_stage..id {
      if @is_in_buffer(id) and @is_in_buffer(other) { @wanted[id - 1] != @wanted[other - 1] }
    }
  }
  // A stage is only in a buffer that it has taken.
  claim every id in first_stage..@states.size {
    if @is_in_buffer(id) { @buffers.is_held(@wanted[id - 1]) }
  }
  // No buffer overflows, and no flit leaves one that it hasn't entered.
  claim every id in first_stage..@states.size {
    0 <= @left[id] <= @entered[id] <= @flits and (not @is_buffer(id) or @count(id) <= @depth)
  }
  // No flit is lost, repeated or overtaken. An outbox starts with them all, and what enters any
  // other stage is just what the one before it in its own row has sent.
  claim every id in first_stage..@states.size {
    @entered[id]
      == if id == @rows[id].first {
        Int(@flits)
      } else {
        @left[id - 1] + Int(@phases[id - 1] is :sent | :leaving)
      }
  }
  // The real states agree with all that.
  claim every id in first_stage..@states.size { @states[id] == @packed_state(id) }
  claim every id in first_stage..@states.size { @is_in_phase(id) }
  claim every id: StageId { @buffers.is_waiting(id) == (@phase(id) is :waiting) }
  claim @states.size >= first_stage and 0 <= @states[idle + 1] - 3 * is_filling <= feeder_sleeps
  claim every size, spares in @spare_rows {
    every j, first in spares {
      @is_spare(first, size) and every i in 0..j { spares[i] != first }
    }
  }
  // A stream has no gaps. If a buffer's only flit may leave in this tick, another is due to replace
  // it.
  claim if @is_streaming {
    @depth > 1 and every id in first_stage..@states.size {
      if @is_buffer(id) and @is_open(id) {
        @count(id) > 1
          or @phases[id] is :ready | :asleep | :waiting
          or (@phases[id] is :due | :sent and @phases[id - 1] is :due)
      }
    }
  }

pub spec fn Stages.has(self, id: Int) -> Bool { first_stage <= id < @rows.size }

// The buffers that the stage's packet passes through.
pub spec fn Stages.route_of(self, id: Int) -> [BufferId] {
  row = @rows.get(id) else return []
  if row.first < row.end <= @wanted.size { @wanted[row.first..row.end - 1] } else { [] }
}

pub spec fn Stages.phase(self, id: Int) -> Phase {
  if first_stage <= id < @phases.size { @phases[id] } else { :empty }
}

pub spec fn Stages.role_of(self, id: Int) -> Role {
  row = @rows.get(id) else return at_switch
  if id == row.first { outbox } else if id == row.end - 2 { inbox } else { at_switch }
}

spec fn Stages.count(self, id: Int) -> Int { @entered[id] - @left[id] }

spec fn Stages.is_buffer(self, id: Int) -> Bool { @rows[id].first < id < @rows[id].end - 1 }

// A packet is in a buffer from when its first flit enters until its last has left.
spec fn Stages.is_in_buffer(self, id: Int) -> Bool {
  @is_buffer(id) and @entered[id] > 0 and @left[id] < @flits
}

pub spec fn Stages.has_next_buffer(self, id: Int) -> Bool {
  id == idle or (@has(id + 1) and @is_open(id + 1))
}

// `idle` wants the buffer `unused`.
pub fn Stages.new(
  buffer_count: Size,
  flits: u32,
  depth: u32,
  unused: BufferId,
  is_streaming: Bool,
) -> Stages {
  proved require flits > 0 and depth > Int(is_streaming)
  claim result.flits == flits and result.depth == depth and result.is_streaming == is_streaming
  claim every id: Int { not result.has(id) }

  Stages {
    flits,
    depth,
    full: is_filling + depth * flit,
    is_streaming,
    buffers: Buffers(buffer_count),
    states: idle_states.list(),
    wanted: List.filled(idle_states.size, unused),
  }
}

// Lays out a row for a packet that's to pass through these buffers, and returns its outbox. The
// last is no real buffer, since it leads out of the inbox.
pub inline fn Stages.add_packet(edit self, route: [BufferId]) -> StageId {
  require route.size >= 3
  claim @route_of(result) == route and every id: Int {
    if @has(id) {
      @route_of(id) == route or ((old self).has(id) and @route_of(id) == (old self).route_of(id))
    }
  }

  claim (old self).phase(result) is :empty
  claim every id: Int {
    @phase(id) == if id == result { :ready } else { (old self).phase(id) }
  }

  size = route.size + 1
  @spare_rows.grow_to(size + 1, [])
  first = @spare_rows[size].pop() else {
    @states.grow_by(size, 0)
    @wanted.grow_by(size, 0)
    StageId(@states.size) - StageId(size)
  }

  spec row = Row { first, end: first + size }
  prove every id in first_stage..(old @states).size {
    (row.first <= id < row.end) == ((old @rows)[id] == row)
  }

  prove every id in row.first + 1..row.end - 2 { @states[id] == 0 }

  // The states of a row's switches are 0 when it's new, and again when its packet has arrived.
  edit states = @states[first..first + size]
  states[0] = @flits * flit + is_outbox
  states[size - 2] = is_inbox
  states[size - 1] = bottomless
  @wanted[first..first + route.size].copy_from(route)
  @wanted[first + route.size] = u32(size)
  @buffers.prefetch(route[0])
  @rows = proof_only(with_row(@rows, row, row))
  @phases = proof_only(with_row(@phases, row, Phase.empty).with_item_at(first, :ready))
  @entered = proof_only(with_row(@entered, row, 0).with_item_at(first, Int(@flits)))
  @left = proof_only(with_row(@left, row, 0))
  first
}

// Makes the ready stages due. Only proofs see the difference.
pub inline fn Stages.begin_tick(edit self) {
  proved require every id: Int { @phase(id) is not :due | :sent | :leaving }
  claim every id: Int {
    @phase(id) == if (old self).phase(id) is :ready { :due } else { (old self).phase(id) }
  }

  @phases = proof_only(@phases.map(phase => if phase is :ready { Phase.due } else { phase }))
}

pub inline fn Stages.role(self, id: StageId) -> Role {
  claim if @phase(id) is not :empty { result == @role_of(id) }

  (@states[id] >> 1) & 3
}

// Whether the stage's packet has the next buffer already.
pub inline fn Stages.is_following(self, id: StageId) -> Bool {
  claim if id == idle or @phase(id) is :due { result == @has_next_buffer(id) }

  @states[Int(id) + 1] & is_filling != 0
}

// Whether a flit has moved, and whether it's the only one in its new stage.
pub data Move { has_moved: Bool, is_alone: Bool }

// Sends a flit after its packet's others, if the link is free. If there's no room, the stage
// sleeps.
pub inline fn Stages.follow(edit self, id: StageId, is_link_free: Bool) -> Move {
  proved require (id == idle or @phase(id) is :due) and @has_next_buffer(id)
  proved require is_link_free or not @is_streaming
  claim if result.has_moved { id != idle and is_link_free }
  claim if result.is_alone {
    result.has_moved and (old self).phase(id + 1) is :empty and not @is_streaming
  }

  claim every other: Int {
    @phase(other)
      == if other == id and id != idle {
        phase_after(result, is_link_free)
      } else if other == id + 1 and result.is_alone {
        :ready
      } else {
        (old self).phase(other)
      }
  }

  ahead = @states[Int(id) + 1]
  has_moved = (ahead < @full) & is_link_free
  sleeps = Int(is_link_free) ^ Int(has_moved)
  @states[Int(id) + 1] = (ahead | (sleeps * feeder_sleeps)) +% Int(has_moved) * flit
  move = Move { has_moved, is_alone: is_link_free & (ahead & -flit == is_filling) }
  @entered = proof_only(@entered.with_item_at(id + 1, @entered[id + 1] + Int(has_moved)))
  @phases = proof_only(
    @phases
      .with_item_at(id, phase_after(move, is_link_free))
      .with_item_at(id + 1, if move.is_alone { Phase.ready } else { @phases[id + 1] })
  )
  move
}

pub spec fn phase_after(move: Move, is_link_free: Bool) -> Phase {
  if move.has_moved { :sent } else if is_link_free { :asleep } else { :ready }
}

// Sends a packet's first flit, if it can take the next buffer. Otherwise the stage waits for that.
pub inline fn Stages.lead(edit self, id: StageId) -> Bool {
  proved require @phase(id) is :due and not @has_next_buffer(id)
  claim (old self).phase(id + 1) is :empty and every other: Int {
    @phase(other)
      == if other == id {
        if result { :sent } else { :waiting }
      } else if other == id + 1 and result {
        :ready
      } else {
        (old self).phase(other)
      }
  }

  if not @buffers.take_or_wait(@wanted[id], id) {
    @phases = proof_only(@phases.with_item_at(id, :waiting))
    return false
  }

  @states[Int(id) + 1] +%= flit + is_filling
  @entered = proof_only(@entered.with_item_at(id + 1, 1))
  @phases = proof_only(@phases.with_item_at(id, :sent).with_item_at(id + 1, :ready))
  true
}

// Leaves a packet's first flit to be tried in the next tick. Only proofs see the difference.
pub inline fn Stages.put_off(edit self, _id: StageId) {
  proved require @phase(_id) is :due and not @has_next_buffer(_id)
  claim every other: Int {
    @phase(other) == if other == _id { :ready } else { (old self).phase(other) }
  }

  @phases = proof_only(@phases.with_item_at(_id, :ready))
}

// Whether the stage has another flit, and whether the one before it was asleep.
pub data Departure { has_more: Bool, wakes_feeder: Bool }

// Takes away the flit that the stage has sent. If that's its packet's last, it returns none and
// leaves it for later.
pub inline fn Stages.depart(edit self, id: StageId) -> Departure? {
  proved require @phase(id) is :sent and @phase(id - 1) is not :due
  claim if result is some(departure) {
    (departure.has_more or not @is_streaming)
      and departure.wakes_feeder == ((old self).phase(id - 1) is :asleep)
  }

  claim every other: Int {
    @phase(other) == match result {
      none if other == id => :leaving
      some(departure) if other == id => if departure.has_more { :ready } else { :empty }
      some(departure) if other == id - 1 and departure.wakes_feeder => :ready
      else => (old self).phase(other)
    }
  }

  state = @states[id]
  if state < 2 * flit {
    @phases = proof_only(@phases.with_item_at(id, :leaving))
    return none
  }

  @states[id] = (state -% flit) & ~feeder_sleeps
  departure = Departure {
    has_more: state & -flit != is_filling + flit,
    wakes_feeder: state & feeder_sleeps != 0,
  }

  @left = proof_only(@left.with_item_at(id, @left[id] + 1))
  @phases = proof_only(
    @phases
      .with_item_at(id, if departure.has_more { Phase.ready } else { :empty })
      .with_item_at(id - 1, if departure.wakes_feeder { Phase.ready } else { @phases[id - 1] })
  )
  departure
}

// The stage's last flit has gone, and the rival, if there is one, has been woken.
pub spec fn has_left(before: Stages, after: Stages, id: StageId, rival: StageId?) -> Bool {
  (rival is none or (rival is some(woken) and before.phase(woken) is :waiting))
    and every other: Int {
      after.phase(other)
        == if other == id {
          :empty
        } else if rival is some(woken) and woken == other {
          :ready
        } else {
          before.phase(other)
        }
    }
}

// These three take away a packet's last flit. The first two give the buffer back, and return the
// stage that's to try for it next.
pub inline fn Stages.leave_buffer(edit self, id: StageId) -> StageId? {
  proved require @phase(id) is :leaving and @role_of(id) != outbox
  claim has_left(old self, self, id, result)
  claim @left == (old @left).with_item_at(id, Int(@flits))

  @states[id] -= flit
  @states[Int(id) + 1] -= is_filling
  rival = @buffers.release(@wanted[Int(id) - 1])
  @left = proof_only(@left.with_item_at(id, Int(@flits)))
  @phases = proof_only(@phases.with_item_at(id, :empty))
  @phases =
    proof_only(if rival is some(woken) { @phases.with_item_at(woken, :ready) } else { @phases })
  rival
}

pub inline fn Stages.leave_inbox(edit self, id: StageId) -> StageId? {
  proved require @phase(id) is :leaving and @role_of(id) == inbox
  claim has_left(old self, self, id, result)

  // A packet only counts as delivered when its receiver has every one of its flits.
  claim @entered[id + 1] == @flits

  rival = @leave_buffer(id)
  proof earlier_stages_are_left(self, id)
  size = @wanted[Int(id) + 1]
  @spare_rows[size].push(id + 2 - size)
  rival
}

pub inline fn Stages.leave_outbox(edit self, id: StageId) {
  proved require @phase(id) is :leaving and @role_of(id) == outbox
  claim has_left(old self, self, id, none)

  @states[id] -= flit
  @states[Int(id) + 1] -= is_filling
  @left = proof_only(@left.with_item_at(id, Int(@flits)))
  @phases = proof_only(@phases.with_item_at(id, :empty))
}

// Whether the buffer that the stage wants has been taken since it was last settled.
pub inline fn Stages.is_just_taken(self, id: StageId) -> Bool {
  @buffers.is_just_taken(@wanted[id])
}

pub inline fn Stages.settle(edit self, id: StageId) { @buffers.settle(@wanted[id]) }

pub inline fn Stages.prefetch_state(self, id: StageId) { @states.prefetch(id) }
pub inline fn Stages.prefetch_buffer(self, id: Int) { @buffers.prefetch(@wanted[id]) }

// For each buffer that has a flit, returns the buffer that it's to go to.
pub fn Stages.waits(self) -> Map<BufferId, BufferId> {
  var waits = Map<BufferId, BufferId>()
  for id in first_stage..@states.size {
    has_flits = @states[id] & ~is_filling >= flit
    if has_flits and @states[id] & is_outbox == 0 { waits[@wanted[id - 1]] = @wanted[id] }
  }

  waits
}

// Where every packet's flits are. This is the only code that moves one, or that takes a buffer.
//
// A buffer's flits are all of one packet and in order, so they're only counted. The counts are kept
// with the packet, in a row of *stages* with one for each buffer on its route. So a flit moves by
// changing two neighbors in memory, and the network's own buffers are only visited by a packet's
// first flit and its last.
//
// A packet's row has its sender's outbox, which starts out with all of the flits, a stage for each
// switch, its receiver's inbox, and then the receiver. When the packet has arrived, the row is used
// again for a route of the same length.
import ./buffer { Buffers, BufferId, StageId }

// A stage's state is `flit` times the number of flits in it, plus these flags. It's far from an
// Int's limits, so the hot paths use wrapping operators to save a test.
type State = Int

const feeder_sleeps: State = 1  // until this stage has room
const is_outbox: State = 2
const is_inbox: State = 4
const flit: State = 8

// The packet's first flit has come this far, and its last hasn't.
const is_filling: State = 1 << 40

// The state of a receiver, which is so far below zero that it's never full, and never empty.
const bottomless: State = (-1 << 62) | is_filling

// Where a place in a list was kept for a stage that turns out not to need it, this stands in. The
// stage after it is always full, so it drops out as soon as it's tried.
pub const idle: StageId = 1
const idle_states: [State; 3] = [0, 0, 3 * is_filling]

// What a stage that can send is, by its two flags. No stage has both.
pub type Role = Int where 0 <= it <= 3

pub const at_switch: Role = 0
pub const outbox: Role = is_outbox / 2
pub const inbox: Role = is_inbox / 2

pub type Stages {
  flits: u32,   // in each packet
  full: State,  // the state of a buffer that has no more room
  buffers: Buffers,
  states: List<State>,
  // The buffer that each stage sends to. A receiver has the size of its row instead.
  pub readonly wanted: List<BufferId>,
  spare_rows: List<List<StageId>> = [],  // by size
}
  claim @wanted.size == @states.size and @states.size <= StageId.max_value()

// `idle` wants the buffer `unused`.
pub fn Stages.new(buffer_count: Size, flits: u32, depth: u32, unused: BufferId) -> Stages {
  Stages {
    flits,
    full: is_filling + depth * flit,
    buffers: Buffers(buffer_count),
    states: idle_states.list(),
    wanted: List.filled(idle_states.size, unused),
  }
}

// Lays out a row for a packet that's to pass through these buffers, and returns its outbox. The
// last is no real buffer, since it leads out of the inbox.
pub inline fn Stages.add_packet(edit self, route: [BufferId]) -> StageId {
  require route.size >= 3

  size = route.size + 1
  @spare_rows.grow_to(size + 1, [])
  first = @spare_rows[size].pop() else {
    @states.grow_by(size, 0)
    @wanted.grow_by(size, 0)
    StageId(@states.size) - StageId(size)
  }

  // The states of a row's switches are 0 when it's new, and again when its packet has arrived.
  edit states = @states[first..first + size]
  states[0] = @flits * flit + is_outbox
  states[size - 2] = is_inbox
  states[size - 1] = bottomless
  @wanted[first..first + route.size].copy_from(route)
  @wanted[first + route.size] = u32(size)
  @buffers.prefetch(route[0])
  first
}

pub inline fn Stages.role(self, id: StageId) -> Role { (@states[id] >> 1) & 3 }

// Whether the stage's packet has the next buffer already.
pub inline fn Stages.is_following(self, id: StageId) -> Bool {
  @states[Int(id) + 1] & is_filling != 0
}

// Whether a flit has moved, and whether it's the only one in its new stage.
pub data Move { has_moved: Bool, is_alone: Bool }

// Sends a flit after its packet's others, if the link is free. If there's no room, the stage
// sleeps.
pub inline fn Stages.follow(edit self, id: StageId, is_link_free: Bool) -> Move {
  ahead = @states[Int(id) + 1]
  has_moved = (ahead < @full) & is_link_free
  sleeps = Int(is_link_free) ^ Int(has_moved)
  @states[Int(id) + 1] = (ahead | (sleeps * feeder_sleeps)) +% Int(has_moved) * flit
  Move { has_moved, is_alone: is_link_free & (ahead & -flit == is_filling) }
}

// Sends a packet's first flit, if it can take the next buffer. Otherwise the stage waits for that.
pub inline fn Stages.lead(edit self, id: StageId) -> Bool {
  if not @buffers.take_or_wait(@wanted[id], id) { return false }
  @states[Int(id) + 1] +%= flit + is_filling
  true
}

// Whether all that's left in the stage is its packet's last flit.
pub inline fn Stages.has_only_tail(self, id: StageId) -> Bool { @states[id] < 2 * flit }

pub data Departure { has_more: Bool, wakes_feeder: Bool }

// Takes away the flit that the stage has sent, which isn't its packet's last.
pub inline fn Stages.depart(edit self, id: StageId) -> Departure {
  state = @states[id]
  @states[id] = (state -% flit) & ~feeder_sleeps
  Departure {
    has_more: state & -flit != is_filling + flit,
    wakes_feeder: state & feeder_sleeps != 0,
  }
}

// These three take away a packet's last flit. The first two give the buffer back, and return the
// stage that's to try for it next.
pub inline fn Stages.leave_buffer(edit self, id: StageId) -> StageId? {
  @states[id] -= flit
  @states[Int(id) + 1] -= is_filling
  @buffers.release(@wanted[Int(id) - 1])
}

pub inline fn Stages.leave_inbox(edit self, id: StageId) -> StageId? {
  rival = @leave_buffer(id)
  if @states[Int(id) + 1] != bottomless - is_filling + @flits * flit {
    panic("a flit was lost or repeated")
  }

  size = @wanted[Int(id) + 1]
  @spare_rows[size].push(id + 2 - size)
  rival
}

pub inline fn Stages.leave_outbox(edit self, id: StageId) {
  @states[id] -= flit
  @states[Int(id) + 1] -= is_filling
}

// Whether the buffer that the stage wants has been taken since it was last settled.
pub inline fn Stages.is_just_taken(self, id: StageId) -> Bool {
  @buffers.is_just_taken(@wanted[id])
}

pub inline fn Stages.settle(edit self, id: StageId) { @buffers.settle(@wanted[id]) }

pub inline fn Stages.prefetch_state(self, id: StageId) { @states.prefetch(id) }
pub inline fn Stages.prefetch_buffer(self, id: Int) { @buffers.prefetch(@wanted[id]) }

// For each buffer that has a flit, returns the buffer that it's to go to.
pub fn Stages.waits(self) -> Map<BufferId, BufferId> {
  var waits = Map<BufferId, BufferId>()
  for id in idle_states.size..@states.size {
    has_flits = @states[id] & ~is_filling >= flit
    if has_flits and @states[id] & is_outbox == 0 { waits[@wanted[id - 1]] = @wanted[id] }
  }

  waits
}

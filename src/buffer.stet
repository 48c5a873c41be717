// Who may use each lane's buffer. A packet takes a buffer before its first flit enters, and gives
// it back when its last has left, which is what keeps packets apart.

pub type BufferId = Int

// Names a packet that waits for a buffer. It's never 0.
pub type StageId = u32

// The low bit of a buffer's state is set while it's held. The rest is the last of the rivals that
// wait for it, or 0. They're linked in a ring, so the last one leads to the first.
pub type Buffers { states: List<u32>, next_rival: List<StageId> = [] }

pub fn Buffers.new(size: Size) -> Buffers { Buffers { states: List.filled(size, u32(0)) } }

pub fn Buffers.size(self) -> Size { @states.size }

// Takes the buffer if it's free. Otherwise it returns false, and the stage joins the rivals.
pub inline fn Buffers.take_or_wait(edit self, id: BufferId, stage: StageId) -> Bool {
  state = @states[id]
  if state & 1 == 0 {
    @states[id] = state | 1
    return true
  }

  if stage >= @next_rival.size { @next_rival.grow_to(stage + 1, 0) }
  last = state >> 1
  if last == 0 {
    @next_rival[stage] = stage
  } else {
    @next_rival[stage] = @next_rival[last]
    @next_rival[last] = stage
  }

  @states[id] = (stage << 1) | 1
  false
}

// Frees the buffer, and returns the rival that has waited longest, which is to try again.
pub inline fn Buffers.release(edit self, id: BufferId) -> StageId? {
  require @states[id] & 1 == 1

  last = @states[id] >> 1
  if last == 0 {
    @states[id] = 0
    return none
  }

  first = @next_rival[last]
  @next_rival[last] = @next_rival[first]
  @states[id] = if first == last { 0 } else { last << 1 }
  first
}

// Who may use each lane's buffer. A packet takes a buffer before its first flit enters, and gives
// it back when its last has left, which is what keeps packets apart.

pub type BufferId = u32

// Names a packet that waits for a buffer. It's never 0.
pub type StageId = u32

// A buffer's state has these flags, and above them the last of the rivals that wait for it, or 0.
const held: u32 = 1
const just_taken: u32 = 2
const flag_bits = 2

// A buffer's rivals are linked in a ring, so the last one leads to the first. Entry 0 of
// `next_rival` is scratch space, which lets an empty ring be handled like any other, with no
// branch.
pub type Buffers {
  states: List<u32>,
  next_rival: List<StageId> = [0],
  rivals: ProofOnly<SpecMap<StageId, Rival>> = proof_only(SpecMap<StageId, Rival>()),
}
  // A ring has only its own buffer's rivals, and each has one before it.
  claim every stage, rival in @rivals {
    0 < stage < @next_rival.size
      and @rivals.get(@next_rival[stage]) == Rival { buffer: rival.buffer, previous: stage }
  }
  claim every id, state in @states {
    state >> flag_bits == 0 or (@rivals.get(state >> flag_bits) is some(last) and last.buffer == id)
  }

data Rival { buffer: BufferId, previous: StageId }

pub spec fn Buffers.is_waiting(self, stage: StageId) -> Bool { @rivals.has(stage) }

pub spec fn Buffers.is_held(self, id: Int) -> Bool {
  0 <= id < @states.size and @states[id] & held != 0
}

pub fn Buffers.new(size: Size) -> Buffers {
  claim every id: Int { not result.is_held(id) }
  claim every stage: StageId { not result.is_waiting(stage) }

  Buffers { states: List.filled(size, u32(0)) }
}

pub inline fn Buffers.prefetch(self, id: BufferId) { @states.prefetch(id) }

// Takes the buffer if it's free. Otherwise it returns false, and the stage joins the rivals.
pub inline fn Buffers.take_or_wait(edit self, id: BufferId, stage: StageId) -> Bool {
  proved require stage != 0 and not @is_waiting(stage)
  claim result == not (old self).is_held(id)
  claim every other: StageId {
    @is_waiting(other) == ((other == stage and not result) or (old self).is_waiting(other))
  }

  claim every other: Int {
    @is_held(other) == (other == id or (old self).is_held(other))
  }

  state = @states[id]
  if state & held == 0 {
    @states[id] = state | held | just_taken
    return true
  }

  if stage >= @next_rival.size { @next_rival.grow_to(stage + 1, 0) }
  last = state >> flag_bits
  @next_rival[0] = stage
  @next_rival[stage] = @next_rival[last]
  @next_rival[last] = stage
  @states[id] = (stage << flag_bits) | (state & (held | just_taken))
  spec first = @next_rival[stage]
  @rivals = proof_only(
    @rivals
      .with_entry(stage, Rival { buffer: id, previous: last })
      .with_entry(first, Rival { buffer: id, previous: stage }),
  )
  false
}

// Whether the buffer has been taken since it was last settled or released.
pub inline fn Buffers.is_just_taken(self, id: BufferId) -> Bool { @states[id] & just_taken != 0 }

pub inline fn Buffers.settle(edit self, id: BufferId) {
  claim every other: Int { @is_held(other) == (old self).is_held(other) }
  claim every other: StageId { @is_waiting(other) == (old self).is_waiting(other) }

  @states[id] &= ~just_taken
}

// Frees the buffer, and returns the rival that has waited longest, which is to try again.
pub inline fn Buffers.release(edit self, id: BufferId) -> StageId? {
  require @states[id] & held != 0
  claim every other: Int {
    @is_held(other) == (other != id and (old self).is_held(other))
  }

  // Only a stage that was waiting is woken, and only once.
  claim if result is some(stage) { (old self).is_waiting(stage) }
  claim every other: StageId {
    @is_waiting(other) == (result != other and (old self).is_waiting(other))
  }

  last = @states[id] >> flag_bits
  @next_rival[0] = 0
  first = @next_rival[last]
  @next_rival[last] = @next_rival[first]
  @states[id] = if first == last { 0 } else { last << flag_bits }
  @rivals = proof_only(
    if last == 0 {
      @rivals
    } else {
      @rivals.with_entry(@next_rival[last], Rival { buffer: id, previous: last }).without(first)
    },
  )
  if first == 0 { none } else { first }
}

// What happens in a tick. Nearly all of a simulation's time goes here, on decisions that a
// processor can't predict, so they're made by arithmetic where that's possible.
//
// The order of `ready` decides who gets a link or a buffer first, so it's part of the outcome. It
// has the stages that were added as flits were sent, and then those that were added as they
// departed.
part of simulation

// How far ahead in a list of stages to prefetch.
const lookahead = 16

// Flits enter their next buffers first, and only then leave their old ones. So room that's made in
// one tick can't be used until the next, as with the credits of real flow control.
fn Network.tick(edit self) {
  proved require @is_between_ticks()
  claim @is_between_ticks()

  @outcome.ticks += 1
  @stages.begin_tick()
  swap(edit @ready, edit @trying)
  count = @trying.size
  @trying.ids.grow_to(count + lookahead, idle)
  @ready.ids.grow_to(3 * count, idle)
  @moved.ids.grow_to(count + lookahead, idle)
  if @stages.is_streaming {
    @send_streams()
    @depart(has_gaps: false)
  } else {
    @send()
    @depart(has_gaps: true)
  }

  @release_buffers()
  if not @starts.is_empty() { @start_packets() }
}

// A stage whose link is busy stays ready, and one that gets a flit while it's empty becomes so.
simd fn Network.send(edit self) {
  proved require not @stages.is_streaming
  proved require @ready.size == 0 and @moved.size == 0 and @starts.is_empty() and @has_no_tails()
  claim @trying.size == 0

  (now, lane_bits, count) = (@outcome.ticks, @lane_bits, @trying.size)
  trying = @trying.ids[..count]
  edit stages = @stages
  edit used_at = @used_at[..]
  edit ready = @ready.ids[..count]
  edit moved = @moved.ids[..count]
  var ready_size: Size = 0, moved_size: Size = 0
  for i, id in trying {
    invariant ready_size <= i and moved_size <= i
    invariant every other: Int { stages.phase(other) is not :leaving }
    invariant lists(stages, :due, trying, i, count)
    invariant lists(stages, :sent, moved, 0, moved_size)
    invariant lists_ready(stages, ready, ready_size)

    link = stages.wanted[id] >> lane_bits
    is_free = used_at[link] != now
    if stages.is_following(id) {
      move = stages.follow(id, is_free)
      used_at[link] = now & -Int(move.has_moved | (not is_free))
      moved[moved_size] = id
      moved_size += Int(move.has_moved)
      ready[ready_size] = id +% u32(Int(move.has_moved))
      ready_size += Int((not is_free) | move.is_alone)
    } else if not is_free {
      stages.put_off(id)
      ready[ready_size] = id
      ready_size += 1
    } else if stages.lead(id) {
      used_at[link] = now
      @outcome.total_latency -= now * Int(stages.role(id) == outbox)
      (moved[moved_size], ready[ready_size]) = (id, id + 1)
      (moved_size, ready_size) = (moved_size + 1, ready_size + 1)
      stages.prefetch_buffer(id + 1)
    }
  }

  (@trying.size, @ready.size, @moved.size) = (0, ready_size, moved_size)
}

// The same for one lane, with room for two flits or more. Then a packet has the link to itself, and
// Stages proves that its flits follow without a gap, so none arrives in an empty stage.
//
// A first flit is only put off if its buffer has just been taken, where `send` would put it off for
// any use of the link. That could only change who goes next, and a test compares the two by ticks.
fn Network.send_streams(edit self) {
  proved require @stages.is_streaming
  proved require @ready.size == 0 and @moved.size == 0 and @starts.is_empty() and @has_no_tails()
  claim @trying.size == 0

  count = @trying.size
  trying = @trying.ids[..count + lookahead]
  edit stages = @stages
  edit moved = @moved.ids[..count]
  edit ready = @ready.ids[..count]
  var moved_size: Size = 0, ready_size: Size = 0, departures = 0
  for i in 0..count {
    invariant every other: Int { stages.phase(other) is not :leaving }
    invariant lists(stages, :due, trying, i, count)

    // Each stage that has sent a flit is to depart once.
    invariant lists(stages, :sent, moved, 0, moved_size)
    invariant lists_ready(stages, ready, ready_size)

    stages.prefetch_state(trying[i + lookahead])
    id = trying[i]
    moved[moved_size] = id
    if stages.is_following(id) {
      moved_size += Int(stages.follow(id, is_link_free: true).has_moved)
    } else if stages.is_just_taken(id) {
      stages.put_off(id)
      ready[ready_size] = id
      ready_size += 1
    } else if stages.lead(id) {
      departures += Int(stages.role(id) == outbox)
      ready[ready_size] = id + 1
      (moved_size, ready_size) = (moved_size + 1, ready_size + 1)
    }
  }

  for id in ready[..ready_size] {
    stages.settle(id - 1)
    stages.prefetch_buffer(id)
  }

  @outcome.total_latency -= @outcome.ticks * departures
  (@trying.size, @ready.size, @moved.size) = (0, ready_size, moved_size)
}

// A stage stays ready if it has another flit, and wakes its feeder. One that has sent its last flit
// keeps a place, for `release_buffers` to give to whichever stage follows from that.
inline fn Network.depart(edit self, has_gaps: Bool) {
  proved require has_gaps or @stages.is_streaming
  proved require @trying.size == 0 and @starts.is_empty()
  claim @moved.size == 0

  count = @moved.size
  moved = @moved.ids[..count + lookahead]
  edit stages = @stages
  var size = @ready.size
  edit ready = @ready.ids[..size + 2 * count]
  for i in 0..count {
    invariant size + 2 * (count - i) <= ready.size
    invariant every other: Int { stages.phase(other) is not :due }
    invariant lists(stages, :sent, moved, i, count)
    invariant lists_ready(stages, ready, size)
    invariant every role in 0..4 { lists_tails(stages, role, @tails[role], 0, ready, size) }

    if not has_gaps { stages.prefetch_state(moved[i + lookahead]) }
    id = moved[i]
    ready[size] = id
    departure = stages.depart(id) else {
      stages.wanted.prefetch(id)
      @tails[stages.role(id)].push(u32(size))
      size += 1
      continue
    }

    size += Int(not has_gaps or departure.has_more)
    ready[size] = id - 1
    size += Int(departure.wakes_feeder)
  }

  (@moved.size, @ready.size) = (0, size)
}

// Deals with the stages that a last flit has left, a role at a time to save branches.
fn Network.release_buffers(edit self) {
  proved require @trying.size == 0 and @moved.size == 0 and @starts.is_empty()
  claim @has_no_tails()

  edit stages = @stages
  edit ready = @ready.ids[..@ready.size]
  for place in @tails[at_switch] { stages.prefetch_buffer(ready[place] - 1) }
  for place in @tails[inbox] { stages.prefetch_buffer(ready[place] - 1) }

  // Waking one rival is enough. Whoever takes the buffer next will wake another as it leaves.
  for i, place in @tails[at_switch] {
    invariant every other: Int { stages.phase(other) is not :due | :sent }
    invariant lists_tails(stages, at_switch, @tails[at_switch], i, ready, ready.size)

    ready[place] = stages.leave_buffer(ready[place]) else idle
  }

  for i, place in @tails[inbox] {
    invariant lists_ready(stages, ready, ready.size)
    invariant lists_tails(stages, inbox, @tails[inbox], i, ready, ready.size)

    ready[place] = stages.leave_inbox(ready[place]) else idle
  }

  for i, place in @tails[outbox] {
    invariant lists_tails(
      stages,
      at_switch,
      @tails[at_switch],
      @tails[at_switch].size,
      ready,
      ready.size,
    )
    invariant lists_tails(stages, inbox, @tails[inbox], @tails[inbox].size, ready, ready.size)
    invariant lists_tails(stages, outbox, @tails[outbox], i, ready, ready.size)

    // A host's next packet takes over the place of its last.
    invariant keeps_places(@starts, 0, ready, ready.size)

    id = replace(edit ready[place], idle)
    stages.leave_outbox(id)
    sender = u32((stages.wanted[id] >> @lane_bits) - @fabric.channels.size)
    @receivers[sender].prefetch(@started[sender])
    if @started[sender] < @receivers[sender].size { @starts.push(Start { place, sender }) }
  }

  @outcome.delivered += @tails[inbox].size
  @outcome.total_latency += @tails[inbox].size * @outcome.ticks
  for edit places in @tails { places.clear() }
}

// What happens in a tick. Nearly all of a simulation's time goes here, on decisions that a
// processor can't predict, so they're made by arithmetic where that's possible.
//
// The order of `ready` decides who gets a link or a buffer first, so it's part of the outcome. It
// has the stages that were added as flits were sent, and then those that were added as they
// departed.
part of simulation

// How far ahead in a list of stages to prefetch.
const lookahead = 16

// Flits enter their next buffers first, and only then leave their old ones. So room that's made in
// one tick can't be used until the next, as with the credits of real flow control.
fn Network.tick(edit self) {
  @outcome.ticks += 1
  swap(edit @ready, edit @trying)
  count = @trying.size
  @trying.ids.grow_to(count + lookahead, idle)
  @ready.ids.grow_to(3 * count, idle)
  @moved.ids.grow_to(count + lookahead, idle)
  @tails.ids.grow_to(count, 0)
  if @lane_bits == 0 and @settings.depth > 1 {
    @send_streams()
    @depart(has_gaps: false)
  } else {
    @send()
    @depart(has_gaps: true)
  }

  @release_buffers()
  if not @starts.is_empty() { @start_packets() }
}

// A stage whose link is busy stays ready, and one that gets a flit while it's empty becomes so.
simd fn Network.send(edit self) {
  (now, full, lane_bits) = (@outcome.ticks, is_filling + @settings.depth * flit, @lane_bits)
  trying = @trying.ids[..@trying.size]
  edit states = @states[..]
  wanted = @wanted[..states.size]
  edit used_at = @used_at[..]
  edit ready = @ready.ids[..trying.size]
  edit moved = @moved.ids[..trying.size]
  if states.size > StageId.max_value() { panic("every stage has an id") }

  var ready_size: Size = 0, moved_size: Size = 0
  for id in trying {
    ahead = states[Int(id) + 1]
    link = wanted[id] >> lane_bits
    is_free = used_at[link] != now
    if ahead & is_filling != 0 {
      moves = Int((ahead < full) & is_free)
      sleeps = Int(is_free) ^ moves
      used_at[link] = now & (sleeps - 1)
      states[Int(id) + 1] = (ahead | (sleeps * feeder_sleeps)) + moves * flit
      moved[moved_size] = id
      moved_size += moves
      ready[ready_size] = id + u32(moves)
      ready_size += Int((not is_free) | (ahead & -flit == is_filling))
    } else if not is_free {
      ready[ready_size] = id
      ready_size += 1
    } else if @buffers.take_or_wait(wanted[id], id) {
      used_at[link] = now
      @outcome.total_latency -= now * Int(states[id] & is_outbox != 0)
      states[id + 1] = ahead + flit + is_filling
      (moved[moved_size], ready[ready_size]) = (id, id + 1)
      (moved_size, ready_size) = (moved_size + 1, ready_size + 1)
      @buffers.prefetch(wanted[id + 1])
    }
  }

  (@ready.size, @moved.size) = (ready_size, moved_size)
}

// The same for one lane, with room for two flits or more. Then a packet's flits follow its first
// without a gap, and have the link to themselves. In `trying` they're behind every first flit that
// could find them using it, so a link is only ever busy with a flit that has just taken its buffer.
fn Network.send_streams(edit self) {
  (full, count) = (is_filling + @settings.depth * flit, @trying.size)
  trying = @trying.ids[..count + lookahead]
  edit states = @states[..]
  wanted = @wanted[..states.size]
  edit moved = @moved.ids[..count]
  edit ready = @ready.ids[..count]
  var moved_size: Size = 0, ready_size: Size = 0, departures = 0
  for i in 0..count {
    states.prefetch(trying[i + lookahead])
    id = trying[i]
    ahead = states[Int(id) + 1]
    moved[moved_size] = id
    if ahead & is_filling != 0 {
      moves = Int(ahead < full)
      states[Int(id) + 1] = (ahead | feeder_sleeps) + moves * (flit - feeder_sleeps)
      moved_size += moves
    } else if @buffers.is_just_taken(wanted[id]) {
      ready[ready_size] = id
      ready_size += 1
    } else if @buffers.take_or_wait(wanted[id], id) {
      departures += Int(states[id] & is_outbox != 0)
      states[id + 1] = ahead + flit + is_filling
      ready[ready_size] = id + 1
      (moved_size, ready_size) = (moved_size + 1, ready_size + 1)
    }
  }

  for id in ready[..ready_size] {
    @buffers.settle(wanted[id - 1])
    @buffers.prefetch(wanted[id])
  }

  @outcome.total_latency -= @outcome.ticks * departures
  (@ready.size, @moved.size) = (ready_size, moved_size)
}

// A stage stays ready if it has another flit, and wakes its feeder. One that has sent its last flit
// keeps a place, for `release_buffers` to give to whichever stage follows from that.
inline fn Network.depart(edit self, has_gaps: Bool) {
  (count, first) = (@moved.size, @ready.size)
  moved = @moved.ids[..count + lookahead]
  edit states = @states[..]
  edit ready = @ready.ids[first..first + 2 * count]
  edit tails = @tails.ids[..count]
  var size: Size = 0, tails_size: Size = 0
  for i in 0..count {
    if not has_gaps { states.prefetch(moved[i + lookahead]) }
    id = moved[i]
    state = states[id]
    ready[size] = id
    if state < 2 * flit {
      @wanted.prefetch(id)
      tails[tails_size] = u32(first + size)
      (tails_size, size) = (tails_size + 1, size + 1)
      continue
    }

    states[id] = (state - flit) & ~feeder_sleeps
    size += Int(not has_gaps or state & -flit != is_filling + flit)
    ready[size] = id - 1
    size += Int(state & feeder_sleeps != 0)
  }

  (@ready.size, @tails.size) = (first + size, tails_size)
}

// Deals with the stages that a last flit has left. It sorts them by kind first, to save branches.
fn Network.release_buffers(edit self) {
  edit tails = @tails.ids[..@tails.size]
  edit states = @states[..]
  wanted = @wanted[..states.size]
  edit ready = @ready.ids[..]
  @outboxes.grow_to(tails.size, 0)
  @inboxes.grow_to(tails.size, 0)
  var outboxes: Size = 0, inboxes: Size = 0, holders: Size = 0
  for i in 0..tails.size {
    place = tails[i]
    id = ready[place]
    state = replace(edit states[id], 0)
    states[Int(id) + 1] -= is_filling
    @buffers.prefetch(wanted[Int(id) - 1])
    (@outboxes[outboxes], @inboxes[inboxes], tails[holders]) = (place, id, place)
    outboxes += Int(state & is_outbox != 0)
    holders += Int(state & is_outbox == 0)
    inboxes += Int(state & is_inbox != 0)
  }

  // Waking one rival is enough. Whoever takes the buffer next will wake another as it leaves.
  for place in tails[..holders] {
    ready[place] = @buffers.release(wanted[ready[place] - 1]) else idle
  }

  for place in @outboxes[..outboxes] {
    sender = u32((wanted[ready[place]] >> @lane_bits) - @fabric.channels.size)
    ready[place] = idle
    @receivers[sender].prefetch(@started[sender])
    if @started[sender] < @receivers[sender].size { @starts.push(Start { place, sender }) }
  }

  for id in @inboxes[..inboxes] {
    if replace(edit states[id + 1], 0) != bottomless - is_filling + @settings.flits * flit {
      panic("a flit was lost or repeated")
    }

    row_size = wanted[id + 1]
    @spare_rows[row_size].push(id + 2 - row_size)
  }

  @outcome.delivered += inboxes
  @outcome.total_latency += inboxes * @outcome.ticks
}

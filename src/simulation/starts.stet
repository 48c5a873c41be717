// Starts packets, by laying out a row of stages for each.
part of simulation

// A packet that's about to start, with the place in `ready` that's kept for it.
type Start {
  place: Size,
  sender: u32,
  receiver: u32 = 0,
  switch: SwitchId = 0,  // as far as its route has been followed
  home: SwitchId = 0,    // the receiver's
  hops: u32 = 0,
  stage: StageId = 0,  // the next one to fill in
  lane: Lane = 0,
}

// Lays out a row for each of `starts`. Each lookup in the tables misses the cache, so the routes
// are followed side by side, which lets the misses overlap.
fn Network.start_packets(edit self) {
  (channels, hosts, lane_bits) = (@fabric.channels.size, @fabric.hosts.size, @lane_bits)
  edit starts = @starts[..]
  for edit start in starts {
    start.receiver = @receivers[start.sender][@started[start.sender]]
    @started[start.sender] += 1
    start.switch = @homes[start.sender]
    start.home = @homes[start.receiver]
    @columns.prefetch(start.receiver)
  }

  var unfinished = List<u32>.filled(starts.size, 0), count: Size = 0
  for i, edit start in starts {
    column = @columns[start.receiver]
    column.exits.prefetch(start.switch)
    if lane_bits > 0 { start.lane = column.lane(start.switch) }
    unfinished[count] = u32(i)
    count += Int(start.switch != start.home)
  }

  @hops.clear()
  while count > 0 {
    round = @hops.size
    for i in unfinished[..count] {
      channel = @columns[starts[i].receiver].channel(@fabric, starts[i].switch)
      @fabric.far_ends.prefetch(channel)
      @hops.push((i, channel))
    }

    count = 0
    for (i, channel) in @hops[round..] {
      edit start = starts[i]
      start.switch = @fabric.far_ends[channel]
      start.hops += 1
      @columns[start.receiver].exits.prefetch(start.switch)
      unfinished[count] = i
      count += Int(start.switch != start.home)
    }
  }

  for edit start in starts {
    size = Int(start.hops) + 4
    @spare_rows.grow_to(size + 1, [])
    outbox = @spare_rows[size].pop() else {
      @states.grow_by(size, 0)
      @wanted.grow_by(size, 0)
      StageId(@states.size - size)
    }

    // A row's states are all 0 when it's new, and again when its packet has arrived.
    edit states = @states[outbox..outbox + size]
    states[0] = @settings.flits * flit + is_outbox
    states[size - 2] = is_inbox
    states[size - 1] = bottomless

    edit wanted = @wanted[outbox..outbox + size]
    wanted[0] = buffer_id(channels + start.sender, start.lane, lane_bits)
    wanted[size - 3] = buffer_id(channels + hosts + start.receiver, start.lane, lane_bits)
    wanted[size - 2] = buffer_id(channels + 2 * hosts + start.receiver, 0, lane_bits)
    wanted[size - 1] = u32(size)
    @buffers.prefetch(wanted[0])
    @ready.ids[start.place] = outbox
    start.stage = outbox + 1
  }

  for (i, channel) in @hops {
    @wanted[starts[i].stage] = buffer_id(channel, starts[i].lane, lane_bits)
    starts[i].stage += 1
  }

  @starts.clear()
}

// Starts packets, by laying out a row of stages for each.
part of simulation

// A packet that's about to start, with the place in `ready` that's kept for it.
type Start { place: Size, sender: u32 }

// A packet's route, as far as it has been followed.
type Route {
  buffers: List<BufferId> = [],
  receiver: u32 = 0,
  home: SwitchId = 0,  // the receiver's
  lane: Lane = 0,
  channel: ChannelId = 0,  // the latest
  switch: SwitchId = 0,
}

// Finds the route of each of `starts`. Each lookup in the tables misses the cache, so the routes
// are followed side by side, which lets the misses overlap.
fn Network.find_routes(edit self) {
  (channels, lane_bits) = (@fabric.channels.size, @lane_bits)
  @routes.grow_to(@starts.size, Route {})
  edit routes = @routes[..@starts.size]
  for i, edit route in routes {
    sender = @starts[i].sender
    route.receiver = @receivers[sender][@started[sender]]
    @started[sender] += 1
    (route.switch, route.home) = (@homes[sender], @homes[route.receiver])
    @columns.prefetch(route.receiver)
  }

  var unfinished = List<u32>.filled(routes.size, 0), count: Size = 0
  for i, edit route in routes {
    column = @columns[route.receiver]
    column.exits.prefetch(route.switch)
    if @settings.lane_count is not none { route.lane = column.lane(route.switch) }
    route.buffers.clear()
    route.buffers.push(buffer_id(channels + @starts[i].sender, route.lane, lane_bits))
    unfinished[count] = u32(i)
    count += Int(route.switch != route.home)
  }

  while count > 0 {
    round = replace(edit count, 0)
    for i in unfinished[..round] {
      edit route = routes[i]
      route.channel = @columns[route.receiver].channel(@fabric, route.switch)
      @fabric.far_ends.prefetch(route.channel)
    }

    for place in 0..round {
      i = unfinished[place]
      edit route = routes[i]
      route.buffers.push(buffer_id(route.channel, route.lane, lane_bits))
      route.switch = @fabric.far_ends[route.channel]
      @columns[route.receiver].exits.prefetch(route.switch)
      unfinished[count] = i
      count += Int(route.switch != route.home)
    }
  }
}

fn Network.start_packets(edit self) {
  proved require @trying.size == 0
    and @moved.size == 0
    and every places in @tails { places.is_empty() }
  claim @is_between_ticks()

  @find_routes()
  (channels, hosts, lane_bits) = (@fabric.channels.size, @fabric.hosts.size, @lane_bits)
  for i, start in @starts {
    invariant every id: Int { @stages.phase(id) is not :due | :sent | :leaving }
    invariant lists_ready(@stages, @ready.ids, @ready.size)
    invariant keeps_places(@starts, i, @ready.ids, @ready.size)

    edit route = @routes[i]
    route.buffers.push(buffer_id(channels + hosts + route.receiver, route.lane, lane_bits))
    route.buffers.push(buffer_id(channels + 2 * hosts + route.receiver, 0, lane_bits))
    @ready.ids[start.place] = @stages.add_packet(route.buffers)
  }

  @starts.clear()
}

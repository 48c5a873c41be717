// Starts packets, by laying out a row of stages for each.
part of simulation

// A packet that's about to start, with the place in `ready` that's kept for it.
type Start { place: Size, sender: u32 }

// A packet's route, as far as it has been followed.
type Route {
  buffers: List<BufferId> = [],
  sender: u32 = 0,
  receiver: u32 = 0,
  home: SwitchId = 0,  // the receiver's
  lane: Lane = 0,
  channel: ChannelId = 0,  // the latest
  switch: SwitchId = 0,
}

// Finds the route of each of `starts`. Each lookup in the tables misses the cache, so the routes
// are followed side by side, which lets the misses overlap.
fn Network.find_routes(edit self) {
  claim @starts.size <= @routes.size and every route in @routes[..@starts.size] {
    route.is_right_so_far(@setup()) and route.switch == route.home
  }

  spec setup = @setup()
  (channels, lane_bits) = (@fabric.channels.size, @lane_bits)
  @routes.grow_to(@starts.size, Route {})
  edit routes = @routes[..@starts.size]
  for i, edit route in routes {
    invariant every done in routes[..i] { done.is_at_sender(setup) }

    sender = @starts[i].sender
    (route.sender, route.receiver) = (sender, @receivers[sender][@started[sender]])
    @started[sender] += 1
    (route.switch, route.home) = (@homes[sender], @homes[route.receiver])
    @columns.prefetch(route.receiver)
  }

  var unfinished = List<u32>.filled(routes.size, 0), count: Size = 0
  for i, edit route in routes {
    invariant every later in i..routes.size { routes[later].is_at_sender(setup) }
    invariant every done in 0..i { routes[done].is_right_so_far(setup) }
    invariant rises(unfinished, 0, count, i)
    invariant every done in 0..i { is_done_or_in(routes, done, unfinished, 0, count) }

    column = @columns[route.receiver]
    column.exits.prefetch(route.switch)
    route.lane = if @settings.lane_count is none { 0 } else { column.lane(route.switch) }
    route.buffers.clear()
    route.buffers.push(buffer_id(channels + route.sender, route.lane, lane_bits))
    unfinished[count] = u32(i)
    count += Int(route.switch != route.home)
  }

  while count > 0 {
    invariant rises(unfinished, 0, count, routes.size)
    invariant are_under_way(routes, setup, unfinished, count)

    round = replace(edit count, 0)
    for place, i in unfinished[..round] {
      invariant are_under_way(routes, setup, unfinished, round)
      invariant every j in 0..place { routes[unfinished[j]].has_next_channel(setup) }

      edit route = routes[i]
      route.channel = @columns[route.receiver].channel(@fabric, route.switch)
      @fabric.far_ends.prefetch(route.channel)
    }

    for place in 0..round {
      spec next = if place < round { Int(unfinished[place]) } else { routes.size }

      invariant count <= place and rises(unfinished, 0, count, next)
      invariant rises(unfinished, place, round, routes.size)
      invariant every each in routes { each.is_right_so_far(setup) }
      invariant every k in 0..routes.size {
        is_done_or_in(routes, k, unfinished, 0, count)
          or is_done_or_in(routes, k, unfinished, place, round)
      }

      invariant every j in place..round { routes[unfinished[j]].has_next_channel(setup) }

      i = unfinished[place]
      edit route = routes[i]
      route.buffers.push(buffer_id(route.channel, route.lane, lane_bits))
      route.switch = @fabric.far_ends[route.channel]
      @columns[route.receiver].exits.prefetch(route.switch)
      unfinished[count] = i
      count += Int(route.switch != route.home)
    }
  }
}

fn Network.start_packets(edit self) {
  proved require @trying.size == 0 and @moved.size == 0 and @has_no_tails()
  claim @is_between_ticks()

  @find_routes()
  spec setup = @setup()
  (channels, hosts, lane_bits) = (@fabric.channels.size, @fabric.hosts.size, @lane_bits)
  for i, start in @starts {
    invariant every id: Int { @stages.phase(id) is not :due | :sent | :leaving }
    invariant keeps_places(@starts, i, @ready.ids, @ready.size)

    invariant @starts.size <= @routes.size and every later in i..@starts.size {
      @routes[later].is_right_so_far(setup) and @routes[later].switch == @routes[later].home
    }

    edit route = @routes[i]
    route.buffers.push(buffer_id(channels + hosts + route.receiver, route.lane, lane_bits))
    route.buffers.push(buffer_id(channels + 2 * hosts + route.receiver, 0, lane_bits))
    prove is_route_between(setup, route.sender, route.receiver, route.buffers)
    prove is_route(setup, route.buffers)
    @ready.ids[start.place] = @stages.add_packet(route.buffers)
  }

  @starts.clear()
}

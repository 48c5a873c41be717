// How the lists of a tick agree with the phases of the stages, and what holds of a route while it's
// being found.
part of simulation

spec fn has_no_repeats(ids: [StageId], from: Int, to: Int) -> Bool {
  0 <= from <= to <= ids.size and every j in from..to {
    every i in from..j { ids[i] != ids[j] or ids[j] == idle }
  }
}

spec fn has_all(stages: Stages, phase: Phase, ids: [StageId], from: Int, to: Int) -> Bool {
  has_no_repeats(ids, from, to) and every id: Int {
    if stages.phase(id) == phase {
      any i in from..to { ids[i] == id }
    }
  }
}

// Only a stage that's to be tried may be `idle`.
spec fn lists(stages: Stages, phase: Phase, ids: [StageId], from: Int, to: Int) -> Bool {
  has_all(stages, phase, ids, from, to) and every i in from..to {
    stages.phase(ids[i]) == phase or (ids[i] == idle and phase is :due)
  }
}

// A stage whose last flit is leaving keeps a place among the ready ones.
spec fn lists_ready(stages: Stages, ids: [StageId], size: Int) -> Bool {
  has_all(stages, :ready, ids, 0, size)
    and every i in 0..size { stages.phase(ids[i]) is :ready | :leaving or ids[i] == idle }
}

spec fn lists_tails(
  stages: Stages,
  role: Int,
  places: [u32],
  from: Int,
  ready: [StageId],
  size: Int,
) -> Bool {
  0 <= from <= places.size
    and size <= ready.size
    and (every j in from..places.size {
      places[j] < size
        and stages.phase(ready[places[j]]) is :leaving
        and stages.role_of(ready[places[j]]) == role
        and every i in from..j { places[i] < places[j] }
    })
    and every id: Int {
      if stages.phase(id) is :leaving and stages.role_of(id) == role {
        any j in from..places.size { ready[places[j]] == id }
      }
    }
}

// Each packet that's about to start has a place of its own.
spec fn keeps_places(starts: [Start], from: Int, ready: [StageId], size: Int) -> Bool {
  0 <= from and size <= ready.size and every j in from..starts.size {
    starts[j].place < size
      and ready[starts[j].place] == idle
      and every i in from..j { starts[i].place != starts[j].place }
  }
}

spec fn Route.is_begun(self, setup: Setup) -> Bool {
  is_sent(setup, @sender, @receiver) and setup.fabric.hosts.get(@receiver)?.switch == @home
}

spec fn Route.is_at_sender(self, setup: Setup) -> Bool {
  @is_begun(setup) and setup.fabric.hosts.get(@sender)?.switch == @switch
}

spec fn Route.is_right_so_far(self, setup: Setup) -> Bool {
  @is_begun(setup)
    and leads_to(setup, @sender, @receiver, @buffers, @switch)
    and @lane == lane_for(setup, setup.columns[@receiver], setup.fabric.hosts[@sender])
}

spec fn Route.has_next_channel(self, setup: Setup) -> Bool {
  setup.columns.get(@receiver) is some(column)
    and @channel == column.channel_at(setup.fabric, @switch)
}

spec fn rises(places: [u32], from: Int, to: Int, limit: Int) -> Bool {
  0 <= from <= to <= places.size and every j in from..to {
    places[j] < limit and every i in from..j { places[i] < places[j] }
  }
}

spec fn is_done_or_in(routes: [Route], i: Int, places: [u32], from: Int, to: Int) -> Bool {
  0 <= i < routes.size
    and 0 <= from
    and to <= places.size
    and (routes[i].switch == routes[i].home or any j in from..to { places[j] == i })
}

// Every route is right so far, and those that aren't done are among the first `count` unfinished.
spec fn are_under_way(routes: [Route], setup: Setup, unfinished: [u32], count: Int) -> Bool {
  every i, route in routes {
    route.is_right_so_far(setup) and is_done_or_in(routes, i, unfinished, 0, count)
  }
}

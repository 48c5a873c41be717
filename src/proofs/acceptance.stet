// Why routes that pass the check keep the promises.
part of acceptance

spec fn is_below(rank: [Int], low: Int, high: Int) -> Bool {
  0 <= low < rank.size and 0 <= high < rank.size and rank[low] < rank[high]
}

spec fn climbs_at(
  channels: [Channel],
  next: [ChannelId],
  start: Int,
  rank: [Int],
  hops: Int,
) -> Bool {
  here = switch_after(channels, next, start, hops)
  there = switch_after(channels, next, start, hops + 1)
  if forwards(channels, next, here) and forwards(channels, next, there) {
    is_below(rank, next[here], next[there])
  } else {
    true
  }
}

spec fn climbs(channels: [Channel], next: [ChannelId], start: Int, rank: [Int]) -> Bool {
  every hops: Int {
    if hops >= 0 { climbs_at(channels, next, start, rank, hops) }
  }
}

spec fn is_sound_route(
  fabric: Fabric,
  column: Column,
  source: SwitchId,
  home: SwitchId,
  island: [SwitchId],
  ranks: [List<Int>],
) -> Bool {
  (channels, next) = (fabric.channels, column.channels(fabric))
  column.exit_at(home) == 0
    and column.lane_at(source) < ranks.size
    and climbs(channels, next, source, ranks[column.lane_at(source)])
    and (island.get(source) != island.get(home) or arrives(channels, next, source, home))
}

spec fn has_sound_routes(
  fabric: Fabric,
  columns: [Column],
  island: [SwitchId],
  ranks: [List<Int>],
) -> Bool {
  columns.size == fabric.hosts.size and every id, receiver in fabric.hosts {
    every sender in fabric.hosts {
      is_sound_route(fabric, columns[id], sender.switch, receiver.switch, island, ranks)
    }
  }
}

spec fn keeps_to_islands(channels: [Channel], island: [SwitchId]) -> Bool {
  every channel in channels { island.get(channel.from) == island.get(channel.to) }
}

proof fn stays_put(channels: [Channel], next: [ChannelId], start: Int, hops: Int, later: Int) {
  require 0 <= hops <= later
  require not forwards(channels, next, switch_after(channels, next, start, hops))
  claim switch_after(channels, next, start, later) == switch_after(channels, next, start, hops)
  decreases later

  if later > hops { stays_put(channels, next, start, hops, later - 1) }
}

proof fn path_keeps_to_island(channels: [Channel], island: [SwitchId], path: [SwitchId], i: Int) {
  require keeps_to_islands(channels, island), is_path(channels, path), 0 <= i < path.size
  claim island.get(path[i]) == island.get(path[0])
  decreases i

  if i > 0 { path_keeps_to_island(channels, island, path, i - 1) }
}

// For as long as a packet is forwarded, the ports take it the same way as the channels.
proof fn ports_follow_channels(
  fabric: Fabric,
  column: Column,
  start: SwitchId,
  destination: Int,
  hops: Int,
) {
  spec (channels, next) = (fabric.channels, column.channels(fabric))

  require 0 <= destination < fabric.hosts.size, 0 <= hops
  require column.exit_at(fabric.hosts[destination].switch) == 0
  require hops == 0 or forwards(channels, next, switch_after(channels, next, start, hops - 1))

  claim place_after(fabric, column, fabric.hosts[destination], start, hops) is :switch(switch)
    and switch == switch_after(channels, next, start, hops)

  decreases hops

  if hops > 0 {
    ports_follow_channels(fabric, column, start, destination, hops - 1)
  }
}

proof fn last_port_delivers(
  fabric: Fabric,
  column: Column,
  start: SwitchId,
  destination: Int,
  hops: Int,
) {
  spec (channels, next) = (fabric.channels, column.channels(fabric))

  require 0 <= destination < fabric.hosts.size, 0 <= hops <= next.size
  require column.exit_at(fabric.hosts[destination].switch) == 0
  require switch_after(channels, next, start, hops) == fabric.hosts[destination].switch

  claim delivers(fabric, column, start, destination)

  decreases hops

  if hops == 0 or forwards(channels, next, switch_after(channels, next, start, hops - 1)) {
    ports_follow_channels(fabric, column, start, destination, hops)
    prove place_after(fabric, column, fabric.hosts[destination], start, hops + 1)
      == :host(destination)
  } else {
    last_port_delivers(fabric, column, start, destination, hops - 1)
  }
}

proof fn arrival_delivers(fabric: Fabric, column: Column, start: SwitchId, destination: Int) {
  spec (channels, next) = (fabric.channels, column.channels(fabric))

  require 0 <= destination < fabric.hosts.size
  require column.exit_at(fabric.hosts[destination].switch) == 0
  require arrives(channels, next, start, fabric.hosts[destination].switch)

  claim delivers(fabric, column, start, destination)

  prove every hops in 0..=next.size {
    if switch_after(channels, next, start, hops) == fabric.hosts[destination].switch {
      delivers(fabric, column, start, destination)
    }
  } by {
    last_port_delivers(fabric, column, start, destination, hops)
  }
}

proof fn sound_routes_connect(
  working: [Channel],
  fabric: Fabric,
  columns: [Column],
  island: [SwitchId],
  ranks: [List<Int>],
) {
  require has_sound_routes(fabric, columns, island, ranks), keeps_to_islands(working, island)
  claim connects_reachable_pairs(working, fabric, columns)

  prove every path: List<SwitchId> {
    if is_path(working, path) { island.get(path[path.size - 1]) == island.get(path[0]) }
  } by {
    path_keeps_to_island(working, island, path, path.size - 1)
  }

  prove every id, receiver in fabric.hosts {
    every sender in fabric.hosts {
      if arrives(fabric.channels, columns[id].channels(fabric), sender.switch, receiver.switch) {
        delivers(fabric, columns[id], sender.switch, id)
      }
    }
  } by {
    arrival_delivers(fabric, columns[id], sender.switch, id)
  }
}

proof fn is_no_cycle(
  fabric: Fabric,
  columns: [Column],
  island: [SwitchId],
  ranks: [List<Int>],
  lane: Lane,
  chain: [ChannelId],
) {
  require has_sound_routes(fabric, columns, island, ranks)
  claim not is_cycle(fabric, columns, lane, chain)

  if is_cycle(fabric, columns, lane, chain) {
    // Each wait climbs, so the chain can't end at the rank where it began.
    prove every i in 1..chain.size { is_below(ranks[lane], chain[i - 1], chain[i]) }
  }
}

proof fn sound_routes_have_no_cycle(
  fabric: Fabric,
  columns: [Column],
  island: [SwitchId],
  ranks: [List<Int>],
) {
  require has_sound_routes(fabric, columns, island, ranks)
  claim has_no_cycle(fabric, columns)

  prove every lane: Lane {
    every chain: List<ChannelId> { not is_cycle(fabric, columns, lane, chain) }
  } by {
    is_no_cycle(fabric, columns, island, ranks, lane, chain)
  }
}

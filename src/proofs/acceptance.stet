// Why routes that pass the check keep the promises.
part of acceptance

spec fn is_below(rank: [Int], low: Int, high: Int) -> Bool {
  0 <= low < rank.size and 0 <= high < rank.size and rank[low] < rank[high]
}

spec fn climbs_at(
  channels: [Channel],
  next: [ChannelId],
  start: Int,
  rank: [Int],
  hops: Int,
) -> Bool {
  here = switch_after(channels, next, start, hops)
  there = switch_after(channels, next, start, hops + 1)
  if forwards(channels, next, here) and forwards(channels, next, there) {
    is_below(rank, next[here], next[there])
  } else {
    true
  }
}

spec fn climbs(channels: [Channel], next: [ChannelId], start: Int, rank: [Int]) -> Bool {
  every hops: Int {
    if hops >= 0 { climbs_at(channels, next, start, rank, hops) }
  }
}

spec fn is_sound_route(
  fabric: Fabric,
  column: Column,
  source: SwitchId,
  home: SwitchId,
  island: [SwitchId],
  ranks: [List<Int>],
) -> Bool {
  (channels, next) = (fabric.channels, column.next(fabric))
  column.lane(source) < ranks.size
    and climbs(channels, next, source, ranks[column.lane(source)])
    and (island.get(source) != island.get(home) or arrives(channels, next, source, home))
}

spec fn has_sound_routes(
  fabric: Fabric,
  columns: [Column],
  island: [SwitchId],
  ranks: [List<Int>],
) -> Bool {
  columns.size == fabric.hosts.size and every id, receiver in fabric.hosts {
    every sender in fabric.hosts {
      is_sound_route(fabric, columns[id], sender.switch, receiver.switch, island, ranks)
    }
  }
}

spec fn keeps_to_islands(channels: [Channel], island: [SwitchId]) -> Bool {
  every channel in channels { island.get(channel.from) == island.get(channel.to) }
}

proof fn stays_put(channels: [Channel], next: [ChannelId], start: Int, hops: Int, later: Int) {
  require 0 <= hops <= later
  require not forwards(channels, next, switch_after(channels, next, start, hops))
  claim switch_after(channels, next, start, later) == switch_after(channels, next, start, hops)
  decreases later

  if later > hops { stays_put(channels, next, start, hops, later - 1) }
}

proof fn path_keeps_to_island(channels: [Channel], island: [SwitchId], path: [SwitchId], i: Int) {
  require keeps_to_islands(channels, island), is_path(channels, path), 0 <= i < path.size
  claim island.get(path[i]) == island.get(path[0])
  decreases i

  if i > 0 { path_keeps_to_island(channels, island, path, i - 1) }
}

proof fn sound_routes_connect(
  fabric: Fabric,
  columns: [Column],
  island: [SwitchId],
  ranks: [List<Int>],
) {
  require has_sound_routes(fabric, columns, island, ranks),
    keeps_to_islands(fabric.channels, island)
  claim connects_reachable_pairs(fabric, columns)

  prove every path: List<SwitchId> {
    if is_path(fabric.channels, path) { island.get(path[path.size - 1]) == island.get(path[0]) }
  } by {
    path_keeps_to_island(fabric.channels, island, path, path.size - 1)
  }
}

proof fn is_no_cycle(
  fabric: Fabric,
  columns: [Column],
  island: [SwitchId],
  ranks: [List<Int>],
  lane: Lane,
  chain: [ChannelId],
) {
  require has_sound_routes(fabric, columns, island, ranks)
  claim not is_cycle(fabric, columns, lane, chain)

  if is_cycle(fabric, columns, lane, chain) {
    // Each wait climbs, so the chain can't end at the rank where it began.
    prove every i in 1..chain.size { is_below(ranks[lane], chain[i - 1], chain[i]) }
  }
}

proof fn sound_routes_have_no_cycle(
  fabric: Fabric,
  columns: [Column],
  island: [SwitchId],
  ranks: [List<Int>],
) {
  require has_sound_routes(fabric, columns, island, ranks)
  claim has_no_cycle(fabric, columns)

  prove every lane: Lane {
    every chain: List<ChannelId> { not is_cycle(fabric, columns, lane, chain) }
  } by {
    is_no_cycle(fabric, columns, island, ranks, lane, chain)
  }
}

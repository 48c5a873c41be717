// Decides whether to accept tables, trusting nothing about the code that made them.
//
// That code supplies the evidence: a rank for each buffer, and an island for each switch. If every
// route climbs the ranks, no cycle can exist. If no channel leaves an island, only hosts on the
// same island can reach each other. So the check needs no search.
part proofs/acceptance

import parallel
import ./fabric { Channel, ChannelId, Fabric, Fabrics, SwitchId }
import ./promises {
  arrives, connects_reachable_pairs, delivers, forwards, has_no_cycle, is_cycle, is_path,
  place_after, stays_within, switch_after, turns, waits_for,
}
import ./tables { Column, Lane, no_channel }

pub type Accepted {
  pub readonly fabrics: read Fabrics,
  pub readonly columns: [Column],
  pub readonly lane_count: Size,
}
  // The tables connect every pair of hosts that working cables join, right to the host's port.
  claim connects_reachable_pairs(@fabrics.working.channels, @fabrics.in_use.value, @columns)
  // No buffers can wait on each other in a circle.
  claim has_no_cycle(@fabrics.in_use.value, @columns)
  // Every route is in a lane that exists.
  claim stays_within(@fabrics.in_use.value, @columns, @lane_count)

// `ranks` has a list for each lane, with a rank for each channel.
pub fn accept(fabrics: Fabrics, columns: [Column], ranks: [List<Int>]) -> Accepted? {
  claim if result is some(accepted) {
    accepted.fabrics == fabrics
      and accepted.columns == columns
      and accepted.lane_count == ranks.size
  }

  (working, in_use) = (fabrics.working.value, fabrics.in_use.value)
  island = working.islands()
  sources = in_use.sources()
  if columns.size != in_use.hosts.size { return none }
  if not working.channels.all(channel => island[channel.from] == island[channel.to]) { return none }

  is_sound = parallel.filled_by(columns.size, id => {
    check_column(in_use, columns[id], in_use.hosts[id].switch, sources, island, ranks)
  })

  if is_sound.has(false) { return none }

  proof sound_routes_connect(working.channels, in_use, columns, island, ranks)
  proof sound_routes_have_no_cycle(in_use, columns, island, ranks)
  Accepted { fabrics, columns, lane_count: ranks.size }
}

fn check_column(
  fabric: Fabric,
  column: Column,
  home: SwitchId,
  sources: [SwitchId],
  island: [SwitchId],
  ranks: [List<Int>],
) -> Bool {
  claim if result {
    every source in sources { is_sound_route(fabric, column, source, home, island, ranks) }
  }

  if column.exit(home) != 0 { return false }
  next = column.next(fabric)
  for source in sources {
    rank = ranks.get(column.lane(source)) else return false
    end = climb(fabric.channels, next, source, rank) else return false
    if end != home and island[source] == island[home] { return false }
  }

  true
}

// Follows a route, and returns the switch where it ends. Returns none if it goes astray, or takes
// a channel that doesn't rank above the one before.
fn climb(channels: [Channel], next: [ChannelId], start: SwitchId, rank: [Int]) -> SwitchId? {
  claim if result is some(end) {
    arrives(channels, next, start, end) and climbs(channels, next, start, rank)
  }

  var switch = start, height = Int.min_value()
  for hops in 0..next.size {
    invariant switch == switch_after(channels, next, start, hops)
    invariant every earlier in 0..hops - 1 { climbs_at(channels, next, start, rank, earlier) }
    invariant if hops > 0 {
      before = switch_after(channels, next, start, hops - 1)
      forwards(channels, next, before) and rank.get(next[before]) == height
    }

    id = next[switch]
    if id == no_channel {
      prove every later: Int {
        if later >= 0 { climbs_at(channels, next, start, rank, later) }
      } by {
        if later >= hops { stays_put(channels, next, start, hops, later) }
      }

      return switch
    }

    channel = try channels.get(id)
    if channel.from != switch or rank[id] <= height { return none }
    (switch, height) = (channel.to, rank[id])
  }

  none
}

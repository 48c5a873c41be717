// Sends packets through the tables, a flit at a time, by wormhole switching: a packet's first flit
// takes one buffer after another, and each is held until its last flit has left.
//
// In a tick, each direction of a cable carries one flit, for whichever of its lanes has waited
// longest. A flit that can't enter the next buffer sleeps until that buffer changes, so a tick
// costs nothing for the parts of the network that are idle or jammed.
//
// A buffer's flits are all of one packet and in order, so they're only counted. The counts are kept
// with the packet, in a row of *stages* with one for each buffer on its route. So a flit moves by
// changing two neighbors in memory, and the network's own buffers are only visited by a packet's
// first flit and its last.
import ./buffer { Buffers, BufferId, StageId }
import ./fabric { ChannelId, Fabric }
import ./tables { Column, Lane }

pub type Positive = u32 where it > 0, "must be at least 1"

// With a `lane_count` of none, the tables' lanes are ignored and everything shares one.
pub data Settings { flits: Positive, depth: Positive, lane_count: Size? }

pub data Outcome {
  delivered: Int,
  ticks: Int,
  total_latency: Int,  // from a packet's first flit leaving its sender to its last one arriving
  frozen_on: List<ChannelId>,  // a circle of waiting buffers, or empty if everything was delivered
}

// A packet's row has its sender's outbox, a stage for each switch, its receiver's inbox, and an
// empty stage that stands for the receiver itself. The outbox starts out with all of the flits.
type Stage {
  flits: u32 = 0,  // how many are here
  sent: u32 = 0,   // how many have left
  link: u32 = 0,   // what they leave by
  lane: Lane = 0,
  is_asleep: Bool = false,  // until the next stage has room
  is_outbox: Bool = false,
  forwards: Bool = true,  // An inbox doesn't, since its flits leave the network.
}

// A row of stages. When its packet has arrived, it's used again for a route of the same length.
type Row { outbox: StageId, size: Size, left_at: Int = 0 }

// A list that's long enough for whatever a tick adds, so that the hot loops can store an item first
// and then decide, without a branch, whether to count it.
type Batch { ids: List<StageId> = [], size: Size = 0 }

// The links are the channels, then a link from each host, one to each host, and one within each
// host, out of its inbox. The buffers are each link's lanes in turn.
type Network {
  fabric: read Fabric,
  columns: [Column],
  receivers: [List<u32>],
  settings: Settings,
  lanes: Size,
  buffers: Buffers,
  used_at: List<Int>,                // the latest tick in which each link carried a flit
  started: List<u32>,                // how many of each host's packets
  stages: List<Stage> = [Stage {}],  // The first is only there so that an outbox has one before it.
  row_of: List<u32> = [0],
  rows: List<Row> = [],
  spare_rows: List<List<u32>> = [],  // by size
  route: List<u32> = [],
  ready: Batch = Batch {},  // the stages that have a flit and aren't asleep
  trying: Batch = Batch {},
  moved: Batch = Batch {},
  emptied: List<(Size, u32)> = [],  // hosts that start another packet, each with a place in `ready`
  outcome: Outcome = Outcome { delivered: 0, ticks: 0, total_latency: 0, frozen_on: [] },
}

fn Network.new(
  fabric: Fabric,
  columns: [Column],
  receivers: [List<u32>],
  settings: Settings,
) -> Network {
  lanes = settings.lane_count else 1
  links = fabric.channels.size + 2 * fabric.hosts.size
  var network = Network {
    fabric,
    columns,
    receivers,
    settings,
    lanes,
    buffers: Buffers(links * lanes),
    used_at: List.filled(links + fabric.hosts.size, 0),
    started: List.filled(fabric.hosts.size, u32(0)),
  }

  for host, packets in receivers {
    if packets.is_empty() { continue }
    outbox = network.start_packet(u32(host))
    network.ready.ids.push(outbox)
    network.ready.size += 1
  }

  network
}

inline fn wanted_buffer(stage: Stage, lanes: Size) -> BufferId { stage.link * lanes + stage.lane }

// Lays out the row for a host's next packet, and returns its outbox.
fn Network.start_packet(edit self, host: u32) -> StageId {
  receiver = @receivers[host][@started[host]]
  @started[host] += 1
  column = @columns[receiver]
  (channels, hosts) = (@fabric.channels.size, @fabric.hosts.size)
  var switch = @fabric.hosts[host].switch
  lane: Lane = if @settings.lane_count is none { 0 } else { column.lane(switch) }

  @route.clear()
  while switch != @fabric.hosts[receiver].switch {
    channel = column.channel(@fabric, switch)
    @route.push(channel)
    switch = @fabric.channels[channel].to
  }

  outbox = @take_row(@route.size + 4)
  edit row = @stages[outbox..outbox + @route.size + 3]
  row[0] = Stage { flits: @settings.flits, link: u32(channels + host), lane, is_outbox: true }
  for hop, link in @route { row[hop + 1] = Stage { link, lane } }
  row[@route.size + 1] = Stage { link: u32(channels + hosts + receiver), lane }
  row[@route.size + 2] = Stage { link: u32(channels + 2 * hosts + receiver), forwards: false }
  outbox
}

fn Network.take_row(edit self, size: Size) -> StageId {
  @spare_rows.grow_to(size + 1, [])
  if @spare_rows[size].pop() is some(outbox) { return outbox }

  outbox = StageId(@stages.size)
  @stages.grow_by(size, Stage {})
  @row_of.grow_by(size, u32(@rows.size))
  @rows.push(Row { outbox, size })
  outbox
}

// Flits enter their next buffers first, and only then leave their old ones. So room that's made in
// one tick can't be used until the next, as with the credits of real flow control.
fn Network.tick(edit self) {
  @outcome.ticks += 1
  swap(edit @ready, edit @trying)
  @ready.ids.grow_to(3 * @trying.size + 1, 0)
  @moved.ids.grow_to(@trying.size, 0)
  if @lanes == 1 { @send(shares_links: false) } else { @send(shares_links: true) }
  @depart()

  // These lookups miss the cache, and overlap if they're done together.
  for i in 0..@emptied.size {
    (place, host) = @emptied[i]
    outbox = @start_packet(host)
    @ready.ids[place] = outbox
  }

  @emptied.clear()
}

// With one lane, a packet that holds a link's buffer has the link to itself.
inline fn Network.send(edit self, shares_links: Bool) {
  (now, depth, lanes) = (@outcome.ticks, @settings.depth, @lanes)
  edit stages = @stages[..]
  edit used_at = @used_at[..]
  edit ready = @ready.ids[..]
  edit moved = @moved.ids[..]
  var ready_size: Size = 0, moved_size: Size = 0
  for id in @trying.ids[..@trying.size] {
    ahead = stages[Int(id) + 1].flits
    stage = stages[id]
    if (stage.sent == 0) & stage.forwards {
      if used_at[stage.link] == now {
        ready[ready_size] = id
        ready_size += 1
      } else if @buffers.take_or_wait(wanted_buffer(stage, lanes), id) {
        used_at[stage.link] = now
        if stage.is_outbox { @rows[@row_of[id]].left_at = now }
        stages[id + 1].flits = 1
        (moved[moved_size], ready[ready_size]) = (id, id + 1)
        (moved_size, ready_size) = (moved_size + 1, ready_size + 1)
      }

      continue
    }

    is_busy = shares_links and used_at[stage.link] == now
    moves = (ahead < depth) & (not is_busy)
    enters = moves & stage.forwards
    if shares_links { used_at[stage.link] = now * Int(moves | is_busy) }
    stages[id].is_asleep = not (moves | is_busy)
    stages[id + 1].flits = ahead + u32(Int(enters))
    moved[moved_size] = id
    moved_size += Int(moves)
    ready[ready_size] = id + u32(Int(not is_busy))
    ready_size += Int(is_busy | (enters & (ahead == 0)))
  }

  (@ready.size, @moved.size) = (ready_size, moved_size)
}

fn Network.depart(edit self) {
  flits = @settings.flits
  edit stages = @stages[..]
  edit ready = @ready.ids[..]
  var size = @ready.size
  for id in @moved.ids[..@moved.size] {
    left = stages[id].flits - 1
    sent = stages[id].sent + 1
    (stages[id].flits, stages[id].sent) = (left, sent)
    if sent != flits {
      ready[size] = id
      size += Int(left > 0)
      ready[size] = id - 1
      size += Int(stages[id - 1].is_asleep)
      stages[id - 1].is_asleep = false
    } else if stages[id].is_outbox {
      host = u32(stages[id].link - @fabric.channels.size)
      if @started[host] < @receivers[host].size {
        @emptied.push((size, host))
        size += 1
      }
    } else {
      // Waking one rival is enough. Whoever takes the buffer next will wake another as it leaves.
      if @buffers.release(wanted_buffer(stages[id - 1], @lanes)) is some(rival) {
        ready[size] = rival
        size += 1
      }

      if not stages[id].forwards {
        row = @rows[@row_of[id]]
        @outcome.delivered += 1
        @outcome.total_latency += @outcome.ticks - row.left_at
        @spare_rows[row.size].push(row.outbox)
      }
    }
  }

  @ready.size = size
}

// When nothing can move, every flit waits for a buffer that has one too. So following the waits for
// as many steps as there are buffers and outboxes has to end up on a circle.
fn Network.circle_of_waits(self) -> List<ChannelId> {
  var waits_for = Map<BufferId, BufferId>()
  for id, stage in @stages {
    if stage.flits == 0 or stage.is_outbox { continue }
    waits_for[wanted_buffer(@stages[id - 1], @lanes)] = wanted_buffer(stage, @lanes)
  }

  var start = waits_for.keys().min() else panic("a packet vanished")
  for _ in 0..@buffers.size() + @fabric.hosts.size {
    start = waits_for.get(start) else panic("a flit that could move was left asleep")
  }

  var circle = List<ChannelId>(), id = start
  loop {
    circle.push(ChannelId(id / @lanes))
    id = waits_for.get(id) else panic("the walk above has been round the circle")
    if id == start { return circle }
  }
}

// Runs until every packet has arrived or nothing can move. `receivers` has a list for each host,
// of the hosts that it sends a packet to, in order. Each packet needs a route in the tables.
pub fn run(
  fabric: Fabric,
  columns: [Column],
  receivers: [List<u32>],
  settings: Settings,
) -> Outcome {
  var network = Network(fabric, columns, receivers, settings)
  while network.ready.size > 0 { network.tick() }
  if network.outcome.delivered == receivers.sum(packets => packets.size) { return network.outcome }
  Outcome { ..network.outcome, frozen_on: network.circle_of_waits() }
}

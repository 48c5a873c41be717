// The plain simulation, which keeps every flit in a buffer of its own lane and checks it when it
// arrives. The real one has to give just the same outcome.
import ./buffer { Buffer, Flit }
import ../fabric { ChannelId, Fabric }
import ../simulation { Outcome, Positive, Settings }
import ../tables { Column }

// These are positions of hosts.
pub data Packet { sender: u32, receiver: u32 }

type StageId = u32

type Place =
  | outbox(u32)  // in this host, on its way out
  | switch(u32)  // at an input of this switch
  | inbox(u32)   // in this host, on its way in

// A buffer, with what its switch or host keeps beside it.
type Stage {
  buffer: Buffer,
  place: Place,
  // Where the current packet goes from here, and by which link.
  link: u32 = 0,
  target: StageId = 0,
  // Those that sleep on this buffer: the one that its packet comes from, and other packets.
  feeder: StageId? = none,
  rivals: Deque<StageId> = Deque(),
}

type Progress { left_at: Int = 0, received: u32 = 0 }

// The links are the channels, then a link from each host, and then one to each host. The stages are
// each link's lanes in turn, and then the hosts' outboxes.
type Network {
  fabric: read Fabric,
  columns: [Column],
  packets: [Packet],
  settings: Settings,
  lanes: Size,
  stages: List<Stage>,
  used_at: List<Int>,         // the latest tick in which each link carried a flit
  unsent: List<Deque<Size>>,  // each host's packets
  progress: List<Progress>,
  ready: List<StageId> = [],  // the stages that have a flit and aren't asleep
  trying: List<StageId> = [],
  moved: List<StageId> = [],
  outcome: Outcome = Outcome { delivered: 0, ticks: 0, total_latency: 0, frozen_on: [] },
}

// Each flit has its own contents, which its receiver checks.
fn payload(packet: Size, index: u32) -> u64 {
  (u64(packet).rotate_left(32) ^ u64(index)) *% 0x9e37_79b9_7f4a_7c15
}

fn Network.new(
  fabric: Fabric,
  columns: [Column],
  packets: [Packet],
  settings: Settings,
) -> Network {
  lanes = settings.lane_count else 1
  var ends: List<Place> = fabric.channels.map(channel => Place.switch(channel.to))
  for host in fabric.hosts { ends.push(:switch(host.switch)) }
  for id, _ in fabric.hosts { ends.push(:inbox(u32(id))) }

  var stages = List<Stage>()
  for place in ends {
    for _ in 0..lanes { stages.push(Stage { buffer: Buffer(settings.depth), place }) }
  }

  for id, _ in fabric.hosts {
    stages.push(Stage { buffer: Buffer(1), place: :outbox(u32(id)) })
  }

  var unsent = List.filled(fabric.hosts.size, Deque<Size>())
  for id, packet in packets { unsent[packet.sender].push_back(id) }

  var network = Network {
    fabric,
    columns,
    packets,
    settings,
    lanes,
    stages,
    used_at: List.filled(ends.size, 0),
    unsent,
    progress: List.filled(packets.size, Progress {}),
  }

  for id in 0..fabric.hosts.size {
    network.start_packet(StageId(ends.size * lanes + id), u32(id))
  }

  network
}

fn Network.start_packet(edit self, outbox: StageId, host: u32) {
  if @unsent[host].pop_front() is some(packet) { @load_flit(outbox, packet, 0) }
}

fn Network.load_flit(edit self, outbox: StageId, packet: Size, index: u32) {
  is_last = index == @settings.flits - 1
  flit = Flit { packet, index, is_last, payload: payload(packet, index) }
  if not @stages[outbox].buffer.offer(flit) { panic("an outbox is only loaded when it's empty") }
  @arrive(outbox, flit)
}

// Call this when a flit has entered a buffer. A packet's first flit looks up its way on.
fn Network.arrive(edit self, id: StageId, flit: Flit) {
  if @stages[id].buffer.size() == 1 { @ready.push(id) }
  if flit.index != 0 { return }

  packet = @packets[flit.packet]
  column = @columns[packet.receiver]
  channels = @fabric.channels.size
  (link, lane) = match @stages[id].place {
    :inbox(_) => return
    :outbox(host) => {
      chosen = column.lane(@fabric.hosts[host].switch)
      (channels + host, if @settings.lane_count is none { 0 } else { Int(chosen) })
    }
    :switch(switch) if switch == @fabric.hosts[packet.receiver].switch => {
      (channels + @fabric.hosts.size + packet.receiver, id % @lanes)
    }
    :switch(switch) => (Int(column.channel(@fabric, switch)), id % @lanes)
  }

  @stages[id].link = u32(link)
  @stages[id].target = StageId(link * @lanes + lane)
}

// Flits enter their next buffers first, and only then leave their old ones. So room that's made in
// one tick can't be used until the next, as with the credits of real flow control.
fn Network.tick(edit self) {
  @outcome.ticks += 1
  swap(edit @ready, edit @trying)
  @ready.clear()
  @moved.clear()
  for i in 0..@trying.size { @try_to_send(@trying[i]) }
  for i in 0..@moved.size { @depart(@moved[i]) }
}

fn Network.try_to_send(edit self, id: StageId) {
  flit = @stages[id].buffer.front() else panic("a stage that's ready has a flit")
  (link, target) = (@stages[id].link, @stages[id].target)
  if @stages[id].place is :inbox(_) {
    @moved.push(id)
  } else if @used_at[link] == @outcome.ticks {
    @ready.push(id)
  } else if @stages[target].buffer.offer(flit) {
    @used_at[link] = @outcome.ticks
    @moved.push(id)
    @arrive(target, flit)
  } else if flit.index == 0 {
    @stages[target].rivals.push_back(id)
  } else {
    @stages[target].feeder = id
  }
}

fn Network.depart(edit self, id: StageId) {
  edit stage = @stages[id]
  flit = stage.buffer.pop()
  if stage.buffer.size() > 0 { @ready.push(id) }
  if stage.feeder.take() is some(feeder) { @ready.push(feeder) }

  // Waking one rival is enough. Whoever takes the buffer next will wake another as it leaves.
  if flit.is_last and stage.rivals.pop_front() is some(rival) { @ready.push(rival) }

  match stage.place {
    :switch(_) => {}
    :inbox(host) => @receive(host, flit)
    :outbox(host) => {
      if flit.index == 0 { @progress[flit.packet].left_at = @outcome.ticks }
      if flit.is_last {
        @start_packet(id, host)
      } else {
        @load_flit(id, flit.packet, flit.index + 1)
      }
    }
  }
}

fn Network.receive(edit self, host: u32, flit: Flit) {
  edit progress = @progress[flit.packet]
  if host != @packets[flit.packet].receiver { panic("a flit reached the wrong host") }
  if flit.index != progress.received or flit.payload != payload(flit.packet, flit.index) {
    panic("a flit was lost, repeated or changed")
  }

  progress.received += 1
  if flit.is_last {
    @outcome.delivered += 1
    @outcome.total_latency += @outcome.ticks - progress.left_at
  }
}

// When nothing can move, every flit waits for a buffer that has one too. So following the waits for
// as many steps as there are stages has to end up on a circle.
fn Network.circle_of_waits(self) -> List<ChannelId> {
  var start = @stages.find_where(stage => stage.buffer.size() > 0) else panic("a packet vanished")
  for _ in @stages { start = @stages[start].target }

  var circle = List<ChannelId>(), id = start
  loop {
    if @stages[id].buffer.size() == 0 { panic("a flit that could move was left asleep") }
    circle.push(ChannelId(id / @lanes))
    id = @stages[id].target
    if id == start { return circle }
  }
}

// Runs until every packet has arrived or nothing can move. Each packet needs a route in the tables.
pub fn run(fabric: Fabric, columns: [Column], packets: [Packet], settings: Settings) -> Outcome {
  var network = Network(fabric, columns, packets, settings)
  while not network.ready.is_empty() { network.tick() }
  if network.outcome.delivered == packets.size { return network.outcome }
  Outcome { ..network.outcome, frozen_on: network.circle_of_waits() }
}

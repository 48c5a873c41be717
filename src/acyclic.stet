// A graph of turns that refuses any that would close a cycle, without searching all of itself. Its
// nodes are the channels.
//
// Each node has a rank, and every edge leads to a higher one. A new edge that climbs is safe at
// once. For any other, two searches take turns, forward from its head and backward from its tail,
// among the nodes that rank between the two. If they meet, they've found a cycle. If one runs out
// first, the nodes that it saw move past the other end of the edge, and no other rank changes.
// Ranks are far apart, so that there's nearly always room for them there.
//
// The long searches are those that find a cycle, and they keep meeting in the same few places. So
// where one meets becomes a *landmark*, and each node keeps track of the landmarks that it leads to
// and that lead to it. After that, a cycle through a landmark is found with no search at all.
import ./fabric { ChannelId, Fabric }

pub data Edge { tail: ChannelId, head: ChannelId }

// A node's possible neighbors in one direction are `Fan.members` from `first` on, and it has a bit
// for each in the bytes from `byte` on.
type Row { byte: u32, first: u32 }

type Fan {
  rows: List<Row>,  // The last only marks where the bytes end.
  members: List<ChannelId>,
  bits: List<u32>,  // which bit stands for each node, in its neighbors' rows
}

// The edges that a fabric's graphs may have.
pub type Shape { forward: Fan, backward: Fan }

// An edge joins two channels if the `near` end of one is the `far` end of the other. A switch has
// as many channels in as out, so the same bounds suit both directions.
fn Fan.new(fabric: Fabric, near: [u32], far: [u32]) -> Fan {
  var fan = Fan { rows: [], members: List.filled(near.size, ChannelId(0)), bits: [] }
  var counts = List.filled(fabric.switches.size, u32(0)), byte: u32 = 0
  for id, switch in near {
    fan.members[fabric.first_channel[switch] + counts[switch]] = ChannelId(id)
    fan.bits.push(counts[switch])
    counts[switch] += 1

    fan.rows.push(Row { byte, first: fabric.first_channel[far[id]] })
    byte += u32(fabric.channels_from(far[id]).size.ceil_div(8))
  }

  fan.rows.push(Row { byte, first: 0 })
  fan
}

pub fn Shape.new(fabric: Fabric) -> Shape {
  starts = fabric.channels.map(channel => channel.from)
  Shape {
    forward: Fan(fabric, near: starts, far: fabric.far_ends),
    backward: Fan(fabric, near: fabric.far_ends, far: starts),
  }
}

fn list_set_bits() -> [[u8; 8]; 256] {
  var table = [[u8(0); 8]; 256]
  for byte in 0..256 {
    var count = 0
    for bit in 0..8 {
      if (byte >> bit) & 1 == 0 { continue }
      table[byte][count] = u8(bit)
      count += 1
    }
  }

  table
}

// For each byte, the positions of its set bits.
const set_bits = list_set_bits()

// The edges, the landmarks and the search in one direction. Searches and floods go a level at a
// time, first listing all the level's edges and then sifting them, since neither takes a branch.
type Side {
  edges: List<u8>,
  behind: List<u64>,  // for each node, a bit for each landmark that leads to it in this direction
  queue: List<ChannelId> = [0],
  size: Size = 0,         // how much of the queue is in use
  done: Size = 0,         // how much of it has been expanded
  found: List<u32> = [],  // positions in `Fan.members`
  limit: Int = 0,         // the highest rank to visit
  ceiling: Int = 0,       // the lowest rank that was seen above the limit
}

fn Side.new(fan: Fan) -> Side {
  size = fan.members.size
  Side { edges: List.filled(fan.rows[size].byte, u8(0)), behind: List.filled(size, u64(0)) }
}

// Adds the edge if it's missing, and otherwise removes it.
inline fn Side.flip(edit self, fan: Fan, from: ChannelId, to: ChannelId) {
  bit = fan.bits[to]
  @edges[Int(fan.rows[from].byte) + bit / 8] ^= u8(1) << (bit % 8)
}

// Lists in `found` the neighbors of the rest of the queue, and makes room in the queue for them.
// Returns how many there are.
inline fn Side.find_neighbors(edit self, fan: Fan) -> Size {
  var count: Size = 0
  for node in @queue[@done..@size] {
    var first = fan.rows[node].first
    for bits in @edges[fan.rows[node].byte..fan.rows[Int(node) + 1].byte] {
      if @found.size < count + 8 { @found.grow_to(2 * count + 64, 0) }

      // Only the slots past the set bits can wrap, and they aren't counted.
      edit slots = @found[count..count + 8]
      for k in 0..8 { slots[k] = first +% u32(set_bits[bits][k]) }
      count += bits.count_ones()
      first = first +% 8
    }
  }

  @done = @size
  if @queue.size < @size + count { @queue.grow_to(2 * (@size + count), 0) }
  count
}

inline fn Side.is_finished(self) -> Bool { @done == @size }

// Notes that these landmarks lead to a node, and so to all that it leads to.
inline fn Side.spread(edit self, fan: Fan, start: ChannelId, landmarks: u64) {
  if landmarks & ~@behind[start] != 0 { @flood(fan, start, landmarks) }
}

simd fn Side.flood(edit self, fan: Fan, start: ChannelId, landmarks: u64) {
  @behind[start] |= landmarks
  (@queue[0], @size, @done) = (start, 1, 0)
  while not @is_finished() {
    count = @find_neighbors(fan)
    edit behind = @behind[..]
    edit queue = @queue[..]
    var size: Size = 0
    for position in @found[..count] {
      node = fan.members[position]
      queue[size] = node
      size += Int(landmarks & ~behind[node] != 0)
      behind[node] |= landmarks
    }

    (@size, @done) = (size, 0)
  }
}

// The backward search sees every rank inverted, by a `sign` of -1, so that the same code does both.
// `seen` has a mark for the search that has reached each node, or 0.
inline fn mark_of(sign: Int) -> u8 {
  if sign > 0 { 1 } else { 2 }
}

inline fn signed(rank: Int, sign: Int) -> Int {
  if sign > 0 { rank } else { ~rank }
}

inline fn Side.start(
  edit self,
  edit seen: [u8],
  sign: Int,
  node: ChannelId,
  limit: Int,
  ceiling: Int,
) {
  (@queue[0], @size, @done, @limit, @ceiling) = (node, 1, 0, limit, ceiling)
  seen[node] = mark_of(sign)
}

// Takes the search one level on. Returns a node that the other search has seen.
inline fn Side.expand(edit self, fan: Fan, ranks: [Int], edit seen: [u8], sign: Int) -> ChannelId? {
  count = @find_neighbors(fan)
  edit queue = @queue[..]
  var size = @size, ceiling = @ceiling
  limit = @limit
  for position in @found[..count] {
    node = fan.members[position]
    if seen[node] == mark_of(-sign) {
      @size = size
      return node
    }

    rank = signed(ranks[node], sign)
    is_within = Int(rank <= limit)
    ceiling = min(ceiling, (rank & (is_within - 1)) | (-is_within & Int.max_value()))
    queue[size] = node
    size += is_within & Int(seen[node] == 0)
    seen[node] = mark_of(sign) * u8(is_within)
  }

  (@size, @ceiling) = (size, ceiling)
  none
}

// Gives the nodes of a finished search new ranks between its limit and its ceiling, in the order
// that they had. Returns false, and changes no rank, if there's no room.
inline fn Side.move_past_limit(edit self, edit ranks: [Int], sign: Int, spacing: Int) -> Bool {
  edit nodes = @queue[..@size]
  gap = min(spacing, (@ceiling - @limit) / (nodes.size + 1))
  if gap == 0 { return false }
  if nodes.size > 1 { nodes.sort_by_int(node => signed(ranks[node], sign)) }
  for place, node in nodes { ranks[node] = signed(@limit + (place + 1) * gap, sign) }
  true
}

// Tests pass small values. The ranks are spread over `span`, and may drift out to twice that. A
// search that expands over `long_search` nodes leaves a landmark.
pub data Tuning { span: Int = 1 << 60, long_search: Size = 100 }

pub type Graph {
  ranks: List<Int>,
  seen: List<u8>,
  forward: Side,
  backward: Side,
  landmarks: Size = 0,
  spacing: Int,
  tuning: Tuning,
}

pub fn Graph.new(shape: Shape, tuning: Tuning = Tuning {}) -> Graph {
  size = shape.forward.members.size
  spacing = tuning.span / (size + 1)
  if spacing <= size { panic("the span has room for every node between any two") }
  Graph {
    ranks: List.filled_by(size, node => node * spacing),
    seen: List.filled(size, u8(0)),
    forward: Side(shape.forward),
    backward: Side(shape.backward),
    spacing,
    tuning,
  }
}

pub fn Graph.into_ranks(take self) -> List<Int> { take @ranks }

// The edges from position `start` on close a cycle. If `is_alone`, the first does so by itself.
pub data Clash { start: Size, is_alone: Bool }

// Adds all the edges, or else none. They're the ones that a route lacks, in its order, so the graph
// has none of them, and already leads from each one's head to the next one's tail.
pub inline fn Graph.add(edit self, shape: Shape, edges: [Edge]) -> Clash? {
  if @landmarks > 0 {
    var ahead: u64 = 0
    for start, edge in reverse edges {
      (before, after) = (@forward.behind[edge.tail], @backward.behind[edge.head])
      ahead |= after
      if before & ahead != 0 { return Clash { start, is_alone: before & after != 0 } }
    }
  }

  for start, edge in reverse edges {
    if @ranks[edge.tail] >= @ranks[edge.head] and @reorder(shape, edge) is some(meeting) {
      for added in edges[start + 1..] { @flip(shape, added) }
      @consider_landmark(shape, meeting)
      return Clash { start, is_alone: start == edges.size - 1 }
    }

    @flip(shape, edge)
  }

  if @landmarks > 0 {
    for edge in edges {
      @forward.spread(shape.forward, edge.head, @forward.behind[edge.tail])
    }

    for edge in reverse edges {
      @backward.spread(shape.backward, edge.tail, @backward.behind[edge.head])
    }
  }

  none
}

inline fn Graph.flip(edit self, shape: Shape, edge: Edge) {
  @forward.flip(shape.forward, edge.tail, edge.head)
  @backward.flip(shape.backward, edge.head, edge.tail)
}

fn Graph.consider_landmark(edit self, shape: Shape, meeting: ChannelId) {
  if @forward.done + @backward.done <= @tuning.long_search or @landmarks >= 64 { return }
  bit = u64(1) << @landmarks
  @landmarks += 1
  @forward.flood(shape.forward, meeting, bit)
  @backward.flood(shape.backward, meeting, bit)
}

// Changes the ranks so that the edge climbs, or else returns a node on the cycle that it closes.
simd fn Graph.reorder(edit self, shape: Shape, edge: Edge) -> ChannelId? {
  Edge { tail, head } = edge
  if tail == head { return tail }
  edit ranks = @ranks[..]
  edit seen = @seen[..]
  while ranks[tail] >= ranks[head] {
    @forward.start(edit seen, 1, head, ranks[tail], 2 * @tuning.span)
    @backward.start(edit seen, -1, tail, ~ranks[head], 2 * @tuning.span)
    var meeting: ChannelId? = none
    while meeting is none and not @forward.is_finished() and not @backward.is_finished() {
      meeting = if @forward.size <= @backward.size {
        @forward.expand(shape.forward, ranks, edit seen, 1)
      } else {
        @backward.expand(shape.backward, ranks, edit seen, -1)
      }
    }

    for node in @forward.queue[..@forward.size] { seen[node] = 0 }
    for node in @backward.queue[..@backward.size] { seen[node] = 0 }
    if meeting is not none { return meeting }

    has_moved = if @forward.is_finished() {
      @forward.move_past_limit(edit ranks, 1, @spacing)
    } else {
      @backward.move_past_limit(edit ranks, -1, @spacing)
    }

    if not has_moved { spread_evenly(edit ranks, @spacing) }
  }

  none
}

fn spread_evenly(edit ranks: [Int], spacing: Int) {
  var order = List.filled_by(ranks.size, node => node)
  order.sort_by_int(node => ranks[node])
  for place, node in order { ranks[node] = place * spacing }
}

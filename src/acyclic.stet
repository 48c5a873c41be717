// A graph of turns that refuses any that would close a cycle, without searching all of itself. Its
// nodes are the channels.
//
// Each node has a rank, and every edge leads to a higher one. A new edge that climbs is safe at
// once. For any other, two searches take turns, forward from its head and backward from its tail,
// among the nodes that rank between the two. If they meet, they've found a cycle. If one runs out
// first, the nodes that it saw move past the other end of the edge, and no other rank changes.
// Ranks are far apart, so that there's nearly always room for them there.
//
// The long searches are those that find a cycle, and they keep meeting in the same few places. So
// where one meets becomes a *landmark*, and each node keeps track of the landmarks that it leads to
// and that lead to it. After that, a cycle through a landmark is found with no search at all.
import ./fabric { ChannelId, Fabric }

pub data Edge { tail: ChannelId, head: ChannelId }

// A node's possible neighbors in one direction are `Fan.members` from `first` on, and it has a bit
// for each in the words from `word` on. `bit` is its own, among those of its neighbors' neighbors.
type Row { word: u32, first: u32, bit: u32 }

// The last row only marks where the words end.
type Fan { rows: List<Row>, members: List<ChannelId> }

// The edges that a fabric's graphs may have.
pub type Shape { forward: Fan, backward: Fan }

// An edge joins two channels if the `near` end of one is the `far` end of the other. A switch has
// as many channels in as out, so the same bounds suit both directions.
fn Fan.new(fabric: Fabric, near: [u32], far: [u32]) -> Fan {
  var members = List.filled(near.size, ChannelId(0))
  var counts = List.filled(fabric.switches.size, u32(0))
  var rows = List<Row>(), word: u32 = 0
  for id, switch in near {
    members[fabric.first_channel[switch] + counts[switch]] = ChannelId(id)
    first = fabric.first_channel[far[id]]
    rows.push(Row { word, first, bit: counts[switch] })
    counts[switch] += 1
    word += (fabric.first_channel[far[id] + 1] - first).ceil_div(32)
  }

  rows.push(Row { word, first: 0, bit: 0 })
  Fan { rows, members }
}

pub fn Shape.new(fabric: Fabric) -> Shape {
  starts = fabric.channels.map(channel => channel.from)
  Shape {
    forward: Fan(fabric, near: starts, far: fabric.far_ends),
    backward: Fan(fabric, near: fabric.far_ends, far: starts),
  }
}

inline fn Fan.each_neighbor(self, edges: [u32], node: ChannelId, visit: fn(ChannelId)) {
  var first: Int = @rows[node].first
  for word in @rows[node].word..@rows[Int(node) + 1].word {
    var bits = edges[word]
    while bits != 0 {
      visit(@members[first + bits.trailing_zeros()])
      bits &= bits - 1
    }

    first += 32
  }
}

// The edges, the landmarks and the search in one direction.
type Side {
  edges: List<u32>,
  behind: List<u64>,  // for each node, a bit for each landmark that leads to it in this direction
  queue: List<ChannelId> = [],
  done: Size = 0,    // how much of the queue has been expanded
  limit: Int = 0,    // the highest rank to visit
  ceiling: Int = 0,  // the lowest rank that was seen above the limit
}

fn Side.new(fan: Fan) -> Side {
  size = fan.members.size
  Side { edges: List.filled(fan.rows[size].word, u32(0)), behind: List.filled(size, u64(0)) }
}

// Adds the edge if it's missing, and otherwise removes it.
inline fn Side.flip(edit self, fan: Fan, from: ChannelId, to: ChannelId) {
  bit = fan.rows[to].bit
  @edges[Int(fan.rows[from].word) + bit / 32] ^= u32(1) << (bit % 32)
}

// Notes that these landmarks lead to a node, and so to all that it leads to.
inline fn Side.spread(edit self, fan: Fan, start: ChannelId, landmarks: u64) {
  if landmarks & ~@behind[start] != 0 { @flood(fan, start, landmarks) }
}

fn Side.flood(edit self, fan: Fan, start: ChannelId, landmarks: u64) {
  edit behind = @behind[..]
  edit queue = @queue
  behind[start] |= landmarks
  queue.clear()
  queue.push(start)
  var done: Size = 0
  while done < queue.size {
    fan.each_neighbor(@edges, queue[done], node => {
      if landmarks & ~behind[node] != 0 {
        behind[node] |= landmarks
        queue.push(node)
      }
    })

    done += 1
  }
}

// The backward search sees every rank negated, by a `sign` of -1, so that the same code does both.
// `seen` has the sign of the search that has reached each node, or 0.
inline fn Side.start(
  edit self,
  edit seen: [i8],
  sign: i8,
  node: ChannelId,
  limit: Int,
  ceiling: Int,
) {
  @queue.clear()
  @queue.push(node)
  (@done, @limit, @ceiling) = (0, limit, ceiling)
  seen[node] = sign
}

inline fn Side.is_finished(self) -> Bool { @done == @queue.size }

// Follows the edges of the next node in the queue. Returns a node that the other search has seen.
inline fn Side.expand(edit self, fan: Fan, ranks: [Int], edit seen: [i8], sign: i8) -> ChannelId? {
  var meeting: ChannelId? = none
  from = @queue[@done]
  @done += 1
  edit queue = @queue
  var ceiling = @ceiling
  limit = @limit
  fan.each_neighbor(@edges, from, node => {
    rank = ranks[node] * sign
    if rank > limit {
      ceiling = min(ceiling, rank)
    } else if seen[node] == 0 {
      seen[node] = sign
      queue.push(node)
    } else if seen[node] != sign {
      meeting = node
    }
  })

  @ceiling = ceiling
  meeting
}

// Gives the nodes of a finished search new ranks between its limit and its ceiling, in the order
// that they had. Returns false, and changes no rank, if there's no room.
inline fn Side.move_past_limit(edit self, edit ranks: [Int], sign: i8, spacing: Int) -> Bool {
  gap = min(spacing, (@ceiling - @limit) / (@queue.size + 1))
  if gap == 0 { return false }
  if @queue.size > 1 { @queue.sort_by_int(node => ranks[node] * sign) }
  for place, node in @queue { ranks[node] = (@limit + (place + 1) * gap) * sign }
  true
}

// Tests pass small values. The ranks are spread over `span`, and may drift out to twice that. A
// search that expands over `long_search` nodes leaves a landmark.
pub data Tuning { span: Int = 1 << 60, long_search: Size = 100 }

pub type Graph {
  pub readonly ranks: List<Int>,
  seen: List<i8>,
  forward: Side,
  backward: Side,
  landmarks: Size = 0,
  spacing: Int,
  tuning: Tuning,
}

pub fn Graph.new(shape: Shape, tuning: Tuning = Tuning {}) -> Graph {
  size = shape.forward.members.size
  spacing = tuning.span / (size + 1)
  if spacing <= size { panic("the span has room for every node between any two") }
  Graph {
    ranks: List.filled_by(size, node => node * spacing),
    seen: List.filled(size, i8(0)),
    forward: Side(shape.forward),
    backward: Side(shape.backward),
    spacing,
    tuning,
  }
}

// The edges from position `start` on close a cycle. If `is_alone`, the first does so by itself.
pub data Refusal { start: Size, is_alone: Bool }

// Adds all the edges, or else none. They're the ones that a route lacks, in its order, so the graph
// has none of them, and already leads from each one's head to the next one's tail.
pub inline fn Graph.add(edit self, shape: Shape, edges: [Edge]) -> Refusal? {
  if @landmarks > 0 {
    var ahead: u64 = 0
    for start, edge in reverse edges {
      (before, after) = (@forward.behind[edge.tail], @backward.behind[edge.head])
      ahead |= after
      if before & ahead != 0 { return Refusal { start, is_alone: before & after != 0 } }
    }
  }

  for start, edge in reverse edges {
    if @ranks[edge.tail] >= @ranks[edge.head] and @reorder(shape, edge) is some(meeting) {
      for added in edges[start + 1..] { @flip(shape, added) }
      @consider_landmark(shape, meeting)
      return Refusal { start, is_alone: start == edges.size - 1 }
    }

    @flip(shape, edge)
  }

  if @landmarks > 0 {
    for edge in edges {
      @forward.spread(shape.forward, edge.head, @forward.behind[edge.tail])
    }

    for edge in reverse edges {
      @backward.spread(shape.backward, edge.tail, @backward.behind[edge.head])
    }
  }

  none
}

inline fn Graph.flip(edit self, shape: Shape, edge: Edge) {
  @forward.flip(shape.forward, edge.tail, edge.head)
  @backward.flip(shape.backward, edge.head, edge.tail)
}

fn Graph.consider_landmark(edit self, shape: Shape, meeting: ChannelId) {
  if @forward.done + @backward.done <= @tuning.long_search or @landmarks >= 64 { return }
  bit = u64(1) << @landmarks
  @landmarks += 1
  @forward.flood(shape.forward, meeting, bit)
  @backward.flood(shape.backward, meeting, bit)
}

// Changes the ranks so that the edge climbs, or else returns a node on the cycle that it closes.
simd fn Graph.reorder(edit self, shape: Shape, edge: Edge) -> ChannelId? {
  Edge { tail, head } = edge
  if tail == head { return tail }
  edit ranks = @ranks[..]
  edit seen = @seen[..]
  while ranks[tail] >= ranks[head] {
    @forward.start(edit seen, 1, head, ranks[tail], 2 * @tuning.span)
    @backward.start(edit seen, -1, tail, -ranks[head], 2 * @tuning.span)
    var meeting: ChannelId? = none
    while meeting is none and not @forward.is_finished() and not @backward.is_finished() {
      meeting = if @forward.done <= @backward.done {
        @forward.expand(shape.forward, ranks, edit seen, 1)
      } else {
        @backward.expand(shape.backward, ranks, edit seen, -1)
      }
    }

    for node in @forward.queue { seen[node] = 0 }
    for node in @backward.queue { seen[node] = 0 }
    if meeting is not none { return meeting }

    has_moved = if @forward.is_finished() {
      @forward.move_past_limit(edit ranks, 1, @spacing)
    } else {
      @backward.move_past_limit(edit ranks, -1, @spacing)
    }

    if not has_moved { spread_evenly(edit ranks, @spacing) }
  }

  none
}

fn spread_evenly(edit ranks: [Int], spacing: Int) {
  var order = List.filled_by(ranks.size, node => node)
  order.sort_by_int(node => ranks[node])
  for place, node in order { ranks[node] = place * spacing }
}

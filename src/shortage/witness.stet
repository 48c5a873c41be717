// A directed graph that refuses any edge that would close a cycle, and returns the cycle. It's the
// plainer form of acyclic.stet's graph, and is used to explain a shortage.
//
// Each node has a rank, and every edge leads to a higher one. A new edge that climbs is safe at
// once. For any other, two searches take turns, forward from its head and backward from its tail,
// among the nodes that rank between the two. If they meet, they've found a cycle. If one runs out
// first, the nodes that it saw move past the other end of the edge, and no other rank changes.
// Ranks are far apart, so that there's nearly always room for them there.

pub type Node = u32

// The edges and the search in one direction. The backward search sees every rank negated, by
// `sign`, so that the same code does both.
type Side {
  sign: Int,
  edges: List<List<Node>>,
  queue: List<Node> = [],
  done: Size = 0,    // how much of the queue has been expanded
  work: Size = 0,    // how many edges that took
  limit: Int = 0,    // the highest rank to visit
  ceiling: Int = 0,  // the lowest rank that was seen above the limit
}

// A node has been seen by this search if `search` is the current one's number times a side's sign.
type Mark { rank: Int, search: Int = 0, parent: Node = 0 }

pub type Graph { marks: List<Mark>, forward: Side, backward: Side, span: Int, searches: Int = 0 }

// The ranks are spread over `span`, and may drift out to twice that. Tests pass a small one.
pub fn Graph.new(size: Size, span: Int = 1 << 60) -> Graph {
  require span / (size + 1) > size

  Graph {
    marks: List.filled_by(size, node => Mark { rank: node * (span / (size + 1)) }),
    forward: Side { sign: 1, edges: List.filled(size, List<Node>()) },
    backward: Side { sign: -1, edges: List.filled(size, List<Node>()) },
    span,
  }
}

// Adds the edge and returns none, unless it would close a cycle. Then it returns the path that
// already leads from `head` to `tail`, including both.
pub fn Graph.add(edit self, tail: Node, head: Node) -> List<Node>? {
  if tail == head { return [tail] }
  while @marks[tail].rank >= @marks[head].rank {
    if @search(tail, head) is some((ahead, behind)) {
      return @trail(ahead).reversed() + @trail(behind)
    }

    edit side = if @forward.is_finished() { @forward } else { @backward }
    if not side.move_past_limit(edit @marks, @span / (@marks.size + 1)) { @spread_ranks() }
  }

  @forward.edges[tail].push(head)
  @backward.edges[head].push(tail)
  none
}

// Takes back the newest edge that's still in the graph. The ranks suit the edges that are left.
pub fn Graph.undo(edit self, tail: Node, head: Node) {
  require @forward.edges[tail].last() == head and @backward.edges[head].last() == tail

  _ = @forward.edges[tail].pop()
  _ = @backward.edges[head].pop()
}

// Returns the edge at which the two searches meet, or none as soon as either has finished.
fn Graph.search(edit self, tail: Node, head: Node) -> (Node, Node)? {
  @searches += 1
  @forward.start(edit @marks, @searches, head, @marks[tail].rank, 2 * @span)
  @backward.start(edit @marks, @searches, tail, -@marks[head].rank, 2 * @span)
  while not @forward.is_finished() and not @backward.is_finished() {
    if @forward.work <= @backward.work {
      if @forward.expand(edit @marks, @searches) is some((near, far)) { return (near, far) }
    } else {
      if @backward.expand(edit @marks, @searches) is some((near, far)) { return (far, near) }
    }
  }

  none
}

fn Side.start(edit self, edit marks: [Mark], search: Int, node: Node, limit: Int, ceiling: Int) {
  @queue.clear()
  @queue.push(node)
  (@done, @work, @limit, @ceiling) = (0, 0, limit, ceiling)
  marks[node].search = search * @sign
  marks[node].parent = node
}

fn Side.is_finished(self) -> Bool { @done == @queue.size }

// Follows the edges of the next node in the queue. Returns one that reaches the other search.
fn Side.expand(edit self, edit marks: [Mark], search: Int) -> (Node, Node)? {
  node = @queue[@done]
  ours = search * @sign
  @done += 1
  @work += 1 + @edges[node].size
  for neighbor in @edges[node] {
    edit mark = marks[neighbor]
    rank = mark.rank * @sign
    if rank > @limit {
      @ceiling = min(@ceiling, rank)
    } else if mark.search == -ours {
      return (node, neighbor)
    } else if mark.search != ours {
      mark.search = ours
      mark.parent = node
      @queue.push(neighbor)
    }
  }

  none
}

// Gives the nodes of a finished search new ranks between its limit and its ceiling, in the order
// that they had. Returns false, and changes no rank, if there's no room.
fn Side.move_past_limit(edit self, edit marks: [Mark], spacing: Int) -> Bool {
  gap = min(spacing, (@ceiling - @limit) / (@queue.size + 1))
  if gap == 0 { return false }
  sign = @sign
  @queue.sort_by_int(node => marks[node].rank * sign)
  for place, node in @queue { marks[node].rank = (@limit + (place + 1) * gap) * sign }
  true
}

fn Graph.spread_ranks(edit self) {
  var order = List.filled_by(@marks.size, node => node)
  order.sort_by_int(node => @marks[node].rank)
  for place, node in order { @marks[node].rank = place * (@span / (@marks.size + 1)) }
}

// Returns the nodes by which a search reached this one, from here back to its start.
fn Graph.trail(self, end: Node) -> List<Node> {
  var nodes: List<Node> = [end], node = end
  while @marks[node].parent != node {
    node = @marks[node].parent
    nodes.push(node)
  }

  nodes
}

import random
import ./samples
import ./shortage/witness

// Returns the turns of a short random walk that the graph lacks.
fn new_turns(fabric: Fabric, known: Set<Edge>, edit rng: random.Rng) -> List<Edge> {
  var edges = List<Edge>(), tail = ChannelId(rng.below(fabric.channels.size))
  for _ in 0..1 + rng.below(4) {
    switch = fabric.channels[tail].to
    head =
      ChannelId(rng.between(fabric.first_channel[switch], fabric.first_channel[switch + 1] - 1))
    if not known.has(Edge { tail, head }) { edges.push_unique(Edge { tail, head }) }
    tail = head
  }

  edges
}

// The plainer graph is itself compared with a search from scratch.
fn compare_with_witness(fabric: Fabric, seed: Int, tuning: Tuning) {
  shape = Shape(fabric)
  var graph = Graph(shape, tuning), plain = witness.Graph(fabric.channels.size)
  var rng = random.new(seed), known = Set<Edge>()
  for _ in 0..300 {
    edges = new_turns(fabric, known, edit rng)
    var start = edges.size
    while start > 0 and plain.add(edges[start - 1].tail, edges[start - 1].head) is none {
      start -= 1
    }

    if graph.add(shape, edges) is some(clash) {
      expect clash.start < start
      for edge in edges[start..] { plain.undo(edge.tail, edge.head) }
      edge = edges[clash.start]
      expect not clash.is_alone or plain.add(edge.tail, edge.head) is not none
    } else {
      expect start == 0
      known.extend(edges)
    }

    expect known.all(edge => graph.ranks[edge.tail] < graph.ranks[edge.head])
  }
}

test "turns are refused exactly when they close a cycle" (seed: Int, is_cramped: Bool) {
  fabric = each(samples.torus(4), samples.bundle(40), samples.damaged(seed))
  size = fabric.channels.size
  if size == 0 { return }

  span = if is_cramped { (size + 1) * (size + 1) } else { 1 << 60 }
  compare_with_witness(fabric, seed, Tuning { span, long_search: each(0, 100) })
}

// Each edge points the wrong way at first. A search from scratch would walk the chain every time.
test "a check's work doesn't grow with the graph" {
  size: Size = 20_000
  fabric = samples.ring(size)
  shape = Shape(fabric)
  var graph = Graph(shape)

  // The first channel of each switch but 0 leads to the switch before.
  for switch in 2..size {
    edge = Edge { tail: ChannelId(2 * switch), head: ChannelId(2 * switch - 2) }
    expect graph.add(shape, [edge]) is none and graph.forward.done + graph.backward.done <= 3
  }
}

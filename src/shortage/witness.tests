import random

// The plain version searches the whole list of edges every time.
fn plain_reaches(edges: [(Node, Node)], start: Node, goal: Node) -> Bool {
  var reached = Set.of([start]), size = 0
  while reached.size > size {
    size = reached.size
    for (tail, head) in edges {
      if reached.has(tail) { reached.add(head) }
    }
  }

  reached.has(goal)
}

test "an edge is refused exactly when a plain search finds a way back" (
  seed: Int,
  is_cramped: Bool,
) {
  var rng = random.new(seed), edges = List<(Node, Node)>()
  size: Size = 1 + rng.below(24)
  var graph = if is_cramped { Graph(size, span: (size + 1) * (size + 1)) } else { Graph(size) }
  for _ in 0..100 {
    if rng.chance(0.2) and edges.pop() is some((tail, head)) { graph.undo(tail, head) }

    (tail, head) = (Node(rng.below(size)), Node(rng.below(size)))
    closes_cycle = plain_reaches(edges, head, tail)
    if graph.add(tail, head) is some(path) {
      expect closes_cycle and path.first() == head and path.last() == tail
      expect Set.of(path).size == path.size
      for i in 1..path.size { expect edges.has((path[i - 1], path[i])) }
    } else {
      expect not closes_cycle
      edges.push((tail, head))
    }

    expect edges.all(((low, high)) => graph.marks[low].rank < graph.marks[high].rank)
  }
}

// Each edge points the wrong way at first. A search from scratch would walk the chain every time.
test "a check's work doesn't grow with the graph" {
  size: Size = 20_000
  var graph = Graph(size)
  for node in 1..size {
    expect graph.add(Node(node), Node(node - 1)) is none
    expect graph.forward.work + graph.backward.work <= 3
  }

  searches = graph.searches
  expect graph.add(Node(size - 1), 0) is none and graph.searches == searches
  expect graph.add(0, 2) == [2, 1, 0] and graph.forward.work + graph.backward.work <= 6
}

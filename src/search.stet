// Shortest paths, by Dijkstra's algorithm. The library's version takes 32-bit costs, and ours are
// exact numbers of any size.

import big { Integer }
import ./costs { Costs }
import ./network { Edge, Path }

// The network with its nodes numbered, so that a search doesn't have to look up names.
pub type Atlas {
  names: List<Text> = [],
  numbers: Map<Text, Size> = Map(),
  exits: List<List<Link>> = [],
}

// An edge, and the node at its other end.
data Link { edge: Size, node: Size }

// The shortest paths from one node, by node number. Distances are scaled as Costs.numerators are.
pub type Tree { distances: List<Integer?>, arrivals: List<Link?> }

data Visit { distance: Integer, node: Size }

pub fn Atlas.new(edges: [Edge]) -> Atlas {
  var atlas = Atlas {}
  for index, edge in edges {
    (from, to) = (atlas.add_node(edge.from), atlas.add_node(edge.to))
    atlas.exits[from].push(Link { edge: index, node: to })
    if edge.is_two_way { atlas.exits[to].push(Link { edge: index, node: from }) }
  }

  atlas
}

fn Atlas.add_node(edit self, name: Str) -> Size {
  if @numbers.get(name) is some(number) { return number }
  number = @names.size
  @names.push(name)
  @numbers[name] = number
  @exits.push([])
  number
}

// Whether some edge touches this node.
pub fn Atlas.has(self, name: Str) -> Bool { @numbers.has(name) }

fn Atlas.number(self, name: Str) -> Size {
  @numbers.get(name) else panic("the node is at one end of an edge")
}

// No cost may be negative.
pub fn Atlas.search(self, costs: Costs, start: Str) -> Tree {
  require @has(start)

  var distances = List<Integer?>.filled(@names.size, none)
  var arrivals = List<Link?>.filled(@names.size, none)
  var queue = Heap<Visit>()
  distances[@number(start)] = Integer.from_int(0)
  queue.push(Visit { distance: Integer.from_int(0), node: @number(start) }, is_nearer)
  while queue.pop(is_nearer) is some(visit) {
    if distances[visit.node] != visit.distance { continue }  // A shorter way was found since.
    for exit in @exits[visit.node] {
      distance = visit.distance.add(costs.numerators[exit.edge])
      if distances[exit.node] is some(known) and known.compare(distance) <= 0 { continue }
      distances[exit.node] = distance
      arrivals[exit.node] = Link { edge: exit.edge, node: visit.node }
      queue.push(Visit { distance, node: exit.node }, is_nearer)
    }
  }

  Tree { distances, arrivals }
}

fn is_nearer(a: Visit, b: Visit) -> Bool { a.distance.compare(b.distance) < 0 }

// Returns none if the tree doesn't reach that node.
pub fn Atlas.shortest_path(self, tree: Tree, end: Str) -> Path? {
  require @has(end)

  var node = @number(end)
  if tree.distances[node] is none { return none }
  var nodes: List<Text> = [end], edges = List<Size>()
  while tree.arrivals[node] is some(arrival) {
    node = arrival.node
    nodes.push(@names[node])
    edges.push(arrival.edge)
  }

  Path { nodes: nodes.reversed(), edges: edges.reversed() }
}

// Returns the distance to each node that can be reached, even from a start that no edge touches.
pub fn Atlas.distances_by_name(self, costs: Costs, start: Str) -> Map<Text, Integer> {
  var by_name = Map<Text, Integer>()
  by_name[start] = Integer.from_int(0)
  if not @has(start) { return by_name }
  for node, found in @search(costs, start).distances {
    if found is some(distance) { by_name[@names[node]] = distance }
  }

  by_name
}

// Shortest paths, and those that come close, by Dijkstra's algorithm. The library's version takes
// 32-bit costs, and ours are exact numbers of any size.

import big { Integer }
import ./costs { Costs }
import ./network { Edge, Path }

// The network with its nodes numbered, so that a search doesn't have to look up names.
pub type Atlas {
  names: List<Text> = [],
  numbers: Map<Text, Size> = Map(),
  exits: List<List<Link>> = [],
  entrances: List<List<Link>> = [],
}

// An edge, and the node at its other end.
data Link { edge: Size, node: Size }

// The shortest paths from one node, by node number. Distances are scaled as Costs.numerators are.
pub type Tree { distances: List<Integer?>, arrivals: List<Link?> }

data Visit { distance: Integer, node: Size }

pub fn Atlas.new(edges: [Edge]) -> Atlas {
  var atlas = Atlas {}
  for index, edge in edges {
    (from, to) = (atlas.add_node(edge.from), atlas.add_node(edge.to))
    atlas.add_link(index, from, to)
    if edge.is_two_way { atlas.add_link(index, to, from) }
  }

  atlas
}

fn Atlas.add_link(edit self, edge: Size, from: Size, to: Size) {
  @exits[from].push(Link { edge, node: to })
  @entrances[to].push(Link { edge, node: from })
}

fn Atlas.add_node(edit self, name: Str) -> Size {
  if @numbers.get(name) is some(number) { return number }
  number = @names.size
  @names.push(name)
  @numbers[name] = number
  @exits.push([])
  @entrances.push([])
  number
}

// Whether some edge touches this node.
pub fn Atlas.has(self, name: Str) -> Bool { @numbers.has(name) }

fn Atlas.number(self, name: Str) -> Size {
  @numbers.get(name) else panic("the node is at one end of an edge")
}

// No cost may be negative. From a start that no edge touches, the tree reaches no numbered node.
pub fn Atlas.search(self, costs: Costs, start: Str) -> Tree {
  var distances = List<Integer?>.filled(@names.size, none)
  var arrivals = List<Link?>.filled(@names.size, none)
  origin = @numbers.get(start) else return Tree { distances, arrivals }
  var queue = Heap<Visit>()
  distances[origin] = Integer.from_int(0)
  queue.push(Visit { distance: Integer.from_int(0), node: origin }, is_nearer)
  while queue.pop(is_nearer) is some(visit) {
    if distances[visit.node] != visit.distance { continue }  // A shorter way was found since.
    for exit in @exits[visit.node] {
      if distances[exit.node] is some(known) and known.compare(visit.distance) <= 0 { continue }
      distance = visit.distance.add(costs.numerators[exit.edge])
      if distances[exit.node] is some(known) and known.compare(distance) <= 0 { continue }
      distances[exit.node] = distance
      arrivals[exit.node] = Link { edge: exit.edge, node: visit.node }
      queue.push(Visit { distance, node: exit.node }, is_nearer)
    }
  }

  Tree { distances, arrivals }
}

fn is_nearer(a: Visit, b: Visit) -> Bool { a.distance.compare(b.distance) < 0 }

// Returns none if the tree doesn't reach that node.
pub fn Atlas.distance(self, tree: Tree, end: Str) -> Integer? { tree.distances[@number(end)] }

// Returns none if the tree doesn't reach that node.
pub fn Atlas.shortest_path(self, tree: Tree, end: Str) -> Path? {
  require @has(end)

  var node = @number(end)
  if tree.distances[node] is none { return none }
  var nodes: List<Text> = [end], edges = List<Size>()
  while tree.arrivals[node] is some(arrival) {
    node = arrival.node
    nodes.push(@names[node])
    edges.push(arrival.edge)
  }

  Path { nodes: nodes.reversed(), edges: edges.reversed() }
}

// Returns the distance to each node that the tree reaches from this start, including the start.
pub fn Atlas.distances_by_name(self, tree: Tree, start: Str) -> Map<Text, Integer> {
  var by_name = Map<Text, Integer>()
  by_name[start] = Integer.from_int(0)
  for node, found in tree.distances {
    if found is some(distance) { by_name[@names[node]] = distance }
  }

  by_name
}

// What's found of the paths that join a route for good at one of its nodes: one that breaks the
// route's lead, or a fence that shows that none does.
pub type Approach = close(Path) | clear(Fence)

// That node and some around it, each with the least that it can cost to get there from the route's
// start, without the route's own edge to that node or any of its later nodes.
pub type Fence = Map<Text, Integer>

// How much more than the route a path costs, at the least, if it goes from some node by this link.
data Detour { extra: Integer, onward: Link }

// Returns an approach for each node of the route after its first. The route has to be a shortest
// one, and the tree has to be from its start.
pub fn Atlas.approaches(self, costs: Costs, tree: Tree, route: Path) -> List<Approach> {
  var positions = Map<Size, Size>()
  for position, name in route.nodes { positions[@number(name)] = position }
  List.filled_by(route.edges.size, leg => @approach(costs, tree, route, positions, leg + 1))
}

// Searches backward from route.nodes[join], in order of what a path would cost beyond the route. It
// goes no further than the lead, so it seldom looks at more than a few edges.
fn Atlas.approach(
  self,
  costs: Costs,
  tree: Tree,
  route: Path,
  positions: Map<Size, Size>,
  join: Size,
) -> Approach {
  lead = costs.denominator.mul_int(route.lead)
  var detours = Map<Size, Detour>(), fence = Map<Text, Integer>(), queue = Heap<Visit>()
  queue.push(Visit { distance: Integer.from_int(0), node: @number(route.nodes[join]) }, is_nearer)
  while queue.pop(is_nearer) is some(visit) {
    if fence.has(@names[visit.node]) { continue }
    if positions.get(visit.node) is some(fork) and fork < join {
      return :close(@take_detour(route, fork, join, detours))
    }

    here = tree.distances[visit.node] else panic("the start reaches every node that's queued")
    fence[@names[visit.node]] = here.add(lead).sub(visit.distance)
    for entrance in @entrances[visit.node] {
      if entrance.edge == route.edges[join - 1] { continue }
      if positions.get(entrance.node) is some(position) and position >= join { continue }
      there = tree.distances[entrance.node] else continue
      extra = visit.distance.add(there).add(costs.numerators[entrance.edge]).sub(here)
      if extra.compare(lead) >= 0 { continue }
      if detours.get(entrance.node) is some(known) and known.extra.compare(extra) <= 0 { continue }
      onward = Link { edge: entrance.edge, node: visit.node }
      detours[entrance.node] = Detour { extra, onward }
      queue.push(Visit { distance: extra, node: entrance.node }, is_nearer)
    }
  }

  :clear(fence)
}

fn Atlas.take_detour(
  self,
  route: Path,
  fork: Size,
  join: Size,
  detours: Map<Size, Detour>,
) -> Path {
  var nodes = copy route.nodes[..fork], edges = copy route.edges[..fork]
  var node = @number(route.nodes[fork])
  while detours.get(node) is some(detour) {
    nodes.push(@names[node])
    edges.push(detour.onward.edge)
    node = detour.onward.node
  }

  Path { nodes: nodes + route.nodes[join..], edges: edges + route.edges[join..] }
}

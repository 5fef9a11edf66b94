// Edges, the paths that run along them, and the input that the solver accepts.

import ./rules { has_one_edge, is_to_blame, is_valid_input, is_walk, joins }

// The costs that an edge may be given. A range includes both of its ends.
pub type Allowed = locked | between(Int, Int)

// A two-way edge has one cost for both directions. Two one-way edges can have different costs.
pub data Edge { from: Text, to: Text, cost: Int, allowed: Allowed, is_two_way: Bool = false }

// edges[i] leads from nodes[i] to nodes[i + 1], and is a position in the network's list of edges.
//
// A route's lead is how much more every other path between its ends has to cost, unless that path
// visits a node twice. A rival's own lead is always 0.
pub data Path { nodes: List<Text>, edges: List<Size>, lead: Int = 0 }
  where nodes.size == edges.size + 1

// Each number is a position in the list of edges or of routes.
pub type InputError =
  | negative_range(Size)
  | cost_out_of_range(Size)
  | broken_route(Size)
  | looping_route(Size)
  | negative_lead(Size)

InputError is Shown {
  fn text(self) -> Text {
    match self {
      :negative_range(edge) => "edge {edge} is allowed a negative cost"
      :cost_out_of_range(edge) => "the current cost of edge {edge} is outside its range"
      :broken_route(route) => "the edges of route {route} don't join its nodes"
      :looping_route(route) => "route {route} visits a node twice"
      :negative_lead(route) => "route {route} has a negative lead"
    }
  }
}

pub type PathError = no_nodes | no_edge(Text, Text) | several_edges(Text, Text)

PathError is Shown {
  fn text(self) -> Text {
    match self {
      :no_nodes => "a path needs at least one node"
      :no_edge(from, to) => "no edge leads from {from} to {to}"
      :several_edges(from, to) => "several edges lead from {from} to {to}"
    }
  }
}

pub fn Edge.lowest(self) -> Int {
  match @allowed {
    :locked => @cost
    :between(lowest, _) => lowest
  }
}

pub fn Edge.highest(self) -> Int {
  match @allowed {
    :locked => @cost
    :between(_, highest) => highest
  }
}

pub fn Edge.leads(self, from: Str, to: Str) -> Bool {
  (@from == from and @to == to) or (@is_two_way and @to == from and @from == to)
}

// Returns the path that visits these nodes in order. Where parallel edges join two of them it fails
// rather than guess, and the caller can build the Path from its fields.
pub fn Path.through(edges: [Edge], nodes: [Str], lead: Int = 0) -> Path fails PathError {
  claim succeeds
    == (nodes.size > 0
      and every i in 0..nodes.size - 1 { has_one_edge(edges, nodes[i], nodes[i + 1]) })
  claim if succeeds { is_walk(result, edges) and result.nodes.size == nodes.size }
  claim if succeeds { result.lead == lead }
  claim if succeeds {
    every i, node in nodes { result.nodes[i] == node }
  }

  if nodes.is_empty() { fail :no_nodes }
  var taken = List<Size>()
  for i in 0..nodes.size - 1 { taken.push(only_edge(edges, nodes[i], nodes[i + 1])) }
  Path { nodes: nodes.map(node => copy node), edges: taken, lead }
}

fn only_edge(edges: [Edge], from: Str, to: Str) -> Size fails PathError {
  claim succeeds == has_one_edge(edges, from, to)
  claim if succeeds { result < edges.size and joins(edges[result], from, to) }

  first = edges.find_where(edge => edge.leads(from, to)) else fail :no_edge(from, to)
  if edges[first + 1..].any(edge => edge.leads(from, to)) { fail :several_edges(from, to) }
  first
}

pub fn Path.start(self) -> Str { @nodes[0] }

pub fn Path.end(self) -> Str { @nodes[@edges.size] }

// Whether each of its edges is one of this network's, taken in a direction that the edge allows.
pub fn Path.runs_along(self, edges: [Edge]) -> Bool {
  claim result == is_walk(self, edges)

  every i, edge in @edges {
    edge < edges.size and edges[edge].leads(@nodes[i], @nodes[i + 1])
  }
}

pub fn Path.has_loop(self) -> Bool { Set.of(@nodes).size < @nodes.size }

Path is Shown {
  fn text(self) -> Text { @nodes.join(" > ") }
}

pub fn validate(edges: [Edge], routes: [Path]) fails InputError {
  claim succeeds == is_valid_input(edges, routes)
  claim if fails InputError(error) { is_to_blame(error, edges, routes) }

  for index, edge in edges {
    if edge.lowest() < 0 { fail :negative_range(index) }
    if not edge.lowest() <= edge.cost <= edge.highest() { fail :cost_out_of_range(index) }
  }

  for index, route in routes {
    if not route.runs_along(edges) { fail :broken_route(index) }
    if route.has_loop() { fail :looping_route(index) }
    if route.lead < 0 { fail :negative_lead(index) }
  }
}

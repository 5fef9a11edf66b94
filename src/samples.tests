// Networks for the tests, and a slow, plain model to compare the package with.

import random
import ./network { Allowed, Edge, Path }

pub fn road(from: Str, to: Str, cost: Int, allowed: Allowed = :between(0, 99)) -> Edge {
  Edge { from, to, cost, allowed }
}

pub fn street(from: Str, to: Str, cost: Int, allowed: Allowed = :between(0, 99)) -> Edge {
  Edge { from, to, cost, allowed, is_two_way: true }
}

// Returns a route for each text, which is a list of nodes such as "A B C".
pub fn routes_through(edges: [Edge], texts: [Str]) -> List<Path> {
  texts.map(text => Path.through(edges, text.words().list()))
}

// Returns every path from a node that has no loop, including the one that goes nowhere.
pub fn paths_from(edges: [Edge], start: Str) -> List<Path> {
  var paths: List<Path> = [Path { nodes: [start], edges: [] }], next = 0
  while next < paths.size {
    path = copy paths[next]
    here = path.nodes[path.edges.size]
    for index, edge in edges {
      if edge.from != here and not (edge.is_two_way and edge.to == here) { continue }
      there = if edge.from == here { edge.to } else { edge.from }
      if not path.nodes.has(there) {
        paths.push(Path { nodes: path.nodes + [there], edges: path.edges + [index] })
      }
    }

    next += 1
  }

  paths
}

// Returns every path between a route's ends that has no loop, including the route.
pub fn alternatives(edges: [Edge], route: Path) -> List<Path> {
  paths_from(edges, route.nodes[0]).filter(path => path.nodes.last() == route.nodes.last())
}

pub fn length(path: Path, costs: [Int]) -> Int { path.edges.sum(edge => costs[edge]) }

pub data Sample { edges: List<Edge>, routes: List<Path> }

// Makes a crowded little network, with parallel edges, loops, ties, locks and costs of 0.
pub fn sample(seed: Int, node_count: Int, edge_count: Size, top_cost: Int) -> Sample {
  var rng = random.new(seed)
  var edges = List<Edge>(), routes = List<Path>()
  for _ in 0..edge_count {
    cost = rng.between(0, top_cost)
    (lowest, highest) = match rng.below(3) {
      0 => (rng.between(0, cost), rng.between(cost, top_cost))
      else => (0, top_cost)
    }

    edges.push(Edge {
      from: "{rng.below(node_count)}",
      to: "{rng.below(node_count)}",
      cost,
      allowed: if rng.chance(0.2) { :locked } else { :between(lowest, highest) },
      is_two_way: rng.chance(0.4),
    })
  }

  for _ in 0..rng.between(1, 4) {
    paths = paths_from(edges, edges[rng.below(edge_count)].from)
    routes.push(paths[rng.below(paths.size)])
  }

  Sample { edges, routes }
}

// Makes a hub with a spoke to each node, and locked roads among the nodes, which are the routes.
// Each road needs its two spokes to rise, and an odd ring of such needs is often met by halves.
pub fn hub_sample(seed: Int) -> Sample {
  var rng = random.new(seed)
  var edges = List.filled_by(5, node => street("Hub", "{node}", rng.between(0, 2)))
  var routes = List<Path>()
  for to in 0..5 {
    for from in 0..to {
      if rng.chance(0.2) { continue }
      routes.push(Path { nodes: ["{from}", "{to}"], edges: [edges.size] })
      edges.push(street("{from}", "{to}", rng.between(5, 9), :locked))
    }
  }

  Sample { edges, routes }
}

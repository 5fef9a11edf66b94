// A slow, plain model to compare the package with. It tries every path and every cost, and calls
// none of the package's code.

import ../test/support/problem { Problem }
import ./network { Edge, Path }

// Returns every path from a node that has no loop, including the one that goes nowhere.
pub fn paths_from(edges: [Edge], start: Str) -> List<Path> {
  var paths: List<Path> = [Path { nodes: [start], edges: [] }], next = 0
  while next < paths.size {
    path = copy paths[next]
    here = path.nodes[path.edges.size]
    for index, edge in edges {
      if edge.from != here and not (edge.is_two_way and edge.to == here) { continue }
      there = if edge.from == here { edge.to } else { edge.from }
      if not path.nodes.has(there) {
        paths.push(Path { nodes: path.nodes + [there], edges: path.edges + [index] })
      }
    }

    next += 1
  }

  paths
}

// Returns every path between a route's ends that has no loop, including the route.
pub fn alternatives(edges: [Edge], route: Path) -> List<Path> {
  paths_from(edges, route.nodes[0]).filter(path => path.nodes.last() == route.nodes.last())
}

pub fn length(path: Path, costs: [Int]) -> Int { path.edges.sum(edge => costs[edge]) }

// Returns the paths that a route's lead is over.
pub fn others(edges: [Edge], route: Path) -> List<Path> {
  alternatives(edges, route).filter(path => path.edges != route.edges)
}

// The costs are in parts of a whole.
pub fn breaks_lead(path: Path, route: Path, costs: [Int], parts: Int = 1) -> Bool {
  length(path, costs) < length(route, costs) + route.lead * parts
}

// Tries every way to give each edge a multiple of step / parts or leave it as it is, and returns
// the least total change that favors the routes, in those parts.
pub fn least_change(problem: Problem, parts: Int, step: Int = 1) -> Int? {
  contests =
    problem.routes.flat_map(route => others(problem.edges, route).map(path => (route, path)))
  choices = problem.edges.map(edge => {
    (lowest, highest) = range_of(edge)
    List
      .filled_by((highest - lowest) * parts + 1, n => lowest * parts + n)
      .filter(cost => cost % step == 0 or cost == edge.cost * parts)
  })

  var chosen = List.filled(choices.size, 0), least: Int? = none
  loop {
    costs = List.filled_by(choices.size, edge => choices[edge][chosen[edge]])
    if contests.all(((route, path)) => not breaks_lead(path, route, costs, parts)) {
      var change = 0
      for index, edge in problem.edges { change += (costs[index] - edge.cost * parts).abs() }
      least = min(least else change, change)
    }

    var carry = 0
    while carry < chosen.size and chosen[carry] == choices[carry].size - 1 {
      chosen[carry] = 0
      carry += 1
    }

    if carry == chosen.size { return least }
    chosen[carry] += 1
  }
}

pub fn range_of(edge: Edge) -> (Int, Int) {
  match edge.allowed {
    :locked => (edge.cost, edge.cost)
    :between(lowest, highest) => (lowest, highest)
  }
}

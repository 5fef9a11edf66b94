// Networks for the tests, and the helpers that they share.

import big { Integer }
import random
import ../test/support/problem { Problem }
import ./costs { Costs }
import ./model { length, paths_from }
import ./network { Allowed, Edge, Path }

pub fn road(from: Str, to: Str, cost: Int, allowed: Allowed = :between(0, 99)) -> Edge {
  Edge { from, to, cost, allowed }
}

pub fn street(from: Str, to: Str, cost: Int, allowed: Allowed = :between(0, 99)) -> Edge {
  Edge { from, to, cost, allowed, is_two_way: true }
}

// Returns a route for each text, which is a list of nodes such as "A B C".
pub fn routes_through(edges: [Edge], texts: [Str], lead: Int = 0) -> List<Path> {
  texts.map(text => Path.through(edges, text.words().list(), lead))
}

pub fn costs_of(numerators: [Int], denominator: Int = 1) -> Costs {
  Costs {
    numerators: numerators.map(numerator => Integer.from_int(numerator)),
    denominator: Integer.from_int(denominator),
  }
}

pub fn small(number: Integer) -> Int { number.to_int() else panic("the test's numbers are small") }

pub fn with_leads(take problem: Problem, seed: Int, top_lead: Int) -> Problem {
  var rng = random.stream(seed, 1)
  for edit route in problem.routes { route.lead = rng.between(0, top_lead) }
  problem
}

// Adds parts of the routes, some of which are whole. Where the edges allow it, some are reversed.
// Each has a lead of up to `extra_lead` more than the route that it's from.
pub fn with_parts(take problem: Problem, seed: Int, extra_lead: Int) -> Problem {
  var rng = random.stream(seed, 3)
  for route in copy problem.routes {
    for _ in 0..3 {
      last = rng.between(0, route.edges.size)
      first = rng.between(0, last)
      var nodes = copy route.nodes[first..=last], edges = copy route.edges[first..last]
      if edges.all(edge => problem.edges[edge].is_two_way) and rng.chance(0.5) {
        nodes.reverse()
        edges.reverse()
      }

      problem.routes.push(Path { nodes, edges, lead: rng.between(0, route.lead + extra_lead) })
    }
  }

  problem
}

pub fn two_way(take problem: Problem) -> Problem {
  for edit edge in problem.edges { edge.is_two_way = true }
  problem
}

// Multiplies every number by the step, and then shifts the leads and the ends of the ranges by less
// than a step. It shifts each current cost too, with the chance `stray`.
pub fn stretched(take problem: Problem, seed: Int, step: Int, stray: F64) -> Problem {
  var rng = random.stream(seed, 2)
  for edit route in problem.routes { route.lead = max(0, route.lead * step - rng.below(step)) }
  for edit edge in problem.edges {
    edge.cost = edge.cost * step + if rng.chance(stray) { rng.below(step) } else { 0 }
    :between(lowest, highest) = copy edge.allowed else continue
    edge.allowed = :between(
      max(0, lowest * step - rng.below(step)),
      max(edge.cost, highest * step + rng.below(step)),
    )
  }

  problem
}

// Makes a crowded little network, with parallel edges, loops, ties, locks and costs of 0.
pub fn sample(seed: Int, node_count: Int, edge_count: Size, top_cost: Int) -> Problem {
  var rng = random.new(seed)
  var edges = List<Edge>(), routes = List<Path>()
  for _ in 0..edge_count {
    cost = rng.between(0, top_cost)
    (lowest, highest) = match rng.below(3) {
      0 => (rng.between(0, cost), rng.between(cost, top_cost))
      else => (0, top_cost)
    }

    edges.push(Edge {
      from: "{rng.below(node_count)}",
      to: "{rng.below(node_count)}",
      cost,
      allowed: if rng.chance(0.2) { :locked } else { :between(lowest, highest) },
      is_two_way: rng.chance(0.4),
    })
  }

  for _ in 0..rng.between(1, 4) {
    paths = paths_from(edges, edges[rng.below(edge_count)].from)
    routes.push(paths[rng.below(paths.size)])
  }

  Problem { edges, routes }
}

// Makes a hub with a spoke to each node, and locked roads among the nodes, which are the routes.
// Each road needs its two spokes to rise, and an odd ring of such needs is often met by halves.
pub fn hub_sample(seed: Int) -> Problem {
  var rng = random.new(seed)
  var edges = List.filled_by(5, node => street("Hub", "{node}", rng.between(0, 2)))
  var routes = List<Path>()
  for to in 0..5 {
    for from in 0..to {
      if rng.chance(0.2) { continue }
      routes.push(Path { nodes: ["{from}", "{to}"], edges: [edges.size] })
      edges.push(street("{from}", "{to}", rng.between(5, 9), :locked))
    }
  }

  Problem { edges, routes }
}

// Going from A to C by way of B costs 4, and going straight there costs 3.
pub const triangle: List<Edge> = [
  road("A", "B", 2, :between(1, 3)),
  road("B", "C", 2, :locked),
  street("C", "A", 3, :between(0, 9)),
]

// A to B is locked at 4, and going by X ties with it.
pub fn bypass() -> List<Edge> {
  [road("A", "B", 4, :locked), road("A", "X", 2, :locked), road("X", "B", 2, :between(1, 9))]
}

// Three spokes from H come first, and then the locked rim. Each two spokes together have to rise by
// 1, to match the rim between their ends. The suffix is added to each name.
pub fn hub(suffix: Str = "") -> List<Edge> {
  [h, a, b, c] = ["H", "A", "B", "C"].map(name => name + suffix) else panic("there are four")
  [a, b, c].map(node => street(h, node, 1, :between(1, 9)))
    + [street(a, b, 3, :locked), street(b, c, 3, :locked), street(c, a, 3, :locked)]
}

pub const rim: [Str] = ["A B", "B C", "C A"]

// This and `wide_hub` have their costs in tens, which leaves room for steps.
pub fn wide_bypass() -> List<Edge> {
  [road("A", "B", 20, :locked), road("A", "X", 10, :locked), road("X", "B", 10, :between(1, 42))]
}

pub fn wide_hub() -> List<Edge> {
  hub().map(edge => match edge.allowed {
    :locked => Edge { ..edge, cost: 30 }
    :between(_, _) => Edge { ..edge, cost: 10, allowed: :between(1, 99) }
  })
}

// Makes a dense network whose routes are the shortest under hidden costs, many of which are halves.
// Routes that tie are all wanted, and the others get all the lead that they have, so fractions are
// hard to avoid, and sometimes can't be.
pub fn knot(seed: Int, edge_count: Size, top_cost: Int) -> Problem {
  var rng = random.new(seed)
  node_count = rng.between(4, max(4, edge_count / 2 + 1))
  spoke_count = node_count - 1
  var edges = List<Edge>(), halves = List<Int>()
  for index in 0..edge_count {
    var from = index, to = spoke_count, hidden = 2 * rng.below(top_cost / 2) + 1
    if index >= spoke_count {
      from = rng.below(spoke_count)
      to = (from + rng.between(1, spoke_count - 1)) % spoke_count
      hidden = halves[from] + halves[to] - if rng.chance(0.6) { 0 } else { rng.below(3) }
    }

    halves.push(hidden)
    edges.push(
      if hidden % 2 == 0 and rng.chance(0.6) {
        street("{from}", "{to}", hidden / 2, :locked)
      } else {
        street("{from}", "{to}", rng.between(0, top_cost), :between(0, top_cost))
      }
    )
  }

  var routes = List<Path>()
  for start in 0..node_count {
    paths = paths_from(edges, "{start}")
    for end in 0..start {
      ranked = paths.filter(path => path.end() == "{end}").sorted_by(path => length(path, halves))
      for at, path in ranked {
        if length(path, halves) > length(ranked[0], halves) or rng.chance(0.2) { continue }
        next = ranked.get(if at == 0 { 1 } else { 0 }) else continue
        routes.push(Path { ..path, lead: (length(next, halves) - length(path, halves)) / 2 })
      }
    }
  }

  Problem { edges, routes }
}

// Knots often need fractions, and the others have parallel edges, loops and conflicts.
pub fn tiny_sample(index: Int) -> Problem {
  if index < 300 { knot(index, 6, 4) } else { with_leads(sample(index, 4, 6, 3), index, 2) }
}

// Makes a few strands from A to B, with up to `edge_count` edges in all. The routes are some
// strands that have to tie, or else one with a lead. Costs may be far apart, and ranges are a
// router's.
pub fn strands(seed: Int, edge_count: Size) -> Problem {
  var rng = random.new(seed), edges = List<Edge>(), paths = List<Path>()
  while edges.size < edge_count {
    hops = min(rng.between(1, 3), edge_count - edges.size)
    var nodes: List<Text> = ["A"], taken = List<Size>()
    for hop in 1..=hops {
      nodes.push(if hop == hops { "B" } else { "{edges.size}" })
      taken.push(edges.size)
      cost = rng.between(1, if rng.chance(0.2) { 60_000 } else { 30 })
      allowed: Allowed = if rng.chance(0.2) { :locked } else { :between(1, 16_777_216) }
      edges.push(street(nodes[hop - 1], nodes[hop], cost, allowed))
    }

    paths.push(Path { nodes, edges: taken })
  }

  paths.truncate(rng.between(1, 3))
  if paths.size == 1 { paths[0].lead = rng.below(9) }
  Problem { edges, routes: paths }
}

// Makes one problem of several, which share no nodes.
pub fn side_by_side(parts: [Problem]) -> Problem {
  var edges = List<Edge>(), routes = List<Path>()
  for at, part in parts {
    for route in part.routes {
      routes.push(Path {
        nodes: route.nodes.map(node => "{at}.{node}"),
        edges: route.edges.map(edge => Size(edges.size + edge)),
        lead: route.lead,
      })
    }

    for edge in part.edges {
      edges.push(Edge { ..edge, from: "{at}.{edge.from}", to: "{at}.{edge.to}" })
    }
  }

  Problem { edges, routes }
}

// Times routes to a hub against the same routes from it, with every edge turned round too. Neither
// may take more than three times as long as the other.
//
// To time a backbone instead, give its number of sites.

import graph
import random
import routeweights { Edge, Fraction, Path }
import ./support/arguments
import ./support/backbones { backbone }
import ./support/grids
import ./support/planted { route_along }
import ./support/problem { Problem, turned, turned_route }
import ./support/timing { compare_times }

fn main() {
  match arguments.numbers() {
    [sites] => time_both_ways("{sites} sites", routes_to_gateway(sites))
    [] => time_grids()
    else => panic("give one argument, or none")
  }
}

fn time_grids() {
  for seed in 0..8 { time_both_ways("hubs {seed}", drawn_hubs(seed)) }
  for (corner_cost, is_two_way, total) in [(1, true, 0), (4, true, 3), (4, false, 3)] {
    name = "a corner at {corner_cost}, {if is_two_way { "two-way" } else { "one-way" }}"
    found = time_both_ways(name, routes_to_corner(120, corner_cost, is_two_way))
    if found.to_int() != total { panic("{name}: the total is {total}") }
  }
}

// Returns the total change. The limit on each call is about ten times what's needed, or more.
fn time_both_ways(name: Str, problem: Problem) -> ignorable Fraction {
  compare_times(name, problem, turned(problem), 40s, (a, b) => max(a, b) <= min(a, b) * 3)
}

// Every node of a grid has a route that goes up its column, and then left along the top row. Each
// edge costs 1, but for the one that goes up from the far corner.
fn routes_to_corner(width: Size, corner_cost: Int, is_two_way: Bool) -> Problem {
  var edges = grids.streets(width).map(((from, to)) => Edge {
    from: "{from}",
    to: "{to}",
    cost: 1,
    allowed: :between(1, 65_535),
    is_two_way,
  })

  edges[edges.size - 1].cost = corner_cost
  routes = List.filled_by(width * width - 1, number => grids.across_and_down(width, 0, number + 1))
  turned(Problem { edges, routes })
}

// A grid of one-way streets has a few hubs, each with routes from every node or else to every node,
// and a few other routes. All are shortest under hidden costs, from which a few costs differ.
fn drawn_hubs(seed: Int) -> Problem {
  var rng = random.new(seed)
  width = rng.between(60, 70)
  ends = grids.streets(width).flat_map(((from, to)) => [(from, to), (to, from)])
  hidden = ends.map(_ => u32(rng.between(1_000_000, 9_000_000)))
  streets = graph.Network.from_edges(width * width, ends) else panic("the streets are in the grid")
  var routes = List<Path>()
  var everywhere = List.filled_by(width * width, node => node)
  for count in List.filled(rng.between(1, 3), everywhere.size) + [1, 1, 1, 9, 9] {
    (is_inward, lead) = (rng.chance(0.5), rng.below(2))
    network = if is_inward { streets.reversed() } else { copy streets }
    paths = network.shortest_paths([rng.below(width * width)], hidden)
    rng.shuffle(edit everywhere)
    for node in everywhere[..count] {
      found = paths.path(node) else panic("a grid is connected")
      route = route_along(found, lead)
      routes.push(if is_inward { turned_route(route) } else { route })
    }
  }

  var edges = List.filled_by(ends.size, at => Edge {
    from: "{ends[at].0}",
    to: "{ends[at].1}",
    cost: Int(hidden[at]),
    allowed: :between(1, 9_000_000),
  })

  for _ in 0..5 { edges[rng.below(edges.size)].cost = 1 }
  rng.shuffle(edit routes)
  Problem { edges, routes }
}

// Every site of a backbone has a route to the first, which is shortest under the hidden costs.
fn routes_to_gateway(sites: Size) -> Problem {
  drawn = backbone(0, sites, 0)
  network = graph.Network.undirected(sites, drawn.ends) else panic("the links join the sites")

  // allow(slow-guard): the list has one start.
  paths = network.shortest_paths([0], drawn.hidden)
  routes = List.filled_by(sites - 1, site => {
    found = paths.path(site + 1) else panic("the ring joins every site")
    turned_route(route_along(found))
  })

  Problem { edges: drawn.problem.edges, routes }
}

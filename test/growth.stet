// Solves networks of awkward shapes, where time could grow much faster than size, and gives each
// shape a limit on CPU time. A limit is about ten times what's needed, or more.

import random
import routeweights { Edge, Path }
import ./support/grids { across_and_down, streets }
import ./support/problem { Problem }
import ./support/timing { adjust_all }

fn main() {
  solve_in_time("a bypass of 40 bundles", [bypassed_bundles(40)], 10s)
  solve_in_time("bypasses of 100 corridors", List.filled_by(100, bypassed_corridor), 40s)
  solve_in_time("a route from a hub to every node", [good_routes_from_corner(120)], 20s)
  solve_in_time("routes from a few starts", List.filled_by(4, good_routes_from_few_starts), 20s)
  solve_in_time(
    "bypasses with leads",
    List.filled_by(30, seed => with_lead(bypassed_corridor(seed), 50)),
    20s,
  )
  solve_in_time("leads from a hub to every node", [leading_routes_from_corner(80)], 20s)
  solve_in_time("routes that share a long trunk", [broom(1500, 1500)], 10s)
}

// The limit is for all of the problems together.
fn solve_in_time(name: Str, problems: [Problem], limit: Duration) {
  Console.print("{name}: {adjust_all(name, problems, limit).time}")
}

fn link(from: Str, to: Str, cost: Int) -> Edge {
  Edge { from, to, cost, allowed: :between(0, 1_000_000) }
}

// The route is one dear, locked edge. It bypasses a chain with four links from each node to the
// next.
fn bypassed_bundles(length: Size) -> Problem {
  var rng = random.new(1)
  var edges: List<Edge> = [Edge { from: "0", to: "{length}", cost: 100 * length, allowed: :locked }]
  for node in 0..length {
    for _ in 0..4 { edges.push(link("{node}", "{node + 1}", rng.between(1, 20))) }
  }

  Problem { edges, routes: [Path { nodes: ["0", "{length}"], edges: [0] }] }
}

// The route is one dear, locked edge. It bypasses a few lanes, with links drawn at random from each
// stage to the next, so it has millions of rivals.
fn bypassed_corridor(seed: Int) -> Problem {
  var rng = random.new(seed)
  (length, lanes) = (rng.between(20, 40), rng.between(1, 3))
  top_cost = if rng.chance(0.3) { 1 } else { 20 }
  var edges: List<Edge> = [
    Edge { from: "0.0", to: "{length}.0", cost: 5 * top_cost * length, allowed: :locked },
  ]
  for stage in 0..length {
    for lane in 0..lanes {
      edges.push(link("{stage}.{lane}", "{stage + 1}.{lane}", rng.between(1, top_cost)))
    }

    for _ in 0..rng.between(2, 4) {
      (from, to) = ("{stage}.{rng.below(lanes)}", "{stage + 1}.{rng.below(lanes)}")
      edges.push(Edge { ..link(from, to, rng.between(1, top_cost)), is_two_way: rng.chance(0.3) })
    }
  }

  Problem { edges, routes: [Path { nodes: ["0.0", "{length}.0"], edges: [0] }] }
}

// Every street of a grid costs 1, and a route that's already shortest leads from one corner to each
// node.
fn good_routes_from_corner(width: Size) -> Problem {
  Problem {
    edges: grid_edges(width),
    routes: List.filled_by(width * width, node => across_and_down(width, 0, node)),
  }
}

fn with_lead(take problem: Problem, lead: Int) -> Problem {
  for edit route in problem.routes { route.lead = lead }
  problem
}

// Streets across cost more below the first row, so each route already has its lead.
fn leading_routes_from_corner(width: Size) -> Problem {
  var problem = with_lead(good_routes_from_corner(width), 3)
  for at, (from, to) in streets(width) {
    if from >= width and to == from + 1 { problem.edges[at].cost = 4 }
  }

  problem
}

// A route leads along a trunk to each of its nodes, and to each of the leaves at its far end. So
// every route on the trunk is a part of every route to a leaf.
fn broom(length: Size, leaf_count: Size) -> Problem {
  edges = List.filled_by(length + leaf_count, at => link("{min(at, length)}", "{at + 1}", 1))
  routes = List.filled_by(edges.size, last => {
    taken = List.filled_by(min(last, length), at => Size(at)) + [Size(last)]
    Path { nodes: taken.map(at => edges[at].from) + ["{last + 1}"], edges: taken }
  })

  Problem { edges, routes }
}

// Thousands of routes that are already shortest have a few starts among them, in no order.
fn good_routes_from_few_starts(seed: Int) -> Problem {
  var rng = random.new(seed)
  width = rng.between(60, 80)
  starts = List.filled_by(rng.between(2, 20), _ => rng.below(10) * width + rng.below(10))
  routes = List.filled_by(10_000, _ => {
    end = rng.between(10, width - 1) * width + rng.between(10, width - 1)
    across_and_down(width, starts[rng.below(starts.size)], end)
  })

  Problem { edges: grid_edges(width), routes }
}

fn grid_edges(width: Size) -> List<Edge> {
  streets(width).map(((from, to)) => link("{from}", "{to}", 1))
}

// Checks that costs favor the routes. This is proved, and trusts neither the solver nor the search.
//
// It checks the locks and ranges itself, and makes one search from each start or hub. With what
// that finds, check_distances.stet shows that a route is a shortest one, and then check_leads.stet
// that it has its lead.

import ./atlas { Atlas }
import ./check_distances { confirms_shortest }
import ./check_leads { confirms_lead, edges_by_node, lists_every_edge }
import ./costs { Costs }
import ./network { Edge, Path }
import ./rules { favors, has_its_lead, is_allowed, is_shortest }
import ./turning { choose_hubs, turned, turned_edges, turning_keeps_the_lead }

pub fn confirms_favor(costs: Costs, edges: [Edge], routes: [Path]) -> Bool {
  claim if result { favors(costs, edges, routes) }
  claim if result {
    every route in routes { is_shortest(route, edges, costs) }
  }

  if not keeps_to_limits(costs, edges) { return false }
  hubs = choose_hubs(routes)
  if hubs.is_empty() { return confirms_from_starts(costs, edges, routes) }
  confirms_from_starts(costs, edges, routes.filter(route => not hubs.has(route.end())))
    and confirms_from_ends(costs, edges, routes.filter(route => hubs.has(route.end())))
}

fn confirms_from_ends(costs: Costs, edges: [Edge], routes: [Path]) -> Bool {
  proved require costs.numerators.size == edges.size
  claim if result {
    every route in routes {
      is_shortest(route, edges, costs) and has_its_lead(route, edges, costs)
    }
  }

  (back_edges, back_routes) = (turned_edges(edges), routes.map(turned))
  if not confirms_from_starts(costs, back_edges, back_routes) { return false }
  prove every at, route in routes {
    is_shortest(route, edges, costs) and has_its_lead(route, edges, costs)
  } by {
    turning_keeps_the_lead(route, edges, back_routes[at], back_edges, costs)
  }

  true
}

fn confirms_from_starts(costs: Costs, edges: [Edge], routes: [Path]) -> Bool {
  proved require costs.numerators.size == edges.size
  claim if result {
    every route in routes {
      is_shortest(route, edges, costs) and has_its_lead(route, edges, costs)
    }
  }

  atlas = Atlas(edges)
  by_node = if routes.any(needs_fences) { edges_by_node(edges) } else { none }
  for start, group in routes.group_by(route => route.nodes[0]) {
    if not confirms_from(start, group, costs, edges, atlas, by_node) { return false }
  }

  true
}

fn confirms_from(
  start: Str,
  routes: [Path],
  costs: Costs,
  edges: [Edge],
  atlas: Atlas,
  by_node: Map<Text, List<Size>>?,
) -> Bool {
  proved require costs.numerators.size == edges.size
  proved require if by_node is some(touching) { lists_every_edge(touching, edges) }
  claim if result {
    every route in routes {
      is_shortest(route, edges, costs) and has_its_lead(route, edges, costs)
    }
  }

  tree = atlas.search(costs, start)
  distances = atlas.distances_by_name(tree, start)
  if not confirms_shortest(routes, edges, costs, distances) { return false }
  for route in routes {
    if not needs_fences(route) { continue }
    touching = by_node else panic("the edges are listed if any route needs fences")
    approaches = atlas.approaches(costs, tree, route)
    if not confirms_lead(route, approaches, edges, touching, costs, distances) { return false }
  }

  true
}

// Any other route has its lead just by being a shortest one.
fn needs_fences(route: Path) -> Bool { route.lead > 0 and route.edges.size > 0 }

fn keeps_to_limits(costs: Costs, edges: [Edge]) -> Bool {
  claim result == is_allowed(costs, edges)

  if costs.numerators.size != edges.size { return false }
  for index, edge in edges {
    amount = costs.numerators[index]
    if amount.compare(costs.denominator.mul_int(edge.lowest())) < 0 { return false }
    if amount.compare(costs.denominator.mul_int(edge.highest())) > 0 { return false }
  }

  true
}

// One search finds the shortest paths from a node to all the others. With every edge and route
// turned round, it finds those to a node instead, so routes to a hub need only one search too.

import ./costs { Costs }
import ./network { Edge, Path }
import ./rules {
  competes, favors, total_change, has_its_lead, is_alternative, is_shortest, is_turned_network,
  is_turned_path, is_walk, length, revisits_a_node,
}

pub fn turned_edges(edges: [Edge]) -> List<Edge> {
  claim is_turned_network(result, edges)

  edges.map(edge => Edge { ..edge, from: edge.to, to: edge.from })
}

pub fn turned(path: Path) -> Path {
  claim is_turned_path(result, path)

  Path { nodes: path.nodes.reversed(), edges: path.edges.reversed(), lead: path.lead }
}

// Returns the nodes to search backward from, for the routes that end there. The other routes take a
// search from each start. Any choice would give right answers, and this one keeps the searches few.
pub fn choose_hubs(routes: [Path]) -> Set<Text> {
  var leaving = Map<Text, Int>(), arriving = Map<Text, Int>(), busier = Set<Text>()
  for route in routes {
    leaving.increment(route.start())
    arriving.increment(route.end())
  }

  for route in routes {
    if (arriving.get(route.end()) else 0) > (leaving.get(route.start()) else 0) {
      busier.add(route.end())
    }
  }

  choices = [Set<Text>(), busier, Set.of(arriving.keys())]
  choices.min_by(hubs => search_count(routes, hubs)) else panic("there are three")
}

pub fn search_count(routes: [Path], hubs: Set<Text>) -> Int {
  var starts = Set<Text>()
  for route in routes {
    if not hubs.has(route.end()) { starts.add(route.start()) }
  }

  hubs.size + starts.size
}

// What holds of a route that's turned round, in a network that is too, holds of the route itself.
pub proof fn turning_keeps_the_lead(
  route: Path,
  edges: [Edge],
  back: Path,
  back_edges: [Edge],
  costs: Costs,
) {
  require is_turned_path(back, route), is_turned_network(back_edges, edges)
  claim if is_shortest(back, back_edges, costs) { is_shortest(route, edges, costs) }
  claim if has_its_lead(back, back_edges, costs) { has_its_lead(route, edges, costs) }

  prove every other: Path {
    if is_shortest(back, back_edges, costs) and competes(other, route, edges) {
      length(costs, route.edges) <= length(costs, other.edges)
    }
  } by {
    rivals_turn_too(other, route, edges, back, back_edges, costs)
  }

  prove every other: Path {
    if has_its_lead(back, back_edges, costs) and is_alternative(other, route, edges) {
      length(costs, route.edges) + route.lead * costs.denominator.value()
        <= length(costs, other.edges)
    }
  } by {
    // The other path's mirror is a rival of the turned route, and costs the same.
    rivals_turn_too(other, route, edges, back, back_edges, costs)
  }
}

pub proof fn turning_keeps_the_problem(
  costs: Costs,
  edges: [Edge],
  routes: [Path],
  back_edges: [Edge],
  back_routes: [Path],
) {
  require is_turned_network(back_edges, edges), back_routes.size == routes.size
  require every at, route in routes { is_turned_path(back_routes[at], route) }
  claim favors(costs, edges, routes) == favors(costs, back_edges, back_routes)
  claim total_change(costs, edges) == total_change(costs, back_edges)

  prove every at, route in routes {
    has_its_lead(route, edges, costs) == has_its_lead(back_routes[at], back_edges, costs)
  } by {
    turning_keeps_the_lead(route, edges, back_routes[at], back_edges, costs)
    turning_keeps_the_lead(back_routes[at], back_edges, route, edges, costs)
  }
}

spec fn mirror(path: Path) -> Path {
  Path { nodes: path.nodes.reversed(), edges: path.edges.reversed(), lead: path.lead }
}

proof fn rivals_turn_too(
  other: Path,
  route: Path,
  edges: [Edge],
  back: Path,
  back_edges: [Edge],
  costs: Costs,
) {
  require is_turned_path(back, route), is_turned_network(back_edges, edges)
  require competes(other, route, edges)
  claim competes(mirror(other), back, back_edges)
  claim if is_alternative(other, route, edges) { is_alternative(mirror(other), back, back_edges) }
  claim length(costs, mirror(other).edges) == length(costs, other.edges)
  claim length(costs, back.edges) == length(costs, route.edges)
}

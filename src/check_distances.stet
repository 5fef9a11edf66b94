// Checks that distances from a start leave no shortcut, and so that routes are shortest ones. This
// is proved, and doesn't trust the search that found the distances.

import big { Integer }
import ./costs { Costs }
import ./network { Edge, Path }
import ./rules { competes, is_shortest, is_walk, length, price }

// If no edge adds more to the distance than it costs, then no walk does either. So a route that
// costs just what it adds to the distance is a shortest one.
pub fn confirms_shortest(
  routes: [Path],
  edges: [Edge],
  costs: Costs,
  distances: Map<Text, Integer>,
) -> Bool {
  proved require costs.numerators.size == edges.size
  claim if result { leave_no_shortcut(edges, costs, distances) }
  claim if result {
    every route in routes { is_shortest(route, edges, costs) }
  }

  has_no_shortcut(edges, costs, distances)
    and routes.all(route => costs_its_distance(route, edges, costs, distances))
}

fn costs_its_distance(
  route: Path,
  edges: [Edge],
  costs: Costs,
  distances: Map<Text, Integer>,
) -> Bool {
  proved require leave_no_shortcut(edges, costs, distances)
  claim if result { is_shortest(route, edges, costs) }

  at_start = distances.get(route.start()) else return false
  at_end = distances.get(route.end()) else return false
  prove every other: Path {
    if competes(other, route, edges) {
      at_end.value() - at_start.value() <= length(costs, other.edges)
    }
  } by {
    no_walk_is_a_shortcut(other, other.edges.size, edges, costs, distances)
  }

  costs.scaled_sum(route.edges).compare(at_end.sub(at_start)) <= 0
}

fn has_no_shortcut(edges: [Edge], costs: Costs, distances: Map<Text, Integer>) -> Bool {
  proved require costs.numerators.size == edges.size
  claim if result { leave_no_shortcut(edges, costs, distances) }

  for index, edge in edges {
    amount = costs.numerators[index]
    if is_shortcut(edge.from, edge.to, amount, distances) { return false }
    if edge.is_two_way and is_shortcut(edge.to, edge.from, amount, distances) { return false }
  }

  true
}

// A node that has no distance is infinitely far away.
fn is_shortcut(from: Str, to: Str, amount: Integer, distances: Map<Text, Integer>) -> Bool {
  before = distances.get(from) else return false
  after = distances.get(to) else return true
  before.add(amount).compare(after) < 0
}

spec fn is_within(from: Text, to: Text, amount: Int, distances: Map<Text, Integer>) -> Bool {
  before = distances.get(from) else return true
  distances.get(to) is some(after) and after.value() <= before.value() + amount
}

pub spec fn leave_no_shortcut(edges: [Edge], costs: Costs, distances: Map<Text, Integer>) -> Bool {
  every index, edge in edges {
    is_within(edge.from, edge.to, price(costs, index), distances)
      and (not edge.is_two_way or is_within(edge.to, edge.from, price(costs, index), distances))
  }
}

pub proof fn no_walk_is_a_shortcut(
  walk: Path,
  count: Int,
  edges: [Edge],
  costs: Costs,
  distances: Map<Text, Integer>,
) {
  require is_walk(walk, edges),
    leave_no_shortcut(edges, costs, distances),
    0 <= count <= walk.edges.size
  claim is_within(walk.nodes[0], walk.nodes[count], length(costs, walk.edges[..count]), distances)
  decreases count

  if count > 0 {
    no_walk_is_a_shortcut(walk, count - 1, edges, costs, distances)
  }
}

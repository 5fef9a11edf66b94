// Lemmas on how a route's shortfall against a rival follows the cost of one edge.

import ./costs { Costs }
import ./network { Edge, Path }
import ./reasons { Reason }
import ./rivals { Rival }
import ./rules {
  differ_only_at, excess, shortfall, length, price, net_excess, rise, times_taken, undoes,
  weighted_shortfall,
}

pub proof fn undoing_breaks_a_tie(
  rival: Rival,
  routes: [Path],
  costs: Costs,
  other: Costs,
  edges: [Edge],
  edge: Int,
) {
  require 0 <= edge < edges.size,
    undoes(other, costs, edges, edge),
    shortfall(rival, routes, costs) == 0
  require if price(costs, edge) > edges[edge].cost * costs.denominator.value() {
    excess(rival, routes, edge) < 0
  } else {
    excess(rival, routes, edge) > 0
  }

  claim shortfall(rival, routes, other) > 0

  shortfall_follows_one_edge(rival, routes, costs, other, edge)
  nearer_is_back(
    price(costs, edge),
    costs.denominator.value(),
    price(other, edge),
    other.denominator.value(),
    edges[edge].cost,
  )
}

// If b / b_parts is nearer to `origin` than a / a_parts is, then it lies in the origin's direction.
proof fn nearer_is_back(a: Int, a_parts: Int, b: Int, b_parts: Int, origin: Int) {
  require a_parts > 0, b_parts > 0
  require max(b - origin * b_parts, origin * b_parts - b) * a_parts
    < max(a - origin * a_parts, origin * a_parts - a) * b_parts
  claim if a > origin * a_parts { b * a_parts < a * b_parts } else { b * a_parts > a * b_parts }
}

pub proof fn weighted_shortfall_follows_one_edge(
  reasons: [Reason],
  routes: [Path],
  a: Costs,
  b: Costs,
  edge: Int,
) {
  require differ_only_at(a, b, edge)
  claim weighted_shortfall(reasons, routes, b) * a.denominator.value()
    == weighted_shortfall(reasons, routes, a) * b.denominator.value()
      + net_excess(reasons, routes, edge) * rise(a, b, edge)
  decreases reasons.size

  if reasons.last() is some(last) {
    weighted_shortfall_follows_one_edge(reasons[..reasons.size - 1], routes, a, b, edge)
    shortfall_follows_one_edge(last.rival, routes, a, b, edge)
  }
}

proof fn shortfall_follows_one_edge(rival: Rival, routes: [Path], a: Costs, b: Costs, edge: Int) {
  require differ_only_at(a, b, edge)
  claim shortfall(rival, routes, b) * a.denominator.value()
    == shortfall(rival, routes, a) * b.denominator.value()
      + excess(rival, routes, edge) * rise(a, b, edge)

  if rival.route < routes.size {
    length_follows_one_edge(routes[rival.route].edges, a, b, edge)
    length_follows_one_edge(rival.path.edges, a, b, edge)
  }
}

proof fn length_follows_one_edge(steps: [Size], a: Costs, b: Costs, edge: Int) {
  require differ_only_at(a, b, edge)
  claim length(b, steps) * a.denominator.value()
    == length(a, steps) * b.denominator.value() + times_taken(steps, edge) * rise(a, b, edge)
  decreases steps.size

  if steps.size > 0 { length_follows_one_edge(steps[..steps.size - 1], a, b, edge) }
}

// Lemmas on how a route's shortfall against a rival follows the cost of one edge.

import ./costs { Costs }
import ./network { Edge, Path }
import ./reasons { Reason }
import ./rivals { Rival }
import ./rules {
  differ_only_at, excess, shortfall, length, movement, price, net_excess, rise, times_taken, undoes,
  weighted_shortfall,
}

pub proof fn undoing_uses_up_the_spare(
  rival: Rival,
  routes: [Path],
  costs: Costs,
  other: Costs,
  edges: [Edge],
  edge: Int,
  step: Int,
) {
  require 0 <= edge < edges.size, undoes(other, costs, edges, edge, step)
  require 0 <= -shortfall(rival, routes, costs) <= (step - 1) * costs.denominator.value(),
    -shortfall(rival, routes, costs) < movement(costs, edges, edge)
  require if price(costs, edge) > edges[edge].cost * costs.denominator.value() {
    excess(rival, routes, edge) < 0
  } else {
    excess(rival, routes, edge) > 0
  }

  claim shortfall(rival, routes, other) > 0

  shortfall_follows_one_edge(rival, routes, costs, other, edge)
}

pub proof fn weighted_shortfall_follows_one_edge(
  reasons: [Reason],
  routes: [Path],
  a: Costs,
  b: Costs,
  edge: Int,
) {
  require differ_only_at(a, b, edge)
  claim weighted_shortfall(reasons, routes, b) * a.denominator.value()
    == weighted_shortfall(reasons, routes, a) * b.denominator.value()
      + net_excess(reasons, routes, edge) * rise(a, b, edge)
  decreases reasons.size

  if reasons.last() is some(last) {
    weighted_shortfall_follows_one_edge(reasons[..reasons.size - 1], routes, a, b, edge)
    shortfall_follows_one_edge(last.rival, routes, a, b, edge)
  }
}

proof fn shortfall_follows_one_edge(rival: Rival, routes: [Path], a: Costs, b: Costs, edge: Int) {
  require differ_only_at(a, b, edge)
  claim shortfall(rival, routes, b) * a.denominator.value()
    == shortfall(rival, routes, a) * b.denominator.value()
      + excess(rival, routes, edge) * rise(a, b, edge)

  if rival.route < routes.size {
    length_follows_one_edge(routes[rival.route].edges, a, b, edge)
    length_follows_one_edge(rival.path.edges, a, b, edge)
  }
}

proof fn length_follows_one_edge(taken: [Size], a: Costs, b: Costs, edge: Int) {
  require differ_only_at(a, b, edge)
  claim length(b, taken) * a.denominator.value()
    == length(a, taken) * b.denominator.value() + times_taken(taken, edge) * rise(a, b, edge)
  decreases taken.size

  if taken.size > 0 { length_follows_one_edge(taken[..taken.size - 1], a, b, edge) }
}

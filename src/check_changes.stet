// Checks that each change names rivals that made it necessary. This is proved, and trusts neither
// the solver nor the code that chose the rivals.

import ./check_reasons { is_rival }
import ./costs { Costs }
import ./shortfalls { undoing_breaks_a_tie }
import ./network { Edge, Path }
import ./outcome { Adjustment }
import ./rivals { Rival }
import ./rules { forces, is_explained, shortfall, undoes }

pub fn confirms_rivals(adjustment: Adjustment, edges: [Edge], routes: [Path]) -> Bool {
  claim if result { is_explained(adjustment, edges, routes) }

  for change in adjustment.changes {
    if change.rivals.is_empty() { return false }
    for rival in change.rivals {
      if not confirms_force(rival, change.edge, adjustment.costs, edges, routes) { return false }
    }
  }

  true
}

// A rival that's just its route's lead behind wins as soon as the edge's cost moves at all in its
// favor.
fn confirms_force(rival: Rival, edge: Size, costs: Costs, edges: [Edge], routes: [Path]) -> Bool {
  claim if result { forces(rival, edge, costs, edges, routes) }

  if not is_rival(rival, edges, routes) { return false }
  (ours, theirs) = (routes[rival.route].edges, rival.path.edges)
  if not rival.shortfall(routes, costs).is_zero() { return false }

  surplus = ours.count(step => step == edge) - theirs.count(step => step == edge)
  direction = costs.numerators[edge].compare(costs.denominator.mul_int(edges[edge].cost))
  if not ((direction > 0 and surplus < 0) or (direction < 0 and surplus > 0)) { return false }

  prove every other: Costs {
    if undoes(other, costs, edges, edge) { shortfall(rival, routes, other) > 0 }
  } by {
    undoing_breaks_a_tie(rival, routes, costs, other, edges, edge)
  }

  true
}

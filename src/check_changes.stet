// Checks that each change names rivals that made it necessary. This is proved, and trusts neither
// the solver nor the code that chose the rivals.

import ./check_reasons { is_rival }
import ./costs { Costs }
import ./shortfalls { undoing_uses_up_the_spare }
import ./network { Edge, Path }
import ./outcome { Adjustment }
import ./rivals { Rival }
import ./rungs { Step }
import ./rules { forces, is_explained, shortfall, undoes }

pub fn confirms_rivals(adjustment: Adjustment, edges: [Edge], routes: [Path], step: Step) -> Bool {
  claim if result { is_explained(adjustment, edges, routes, step) }

  for change in adjustment.changes {
    if change.rivals.is_empty() { return false }
    for rival in change.rivals {
      if not confirms_force(rival, change.edge, adjustment.costs, edges, routes, step) {
        return false
      }
    }
  }

  true
}

// A rival wins as soon as the edge's cost moves further in its favor than its route has to spare.
fn confirms_force(
  rival: Rival,
  edge: Size,
  costs: Costs,
  edges: [Edge],
  routes: [Path],
  step: Step,
) -> Bool {
  claim if result { forces(rival, edge, costs, edges, routes, step) }

  if not is_rival(rival, edges, routes) { return false }
  (ours, theirs) = (routes[rival.route].edges, rival.path.edges)
  spare = rival.shortfall(routes, costs).neg()
  change = costs.numerators[edge].sub(costs.denominator.mul_int(edges[edge].cost))
  if spare.negative or spare.compare(costs.denominator.mul_int(step - 1)) > 0 { return false }
  if spare.compare(change.abs()) >= 0 { return false }

  surplus = ours.count(taken => taken == edge) - theirs.count(taken => taken == edge)
  direction = change.sign()
  if not ((direction > 0 and surplus < 0) or (direction < 0 and surplus > 0)) { return false }

  prove every other: Costs {
    if undoes(other, costs, edges, edge, step) { shortfall(rival, routes, other) > 0 }
  } by {
    undoing_uses_up_the_spare(rival, routes, costs, other, edges, edge, step)
  }

  true
}

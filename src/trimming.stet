// Takes back whatever part of a whole change no rival calls for. The search for whole costs makes
// changes just to be rid of fractions, and later ones can leave those with no purpose.

import big { Integer }
import ./costs { Costs }
import ./fitting { Fit, Fitter }
import ./network { Edge, Path }
import ./outcome { Adjustment, Asked, adjustment, rivals_forcing }
import ./reasons { Reason }
import ./rivals { Rival }
import ./rungs { Step, rung_at_least, rung_at_most }
import ./rules { is_consistent }

// The fit's costs have to be in steps, and favor the routes. Two costs could take turns to go back
// a step for a very long time, so it returns none if the fitter's work reaches the limit first.
pub fn trim(edit fitter: Fitter, take fit: Fit, step: Step, work_limit: Int) -> Adjustment? {
  claim if result is some(trimmed) {
    is_consistent(trimmed, fitter.edges) and identical(trimmed.asked, Asked(step))
  }

  (edges, routes) = (fitter.edges, fitter.routes)
  var costs = take fit.costs, reasons = take fit.reasons
  loop {
    var has_moved = false
    for index, edge in edges {
      before = copy costs.numerators[index]
      direction = before.sub_int(edge.cost).sign()
      if direction == 0
          or not rivals_forcing(index, costs, edges, routes, reasons, step).is_empty() {
        continue
      }

      if fitter.work() >= work_limit { return none }

      costs.numerators[index] = Integer.from_int(edge.cost)
      if push_until_met(edit fitter, edit costs, index, direction, step) is some(rival) {
        reasons.push(Reason { rival, weight: Integer.from_int(1) })
      }

      if costs.numerators[index] != before {
        reasons.retain(reason => reason.rival.shortfall(routes, costs).add_int(step).sign() > 0)
        has_moved = true
      }
    }

    // One cost that goes back may free another.
    if not has_moved { return adjustment(edges, routes, costs, reasons, step) }
  }
}

// Moves one cost to the first rung that meets every lead, which one in that direction has to do.
// Returns the rival that called for the most, or none if the cost needn't move.
fn push_until_met(
  edit fitter: Fitter,
  edit costs: Costs,
  edge: Size,
  direction: Int,
  step: Step,
) -> Rival? {
  var last: Rival? = none
  loop {
    winners = fitter.winners(costs)
    if winners.is_empty() { return last }
    for rival in take winners {
      shortfall = rival.shortfall(fitter.routes, costs)
      if shortfall.sign() <= 0 { continue }
      pushed = costs.numerators[edge].add(shortfall.mul_int(direction))
      needed = pushed.to_int() else panic("a cost is within its range")
      costs.numerators[edge] = Integer.from_int(
        if direction > 0 {
          rung_at_least(needed, fitter.edges[edge], step)
        } else {
          rung_at_most(needed, fitter.edges[edge], step)
        }
      )

      last = rival
    }
  }
}

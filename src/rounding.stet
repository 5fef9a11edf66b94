// Under costs in steps, the gap between a route and a rival only moves by whole steps. So with a
// step of 5 and costs in fives, a lead of 1 is really one of 5. The search has to know that, or it
// would pass a change of 1 from edge to edge, and seldom reach costs in steps at all.

import big { Integer }
import ./costs { Costs }
import ./network { Edge, Path }
import ./reasons { Reason }
import ./rivals { Rival }
import ./rules {
  holds_off, is_allowed, is_in_steps, length, shortfall, total_change, weighted_shortfall,
}
import ./rungs { Step }

// Whether the edge's cost can move by something other than whole steps.
pub fn is_stray(edge: Edge, step: Step) -> Bool {
  edge.cost % step != 0 and edge.allowed is not :locked
}

// Returns a number that the total change of costs in steps is always a multiple of.
pub fn grain(edges: [Edge], step: Step) -> Step {
  claim every costs: Costs {
    if is_in_steps(costs, edges, step) and is_allowed(costs, edges) {
      total_change(costs, edges) % result == 0
    }
  }

  if edges.any(edge => is_stray(edge, step)) { 1 } else { step }
}

// Returns how much more than its lead a route has to win by, if costs in steps are to meet that
// lead over this rival.
pub fn extra_lead(rival: Rival, edges: [Edge], routes: [Path], step: Step) -> Int {
  claim every costs: Costs {
    if is_in_steps(costs, edges, step)
        and is_allowed(costs, edges)
        and shortfall(rival, routes, costs) <= 0 {
      shortfall(rival, routes, costs) + result <= 0
    }
  }

  if step == 1 { return 0 }
  route = routes[rival.route]

  // A stray that both paths take cancels out. Any other could leave the gap anywhere.
  if strays(route.edges, edges, step) != strays(rival.path.edges, edges, step) { return 0 }
  spare = current_length(rival.path.edges, edges)
    .sub(current_length(route.edges, edges))
    .sub_int(route.lead)
  division = spare.div_rem_floor(Integer.from_int(step)) else panic("a step is positive")
  division.remainder.to_int() else panic("it's less than the step")
}

// Adds up the extra leads, counting each by its weight.
pub fn total_extra_lead(reasons: [Reason], edges: [Edge], routes: [Path], step: Step) -> Integer {
  proved require every reason in reasons { reason.weight.value() >= 0 }
  claim every costs: Costs {
    if is_in_steps(costs, edges, step)
        and is_allowed(costs, edges)
        and holds_off(costs, reasons, routes) {
      weighted_shortfall(reasons, routes, costs) + result.value() <= 0
    }
  }

  var total = Integer.from_int(0)
  for reason in reasons {
    total = total.add(reason.weight.mul_int(extra_lead(reason.rival, edges, routes, step)))
  }

  total
}

fn strays(taken: [Size], edges: [Edge], step: Step) -> List<Size> {
  taken.filter(edge => is_stray(edges[edge], step))
}

fn current_length(taken: [Size], edges: [Edge]) -> Integer {
  var sum = Integer.from_int(0)
  for edge in taken { sum = sum.add_int(edges[edge].cost) }
  sum
}

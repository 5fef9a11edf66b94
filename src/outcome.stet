// What the caller is told: the changes and why each was needed, or why none would do.

import big { Integer }
import ./costs { Costs }
import ./fraction { Fraction, round_up }
import ./network { Edge, Path }
import ./reasons { Reason, loads }
import ./rivals { Rival }
import ./rungs { Step }
import ./rules {
  describes, is_apt, is_consistent, is_in_the_way, is_rising, lists_its_limits, net_excess,
  total_change,
}

pub type Outcome = adjusted(Adjustment) | impossible(Conflict)

// What comes of asking for whole costs, in steps of 1 or more. In the last two cases there are none
// to set, and the adjustment is the one that may have fractions, and takes no heed of the step.
pub type WholeOutcome =
  | whole(WholeAdjustment)
  | impossible(Conflict)
  | needs_fractions(Adjustment)
  | undecided(Adjustment)

// The step that an answer was asked for in. It's no part of the answer, so `==` ignores it, and a
// conflict or an adjustment that `solve_whole` passes on still equals the one that `solve` gives.
pub type Asked { step: Step }

pub fn Asked.new(step: Step) -> Asked { Asked { step } }

Asked is Equal {
  fn equals(self, _other: Asked) -> Bool { true }
}

Asked is Shown {
  fn text(self) -> Text { "step {@step}" }
}

// Returns the step that was solved with.
pub fn WholeOutcome.step(self) -> Step {
  match self {
    :whole(found) => found.adjustment.asked.step
    :impossible(conflict) => conflict.asked.step
    :needs_fractions(adjustment) | :undecided(adjustment) => adjustment.asked.step
  }
}

// No costs in steps that meet the leads are a smaller total change than the floor.
pub data WholeAdjustment { adjustment: Adjustment, floor: Integer }

// Whether the total is known to be the smallest that costs in steps can have.
pub fn WholeAdjustment.is_smallest(self) -> Bool {
  total = @adjustment.total_change
  total.numerator.compare(total.denominator.mul(@floor)) == 0
}

// The new costs of all the edges, the sum of how far each has moved, and those that did, in order.
pub data Adjustment {
  costs: Costs,
  total_change: Fraction,
  changes: List<Change>,
  asked: Asked = Asked(1),
}

// Under the new costs, each rival costs just its route's lead more than that route, and would break
// the lead if this edge's cost went any of the way back. With a step above 1, it may cost a little
// more, and would break the lead if the cost went back by one step, or all the way.
pub data Change { edge: Size, old_cost: Int, new_cost: Fraction, rivals: List<Rival> }

// Count each reason as many times as its weight. The routes and their leads then come to more in
// all than their rivals do, even with each edge in `limits` as far in the routes' favor as it's
// allowed to go. The other edges cancel out, or would only help the routes by costing less than
// nothing. So whatever the costs are, one of these rivals breaks its route's lead.
pub data Conflict { reasons: List<Reason>, limits: List<Limit>, asked: Asked = Asked(1) }

pub data Limit { edge: Size, obstacle: Obstacle }

pub type Obstacle = locked | cannot_fall | cannot_rise

pub fn adjustment(
  edges: [Edge],
  routes: [Path],
  take costs: Costs,
  reasons: [Reason],
  step: Step,
) -> Adjustment {
  claim identical(result.costs, old costs) and is_consistent(result, edges)
  claim identical(result.asked, Asked(step))

  var changes = List<Change>()
  for index, edge in edges {
    invariant every change in changes { change.edge < index and describes(change, costs, edges) }

    if costs.numerators[index].compare(costs.denominator.mul_int(edge.cost)) == 0 { continue }
    rivals = rivals_forcing(index, costs, edges, routes, reasons, step)
    changes.push(Change {
      edge: index,
      old_cost: edge.cost,
      new_cost: costs.of_edge(index),
      rivals,
    })
  }

  total = Fraction(costs.scaled_change(edges), costs.denominator)
  Adjustment { costs, total_change: total, changes, asked: Asked(step) }
}

// Returns the total change, rounded up to a whole number.
pub fn rounded_change(costs: Costs, edges: [Edge]) -> Integer {
  claim (result.value() - 1) * costs.denominator.value()
    < total_change(costs, edges)
    <= result.value() * costs.denominator.value()

  round_up(Fraction { numerator: costs.scaled_change(edges), denominator: costs.denominator })
}

// Returns the rivals that would win if the edge's cost went back by a step, or by all of a change
// that's less than one. A rival pushes up the edges that only it takes, and pushes down those that
// only its route takes.
pub fn rivals_forcing(
  edge: Size,
  costs: Costs,
  edges: [Edge],
  routes: [Path],
  reasons: [Reason],
  step: Step,
) -> List<Rival> {
  change = costs.numerators[edge].sub(costs.denominator.mul_int(edges[edge].cost))
  reasons.filter_map(reason => {
    (on_route, on_rival) =
      (routes[reason.rival.route].edges.has(edge), reason.rival.path.edges.has(edge))
    if on_rival == on_route or on_rival == change.negative { return none }
    spare = reason.rival.shortfall(routes, costs).neg()
    is_close =
      spare.compare(costs.denominator.mul_int(step)) < 0 and spare.compare(change.abs()) < 0
    if is_close { reason.rival } else { none }
  })
}

pub fn conflict(edges: [Edge], routes: [Path], take reasons: List<Reason>) -> Conflict {
  claim identical(result.reasons, old reasons) and lists_its_limits(result, edges, routes)

  var limits = List<Limit>()
  for index, load in loads(reasons, routes, edges.size) {
    invariant every limit in limits { limit.edge < index and is_apt(limit, reasons, edges, routes) }

    // No edge so far that's in the way has been left out.
    invariant every at in 0..index {
      not is_in_the_way(edges[at], net_excess(reasons, routes, at))
        or any limit in limits { limit.edge == at }
    }

    if load.is_zero() { continue }

    // No range may go below 0, so there would be nothing for the operator to loosen.
    if not load.negative and edges[index].lowest() <= 0 { continue }
    obstacle: Obstacle = match edges[index].allowed {
      :locked => :locked
      :between(_, _) => if load.negative { :cannot_rise } else { :cannot_fall }
    }

    limits.push(Limit { edge: index, obstacle })
  }

  Conflict { reasons, limits }
}

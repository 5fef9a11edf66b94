// Laws that follow from the claims of `solve` and `solve_whole`, each about a harm that must never
// happen. This file is only here for its proofs, and the package's users can't import it.

import ./routeweights { Costs, Edge, Effort, Limit, Path, Step, solve, solve_whole }
import ./src/shortfalls { weighted_shortfall_follows_one_edge }
import ./src/turning { turned, turned_edges, turning_keeps_the_problem }
import ./src/rules {
  differ_only_at, favors, has_its_lead, holds_off, is_in_steps, is_real, movement, net_excess,
  obeys_all, price, rise, shortfall, total_change, undoes, weighted_shortfall,
}

// If the routes already have their leads, nothing is changed, and they're never called impossible.
pub fn leaves_good_costs_alone(edges: [Edge], routes: [Path]) -> ProofOnly<Bool> {
  claim if succeeds { result }

  current = Costs.current(edges)
  outcome = solve(edges, routes)
  spec is_good = every route in routes { has_its_lead(route, edges, current) }
  prove total_change(current, edges) == 0
  :adjusted(adjustment) = outcome else return proof_only(not is_good)
  prove if is_good { total_change(adjustment.costs, edges) <= 0 }
  prove if is_good {
    every index in 0..edges.size { movement(adjustment.costs, edges, index) == 0 }
  }

  proof_only(
    not is_good
      or (adjustment.changes.is_empty() and every index, edge in edges {
        price(adjustment.costs, index) == edge.cost * adjustment.costs.denominator.value()
      })
  )
}

// An operator who applies the list of changes never touches a locked edge.
pub fn never_lists_a_locked_edge(edges: [Edge], routes: [Path]) -> Bool {
  claim if succeeds { result }

  :adjusted(adjustment) = solve(edges, routes) else return true
  adjustment.changes.all(change => edges[change.edge].allowed is not :locked)
}

// No limit is missing. An operator who changes the costs, locks or ranges of any edges that a
// conflict doesn't name is still told that it's impossible.
pub fn unnamed_edges_never_help(edges: [Edge], routes: [Path], altered: [Edge]) -> Bool {
  require altered.size == edges.size
  require every index, edge in edges {
    altered[index].from == edge.from
      and altered[index].to == edge.to
      and altered[index].is_two_way == edge.is_two_way
  }

  claim if succeeds { result }

  :impossible(conflict) = solve(edges, routes) else return true
  if conflict.limits.any(limit => altered[limit.edge] != edges[limit.edge]) { return true }
  :adjusted(adjustment) = solve(altered, routes) else return true
  prove obeys_all(adjustment.costs, conflict.limits, edges)
  prove every reason in conflict.reasons { is_real(reason.rival, altered, routes) }
  prove holds_off(adjustment.costs, conflict.reasons, routes)

  // The conflict says that this is positive, so there can't have been an adjustment.
  prove weighted_shortfall(conflict.reasons, routes, adjustment.costs) <= 0
  false
}

// No limit is idle, or points the wrong way. Moving a named edge's cost the way that it "can't" go
// brings the routes nearer to their rivals. A lock doesn't name a way, but one of the two helps.
pub fn named_edges_always_help(
  edges: [Edge],
  routes: [Path],
  at: Size,
  before: Costs,
  after: Costs,
) -> ProofOnly<Bool> {
  claim if succeeds { result }

  :impossible(conflict) = solve(edges, routes) else return proof_only(true)
  limit = conflict.limits.get(at) else return proof_only(true)
  spec is_pushed =
    differ_only_at(before, after, limit.edge) and pushes_on(limit, rise(before, after, limit.edge))
  spec gain = weighted_shortfall(conflict.reasons, routes, before) * after.denominator.value()
    - weighted_shortfall(conflict.reasons, routes, after) * before.denominator.value()
  prove if is_pushed {
    gain == -net_excess(conflict.reasons, routes, limit.edge) * rise(before, after, limit.edge)
  } by {
    weighted_shortfall_follows_one_edge(conflict.reasons, routes, before, after, limit.edge)
  }

  proof_only(not is_pushed or gain > 0 or (limit.obstacle is :locked and gain < 0))
}

// Turning every edge and route round changes neither the smallest total nor whether there's a
// conflict.
pub fn turning_round_changes_nothing(edges: [Edge], routes: [Path]) -> ProofOnly<Bool> {
  claim if succeeds { result }

  (back_edges, back_routes) = (turned_edges(edges), routes.map(turned))
  (there, back) = (solve(edges, routes), solve(back_edges, back_routes))
  prove every costs: Costs {
    favors(costs, edges, routes) == favors(costs, back_edges, back_routes)
      and total_change(costs, edges) == total_change(costs, back_edges)
  } by {
    turning_keeps_the_problem(costs, edges, routes, back_edges, back_routes)
  }

  :adjusted(one) = there else return proof_only(back is :impossible(_))
  :adjusted(other) = back else return proof_only(false)
  proof_only(
    one.total_change.numerator.value() * other.total_change.denominator.value()
      == other.total_change.numerator.value() * one.total_change.denominator.value()
  )
}

// An operator who asks for whole costs is told of a conflict just when she would be without them,
// whatever the effort and the step.
pub fn effort_never_decides_a_conflict(
  edges: [Edge],
  routes: [Path],
  effort: Effort,
  step: Step,
) -> Bool {
  claim if succeeds { result }

  (solve(edges, routes) is :impossible(_))
    == (solve_whole(edges, routes, effort, step) is :impossible(_))
}

// Costs that one effort finds are never ruled out by another, or found to be below its floor.
pub fn efforts_never_disagree(
  edges: [Edge],
  routes: [Path],
  one: Effort,
  another: Effort,
  step: Step,
) -> ProofOnly<Bool> {
  claim if succeeds { result }

  :whole(found) = solve_whole(edges, routes, one, step) else return proof_only(true)
  match solve_whole(edges, routes, another, step) {
    :whole(other) => proof_only(other.floor.value() <= total_change(found.adjustment.costs, edges))
    :undecided(_) => proof_only(true)
    :impossible(_) | :needs_fractions(_) => proof_only(false)
  }
}

// When a total is called the smallest, no costs in steps that meet the leads change less.
pub fn smallest_is_never_bettered(
  edges: [Edge],
  routes: [Path],
  effort: Effort,
  step: Step,
  other: Costs,
) -> ProofOnly<Bool> {
  claim if succeeds { result }

  :whole(found) = solve_whole(edges, routes, effort, step) else return proof_only(true)
  if not found.is_smallest() { return proof_only(true) }
  proof_only(
    not (is_in_steps(other, edges, step) and favors(other, edges, routes))
      or total_change(found.adjustment.costs, edges) <= total_change(other, edges)
  )
}

// An operator who applies the list of changes only ever sets a multiple of her step, and never
// rounds a locked cost.
pub fn only_lists_multiples(
  edges: [Edge],
  routes: [Path],
  effort: Effort,
  step: Step,
  at: Size,
) -> ProofOnly<Bool> {
  claim if succeeds { result }

  :whole(found) = solve_whole(edges, routes, effort, step) else return proof_only(true)
  change = found.adjustment.changes.get(at) else return proof_only(true)
  spec cost = price(found.adjustment.costs, change.edge)
  proof_only(
    change.new_cost.numerator.value() == cost * change.new_cost.denominator.value()
      and cost % step == 0
      and edges[change.edge].allowed is not :locked
  )
}

// No change is a step larger than it need be. If the operator takes one back by a step, or restores
// the old cost, each rival that it names wins.
pub fn no_step_is_idle(
  edges: [Edge],
  routes: [Path],
  effort: Effort,
  step: Step,
  at: Size,
  other: Costs,
) -> ProofOnly<Bool> {
  claim if succeeds { result }

  :whole(found) = solve_whole(edges, routes, effort, step) else return proof_only(true)
  change = found.adjustment.changes.get(at) else return proof_only(true)
  spec cost = price(found.adjustment.costs, change.edge)
  spec step_back = if cost > change.old_cost { cost - step } else { cost + step }
  spec is_taken_back = other.denominator.value() == 1
    and differ_only_at(found.adjustment.costs, other, change.edge)
    and (price(other, change.edge) == step_back or price(other, change.edge) == change.old_cost)
  prove if is_taken_back {
    undoes(other, found.adjustment.costs, edges, change.edge, step)
  }

  proof_only(
    change.rivals.size > 0
      and (not is_taken_back
        or every rival in change.rivals { shortfall(rival, routes, other) > 0 })
  )
}

spec fn pushes_on(limit: Limit, distance: Int) -> Bool {
  match limit.obstacle {
    :locked => distance != 0
    :cannot_fall => distance < 0
    :cannot_rise => distance > 0
  }
}

// Adjusts edge costs as little as possible so that given routes become the shortest, or shows that
// no costs could favor them all.

pub module

import ./src/check_changes { confirms_rivals }
import ./src/check_costs { confirms_favor }
import ./src/check_reasons { confirms_conflict, confirms_least_change }
import ./src/costs
import ./src/fraction
import ./src/fitting
import ./src/network
import ./src/outcome
import ./src/reasons
import ./src/report as wording
import ./src/rivals
import ./src/rules {
  favors, is_conflict, is_consistent, is_decisive, is_explained, is_least_change, is_shortest,
  is_to_blame, is_valid_input, lists_its_limits,
}

pub type Positive = fraction.Positive

pub type Allowed = network.Allowed
pub type Edge = network.Edge
pub type Path = network.Path
pub type InputError = network.InputError
pub type PathError = network.PathError
pub type Costs = costs.Costs
pub type Fraction = fraction.Fraction
pub type Rival = rivals.Rival
pub type Reason = reasons.Reason
pub type Outcome = outcome.Outcome
pub type Adjustment = outcome.Adjustment
pub type Change = outcome.Change
pub type Conflict = outcome.Conflict
pub type Limit = outcome.Limit
pub type Obstacle = outcome.Obstacle

// Finds the smallest total change of costs that makes every route a shortest path between its ends,
// with at least its lead over the others.
pub fn solve(edges: [Edge], routes: [Path]) -> Outcome fails InputError {
  claim succeeds == is_valid_input(edges, routes)
  claim if fails InputError(error) { is_to_blame(error, edges, routes) }
  claim if succeeds and result is :adjusted(adjustment) {
    favors(adjustment.costs, edges, routes)
      and (every route in routes { is_shortest(route, edges, adjustment.costs) })
      and is_least_change(adjustment.costs, edges, routes)
      and is_consistent(adjustment, edges)
      and is_explained(adjustment, edges, routes)
  }

  claim if succeeds and result is :impossible(conflict) {
    is_conflict(conflict.reasons, edges, routes)
      and lists_its_limits(conflict, edges, routes)
      and is_decisive(conflict, edges, routes)
      and every other: Costs { not favors(other, edges, routes) }
  }

  // The search only proposes an answer. The claims rest on the checks, so a bug in the search would
  // cause a panic, and not a wrong answer.
  network.validate(edges, routes)
  var fitter = fitting.Fitter(edges, routes)
  match fitter.propose(edges, routes) {
    :fitted(fit) => {
      if not confirms_favor(fit.costs, edges, routes) {
        panic("the solver's costs favor the routes")
      }

      if not confirms_least_change(fit.costs, fit.reasons, fit.scale, edges, routes) {
        panic("the solver's change is the smallest")
      }

      adjustment = outcome.adjustment(edges, routes, fit.costs, fit.reasons)
      if not confirms_rivals(adjustment, edges, routes) {
        panic("each change names rivals that forced it")
      }

      :adjusted(adjustment)
    }
    :impossible(found) => {
      if not confirms_conflict(found, edges, routes) { panic("the solver's conflict is real") }
      :impossible(outcome.conflict(edges, routes, found))
    }
  }
}

// Puts an outcome into words, on several lines. Pass the edges and routes that were solved.
pub fn report(solved: Outcome, edges: [Edge], routes: [Path]) -> Text {
  wording.report(solved, edges, routes)
}

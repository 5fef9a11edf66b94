// Adjusts edge costs as little as possible so that given routes become the shortest, or shows that
// no costs could favor them all.

pub module

import ./src/check_changes { confirms_rivals }
import ./src/check_costs { confirms_favor }
import ./src/check_reasons { confirms_conflict, confirms_least_change }
import ./src/costs
import ./src/fraction
import ./src/fitting
import ./src/network
import ./src/outcome
import ./src/reasons
import ./src/report as wording
import ./src/rivals
import ./src/rules {
  favors, is_best_adjustment, is_consistent, is_floor, is_sound_adjustment, is_sound_conflict,
  is_to_blame, is_valid_input, is_in_steps, is_within_reach, total_change,
}
import ./src/rungs
import ./src/whole

pub type Positive = fraction.Positive

pub type Allowed = network.Allowed
pub type Edge = network.Edge
pub type Path = network.Path
pub type InputError = network.InputError
pub type PathError = network.PathError
pub type Costs = costs.Costs
pub type Fraction = fraction.Fraction
pub type Rival = rivals.Rival
pub type Reason = reasons.Reason
pub type Outcome = outcome.Outcome
pub type Adjustment = outcome.Adjustment
pub type Change = outcome.Change
pub type Conflict = outcome.Conflict
pub type Limit = outcome.Limit
pub type Obstacle = outcome.Obstacle
pub type WholeOutcome = outcome.WholeOutcome
pub type WholeAdjustment = outcome.WholeAdjustment
pub type Asked = outcome.Asked

// Every cost that `solve_whole` changes becomes a multiple of this.
pub type Step = rungs.Step

// How many units of work the search for whole costs may take, beyond finding the fractional ones.
pub type Effort = Int where it >= 0

pub const default_effort = 250_000_000

// Finds the smallest total change of costs that makes every route a shortest path between its ends,
// with at least its lead over the others.
pub fn solve(edges: [Edge], routes: [Path]) -> Outcome fails InputError {
  claim succeeds == is_valid_input(edges, routes)
  claim if fails InputError(error) { is_to_blame(error, edges, routes) }
  claim if succeeds and result is :adjusted(adjustment) {
    is_best_adjustment(adjustment, edges, routes)
  }

  claim if succeeds and result is :impossible(conflict) {
    is_sound_conflict(conflict, edges, routes)
  }

  network.validate(edges, routes)
  var fitter = fitting.Fitter(edges, routes)
  confirmed(fitter.propose(), edges, routes)
}

// Like `solve`, but every cost that changes has to become a multiple of the step. If the best costs
// miss it, it searches on until the question is settled or the effort runs out.
pub fn solve_whole(
  edges: [Edge],
  routes: [Path],
  effort: Effort = default_effort,
  step: Step = 1,
) -> WholeOutcome fails InputError {
  claim succeeds == is_valid_input(edges, routes)
  claim if fails InputError(error) { is_to_blame(error, edges, routes) }
  claim if succeeds { result.step() == step }
  claim if succeeds and result is :whole(found) {
    is_in_steps(found.adjustment.costs, edges, step)
      and is_sound_adjustment(found.adjustment, edges, routes, step)
      and is_floor(found.floor.value(), edges, routes, step)
      and is_within_reach(found.floor.value(), edges, routes)
  }

  claim if succeeds and result is :impossible(conflict) {
    is_sound_conflict(conflict, edges, routes)
  }

  claim if succeeds and result is :needs_fractions(adjustment) {
    is_best_adjustment(adjustment, edges, routes) and every other: Costs {
      not (is_in_steps(other, edges, step) and favors(other, edges, routes))
    }
  }

  claim if succeeds and result is :undecided(adjustment) {
    is_best_adjustment(adjustment, edges, routes) and not is_in_steps(adjustment.costs, edges, step)
  }

  network.validate(edges, routes)
  var fitter = fitting.Fitter(edges, routes)
  fractional = match confirmed(fitter.propose(), edges, routes) {
    :adjusted(adjustment) => Adjustment { ..adjustment, asked: outcome.Asked(step) }
    :impossible(conflict) => return :impossible(Conflict { ..conflict, asked: outcome.Asked(step) })
  }

  least = outcome.rounded_change(fractional.costs, edges)
  if rungs.are_in_steps(fractional.costs, edges, step) {
    return :whole(WholeAdjustment { adjustment: fractional, floor: least })
  }

  findings = whole.branch_and_bound(fitter, step, effort)
  floor = take findings.floor else return :needs_fractions(fractional)
  adjustment = take findings.best else return :undecided(fractional)
  if not rungs.are_in_steps(adjustment.costs, edges, step) {
    panic("the search's costs are in steps")
  }

  if floor.compare(least) < 0 { panic("the floor is at least the fractional total") }

  confirm(adjustment, edges, routes, step)
  :whole(WholeAdjustment { adjustment, floor })
}

// A search only proposes an answer. The claims rest on the checks, so a bug in a search would cause
// a panic, and not a wrong answer.
fn confirmed(take proposal: fitting.Proposal, edges: [Edge], routes: [Path]) -> Outcome {
  claim if result is :adjusted(adjustment) { is_best_adjustment(adjustment, edges, routes) }
  claim if result is :impossible(conflict) { is_sound_conflict(conflict, edges, routes) }

  match take proposal {
    :fitted(fit) => {
      if not confirms_least_change(fit.costs, fit.reasons, fit.scale, edges, routes) {
        panic("the solver's change is the smallest")
      }

      adjustment = outcome.adjustment(edges, routes, fit.costs, fit.reasons, 1)
      confirm(adjustment, edges, routes, 1)
      :adjusted(adjustment)
    }
    :impossible(found) => {
      if not confirms_conflict(found, edges, routes) { panic("the solver's conflict is real") }
      :impossible(outcome.conflict(edges, routes, found))
    }
  }
}

fn confirm(adjustment: Adjustment, edges: [Edge], routes: [Path], step: Step) {
  proved require is_consistent(adjustment, edges)
  claim is_sound_adjustment(adjustment, edges, routes, step)

  if not confirms_favor(adjustment.costs, edges, routes) {
    panic("the solver's costs favor the routes")
  }

  if not confirms_rivals(adjustment, edges, routes, step) {
    panic("each change names rivals that forced it")
  }
}

// Puts an outcome into words, on several lines. Pass the edges and routes that were solved.
pub fn report(solved: Outcome, edges: [Edge], routes: [Path]) -> Text {
  wording.report(solved, edges, routes)
}

// Like `report`, for an outcome of `solve_whole`. It speaks of the step that was solved with, which
// you needn't repeat. It panics if it's given another.
pub fn report_whole(
  solved: WholeOutcome,
  edges: [Edge],
  routes: [Path],
  step: Step? = none,
) -> Text {
  wording.report_whole(solved, edges, routes, step)
}

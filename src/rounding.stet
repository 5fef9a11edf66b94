// Under costs in steps, the gap between a route and a rival only moves by whole steps. So with a
// step of 5 and costs in fives, a lead of 1 is really one of 5. The search has to know that, or it
// would pass a change of 1 from edge to edge, and seldom reach costs in steps at all.
//
// How far a lead rounds up depends on the rival, since a cost that misses the step shifts the gap.
// `extra_lead` gives that exactly, and it alone decides who wins and what the floor is. But rivals
// have to be found first, so they're looked for within the `scouting_lead`, which is what every
// rival gets if no cost misses the step. Otherwise that may bring in a rival that doesn't win,
// which is dropped, or miss one that wins only by rounding, which a later cut makes up for.

import big { Integer }
import ./costs { Costs }
import ./network { Edge, Path }
import ./reasons { Reason }
import ./rivals { Rival }
import ./rules {
  holds_off, is_allowed, is_in_steps, length, movement, price, shortfall, total_change,
  weighted_shortfall,
}
import ./rungs { Step }

// Rounds the routes' leads, for costs that are confined to some ranges.
pub type Rounder {
  routes: [Path],
  pub step: Step = 1,

  // The edges with those ranges, which decide which of them are strays.
  pub readonly narrowed: List<Edge>,
}

pub fn Rounder.new(edges: [Edge], routes: [Path]) -> Rounder { Rounder { routes, narrowed: edges } }

// Takes on other ranges, and returns the edges that now round a lead differently.
pub fn Rounder.confine(edit self, take narrowed: List<Edge>) -> Set<Size> {
  var altered = Set<Size>()
  for index, edge in narrowed {
    if offset(edge, @step) != offset(@narrowed[index], @step) { altered.add(index) }
  }

  @narrowed = narrowed
  altered
}

// How far the edge's cost in steps is above a multiple of the step, unless that may vary.
fn offset(edge: Edge, step: Step) -> Int? {
  if is_stray(edge, step) { none } else { edge.cost % step }
}

pub fn Rounder.extra_lead_over(self, rival: Rival) -> Int {
  extra_lead(rival, @narrowed, @routes, @step)
}

// Whether the rival breaks its route's lead, once that's rounded.
pub fn Rounder.lets_win(self, rival: Rival, costs: Costs) -> Bool {
  extra = costs.denominator.mul_int(@extra_lead_over(rival))
  rival.shortfall(@routes, costs).add(extra).sign() > 0
}

// Returns the lead rounded up to a multiple of the step, or as near as an Int goes.
pub fn scouting_lead(lead: Int, step: Step) -> Int { lead.saturating_add((-lead).floor_mod(step)) }

// Whether the edge's cost can move by something other than whole steps.
pub fn is_stray(edge: Edge, step: Step) -> Bool {
  edge.cost % step != 0 and (edge.lowest() != edge.cost or edge.highest() != edge.cost)
}

// Returns a number that the total change of costs in steps is always a multiple of.
pub fn grain(edges: [Edge], step: Step) -> Step {
  claim every costs: Costs {
    if is_in_steps(costs, edges, step) and is_allowed(costs, edges) {
      total_change(costs, edges) % result == 0
    }
  }

  if edges.any(edge => is_stray(edge, step)) { return 1 }
  prove every costs: Costs {
    if is_in_steps(costs, edges, step) and is_allowed(costs, edges) {
      total_change(costs, edges) % step == 0
    }
  } by {
    changes_are_whole_steps(costs, edges, step, edges.size)
  }

  step
}

// Returns how much more than its lead a route has to win by, if costs in steps are to meet that
// lead over this rival.
pub fn extra_lead(rival: Rival, edges: [Edge], routes: [Path], step: Step) -> Int {
  claim every costs: Costs {
    if is_in_steps(costs, edges, step)
        and is_allowed(costs, edges)
        and shortfall(rival, routes, costs) <= 0 {
      shortfall(rival, routes, costs) + result <= 0
    }
  }

  if step == 1 { return 0 }
  route = routes[rival.route]

  // A stray that both paths take cancels out. Any other could leave the gap anywhere.
  if strays(route.edges, edges, step) != strays(rival.path.edges, edges, step) { return 0 }
  spare = current_length(rival.path.edges, edges)
    .sub(current_length(route.edges, edges))
    .sub_int(route.lead)
  division = spare.div_rem_floor(Integer.from_int(step)) else panic("a step is positive")
  prove every costs: Costs {
    if is_in_steps(costs, edges, step)
        and is_allowed(costs, edges)
        and shortfall(rival, routes, costs) <= 0 {
      shortfall(rival, routes, costs) + division.remainder.value() <= 0
    }
  } by {
    lengths_move_by_steps(route.edges, costs, edges, step)
    lengths_move_by_steps(rival.path.edges, costs, edges, step)
    remainder_is_least(
      -shortfall(rival, routes, costs),
      division.quotient.value()
        + steps_along(rival.path.edges, costs, edges, step)
        - steps_along(route.edges, costs, edges, step),
      division.remainder.value(),
      step,
    )
  }

  division.remainder.to_int() else panic("it's less than the step")
}

// Adds up the extra leads, counting each by its weight.
pub fn total_extra_lead(reasons: [Reason], edges: [Edge], routes: [Path], step: Step) -> Integer {
  proved require every reason in reasons { reason.weight.value() >= 0 }
  claim every costs: Costs {
    if is_in_steps(costs, edges, step)
        and is_allowed(costs, edges)
        and holds_off(costs, reasons, routes) {
      weighted_shortfall(reasons, routes, costs) + result.value() <= 0
    }
  }

  var total = Integer.from_int(0)
  for reason in reasons {
    total = total.add(reason.weight.mul_int(extra_lead(reason.rival, edges, routes, step)))
  }

  total
}

fn strays(taken: [Size], edges: [Edge], step: Step) -> List<Size> {
  claim result == strays_along(taken, edges, step)

  taken.filter(edge => is_stray(edges[edge], step))
}

fn current_length(taken: [Size], edges: [Edge]) -> Integer {
  claim result.value() == taken.sum(edge => current(edges, edge))

  var sum = Integer.from_int(0)
  for edge in taken { sum = sum.add_int(edges[edge].cost) }
  sum
}

spec fn current(edges: [Edge], edge: Int) -> Int {
  if 0 <= edge < edges.size { edges[edge].cost } else { 0 }
}

spec fn moves_by_steps(edges: [Edge], edge: Int, step: Step) -> Bool {
  0 <= edge < edges.size and not is_stray(edges[edge], step)
}

spec fn strays_along(taken: [Size], edges: [Edge], step: Step) -> [Size] {
  taken.filter(edge => not moves_by_steps(edges, edge, step))
}

// By how many steps an edge's cost has risen. It's 0 for a stray.
spec fn steps_at(edge: Int, costs: Costs, edges: [Edge], step: Step) -> Int {
  if moves_by_steps(edges, edge, step) {
    price(costs, edge) / step - current(edges, edge) / step
  } else {
    0
  }
}

spec fn steps_along(taken: [Size], costs: Costs, edges: [Edge], step: Step) -> Int {
  taken.sum(edge => steps_at(edge, costs, edges, step))
}

proof fn cost_moves_by_steps(edge: Int, costs: Costs, edges: [Edge], step: Step) {
  require is_in_steps(costs, edges, step),
    is_allowed(costs, edges),
    moves_by_steps(edges, edge, step)
  claim price(costs, edge) == current(edges, edge) + step * steps_at(edge, costs, edges, step)
}

proof fn lengths_move_by_steps(taken: [Size], costs: Costs, edges: [Edge], step: Step) {
  require is_in_steps(costs, edges, step), is_allowed(costs, edges)
  claim length(costs, taken)
    == taken.sum(edge => current(edges, edge))
      + step * steps_along(taken, costs, edges, step)
      + strays_along(taken, edges, step).sum(edge => price(costs, edge) - current(edges, edge))
  decreases taken.size

  if taken.last() is some(last) {
    lengths_move_by_steps(taken[..taken.size - 1], costs, edges, step)
  }
}

proof fn changes_are_whole_steps(costs: Costs, edges: [Edge], step: Step, count: Int) {
  require is_in_steps(costs, edges, step), is_allowed(costs, edges), 0 <= count <= edges.size
  require every edge in edges { not is_stray(edge, step) }
  claim range_list(0, count).sum(at => movement(costs, edges, at))
    == step * range_list(0, count)
      .sum(at => max(steps_at(at, costs, edges, step), -steps_at(at, costs, edges, step)))
  decreases count

  if count > 0 {
    changes_are_whole_steps(costs, edges, step, count - 1)
    cost_moves_by_steps(count - 1, costs, edges, step)
  }
}

proof fn remainder_is_least(amount: Int, quotient: Int, remainder: Int, step: Int) {
  require amount == quotient * step + remainder, amount >= 0, 0 <= remainder < step
  claim amount >= remainder
}

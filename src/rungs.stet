// The costs that an edge can have in steps, which are its rungs: each multiple of the step, and its
// current cost. That one counts even if it misses the step, since only a rival is a reason to move.

import ./costs { Costs }
import ./network { Edge }
import ./rules { is_in_steps, is_rung }

pub type Step = Int where it >= 1

// Returns the highest rung that isn't above the value.
pub fn rung_at_most(value: Int, edge: Edge, step: Step) -> Int {
  claim every rung: Int {
    if is_rung(rung, edge, step) and rung <= value { rung <= result }
  }

  multiple = value - value.floor_mod(step)
  if edge.cost <= value { max(multiple, edge.cost) } else { multiple }
}

// Returns the lowest rung that isn't below the value. It has to fit in an Int.
pub fn rung_at_least(value: Int, edge: Edge, step: Step) -> Int {
  claim every rung: Int {
    if is_rung(rung, edge, step) and rung >= value { rung >= result }
  }

  to_multiple = (-value).floor_mod(step)
  value + if edge.cost >= value { min(to_multiple, edge.cost - value) } else { to_multiple }
}

pub fn are_in_steps(costs: Costs, edges: [Edge], step: Step) -> Bool {
  claim result == is_in_steps(costs, edges, step)

  if costs.denominator.to_int() != 1 { return false }
  for index, edge in edges {
    cost = costs.numerators[index].to_int() else panic("a cost is within its range")
    if cost != edge.cost and cost % step != 0 { return false }
  }

  true
}

// What the caller is told.

import ./costs { Costs }
import ./fitting { Reason }
import ./fraction { Fraction }
import ./network { Edge }

pub type Outcome = adjusted(Adjustment) | impossible(Conflict)

// The new costs of all the edges, and the sum of how far each has moved.
pub data Adjustment { costs: Costs, total_change: Fraction }

// No allowed costs keep all of these rivals from winning.
pub data Conflict { reasons: List<Reason> }

pub fn adjustment(edges: [Edge], take costs: Costs) -> Adjustment {
  Adjustment { total_change: Fraction(costs.scaled_change(edges), costs.denominator), costs }
}

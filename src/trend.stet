// A running average of the costs that the solver has proposed.
//
// The solver meets each new constraint by shifting a whole change to some other edge, so its costs
// swing widely, and a rival that's the cheapest under them rules out little else. A rival that's
// been cheap all along rules out much more. This only guides the search, so it needn't be exact.

import big { Integer }
import ./costs { Costs }
import ./network { Edge }

// The average is rounded down to a multiple of 1 / precision, so that its numbers don't grow.
const precision = 1 << 30

pub type Trend { pub readonly costs: Costs, rounds: Size = 0 }

// Starts at the current costs.
pub fn Trend.new(edges: [Edge]) -> Trend {
  denominator = Integer.from_int(precision)
  Trend {
    costs: Costs { numerators: edges.map(edge => denominator.mul_int(edge.cost)), denominator },
  }
}

// Moves part of the way to the latest costs. That part shrinks as the rounds go on, since an
// average with a fixed memory swings too, in a search that's long enough.
pub fn Trend.follow(edit self, latest: Costs) {
  parts = 16 + @rounds / 8
  divisor = latest.denominator.mul_int(parts)
  for edge, edit numerator in @costs.numerators {
    gap = latest.numerators[edge].mul_int(precision).sub(numerator.mul(latest.denominator))
    move = gap.div_rem_floor(divisor) else panic("a denominator is positive")
    numerator = numerator.add(move.quotient)
  }

  @rounds += 1
}

// Chooses where to split a region. Splitting first at the costs that are dear to round raises
// the floor sooner, and leaves the cheap ones to absorb what's left. This only guides the search.

import ./constraints { Constraints }
import ./costs { Costs }
import ./cuts { Cut }
import ./fraction { Fraction, rough }
import ./network { Edge, Path }
import ./rounding { is_stray }
import ./rungs { Step, rung_at_least, rung_at_most }

// For each edge, by how many steps its cuts have raised the bound so far, on either side.
pub type History {
  edges: [Edge],
  routes: [Path],
  step: Step,
  has_strays: Bool,
  at_most: List<Mean>,
  at_least: List<Mean>,
}

// It starts with a guess, which counts for half of one cut.
data Mean { sum: F64 = 0.25, count: F64 = 0.5 }

pub fn History.new(edges: [Edge], routes: [Path], step: Step) -> History {
  History {
    edges,
    routes,
    step,
    has_strays: edges.any(edge => is_stray(edge, step)),
    at_most: List.filled(edges.size, Mean {}),
    at_least: List.filled(edges.size, Mean {}),
  }
}

// Credits the last of a region's cuts with this gain in the bound.
pub fn History.record(edit self, cuts: [Cut], gain: Fraction) {
  cut = cuts.last() else return
  edit mean = if cut.is_at_least { @at_least[cut.edge] } else { @at_most[cut.edge] }
  mean.sum += rough(gain) / F64(@step)
  mean.count += 1.0
}

// Returns a cut that rounds one cost to a rung beside it, or none if they're all in steps.
// Edges with no cut yet come first, or a few could pass a half among themselves and starve the
// rest. Before one is cut again, the strays that keep its leads from being rounded are settled.
pub fn History.choose_cut(self, costs: Costs, cuts: [Cut], constraints: Constraints) -> Cut? {
  found = gaps(costs, @edges, @step)
  gap = try found.max_by(it => (not has_cut(cuts, it.edge), @promise(it)))
  if @has_strays and has_cut(cuts, gap.edge) {
    if @stray_beside(found, costs, constraints) is some(stray) {
      return cut_beside_stray(stray, constraints.rounder.narrowed[stray], costs, @step)
    }
  }

  // Strays keep leads from being rounded, and a descent that went to the nearer rung would pass a
  // small change from edge to edge until it met a dead end.
  if @has_strays { gap.outward(@edges) } else { gap.nearer(@edges) }
}

// Returns a stray that's compared with the edge of one of these gaps, by a forbidden rival that's
// within a step of winning.
fn History.stray_beside(self, found: [Gap], costs: Costs, constraints: Constraints) -> Size? {
  (between_rungs, narrowed) = (Set.of(found.map(gap => gap.edge)), constraints.rounder.narrowed)
  one_step = costs.denominator.mul_int(@step)
  for _, rival in constraints.forbidden {
    if rival.shortfall(@routes, costs).add(one_step).sign() <= 0 { continue }
    compared = rival.imbalances(@routes).map(imbalance => imbalance.edge)
    if compared.any(edge => between_rungs.has(edge))
        and compared.first_where(edge => is_stray(narrowed[edge], @step)) is some(stray) {
      return stray
    }
  }

  none
}

fn History.promise(self, gap: Gap) -> F64 {
  gap.part * (1.0 - gap.part) * @at_most[gap.edge].value() * @at_least[gap.edge].value()
}

fn has_cut(cuts: [Cut], edge: Size) -> Bool { cuts.any(cut => cut.edge == edge) }

// An edge's cost is between two rungs, and this part of the way up.
pub data Gap { edge: Size, below: Int, above: Int, part: F64 }

// Returns one for each cost that isn't in steps.
pub fn gaps(costs: Costs, edges: [Edge], step: Step) -> List<Gap> {
  var found = List<Gap>()
  for edge, numerator in costs.numerators {
    division = numerator.div_rem_floor(costs.denominator) else panic("a denominator is positive")
    whole = division.quotient.to_int() else panic("a cost is within its range")
    below = rung_at_most(whole, edges[edge], step)
    if below == whole and division.remainder.is_zero() { continue }
    above = rung_at_least(whole + 1, edges[edge], step)
    part = rough(Fraction {
      numerator: numerator.sub(costs.denominator.mul_int(below)),
      denominator: costs.denominator.mul_int(above - below),
    })

    found.push(Gap { edge, below, above, part })
  }

  found
}

// Rounds the cost to the nearer rung, or outward if it's halfway.
pub fn Gap.nearer(self, edges: [Edge]) -> Cut {
  if @part == 0.5 { @outward(edges) } else { @cut(@part > 0.5) }
}

// Rounds the cost away from the current one, which is the way that its rivals push it.
fn Gap.outward(self, edges: [Edge]) -> Cut { @cut(@below >= edges[@edge].cost) }

fn Gap.cut(self, is_at_least: Bool) -> Cut {
  Cut { edge: @edge, is_at_least, value: if is_at_least { @above } else { @below } }
}

// Returns a cut between a stray's current cost and the next rung, on the side that it's moved to.
fn cut_beside_stray(index: Size, edge: Edge, costs: Costs, step: Step) -> Cut {
  direction = costs.numerators[index].sub(costs.denominator.mul_int(edge.cost)).sign()
  (is_at_least, value) = if direction > 0 {
    (true, rung_at_least(edge.cost + 1, edge, step))
  } else if direction < 0 {
    (false, rung_at_most(edge.cost - 1, edge, step))
  } else {
    (edge.lowest() < edge.cost, edge.cost)
  }

  Cut { edge: index, is_at_least, value }
}

fn Mean.value(self) -> F64 { @sum / @count }

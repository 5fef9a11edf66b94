// A small exact linear solver. It finds the least sum of some variables, each between 0 and a bound
// of its own, under constraints that may be added between one solve and the next. A
// variable's range or a constraint's margin may be changed then too.
//
// It uses the dual simplex method. That starts with every variable at 0, where the sum is least,
// and mends one broken constraint at a time, so each solve carries on from the last one's answer.

import big { Integer }
import random
import ./fraction { Fraction, Positive, divide_exactly, gcd }
import ./row { Row, Term }

// The caller's variables are numbered from 0. The next number stands for the negated sum, and is
// followed by a slack variable for each constraint. Every variable that isn't basic is 0.
pub type Solver {
  // The rows measure each variable from its base, which it may exceed by as much as its bound.
  bases: List<Int>,
  bounds: List<Int>,

  // The rows hold bound - x in place of a reflected variable x.
  is_reflected: List<Bool>,

  rows: List<Row> = [],

  // Its coefficients are the rates at which the variables would raise the sum. None is negative.
  objective: Row,

  // A sum with uneven weights, which is minimized among the points that tie on the true one. Ties
  // are everywhere when a network's costs are alike, and the solver would otherwise wander among
  // them.
  tie_breaker: Row,

  // The constraints that haven't been forgotten, and how much room each has to be met with.
  margins: Map<Size, Int> = Map(),

  constraint_count: Size = 0,
  progress_when_forgetting: (Fraction, Fraction)? = none,

  // About how many rows and terms have been gone over.
  pub readonly work: Int = 0,
}

// How much a constraint counts in the solver's reasoning. Constraints are numbered in the order
// that they were added, and those that don't count are left out.
pub data Multiplier { constraint: Size, weight: Integer }

// Adding up the constraints, each times weight / scale, shows that no sum could be smaller.
pub data Optimum {
  numerators: List<Integer>,
  denominator: Positive,
  multipliers: List<Multiplier>,
  scale: Positive,
}

// Adding up the constraints of an infeasible problem, each times its weight, gives one that can't
// be met within the bounds.
pub type Verdict = optimal(Optimum) | infeasible(List<Multiplier>)

pub fn Solver.new(take bounds: List<Int>) -> Solver {
  require bounds.all(bound => bound >= 0)

  var rng = random.new(0)  // The seed is fixed, so that the same input gets the same answer.
  objective = negated_sum(List.filled(bounds.size, 1))
  tie_breaker = negated_sum(List.filled_by(bounds.size, _ => rng.between(1, 1 << 30)))
  Solver {
    bases: List.filled(bounds.size, 0),
    is_reflected: List.filled(bounds.size, false),
    bounds,
    objective,
    tie_breaker,
  }
}

fn negated_sum(weights: [Int]) -> Row {
  terms = List.filled_by(weights.size, variable => Term {
    variable,
    coefficient: Integer.from_int(weights[variable]),
  })

  Row { basic: weights.size, scale: Integer.from_int(1), terms, constant: Integer.from_int(0) }
}

// Adds the constraint that the terms add up to at most the limit, and returns its number. No two
// terms may share a variable.
pub fn Solver.constrain(edit self, take terms: List<Term>, take limit: Integer) -> ignorable Size {
  terms.retain(term => not term.coefficient.is_zero())
  terms.sort_by(term => term.variable)
  for edit term in terms {
    if @bases[term.variable] != 0 {
      limit = limit.sub(term.coefficient.mul_int(@bases[term.variable]))
    }

    if @is_reflected[term.variable] {
      limit = limit.sub(term.coefficient.mul_int(@bounds[term.variable]))
      term.coefficient = term.coefficient.neg()
    }
  }

  constraint = @constraint_count
  slack = @first_slack() + constraint
  var added = Row { basic: slack, scale: Integer.from_int(1), terms, constant: limit }
  for row in @rows { @work += added.eliminate(row) }
  @rows.push(added)
  @margins[constraint] = 0
  @constraint_count += 1
  constraint
}

// Gives a variable a new range, which may be narrower or wider. That leaves the rates as they are,
// so the next solve can carry on from here.
pub fn Solver.confine(edit self, variable: Size, lowest: Int, highest: Int) {
  require 0 <= lowest <= highest

  base = @bases[variable]
  amount = if @is_reflected[variable] { base + @bounds[variable] - highest } else { lowest - base }
  (@bases[variable], @bounds[variable]) = (lowest, highest - lowest)
  @shift(variable, amount)
}

// Has later solves meet a constraint with this much to spare, which may be more or less than
// before.
pub fn Solver.set_margin(edit self, constraint: Size, margin: Int) {
  edit current = @margins.get(constraint) else panic("the constraint hasn't been forgotten")
  amount = margin - replace(edit current, margin)
  @shift(@first_slack() + constraint, amount)
}

fn Solver.shift(edit self, variable: Size, amount: Int) {
  if amount == 0 { return }
  for edit row in @rows { row.shift(variable, amount) }
  @objective.shift(variable, amount)
  @tie_breaker.shift(variable, amount)
  @work += @rows.size
}

// Pivots that raise neither sum could go round in circles. So after `patience` of them in a row,
// it follows Bland's rule until a sum rises. That's much slower, but it can't circle.
pub fn Solver.solve(edit self, patience: Size = 50) -> Verdict {
  var stalls = 0
  while @leaving_row(stalls >= patience) is some(index) {
    if not @rows[index].constant.negative { @reflect(index) }
    at = @entering_term(@rows[index]) else return :infeasible(@multipliers(@rows[index]))
    entering = @rows[index].terms[at].variable
    is_stall = @objective.find(entering) is none and @tie_breaker.find(entering) is none
    stalls = if is_stall { stalls + 1 } else { 0 }
    @pivot(index, at)
  }

  :optimal(@optimum())
}

// Drops the constraints that the last optimum meets with room to spare, so that pivots needn't keep
// their rows up to date, and returns their numbers. That optimum still stands, but a later one may
// break them.
//
// It does nothing unless a sum has risen since the last time. Otherwise a caller that adds broken
// constraints again could go on swapping the same ones in and out forever.
pub fn Solver.forget_loose_constraints(edit self) -> List<Size> {
  progress = (basic_value(@objective), basic_value(@tie_breaker))
  if @progress_when_forgetting == progress { return [] }
  @progress_when_forgetting = progress

  first_slack = @first_slack()
  var forgotten = List<Size>()
  for row in @rows {
    if is_loose(row, first_slack) { forgotten.push(row.basic - first_slack) }
  }

  for constraint in forgotten { _ = @margins.swap_remove(constraint) }
  @rows.retain(row => not is_loose(row, first_slack))
  forgotten
}

fn is_loose(row: Row, first_slack: Size) -> Bool {
  row.basic >= first_slack and not row.constant.is_zero()
}

fn basic_value(row: Row) -> Fraction { Fraction(row.constant, row.scale) }

fn Solver.first_slack(self) -> Size { @bounds.size + 1 }

// Chooses a row whose basic variable is out of bounds, which is normally the steepest. Bland's rule
// takes the lowest variable instead, as entering_term does among ties.
fn Solver.leaving_row(self, use_blands_rule: Bool) -> Size? {
  var best: Size? = none, best_score = 0.0
  for index, row in @rows {
    overshoot = @overshoot(row) else continue
    score = if use_blands_rule { -F64(row.basic) } else { steepness(row, overshoot) }
    if best is none or score > best_score { (best, best_score) = (index, score) }
  }

  best
}

// How far the basic variable is out of bounds, times the row's scale.
fn Solver.overshoot(self, row: Row) -> Integer? {
  if row.constant.negative { return row.constant.neg() }
  excess = row.constant.sub(row.scale.mul_int(try @bounds.get(row.basic)))
  if excess.sign() > 0 { excess } else { none }
}

// The square of the distance to the nearest point at which the row's basic variable is in bounds.
// This only orders the work, so a rough figure does no harm, and nor does a wrong one.
fn steepness(row: Row, overshoot: Integer) -> F64 {
  var length = rough_square(row.scale)
  for term in row.terms { length += rough_square(term.coefficient) }
  rough_square(overshoot) / length
}

fn rough_square(number: Integer) -> F64 { (number.to_float() else F64.infinity()).powi(2) }

// Turns a basic variable that's above its bound into one that's below 0.
fn Solver.reflect(edit self, index: Size) {
  variable = @rows[index].basic
  @rows[index].reflect(@bounds[variable])
  @is_reflected[variable] = not @is_reflected[variable]
}

// Chooses the term that lifts a negative basic variable at the least cost to the sum. If none can
// lift it, the constraints can't be met.
fn Solver.entering_term(self, row: Row) -> Size? {
  var best: Size? = none
  for at, term in row.terms {
    if not term.coefficient.negative { continue }
    if best is some(other) and not @lifts_for_less(term, row.terms[other]) { continue }
    best = at
  }

  best
}

fn Solver.lifts_for_less(self, term: Term, other: Term) -> Bool {
  order = compare_ratios(@objective, term, other)
  order < 0 or (order == 0 and compare_ratios(@tie_breaker, term, other) < 0)
}

// Compares rate / -coefficient for two terms whose coefficients are negative, without dividing.
fn compare_ratios(rates: Row, a: Term, b: Term) -> Int {
  rate(rates, b.variable).mul(a.coefficient).compare(rate(rates, a.variable).mul(b.coefficient))
}

fn rate(rates: Row, variable: Size) -> Integer {
  at = rates.find(variable) else return Integer.from_int(0)
  rates.terms[at].coefficient
}

fn Solver.pivot(edit self, index: Size, at: Size) {
  var row = @rows.swap_remove(index)
  row.solve_for(at)
  for edit other in @rows { @work += other.eliminate(row) }
  @work += @objective.eliminate(row) + @tie_breaker.eliminate(row)
  @rows.push(row)
}

// A row is a sum of multiples of the constraints, and each one's slack records which multiple.
fn Solver.multipliers(self, row: Row) -> List<Multiplier> {
  terms = row.terms + [Term { variable: row.basic, coefficient: row.scale }]
  terms
    .filter(term => term.variable >= @first_slack())
    .map(term => Multiplier {
      constraint: term.variable - @first_slack(),
      weight: term.coefficient,
    })
    .sorted_by(multiplier => multiplier.constraint)
}

fn Solver.optimum(self) -> Optimum {
  denominator = @common_denominator()
  var numerators = List.filled(@bounds.size, Integer.from_int(0))
  for row in @rows {
    if row.basic < @bounds.size {
      numerators[row.basic] = divide_exactly(row.constant.mul(denominator), row.scale)
    }
  }

  for variable, bound in @bounds {
    if @is_reflected[variable] {
      numerators[variable] = denominator.mul_int(bound).sub(numerators[variable])
    }

    if @bases[variable] != 0 {
      numerators[variable] = numerators[variable].add(denominator.mul_int(@bases[variable]))
    }
  }

  Optimum {
    numerators,
    denominator,
    multipliers: @multipliers(@objective),
    scale: @objective.scale,
  }
}

// The least number that makes all of the caller's variables whole.
fn Solver.common_denominator(self) -> Integer {
  var common = Integer.from_int(1)
  for row in @rows {
    if row.basic < @bounds.size {
      common = common.mul(divide_exactly(row.scale, gcd(row.scale, row.constant.mul(common))))
    }
  }

  common
}

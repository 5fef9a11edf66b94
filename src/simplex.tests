import ./samples { small }

fn Solver.at_most(edit self, coefficients: [Int], limit: Int) {
  terms = List.filled_by(coefficients.size, variable => Term {
    variable,
    coefficient: Integer.from_int(coefficients[variable]),
  })

  @constrain(terms, Integer.from_int(limit))
}

fn values(verdict: Verdict) -> Text {
  :optimal(optimum) = verdict else return "infeasible"
  optimum.numerators.map(n => "{Fraction(n, optimum.denominator)}").join(" ")
}

test "with nothing in the way, every variable is 0" {
  var solver = Solver([5, 5])
  solver.at_most([1, -1], 0)
  expect values(solver.solve()) == "0 0"
}

test "the answer may be a fraction" {
  var solver = Solver([9, 9, 9])
  for pair in [[-1, -1, 0], [0, -1, -1], [-1, 0, -1]] { solver.at_most(pair, -1) }
  expect values(solver.solve()) == "1/2 1/2 1/2"
}

test "a variable stops at its bound, and comes back if a later constraint needs it to" {
  var solver = Solver([3, 20])
  solver.at_most([-2, -1], -10)
  expect values(solver.solve()) == "3 4"
  solver.at_most([1, 0], 1)
  expect values(solver.solve()) == "1 8"
}

test "only the constraints that clash are blamed" {
  var solver = Solver([9, 9, 9])
  solver.at_most([1, -1, 0], -1)
  solver.at_most([0, 0, -1], -4)
  solver.at_most([-1, 1, 0], 0)
  expect solver.solve() is :infeasible(blamed) and blamed.map(it => it.constraint) == [0, 2]
}

test "a loose constraint is forgotten, but only once the sum has risen" {
  var solver = Solver([9])
  solver.at_most([-1], -2)
  solver.at_most([1], 4)
  expect values(solver.solve()) == "2"
  expect solver.forget_loose_constraints() == [1]
  solver.at_most([1], 6)
  expect values(solver.solve()) == "2"
  expect solver.forget_loose_constraints().is_empty()
  expect solver.margins.keys() == [0, 2]

  solver.at_most([-1], -5)
  expect values(solver.solve()) == "5"
  solver.at_most([-1], -7)
  expect values(solver.solve()) == "infeasible"
}

test "a variable's range can be narrowed, and widened again" {
  var solver = Solver([9, 9])
  solver.at_most([-2, -1], -5)
  expect values(solver.solve()) == "5/2 0"
  solver.confine(0, 0, 2)
  expect values(solver.solve()) == "2 1"
  solver.confine(0, 3, 9)
  expect values(solver.solve()) == "3 0"
  solver.at_most([1, -1], 2)
  expect values(solver.solve()) == "3 1"
  solver.confine(1, 0, 0)
  expect values(solver.solve()) == "infeasible"
  solver.confine(1, 0, 9)
  solver.confine(0, 0, 9)
  expect values(solver.solve()) == "7/3 1/3"
}

test "a constraint's margin can be raised, and lowered again" {
  var solver = Solver([9, 9])
  solver.at_most([-2, -1], -5)
  for (margin, expected) in [(1, "3 0"), (20, "9 7"), (23, "infeasible"), (0, "5/2 0")] {
    solver.set_margin(0, margin)
    expect values(solver.solve()) == expected
  }
}

type Coefficient = Int where -3 <= it <= 3
type Bound = Int where 0 <= it <= 6
type Limit = Int where -8 <= it <= 12
data Inequality { coefficients: [Coefficient; 4], limit: Limit }

// By linear programming duality, an answer that passes these checks is the right one.
test "every verdict comes with multipliers that bear it out" (
  bounds: [Bound; 4],
  system: List<Inequality>,
  is_patient: Bool,
) {
  var solver = Solver(bounds.map(bound => Int(bound)))
  for index, inequality in system {
    solver.at_most(inequality.coefficients.map(n => Int(n)), inequality.limit)
    match solver.solve(if is_patient { 50 } else { 0 }) {
      :infeasible(multipliers) => expect least_sum(bounds, system, multipliers, 0) > 0
      :optimal(optimum) => {
        point = optimum.numerators.map(n => small(n))
        (denominator, scale) = (small(optimum.denominator), small(optimum.scale))
        expect every i, value in point { 0 <= value <= bounds[i] * denominator }
        expect system[..=index].all(added => is_met(added, point, denominator))
        expect point.sum() * scale
          == least_sum(bounds, system, optimum.multipliers, scale) * denominator
      }
    }
  }
}

type Variable = Int where 0 <= it < 4
type Action = constrain(Inequality) | confine(Variable, Bound, Bound) | set_margin(Variable, Bound)

test "a solver whose ranges and margins change agrees with a new one that's given them as constraints" (
  actions: List<Action>,
) {
  var solver = Solver([6; 4]), ranges = [(0, 6); 4], margins = [0; 4], system = List<Inequality>()
  for action in actions {
    match action {
      :constrain(inequality) => {
        solver.at_most(inequality.coefficients.map(n => Int(n)), inequality.limit)
        system.push(inequality)
      }
      :confine(variable, a, b) => {
        ranges[variable] = (min(a, b), max(a, b))
        solver.confine(variable, min(a, b), max(a, b))
      }
      :set_margin(constraint, margin) => {
        if constraint >= system.size { continue }
        margins[constraint] = margin
        solver.set_margin(constraint, margin)
      }
    }

    var fresh = Solver([6; 4])
    for at, added in system {
      fresh.at_most(added.coefficients.map(n => Int(n)), added.limit - (margins.get(at) else 0))
    }

    for variable, (lowest, highest) in ranges {
      fresh.at_most(List.filled_by(4, i => if i == variable { -1 } else { 0 }), -lowest)
      fresh.at_most(List.filled_by(4, i => if i == variable { 1 } else { 0 }), highest)
    }

    expect values(solver.solve()) == values(fresh.solve())
  }
}

// The tie breaker makes a stall rare, so no other test runs out of patience partway.
test "a solver whose every pivot stalls still ends, with a true verdict" (
  bounds: [Bound; 4],
  system: List<Inequality>,
) {
  var solver = Solver(bounds.map(bound => Int(bound)))
  solver.objective.terms.clear()
  solver.tie_breaker.terms.clear()
  for inequality in system {
    solver.at_most(inequality.coefficients.map(n => Int(n)), inequality.limit)
  }

  match solver.solve(patience: 1) {
    :infeasible(multipliers) => expect least_sum(bounds, system, multipliers, 0) > 0
    :optimal(optimum) => {
      (point, denominator) = (optimum.numerators.map(n => small(n)), small(optimum.denominator))
      expect every i, value in point { 0 <= value <= bounds[i] * denominator }
      expect system.all(inequality => is_met(inequality, point, denominator))
    }
  }
}

fn is_met(inequality: Inequality, point: [Int], denominator: Int) -> Bool {
  var sum = 0
  for i, value in point { sum += inequality.coefficients[i] * value }
  sum <= inequality.limit * denominator
}

// The least that scale × the sum can be, given only the bounds and the weighted constraints' total.
fn least_sum(bounds: [Bound], system: [Inequality], multipliers: [Multiplier], scale: Int) -> Int {
  var rates = [scale; 4], least = 0
  for multiplier in multipliers {
    (weight, inequality) = (small(multiplier.weight), system[multiplier.constraint])
    if weight <= 0 { panic("a weight is positive") }
    least -= weight * inequality.limit
    for i in 0..4 { rates[i] += weight * inequality.coefficients[i] }
  }

  for i, bound in bounds { least += min(rates[i], 0) * bound }
  least
}

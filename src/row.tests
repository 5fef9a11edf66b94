// The coefficients are listed for every variable, from 0 up.
fn row(basic: Size, scale: Int, coefficients: [Int], constant: Int) -> Row {
  var terms = List<Term>()
  for variable, coefficient in coefficients {
    if coefficient != 0 {
      terms.push(Term { variable, coefficient: Integer.from_int(coefficient) })
    }
  }

  Row { basic, scale: Integer.from_int(scale), terms, constant: Integer.from_int(constant) }
}

test "solving for another variable keeps the scale positive and the terms in order" {
  var equation = row(1, 2, [5, 0, 7, -3], 4)
  equation.solve_for(2)
  expect equation == row(3, 3, [-5, -2, -7], -4)
}

test "reflecting measures the basic variable down from its bound" {
  var equation = row(0, 2, [0, 3], 14)
  equation.reflect(5)
  expect equation == row(0, 2, [0, -3], -4)
}

test "eliminating drops the terms that cancel, and divides out a common factor" {
  var equation = row(5, 1, [1, 2, 3], 7)
  equation.eliminate(row(1, 2, [0, 0, 3, 5], 1))
  expect equation == row(5, 1, [1, 0, 0, -5], 6)
}

test "a row without the variable is left alone" {
  var equation = row(5, 1, [1, 0, 3], 7)
  equation.eliminate(row(1, 2, [0, 0, 3], 1))
  expect equation == row(5, 1, [1, 0, 3], 7)
}

test "a point that solves both rows solves their combination" (
  first: [i8; 4],
  second: [i8; 4],
  point: [i8; 6],
  scales: [u8; 2],
) {
  var equation = row_through(point, 5, Int(scales[0]) + 1, first.map(n => Int(n)))
  other = row_through(point, 0, Int(scales[1]) + 1, [0] + second.map(n => Int(n)))
  equation.eliminate(other)
  expect equation.find(0) is none and equation.terms.map(term => term.variable).is_sorted()
  expect left_side(equation, point) == equation.constant
}

fn row_through(point: [i8], basic: Size, scale: Int, coefficients: [Int]) -> Row {
  equation = row(basic, scale, coefficients, 0)
  Row { ..equation, constant: left_side(equation, point) }
}

fn left_side(equation: Row, point: [i8]) -> Integer {
  var sum = equation.scale.mul_int(point[equation.basic])
  for term in equation.terms {
    sum = sum.add(term.coefficient.mul_int(point[term.variable]))
  }

  sum
}

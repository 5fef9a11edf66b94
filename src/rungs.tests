import ./samples { costs_of, road }

test "the nearest rungs are those that counting finds" {
  (cost, step, value) = (each(0..13), each(1..7), each(0..13))
  rungs = List.filled_by(20, n => n).filter(n => n == cost or n % step == 0)
  edge = road("A", "B", cost)
  expect rung_at_most(value, edge, step) == rungs.last_where(rung => rung <= value)
  expect rung_at_least(value, edge, step) == rungs.first_where(rung => rung >= value)
}

test "a current cost is a rung even if the next multiple wouldn't fit in an Int" {
  top = Int.max_value()
  expect rung_at_least(top - 1, road("A", "B", top), 10) == top
  expect rung_at_most(top, road("A", "B", 1), 10) == top - 7
}

fn fits_fives(numerators: [Int], denominator: Int = 1) -> Bool {
  are_in_steps(costs_of(numerators, denominator), [road("A", "B", 7), road("B", "C", 10)], 5)
}

test "a cost may miss the step only if it hasn't moved" {
  expect fits_fives([7, 15]) and fits_fives([0, 10])
  expect not fits_fives([12, 10]) and not fits_fives([7, 7]) and not fits_fives([15, 20], 2)
}

expect Step.of(1) == 1 and Step.of(0) is none and Step.of(-5) is none

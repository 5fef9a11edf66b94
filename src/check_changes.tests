import ./fraction { Fraction }
import ./outcome { Change }
import ./samples { costs_of, road, routes_through }

// The route is S A B, which costs 10. Going by X costs 5, and going by Y costs 9.
const forks: List<Edge> = [
  road("S", "A", 1),
  road("A", "B", 9),
  road("A", "X", 2),
  road("X", "B", 2),
  road("A", "Y", 4),
  road("Y", "B", 4),
]

fn accepts(new_costs: [Int], edge: Size, rivals: [Str], route: Size = 0, step: Step = 1) -> Bool {
  costs = costs_of(new_costs)
  change = Change {
    edge,
    old_cost: forks[edge].cost,
    new_cost: costs.of_edge(edge),
    rivals: routes_through(forks, rivals).map(path => Rival { route, path }),
  }

  total_change = Fraction(costs.scaled_change(forks), costs.denominator)
  adjustment = Adjustment { costs, total_change, changes: [change] }
  confirms_rivals(adjustment, forks, routes_through(forks, ["S A B"]), step)
}

test "a rival that ties accounts for a rise on its path, or a fall on the route" {
  expect accepts([1, 8, 6, 2, 4, 4], 2, ["S A X B"])
  expect accepts([1, 8, 6, 2, 4, 4], 1, ["S A X B", "S A Y B"])
}

test "a change with no rivals is rejected" { expect not accepts([1, 8, 6, 2, 4, 4], 2, []) }

test "a rival that loses with room to spare is rejected, even after a good one" {
  expect accepts([1, 4, 2, 2, 4, 4], 1, ["S A X B"])
  expect not accepts([1, 4, 2, 2, 4, 4], 1, ["S A X B", "S A Y B"])
}

test "a rival is rejected if it and its route both take the edge, or neither does" {
  expect not accepts([each(0, 2), 8, 6, 2, 4, 4], 0, ["S A X B"])
  expect not accepts([1, 8, 6, 2, 4, 4], 2, ["S A Y B"])
}

test "a rival is rejected if the change helped it, or nothing changed" {
  expect not accepts([1, 8, 1, 7, 4, 4], 2, ["S A X B"])
  expect not accepts([1, 10, 8, 2, 5, 5], 1, ["S A X B"])
  expect not accepts([1, 8, 6, 2, 4, 4], 3, ["S A X B"])
}

test "a rival has to join the ends of a route that exists" {
  expect not accepts([1, 8, 7, 2, 4, 4], 2, ["A X B"])
  expect not accepts([1, 8, 6, 2, 4, 4], 2, ["S A X B"], route: 1)
}

test "with a step, a rival may lose by less than that step" {
  expect accepts([1, 9, 10, 2, 4, 5], 2, ["S A X B"], step: each(4, 5, 10))
  expect not accepts([1, 9, 10, 2, 4, 5], 2, ["S A X B"], step: each(1, 3))
}

test "with a step, a rival is still rejected if it wins, or would lose without the change" {
  expect not accepts([1, 9, 5, 2, 4, 5], 2, ["S A X B"], step: 5)
  expect accepts([1, 9, 5, 6, 4, 5], 2, ["S A X B"], step: 5)
  expect not accepts([1, 9, 5, 7, 4, 5], 2, ["S A X B"], step: 5)
}

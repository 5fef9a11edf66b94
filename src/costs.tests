import ./samples { costs_of }

test "each cost is given in lowest terms" {
  costs = costs_of([3, 4], 2)
  expect "{costs.of_edge(0)}" == "3/2" and "{costs.of_edge(1)}" == "2"
}

test "costs become Ints only if all of them are whole" {
  expect costs_of([2, 4], 2).to_ints() == [1, 2]
  expect costs_of([2, 3], 2).to_ints() is none
}

test "a path may cost more than an Int holds" {
  edge = Edge { from: "A", to: "B", cost: Int.max_value(), allowed: :locked }
  edges = [edge, Edge { ..edge, from: "B", to: "C" }]
  path = Path.through(edges, ["A", "B", "C"])
  expect "{Costs.current(edges).of_path(path)}" == "18446744073709551614"
}

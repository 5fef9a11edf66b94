import ./samples { road, routes_through, street }

const line: List<Edge> = [street("A", "B", 1), street("B", "C", 1), street("C", "D", 1)]

test "a part is left out, unless it has a larger lead" {
  (lead, kept) = each<(Int, List<Size>)>((1, [1]), (2, [1]), (3, [0, 1]))
  routes =
    routes_through(line, [each("A B", "B C", "B C D")], lead) + routes_through(line, ["A B C D"], 2)
  expect essential_routes(line, routes) == kept
}

test "routes that only overlap are both kept, and just the first of two that are the same" {
  expect essential_routes(line, routes_through(line, ["A B C", "B C D", "A B C", "A"])) == [0, 1]
}

test "a reverse is left out only if every edge is two-way" {
  routes = routes_through(line, ["A B C", "C B A", "B A"])
  expect essential_routes(line, routes) == [0]
  expect essential_routes(line + [road("C", "A", 1)], routes) == [0, 1]
  expect essential_routes(line + [road("B", "A", 1)], [routes[0], routes[2]]) == [0, 1]
}

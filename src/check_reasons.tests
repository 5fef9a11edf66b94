import ./network { Allowed }
import ./samples { costs_of, road, routes_through }

// The route is the direct road, which costs 9. Going by X costs 4.
fn fork(direct: Allowed, first_leg: Allowed) -> List<Edge> {
  [road("A", "B", 9, direct), road("A", "X", 2, first_leg), road("X", "B", 2, :locked)]
}

fn reason(edges: [Edge], nodes: Str, weight: Int, route: Size = 0) -> Reason {
  Reason {
    rival: Rival { route, path: routes_through(edges, [nodes])[0] },
    weight: Integer.from_int(weight),
  }
}

fn accepts_as_least(new_costs: [Int], weight: Int, scale: Int) -> Bool {
  edges = fork(:between(0, 99), :between(0, 99))
  (reasons, routes) = ([reason(edges, "A X B", weight)], routes_through(edges, ["A B"]))
  confirms_least_change(costs_of(new_costs), reasons, Integer.from_int(scale), edges, routes)
}

test "the smallest change is accepted with the right weights" {
  expect accepts_as_least([6, 4, 2], 1, 1) and accepts_as_least([4, 2, 2], 3, 3)
  expect not accepts_as_least([6, 4, 2], 1, 2)
}

test "no weights vouch for a larger change" {
  expect not accepts_as_least([6, 5, 2], each(-2..5), each(-2..5))
}

test "a conflict is accepted only if the ranges leave no room for a tie" {
  highest = each(4, 5)
  edges = fork(:between(7, 9), :between(0, highest))
  expect confirms_conflict([reason(edges, "A X B", 1)], edges, routes_through(edges, ["A B"]))
    == (highest == 4)
}

test "a rival has to join the ends of a route that exists" {
  edges = fork(:locked, :locked)
  routes = routes_through(edges, ["A B"])
  expect confirms_conflict([reason(edges, "A X B", 1)], edges, routes)
  expect not confirms_conflict([reason(edges, each("A X", "X B"), 1)], edges, routes)
  expect not confirms_conflict([reason(edges, "A X B", 1, route: 1)], edges, routes)
}

test "a conflict can't be padded with a rival that doesn't count" {
  edges = fork(:locked, :locked)
  weight = each(-1, 0, 1)
  reasons = [reason(edges, "A X B", 2), reason(edges, "A X B", weight)]
  expect confirms_conflict(reasons, edges, routes_through(edges, ["A B"])) == (weight == 1)
}

test "a lead counts toward a conflict, but not over the route itself or a path with a loop" {
  edges = [road("A", "B", 4, :locked), road("A", "B", 6, :locked), road("B", "B", 0, :locked)]
  lead = each(2, 3)
  routes = [Path { nodes: ["A", "B"], edges: [0], lead }]
  path = each(
    Path { nodes: ["A", "B"], edges: [1] },
    Path { nodes: ["A", "B"], edges: [0] },
    Path { nodes: ["A", "B", "B"], edges: [0, 2] },
  )
  reasons = [Reason { rival: Rival { route: 0, path }, weight: Integer.from_int(5) }]
  expect confirms_conflict(reasons, edges, routes) == (lead == 3 and path.edges == [1])
}

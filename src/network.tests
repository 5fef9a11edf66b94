const roads: List<Edge> = [
  Edge { from: "A", to: "B", cost: 1, allowed: :between(0, 9) },
  Edge { from: "B", to: "C", cost: 1, allowed: :locked, is_two_way: true },
  Edge { from: "C", to: "D", cost: 1, allowed: :locked },
  Edge { from: "C", to: "D", cost: 2, allowed: :locked },
]

fn edge_costing(cost: Int, allowed: Allowed) -> Edge { Edge { from: "A", to: "B", cost, allowed } }

test "a path finds its edges from its nodes" {
  path = Path.through(roads, ["A", "B", "C"])
  expect path.edges == [0, 1] and path.start() == "A" and path.end() == "C"
  expect "{path}" == "A > B > C"
}

test "only a two-way edge can be taken backward" {
  expect Path.through(roads, ["C", "B"]).edges == [1]
  expect Path.through(roads, ["B", "A"]) fails :no_edge("B", "A")
}

test "a path isn't guessed" {
  expect Path.through(roads, ["B", "C", "D"]) fails :several_edges("C", "D")
  expect Path.through(roads, []) fails :no_nodes
}

test "a route may name one of two parallel edges, or have none" {
  validate(roads, [Path { nodes: ["C", "D"], edges: [3] }, Path { nodes: ["A"], edges: [] }])
}

test "an edge that could cost less than nothing is refused" {
  expect validate(roads + [edge_costing(1, :between(-1, 5))], []) fails :negative_range(4)
  expect validate([edge_costing(-1, :locked)], []) fails :negative_range(0)
}

test "a current cost has to be in its range" {
  validate([edge_costing(each(2, 5), :between(2, 5))], [])
  expect validate([edge_costing(each(1, 6), :between(2, 5))], []) fails :cost_out_of_range(0)
  expect validate([edge_costing(3, :between(5, 2))], []) fails :cost_out_of_range(0)
}

test "a route's edges have to exist and join its nodes" {
  good = Path.through(roads, ["A", "B"])
  broken = Path { nodes: ["A", "B"], edges: [each(1, 4)] }
  expect validate(roads, [good, broken]) fails :broken_route(1)
}

test "a route that visits a node twice is refused" {
  expect validate(roads, [Path.through(roads, ["A", "B", "C", "B"])]) fails :looping_route(0)
}

test "a route that ends where it began is refused, even if it's one edge" {
  edges = roads + [Edge { from: "A", to: "A", cost: 0, allowed: :locked }]
  route = Path.through(edges, each<List<Str>>(["B", "C", "B"], ["A", "A"]))
  expect validate(edges, [route]) fails :looping_route(0)
}

test "a lead is 0 unless it's given, and can't be negative" {
  plain = Path.through(roads, ["A", "B"])
  expect plain.lead == 0
  validate(roads, [plain, Path.through(roads, ["A", "B"], lead: Int.max_value())])
  negative = Path.through(roads, each<List<Str>>(["A", "B"], ["A"]), lead: -1)
  expect validate(roads, [plain, negative]) fails :negative_lead(1)
}

expect "{InputError.negative_range(2)}" == "edge 2 is allowed a negative cost"
expect "{InputError.cost_out_of_range(2)}" == "the current cost of edge 2 is outside its range"
expect "{InputError.broken_route(2)}" == "the edges of route 2 don't join its nodes"
expect "{InputError.looping_route(2)}" == "route 2 visits a node twice"
expect "{InputError.negative_lead(2)}" == "route 2 has a negative lead"
expect "{PathError.no_nodes}" == "a path needs at least one node"
expect "{PathError.no_edge("A", "B")}" == "no edge leads from A to B"
expect "{PathError.several_edges("A", "B")}" == "several edges lead from A to B"

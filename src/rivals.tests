import ./network { Edge }
import ./samples { alternatives, length, road, routes_through, sample, street }

fn rivals_of(edges: [Edge], route: Str) -> List<Text> {
  rivals = find_rivals(Atlas(edges), Costs.current(edges), routes_through(edges, [route]))
  rivals.map(rival => "{rival.path}")
}

test "a tie isn't a defeat" {
  expect rivals_of([road("A", "B", 1), road("B", "C", 1), road("A", "C", 2)], "A B C").is_empty()
}

test "each shortcut makes a rival of its own" {
  edges = [
    road("A", "B", 5),
    road("A", "X", 1),
    road("X", "B", 1),
    road("B", "C", 5),
    road("B", "Y", 1),
    road("Y", "C", 1),
  ]

  expect rivals_of(edges, "A B C") == ["A > X > B > C", "A > B > Y > C"]
}

test "the shortest path may meet the route's nodes out of order" {
  edges = [
    road("A", "B", 9),
    street("B", "C", 1),
    road("C", "D", 9),
    road("A", "C", 1),
    road("B", "D", 1),
  ]
  expect rivals_of(edges, "A B C D") == ["A > C > D", "A > B > D"]
}

test "edges that a rival shares with its route don't count" {
  edges = [road("A", "B", 1), road("B", "C", 5), road("B", "C", 1)]
  rival = Rival { route: 0, path: Path { nodes: ["A", "B", "C"], edges: [0, 2] } }
  expect rival.imbalances([Path { ..rival.path, edges: [0, 1] }])
    == [Imbalance { edge: 1, excess: 1 }, Imbalance { edge: 2, excess: -1 }]
}

test "just the routes that are beaten get rivals, which are real and cheaper" (seed: Int) {
  network = sample(seed, 6, 12, 9)
  costs = network.edges.map(edge => edge.cost)
  rivals = find_rivals(Atlas(network.edges), Costs.current(network.edges), network.routes)
  for index, route in network.routes {
    cheaper =
      alternatives(network.edges, route).filter(path => length(path, costs) < length(route, costs))
    found = rivals.filter(rival => rival.route == index)
    expect found.is_empty() == cheaper.is_empty() and found.all(rival => cheaper.has(rival.path))
  }
}

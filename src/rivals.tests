import ./network { Edge }
import ./model { alternatives, breaks_lead, length, others }
import ./samples { road, routes_through, sample, street, with_leads }

fn rivals_of(edges: [Edge], route: Str, lead: Int = 0) -> List<Text> {
  rivals = find_rivals(Atlas(edges), Costs.current(edges), routes_through(edges, [route], lead))
  rivals.map(rival => "{rival.path}")
}

test "a tie isn't a defeat" {
  expect rivals_of([road("A", "B", 1), road("B", "C", 1), road("A", "C", 2)], "A B C").is_empty()
}

test "each shortcut makes a rival of its own" {
  edges = [
    road("A", "B", 5),
    road("A", "X", 1),
    road("X", "B", 1),
    road("B", "C", 5),
    road("B", "Y", 1),
    road("Y", "C", 1),
  ]

  expect rivals_of(edges, "A B C") == ["A > X > B > C", "A > B > Y > C"]
}

test "the shortest path may meet the route's nodes out of order" {
  edges = [
    road("A", "B", 9),
    street("B", "C", 1),
    road("C", "D", 9),
    road("A", "C", 1),
    road("B", "D", 1),
  ]
  expect rivals_of(edges, "A B C D") == ["A > C > D", "A > B > D"]
}

test "edges that a rival shares with its route don't count" {
  edges = [road("A", "B", 1), road("B", "C", 5), road("B", "C", 1)]
  rival = Rival { route: 0, path: Path { nodes: ["A", "B", "C"], edges: [0, 2] } }
  expect rival.imbalances([Path { ..rival.path, edges: [0, 1] }])
    == [Imbalance { edge: 1, excess: 1 }, Imbalance { edge: 2, excess: -1 }]
}

test "just the routes that are beaten get rivals, which are real and cheaper" (seed: Int) {
  network = sample(seed, 6, 12, 9)
  costs = network.edges.map(edge => edge.cost)
  rivals = find_rivals(Atlas(network.edges), Costs.current(network.edges), network.routes)
  for index, route in network.routes {
    cheaper =
      alternatives(network.edges, route).filter(path => length(path, costs) < length(route, costs))
    found = rivals.filter(rival => rival.route == index)
    expect found.is_empty() == cheaper.is_empty() and found.all(rival => cheaper.has(rival.path))
  }
}

test "a path breaks a lead if it ties or comes close, and not if it costs just that much more" {
  edges = [road("A", "B", 4), road("A", "X", 2), road("X", "B", each(2, 4))]
  expect rivals_of(edges, "A B", 3) == ["A > X > B"]
  expect rivals_of(edges, "A B", edges[2].cost - 2).is_empty()
}

test "a path that visits a node twice is no rival, and doesn't hide one" {
  loops = [road("A", "B", 1), road("B", "C", 1), street(each("A", "B", "C"), "S", 0)]
  expect rivals_of(loops + [road("B", "B", 0), road("C", "A", 0)], "A B C", 9).is_empty()

  // The cheapest way to X is through B, which can't be used to get back to B.
  edges = [road("A", "B", 1), street("B", "X", 1), road("A", "X", 5)]
  expect rivals_of(edges, "A B", 5).is_empty() and rivals_of(edges, "A B", 6) == ["A > X > B"]
}

test "just the routes whose leads are broken get rivals, which break them" {
  seed = each(0..2000)
  network = with_leads(sample(seed, 6, 12, 4), seed, 8)
  costs = network.edges.map(edge => edge.cost)
  rivals = find_rivals(Atlas(network.edges), Costs.current(network.edges), network.routes)
  for index, route in network.routes {
    close = others(network.edges, route).filter(path => breaks_lead(path, route, costs))
    found = rivals.filter(rival => rival.route == index)
    expect found.is_empty() == close.is_empty() and found.all(rival => close.has(rival.path))
  }
}

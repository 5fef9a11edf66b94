import ./model { alternatives, length }
import ./samples { road, sample, street }

fn shortest(edges: [Edge], start: Str, end: Str) -> Path? {
  atlas = Atlas(edges)
  atlas.shortest_path(atlas.search(Costs.current(edges), start), end)
}

test "the cheapest path wins, and not the one with the fewest edges" {
  edges = [road("A", "C", 5), road("A", "B", 2), road("B", "C", 3), road("B", "C", 2)]
  expect shortest(edges, "A", "C") == Path { nodes: ["A", "B", "C"], edges: [1, 3] }
}

test "only two-way edges are taken backward" {
  edges = [road("A", "B", 1), street("B", "C", 1)]
  expect shortest(edges, "C", "B") == Path { nodes: ["C", "B"], edges: [1] }
  expect shortest(edges, "C", "A") is none
}

test "a loop that costs nothing isn't taken" {
  edges = [road("A", "A", 0), street("A", "B", 0), street("B", "C", 0)]
  expect shortest(edges, "A", "C") == Path { nodes: ["A", "B", "C"], edges: [1, 2] }
}

test "no path is cheaper than the one that's found" (seed: Int) {
  network = sample(seed, 6, 12, 9)
  costs = network.edges.map(edge => edge.cost)
  for route in network.routes.filter(route => not route.edges.is_empty()) {
    found = shortest(network.edges, route.start(), route.end()) else panic("the route gets there")
    others = alternatives(network.edges, route)
    expect others.has(found) and others.all(other => length(found, costs) <= length(other, costs))
  }
}

import ./atlas { Atlas }
import ./check_costs { confirms_favor }
import ./model { breaks_lead, others }
import ./samples { road, routes_through, sample, street, with_leads }

test "costs are accepted just when trying every path shows that the leads are met" {
  seed = each(0..2000)
  network = with_leads(sample(seed, 6, 12, 4), seed, 8)
  costs = network.edges.map(edge => edge.cost)
  for route in network.routes {
    expect confirms_favor(Costs.current(network.edges), network.edges, [route])
      == not others(network.edges, route).any(path => breaks_lead(path, route, costs))
  }
}

test "no fence can vouch for a lead that's broken" {
  // Going by X costs 5 more than the route, though X is only 2 from A by way of B.
  edges = [road("A", "B", 1), street("B", "X", 1), road("A", "X", 5)]
  (lead, costs) = (each(5, 6), Costs.current(edges))
  route = routes_through(edges, ["A B"], lead)[0]
  atlas = Atlas(edges)
  distances = atlas.distances_by_name(atlas.search(costs, "A"), "A")
  posts = [("A", each<Int?>(none, 1)), ("B", each<Int?>(none, 6, 7)), ("X", each<Int?>(none, 5, 6))]
  var fence = Map<Text, Integer>()
  for (node, least) in posts {
    if least is some(n) { fence[node] = Integer.from_int(n) }
  }

  expect confirms_lead(route, [:clear(fence)], edges, edges_by_node(edges), costs, distances)
    == (lead == 5 and posts.map(post => post.1) == [none, 6, 5])
}

import ./check_changes { confirms_rivals }
import ./check_costs { confirms_favor }
import ./network { Allowed }
import ./model { length, others }
import ./samples { bypass, costs_of, road, routes_through, sample, street }

fn trimmed(edges: [Edge], routes: [Path], ints: [Int], step: Step = 1) -> Adjustment? {
  fit = Fit { costs: costs_of(ints), reasons: [], scale: Integer.from_int(1) }
  var fitter = Fitter(edges, routes)
  trim(edit fitter, fit, step, 1_000_000)
}

test "a change goes back as far as the lead allows, which may be all the way" {
  lead = each(0, 3)
  found = trimmed(bypass(), routes_through(bypass(), ["A B"], lead), [4, 2, 9])
  expect found?.costs.to_ints() == [4, 2, 2 + lead]
}

test "a change goes back only as far as a rung, which may be its current cost" {
  (lead, cost) = each((0, 2), (1, 4), (2, 4), (3, 8))
  found = trimmed(bypass(), routes_through(bypass(), ["A B"], lead), [4, 2, 8], step: 4)
  expect found?.costs.to_ints() == [4, 2, cost]
}

test "a change that goes back may free an earlier one" {
  edges = [road("A", "B", 3), road("A", "B", 1)]
  routes = [Path { nodes: ["A", "B"], edges: [1], lead: 1 }]
  expect trimmed(edges, routes, [9, 8])?.costs.to_ints() == [3, 1]
}

test "costs that can only take turns to go back are given up on at the limit" {
  // Neither of the first two edges may cost more than 1 above the other.
  wide: Allowed = :between(0, Int.max_value())
  edges = [road("A", "B", 0, wide), road("A", "X", 0, wide), street("B", "X", 1, :locked)]
  routes = routes_through(edges, ["A B", "A X"])
  expect trimmed(edges, routes, [20, 20, 1])?.costs.to_ints() == [0, 0, 1]
  expect trimmed(edges, routes, [1 << 60, 1 << 60, 1]) is none
}

test "trimmed costs still favor the routes, are no further off, and have their rivals" {
  (seed, step) = (each(0..500), each(1, 2, 5))
  (network, drawn) = (sample(seed, 5, 12, 9), sample(seed + 500, 5, 12, 9))
  edges = network.edges.map(edge => Edge { ..edge, allowed: :between(0, 9) })
  ints = drawn.edges.map(edge => edge.cost - edge.cost % step)

  // Each route is given the largest lead that it has under the drawn costs, less 0, 1 or 2.
  routes = network.routes.filter_map(route => {
    nearest = try others(edges, route).map(path => length(path, ints)).min()
    lead = nearest - length(route, ints) - seed % 3
    if lead >= 0 { Path { ..route, lead } } else { none }
  })

  found = trimmed(edges, routes, ints, step) else panic("the limit is ample")
  expect confirms_favor(found.costs, edges, routes) and confirms_rivals(found, edges, routes, step)
  expect found.costs.to_ints() is some(costs) and every index, edge in edges {
    min(edge.cost, ints[index]) <= costs[index] <= max(edge.cost, ints[index])
      and (costs[index] == edge.cost or costs[index] % step == 0)
  }
}

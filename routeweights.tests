// Tests of `solve`, by example and then against the model. Those of `solve_whole` are in
// src/whole.tests, and those of the reports are in src/report.tests.

import ./src/model { breaks_lead, least_change, others, range_of }
import ./src/samples {
  bypass, hub, hub_sample, rim, road, routes_through, sample, small, street, two_way, with_leads,
  with_parts,
}
import ./test/support/problem { Problem, turned }

fn adjust(edges: [Edge], routes: [Str], lead: Int = 0) -> Adjustment {
  :adjusted(adjustment) =
    solve(edges, routes_through(edges, routes, lead)) else panic("it's possible")
  adjustment
}

fn refute(edges: [Edge], routes: [Str], lead: Int = 0) -> Conflict {
  :impossible(conflict) =
    solve(edges, routes_through(edges, routes, lead)) else panic("it's impossible")
  conflict
}

test "routes that are already shortest change nothing, even in a tie" {
  edges = [road("A", "B", 1), road("B", "C", 1), road("A", "C", 2)]
  expect adjust(edges, ["A B C", "A C"]).costs.to_ints() == [1, 1, 2]
  expect adjust(edges, []).costs.to_ints() == [1, 1, 2]
  expect adjust([], ["A"]).total_change.to_int() == 0
}

test "one change to a shared edge is preferred to a change for each rival" {
  edges = [
    road("A", "B", 9),
    road("A", "X", 2),
    road("X", "B", 2),
    road("A", "Y", 3),
    road("Y", "B", 3),
  ]
  adjustment = adjust(edges, ["A B"])
  expect adjustment.total_change.to_int() == 5
  expect adjustment.costs.to_ints() is some(costs) and costs[0] <= 6
}

test "locks and ranges move the change to other edges" {
  edges = [road("A", "B", 9, :between(7, 9)), road("A", "X", 2, :locked), road("X", "B", 2)]
  expect adjust(edges, ["A B"]).costs.to_ints() is some(costs) and costs[1] == 2
  tight = [edges[0], edges[1], road("X", "B", 2, :between(2, 5))]
  expect adjust(tight, ["A B"]).costs.to_ints() == [7, 2, 5]
}

test "the smallest change may be a fraction" {
  adjustment = adjust(hub(), rim)
  expect every spoke in 0..3 { "{adjustment.costs.of_edge(spoke)}" == "3/2" }
  expect "{adjustment.total_change}" == "3/2" and adjustment.costs.to_ints() is none
}

test "costs with fractions share one denominator, locked edges included" {
  found = adjust(hub(), rim).costs
  expect scaled(found) == ([3, 3, 3, 6, 6, 6], 2)
  expect found.of_path(Path.through(hub(), ["A", "H", "B"])).to_int() == 3
}

test "costs may be as large as an Int holds" {
  top = Int.max_value()
  edges = [
    road("A", "B", top, :between(0, top)),
    road("B", "C", top, :between(0, top)),
    road("A", "C", 0, :locked),
  ]
  adjustment = adjust(edges, ["A B C"])
  expect adjustment.costs.to_ints() == [0, 0, 0]
  expect "{adjustment.total_change}" == "18446744073709551614"
}

test "routes that can each be favored may be impossible together" {
  edges = [
    street("A", "B", 2, :between(1, 99)),
    street("B", "C", 2, :between(1, 99)),
    street("A", "C", 2),
  ]
  routes = ["A B C", "A C B"]
  _ = adjust(edges, [routes[each(0, 1)]])
  expect refute(edges, routes).reasons.map(reason => "{reason.rival.path}") == ["A > C", "A > B"]
}

test "a change names the rivals that forced it, and no others" {
  edges = [
    road("A", "B", 9, :locked),
    road("A", "X", 2),
    road("X", "B", 2, :locked),
    road("A", "Y", 4, :locked),
    road("Y", "B", 4),
    road("A", "Z", 20),
    road("Z", "B", 20),
  ]

  changes = adjust(edges, ["A B"]).changes
  expect changes.map(change => (change.edge, change.old_cost, "{change.new_cost}"))
    == [(1, 2, "7"), (4, 4, "5")]
  expect changes.map(change => change.rivals.map(rival => "{rival.path}"))
    == [["A > X > B"], ["A > Y > B"]]
}

test "a conflict names the limits that stand in the way, and no others" {
  edges = [
    road("S", "A", 1, :locked),
    road("A", "B", 9, :between(8, 9)),
    road("A", "X", 2, :locked),
    road("X", "B", 2, :between(2, 5)),
  ]

  expect refute(edges, ["S A B"]).limits.map(limit => (limit.edge, limit.obstacle))
    == [(1, :cannot_fall), (2, :locked), (3, :cannot_rise)]
}

test "a conflict doesn't name an edge that would have to cost less than nothing" {
  edges = [
    road("A", "B", 9, :between(8, 9)),
    road("B", "C", 3, :between(0, 9)),
    road("C", "D", 0, :locked),
    road("A", "D", 0, :locked),
  ]

  expect refute(edges, ["A B C D"]).limits.map(limit => (limit.edge, limit.obstacle))
    == [(0, :cannot_fall), (3, :locked)]
}

test "bad input is refused" {
  expect solve([road("A", "B", 100)], []) fails :cost_out_of_range(0)
}

test "a rival is pushed back by just the lead" {
  expect adjust(bypass(), ["A B"], 0).changes.is_empty()
  lead = each(3, 7)
  adjustment = adjust(bypass(), ["A B"], lead)
  expect adjustment.costs.to_ints() == [4, 2, 2 + lead] and adjustment.total_change.to_int() == lead
  expect adjustment.changes[0].rivals.map(rival => "{rival.path}") == ["A > X > B"]
}

test "a lead that's out of reach is a conflict, and a negative one is refused" {
  expect refute(bypass(), ["A B"], each(8, Int.max_value())).limits
      .map(limit => (limit.edge, limit.obstacle))
    == [(0, :locked), (1, :locked), (2, :cannot_rise)]
  expect solve(bypass(), routes_through(bypass(), ["A B"], -1)) fails :negative_lead(0)
}

test "two routes between the same ends may tie, but neither can lead the other" {
  expect adjust(bypass(), ["A B", "A X B"]).changes.is_empty()
  var routes = routes_through(bypass(), ["A B", "A X B"])
  routes[each(0, 1)].lead = 1
  expect solve(bypass(), routes) is :impossible(conflict) and conflict.limits.is_empty()
}

test "a route that's given twice gets the larger of its leads" {
  routes = routes_through(bypass(), ["A B"], 1) + routes_through(bypass(), ["A B"], 3)
  expect solve(bypass(), each(routes, routes.reversed())) is :adjusted(adjustment)
    and adjustment.costs.to_ints() == [4, 2, 5]
}

test "a part of a route keeps its own lead, and rivals give routes by their positions" {
  edges = [
    road("A", "B", 5, :between(1, 20)),
    road("B", "C", 1, :locked),
    road("A", "X", 2, :locked),
    road("X", "B", 2, :locked),
  ]

  (long, short, route, path) = each((1, 3, 1, "A > X > B"), (3, 1, 0, "A > X > B > C"))
  routes = routes_through(edges, ["A B C"], long) + routes_through(edges, ["A B"], short)
  :adjusted(adjustment) = solve(edges, routes) else panic("it's possible")
  expect adjustment.costs.to_ints() == [1, 1, 2, 2] and adjustment.total_change.to_int() == 4
  expect adjustment.changes[0].rivals.map(rival => (rival.route, "{rival.path}")) == [(route, path)]
}

test "of a route and its reverse, a rival names the one with the larger lead, or else the first" {
  edges = [
    street("A", "B", 5, :between(1, 20)),
    street("A", "X", 2, :locked),
    street("X", "B", 2, :locked),
  ]

  (lead, cost, total, route, path) = each((1, 3, 2, 0, "B > X > A"), (2, 2, 3, 1, "A > X > B"))
  routes = routes_through(edges, ["B A"], 1) + routes_through(edges, ["A B"], lead)
  :adjusted(adjustment) = solve(edges, routes) else panic("it's possible")
  expect adjustment.costs.to_ints() == [cost, 2, 2] and adjustment.total_change.to_int() == total
  expect adjustment.changes[0].rivals.map(rival => (rival.route, "{rival.path}")) == [(route, path)]
}

test "a route to a hub has its rival the right way round, in a change or a conflict" {
  edges = [
    road("A", "H", 9, :between(1, 20)),
    road("B", "H", 1, :locked),
    road("C", "H", 1, :locked),
    road("A", "B", 2, :locked),
  ]

  var routes = routes_through(edges, ["B H", "C H", "A H"])
  expect report(solve(edges, routes), edges, routes) == """
    Change 1 cost, by 6 in all.
    Set edge 0 (A > H) from 9 to 3, or else:
      A > B > H beats route 2 (A > H)
    """

  routes[2].lead = 3
  :impossible(conflict) = solve(edges, routes) else panic("it's impossible")
  expect conflict.reasons.map(reason => (reason.rival.route, "{reason.rival.path}"))
    == [(2, "A > B > H")]
  expect conflict.limits.map(limit => (limit.edge, limit.obstacle))
    == [(0, :cannot_fall), (1, :locked), (3, :locked)]
}

test "going somewhere and back makes no rival" {
  edges = bypass() + [street("A", "S", 0, :locked)]
  routes = routes_through(edges, ["A B"], 3) + routes_through(edges, ["A"], 5)
  expect solve(edges, routes) is :adjusted(adjustment)
    and adjustment.costs.to_ints() == [4, 2, 5, 0]
}

test "leads round a hub are shared among its spokes" {
  (lead, spoke, total) = each((0, "3/2", "3/2"), (1, "2", "3"), (2, "5/2", "9/2"))
  adjustment = adjust(hub(), rim, lead)
  expect adjustment.changes.map(change => "{change.new_cost}") == [spoke, spoke, spoke]
  expect "{adjustment.total_change}" == total
}

// Returns the costs times their denominator, and that denominator.
fn scaled(given: Costs) -> (List<Int>, Int) {
  (given.numerators.map(small), small(given.denominator))
}

test "the answer is the one that trying all costs gives" {
  seed = each(0..300)
  problem = with_leads(sample(seed, 4, 6, 2), seed, each(0, 2))
  match solve(problem.edges, problem.routes) {
    :impossible(_) => expect least_change(problem, 2) is none
    :adjusted(adjustment) => {
      parts = 2 * scaled(adjustment.costs).1
      total = adjustment.total_change
      expect least_change(problem, parts) is some(least)
        and total.numerator.mul_int(parts) == total.denominator.mul_int(least)
    }
  }
}

// Only about three of the first thousand have fractions in their answers, so the rest are made to.
fn mixed_sample(index: Int, top_lead: Int = 0) -> Problem {
  with_leads(
    if index < 1000 { sample(index, 7, 18, 30) } else { hub_sample(index) },
    index,
    top_lead,
  )
}

test "many of the samples have fractions in their answers" {
  var fractional = 0
  for index in 1000..1200 {
    problem = mixed_sample(index)
    :adjusted(adjustment) = solve(problem.edges, problem.routes) else continue
    if adjustment.costs.to_ints() is none { fractional += 1 }
  }

  expect fractional >= 50
}

test "new costs are allowed, and no path breaks a lead" {
  problem = mixed_sample(each(0..1200), each(0, 5))
  :adjusted(adjustment) = solve(problem.edges, problem.routes) else return
  (costs, parts) = scaled(adjustment.costs)
  for index, edge in problem.edges {
    expect range_of(edge).0 * parts <= costs[index] <= range_of(edge).1 * parts
  }

  for route in problem.routes {
    expect others(problem.edges, route).all(path => not breaks_lead(path, route, costs, parts))
  }
}

test "every route gets its own lead, among its parts and reverses" {
  seed = each(0..1000)
  drawn = with_leads(sample(seed, 6, 10, 30), seed, 4)
  problem = with_parts(each(drawn, two_way(drawn)), seed, 2)
  :adjusted(adjustment) = solve(problem.edges, problem.routes) else return
  (costs, parts) = scaled(adjustment.costs)
  for route in problem.routes {
    expect others(problem.edges, route).all(path => not breaks_lead(path, route, costs, parts))
  }
}

test "every change is listed, with rivals that win if it's undone by the least amount" {
  problem = mixed_sample(each(0..1200), each(0, 5))
  :adjusted(adjustment) = solve(problem.edges, problem.routes) else return
  (costs, parts) = scaled(adjustment.costs)
  for index, edge in problem.edges {
    listed = adjustment.changes.filter(change => change.edge == index)
    expect listed.size == if costs[index] == edge.cost * parts { 0 } else { 1 }
    [change] = listed else continue
    expect change.old_cost == edge.cost and not change.rivals.is_empty()
    expect change.new_cost.numerator.mul_int(parts)
      == change.new_cost.denominator.mul_int(costs[index])

    var undone = copy costs
    undone[index] += (edge.cost * parts - costs[index]).sign()
    for rival in change.rivals {
      route = problem.routes[rival.route]
      expect others(problem.edges, route).has(rival.path)
      expect breaks_lead(rival.path, route, undone, parts)
    }
  }
}

test "a conflict remains when all that it doesn't name is lifted" {
  problem = mixed_sample(each(0..1000), each(0, 5))
  :impossible(conflict) = solve(problem.edges, problem.routes) else return
  var edges = problem.edges.map(edge => Edge { ..edge, allowed: :between(0, 1_000_000) })
  for limit in conflict.limits {
    (lowest, highest) = range_of(problem.edges[limit.edge])
    edges[limit.edge].allowed = match limit.obstacle {
      :locked => :locked
      :cannot_fall => :between(lowest, 1_000_000)
      :cannot_rise => :between(0, highest)
    }
  }

  routes = conflict.reasons.map(reason => problem.routes[reason.rival.route])
  expect solve(edges, routes) is :impossible(_)
}

test "turning every edge and route round changes no total, and no verdict" {
  problem = mixed_sample(each(0..1200), each(0, 5))
  expect total_of(turned(problem)) == total_of(problem)
}

fn total_of(problem: Problem) -> Fraction? {
  if solve(problem.edges, problem.routes) is :adjusted(adjustment) {
    adjustment.total_change
  } else {
    none
  }
}

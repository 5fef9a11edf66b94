import ./src/samples {
  breaks_lead, bypass, hub, hub_sample, knot, others, rim, road, routes_through, sample,
  side_by_side, small, street, stretched, two_way, with_leads, with_parts,
}
import ./test/support/problem { Problem, turned }

fn adjust(edges: [Edge], routes: [Str], lead: Int = 0) -> Adjustment {
  :adjusted(adjustment) =
    solve(edges, routes_through(edges, routes, lead)) else panic("it's possible")
  adjustment
}

fn refute(edges: [Edge], routes: [Str], lead: Int = 0) -> Conflict {
  :impossible(conflict) =
    solve(edges, routes_through(edges, routes, lead)) else panic("it's impossible")
  conflict
}

test "routes that are already shortest change nothing, even in a tie" {
  edges = [road("A", "B", 1), road("B", "C", 1), road("A", "C", 2)]
  expect adjust(edges, ["A B C", "A C"]).costs.to_ints() == [1, 1, 2]
  expect adjust(edges, []).costs.to_ints() == [1, 1, 2]
  expect adjust([], ["A"]).total_change.to_int() == 0
}

test "one change to a shared edge is preferred to a change for each rival" {
  edges = [
    road("A", "B", 9),
    road("A", "X", 2),
    road("X", "B", 2),
    road("A", "Y", 3),
    road("Y", "B", 3),
  ]
  adjustment = adjust(edges, ["A B"])
  expect adjustment.total_change.to_int() == 5
  expect adjustment.costs.to_ints() is some(costs) and costs[0] <= 6
}

test "locks and ranges move the change to other edges" {
  edges = [road("A", "B", 9, :between(7, 9)), road("A", "X", 2, :locked), road("X", "B", 2)]
  expect adjust(edges, ["A B"]).costs.to_ints() is some(costs) and costs[1] == 2
  tight = [edges[0], edges[1], road("X", "B", 2, :between(2, 5))]
  expect adjust(tight, ["A B"]).costs.to_ints() == [7, 2, 5]
}

test "the smallest change may be a fraction" {
  adjustment = adjust(hub(), rim)
  expect every spoke in 0..3 { "{adjustment.costs.of_edge(spoke)}" == "3/2" }
  expect "{adjustment.total_change}" == "3/2" and adjustment.costs.to_ints() is none
}

test "costs with fractions share one denominator, locked edges included" {
  found = adjust(hub(), rim).costs
  expect scaled(found) == ([3, 3, 3, 6, 6, 6], 2)
  expect found.of_path(Path.through(hub(), ["A", "H", "B"])).to_int() == 3
}

test "costs may be as large as an Int holds" {
  top = Int.max_value()
  edges = [
    road("A", "B", top, :between(0, top)),
    road("B", "C", top, :between(0, top)),
    road("A", "C", 0, :locked),
  ]
  adjustment = adjust(edges, ["A B C"])
  expect adjustment.costs.to_ints() == [0, 0, 0]
  expect "{adjustment.total_change}" == "18446744073709551614"
}

test "routes that can each be favored may be impossible together" {
  edges = [
    street("A", "B", 2, :between(1, 99)),
    street("B", "C", 2, :between(1, 99)),
    street("A", "C", 2),
  ]
  routes = ["A B C", "A C B"]
  _ = adjust(edges, [routes[each(0, 1)]])
  expect refute(edges, routes).reasons.map(reason => "{reason.rival.path}") == ["A > C", "A > B"]
}

test "a change names the rivals that forced it, and no others" {
  edges = [
    road("A", "B", 9, :locked),
    road("A", "X", 2),
    road("X", "B", 2, :locked),
    road("A", "Y", 4, :locked),
    road("Y", "B", 4),
    road("A", "Z", 20),
    road("Z", "B", 20),
  ]

  changes = adjust(edges, ["A B"]).changes
  expect changes.map(change => (change.edge, change.old_cost, "{change.new_cost}"))
    == [(1, 2, "7"), (4, 4, "5")]
  expect changes.map(change => change.rivals.map(rival => "{rival.path}"))
    == [["A > X > B"], ["A > Y > B"]]
}

test "a conflict names the limits that stand in the way, and no others" {
  edges = [
    road("S", "A", 1, :locked),
    road("A", "B", 9, :between(8, 9)),
    road("A", "X", 2, :locked),
    road("X", "B", 2, :between(2, 5)),
  ]

  expect refute(edges, ["S A B"]).limits.map(limit => (limit.edge, limit.obstacle))
    == [(1, :cannot_fall), (2, :locked), (3, :cannot_rise)]
}

test "a conflict doesn't name an edge that would have to cost less than nothing" {
  edges = [
    road("A", "B", 9, :between(8, 9)),
    road("B", "C", 3, :between(0, 9)),
    road("C", "D", 0, :locked),
    road("A", "D", 0, :locked),
  ]

  expect refute(edges, ["A B C D"]).limits.map(limit => (limit.edge, limit.obstacle))
    == [(0, :cannot_fall), (3, :locked)]
}

test "bad input is refused" {
  expect solve([road("A", "B", 100)], []) fails :cost_out_of_range(0)
}

test "a rival is pushed back by just the lead" {
  expect adjust(bypass(), ["A B"], 0).changes.is_empty()
  lead = each(3, 7)
  adjustment = adjust(bypass(), ["A B"], lead)
  expect adjustment.costs.to_ints() == [4, 2, 2 + lead] and adjustment.total_change.to_int() == lead
  expect adjustment.changes[0].rivals.map(rival => "{rival.path}") == ["A > X > B"]
}

test "a lead that's out of reach is a conflict, and a negative one is refused" {
  expect refute(bypass(), ["A B"], each(8, Int.max_value())).limits
      .map(limit => (limit.edge, limit.obstacle))
    == [(0, :locked), (1, :locked), (2, :cannot_rise)]
  expect solve(bypass(), routes_through(bypass(), ["A B"], -1)) fails :negative_lead(0)
}

test "two routes between the same ends may tie, but neither can lead the other" {
  expect adjust(bypass(), ["A B", "A X B"]).changes.is_empty()
  var routes = routes_through(bypass(), ["A B", "A X B"])
  routes[each(0, 1)].lead = 1
  expect solve(bypass(), routes) is :impossible(conflict) and conflict.limits.is_empty()
}

test "a route that's given twice gets the larger of its leads" {
  routes = routes_through(bypass(), ["A B"], 1) + routes_through(bypass(), ["A B"], 3)
  expect solve(bypass(), each(routes, routes.reversed())) is :adjusted(adjustment)
    and adjustment.costs.to_ints() == [4, 2, 5]
}

test "a part of a route keeps its own lead, and rivals give routes by their positions" {
  edges = [
    road("A", "B", 5, :between(1, 20)),
    road("B", "C", 1, :locked),
    road("A", "X", 2, :locked),
    road("X", "B", 2, :locked),
  ]

  (long, short, route, path) = each((1, 3, 1, "A > X > B"), (3, 1, 0, "A > X > B > C"))
  routes = routes_through(edges, ["A B C"], long) + routes_through(edges, ["A B"], short)
  :adjusted(adjustment) = solve(edges, routes) else panic("it's possible")
  expect adjustment.costs.to_ints() == [1, 1, 2, 2] and adjustment.total_change.to_int() == 4
  expect adjustment.changes[0].rivals.map(rival => (rival.route, "{rival.path}")) == [(route, path)]
}

test "of a route and its reverse, a rival names the one with the larger lead, or else the first" {
  edges = [
    street("A", "B", 5, :between(1, 20)),
    street("A", "X", 2, :locked),
    street("X", "B", 2, :locked),
  ]

  (lead, cost, total, route, path) = each((1, 3, 2, 0, "B > X > A"), (2, 2, 3, 1, "A > X > B"))
  routes = routes_through(edges, ["B A"], 1) + routes_through(edges, ["A B"], lead)
  :adjusted(adjustment) = solve(edges, routes) else panic("it's possible")
  expect adjustment.costs.to_ints() == [cost, 2, 2] and adjustment.total_change.to_int() == total
  expect adjustment.changes[0].rivals.map(rival => (rival.route, "{rival.path}")) == [(route, path)]
}

test "a route to a hub has its rival the right way round, in a change or a conflict" {
  edges = [
    road("A", "H", 9, :between(1, 20)),
    road("B", "H", 1, :locked),
    road("C", "H", 1, :locked),
    road("A", "B", 2, :locked),
  ]

  var routes = routes_through(edges, ["B H", "C H", "A H"])
  expect report(solve(edges, routes), edges, routes) == """
    Change 1 cost, by 6 in all.
    Set edge 0 (A > H) from 9 to 3, or else:
      A > B > H beats route 2 (A > H)
    """

  routes[2].lead = 3
  :impossible(conflict) = solve(edges, routes) else panic("it's impossible")
  expect conflict.reasons.map(reason => (reason.rival.route, "{reason.rival.path}"))
    == [(2, "A > B > H")]
  expect conflict.limits.map(limit => (limit.edge, limit.obstacle))
    == [(0, :cannot_fall), (1, :locked), (3, :locked)]
}

test "going somewhere and back makes no rival" {
  edges = bypass() + [street("A", "S", 0, :locked)]
  routes = routes_through(edges, ["A B"], 3) + routes_through(edges, ["A"], 5)
  expect solve(edges, routes) is :adjusted(adjustment)
    and adjustment.costs.to_ints() == [4, 2, 5, 0]
}

test "leads round a hub are shared among its spokes" {
  (lead, spoke, total) = each((0, "3/2", "3/2"), (1, "2", "3"), (2, "5/2", "9/2"))
  adjustment = adjust(hub(), rim, lead)
  expect adjustment.changes.map(change => "{change.new_cost}") == [spoke, spoke, spoke]
  expect "{adjustment.total_change}" == total
}

// The model tries every way to give each edge a multiple of step / parts or leave it as it is, and
// returns the least total change that favors the routes, in those parts.
fn least_change(problem: Problem, parts: Int, step: Int = 1) -> Int? {
  contests =
    problem.routes.flat_map(route => others(problem.edges, route).map(path => (route, path)))
  choices = problem.edges.map(edge => {
    (lowest, highest) = range_of(edge)
    List
      .filled_by((highest - lowest) * parts + 1, n => lowest * parts + n)
      .filter(cost => cost % step == 0 or cost == edge.cost * parts)
  })

  var chosen = List.filled(choices.size, 0), least: Int? = none
  loop {
    costs = List.filled_by(choices.size, edge => choices[edge][chosen[edge]])
    if contests.all(((route, path)) => not breaks_lead(path, route, costs, parts)) {
      var change = 0
      for index, edge in problem.edges { change += (costs[index] - edge.cost * parts).abs() }
      least = min(least else change, change)
    }

    var carry = 0
    while carry < chosen.size and chosen[carry] == choices[carry].size - 1 {
      chosen[carry] = 0
      carry += 1
    }

    if carry == chosen.size { return least }
    chosen[carry] += 1
  }
}

fn range_of(edge: Edge) -> (Int, Int) {
  match edge.allowed {
    :locked => (edge.cost, edge.cost)
    :between(lowest, highest) => (lowest, highest)
  }
}

// Returns the costs times their denominator, and that denominator.
fn scaled(given: Costs) -> (List<Int>, Int) {
  (given.numerators.map(small), small(given.denominator))
}

test "the answer is the one that trying all costs gives" {
  seed = each(0..300)
  problem = with_leads(sample(seed, 4, 6, 2), seed, each(0, 2))
  match solve(problem.edges, problem.routes) {
    :impossible(_) => expect least_change(problem, 2) is none
    :adjusted(adjustment) => {
      parts = 2 * scaled(adjustment.costs).1
      total = adjustment.total_change
      expect least_change(problem, parts) is some(least)
        and total.numerator.mul_int(parts) == total.denominator.mul_int(least)
    }
  }
}

// Only about three of the first thousand have fractions in their answers, so the rest are made to.
fn mixed_sample(index: Int, top_lead: Int = 0) -> Problem {
  with_leads(
    if index < 1000 { sample(index, 7, 18, 30) } else { hub_sample(index) },
    index,
    top_lead,
  )
}

test "many of the samples have fractions in their answers" {
  var fractional = 0
  for index in 1000..1200 {
    problem = mixed_sample(index)
    :adjusted(adjustment) = solve(problem.edges, problem.routes) else continue
    if adjustment.costs.to_ints() is none { fractional += 1 }
  }

  expect fractional >= 50
}

test "new costs are allowed, and no path breaks a lead" {
  problem = mixed_sample(each(0..1200), each(0, 5))
  :adjusted(adjustment) = solve(problem.edges, problem.routes) else return
  (costs, parts) = scaled(adjustment.costs)
  for index, edge in problem.edges {
    expect range_of(edge).0 * parts <= costs[index] <= range_of(edge).1 * parts
  }

  for route in problem.routes {
    expect others(problem.edges, route).all(path => not breaks_lead(path, route, costs, parts))
  }
}

test "every route gets its own lead, among its parts and reverses" {
  seed = each(0..1000)
  drawn = with_leads(sample(seed, 6, 10, 30), seed, 4)
  problem = with_parts(each(drawn, two_way(drawn)), seed, 2)
  :adjusted(adjustment) = solve(problem.edges, problem.routes) else return
  (costs, parts) = scaled(adjustment.costs)
  for route in problem.routes {
    expect others(problem.edges, route).all(path => not breaks_lead(path, route, costs, parts))
  }
}

test "every change is listed, with rivals that win if it's undone by the least amount" {
  problem = mixed_sample(each(0..1200), each(0, 5))
  :adjusted(adjustment) = solve(problem.edges, problem.routes) else return
  (costs, parts) = scaled(adjustment.costs)
  for index, edge in problem.edges {
    listed = adjustment.changes.filter(change => change.edge == index)
    expect listed.size == if costs[index] == edge.cost * parts { 0 } else { 1 }
    [change] = listed else continue
    expect change.old_cost == edge.cost and not change.rivals.is_empty()
    expect change.new_cost.numerator.mul_int(parts)
      == change.new_cost.denominator.mul_int(costs[index])

    var undone = copy costs
    undone[index] += (edge.cost * parts - costs[index]).sign()
    for rival in change.rivals {
      route = problem.routes[rival.route]
      expect others(problem.edges, route).has(rival.path)
      expect breaks_lead(rival.path, route, undone, parts)
    }
  }
}

test "a conflict remains when all that it doesn't name is lifted" {
  problem = mixed_sample(each(0..1000), each(0, 5))
  :impossible(conflict) = solve(problem.edges, problem.routes) else return
  var edges = problem.edges.map(edge => Edge { ..edge, allowed: :between(0, 1_000_000) })
  for limit in conflict.limits {
    (lowest, highest) = range_of(problem.edges[limit.edge])
    edges[limit.edge].allowed = match limit.obstacle {
      :locked => :locked
      :cannot_fall => :between(lowest, 1_000_000)
      :cannot_rise => :between(0, highest)
    }
  }

  routes = conflict.reasons.map(reason => problem.routes[reason.rival.route])
  expect solve(edges, routes) is :impossible(_)
}

test "turning every edge and route round changes no total, and no verdict" {
  problem = mixed_sample(each(0..1200), each(0, 5))
  expect total_of(turned(problem)) == total_of(problem)
}

fn total_of(problem: Problem) -> Fraction? {
  if solve(problem.edges, problem.routes) is :adjusted(adjustment) {
    adjustment.total_change
  } else {
    none
  }
}

// Knots often need fractions, and the others have parallel edges, loops and conflicts.
fn tiny_sample(index: Int) -> Problem {
  if index < 300 { knot(index, 6, 4) } else { with_leads(sample(index, 4, 6, 3), index, 2) }
}

test "whole costs are the smallest change that trying them all gives" {
  expect_least(tiny_sample(each(0..400)), 1)
}

test "costs in steps are the smallest change that trying them all gives" {
  set_time_limit(120s)
  (index, step, stray) = (each(0..400), each(2, 5), each(0.0, 0.3, 1.0))
  expect_least(stretched(tiny_sample(index), index, step, stray), step)
}

test "so are costs in steps that are wide for the ranges" {
  expect_least(tiny_sample(each(0..400)), each(2, 3, 5))
}

fn expect_least(problem: Problem, step: Int) {
  least = least_change(problem, 1, step)
  match solve_whole(problem.edges, problem.routes, step: step) {
    :whole(found) => {
      expect found.adjustment.total_change.to_int() == least and found.floor.to_int() == least
      expect_usable(found.adjustment, problem, step)
    }
    :impossible(conflict) =>
      expect least is none and solve(problem.edges, problem.routes) == :impossible(conflict)
    :needs_fractions(adjustment) =>
      expect least is none and solve(problem.edges, problem.routes) == :adjusted(adjustment)
    :undecided(_) => panic("the default effort is enough")
  }
}

// Returns the step that a report's verdict speaks of.
fn step_in(text: Str) -> Int {
  if text.contains("whole costs") { return 1 }
  rest = text.cut_text("costs in steps of ").1 else panic("the report says which costs it means")
  rest.cut(' ').0.to_int() else panic("the step is a number")
}

test "a report's verdict is of the step that was solved with, and trying all costs bears it out" {
  (problem, step, effort) = (tiny_sample(each(0..400)), each(1, 2, 3), each(0, default_effort))
  outcome = solve_whole(problem.edges, problem.routes, effort, step)
  text = report_whole(outcome, problem.edges, problem.routes)
  if outcome is not :impossible(_) {
    least = least_change(problem, 1, step_in(text))
    if text.starts_with("No ") { expect least is none }
    if text.contains("That's the smallest change") {
      expect least is some(total) and (total == 0 or text.contains(", by {total} in all."))
    }

    expect step_in(text) == step
  }

  expect text == report_whole(outcome, problem.edges, problem.routes, step)
}

test "many of the tiny samples take a search, with either result" {
  (step, stray) = each((1, 0.0), (5, 0.0), (5, 0.3), (5, 1.0))
  var whole = 0, hopeless = 0
  for index in 0..400 {
    problem = stretched(tiny_sample(index), index, step, stray)
    if solve_whole(problem.edges, problem.routes, 0, step) is not :undecided(_) { continue }
    if solve_whole(problem.edges, problem.routes, step: step) is :whole(_) {
      whole += 1
    } else {
      hopeless += 1
    }
  }

  expect min(whole, hopeless) >= 30
}

test "a dozen edges with costs up to 20 are settled at the default effort" {
  problem = knot(each(0..500), 12, 20)
  outcome = solve_whole(problem.edges, problem.routes, step: each(1, 2, 5))
  expect outcome is :needs_fractions(_) or (outcome is :whole(found) and found.is_smallest())
}

// Costs that needn't be the best are still in steps and allowed, meet the leads, and name their
// rivals.
fn expect_usable(adjustment: Adjustment, problem: Problem, step: Int) {
  costs = adjustment.costs.to_ints() else panic("the costs are whole")
  for route in problem.routes {
    expect others(problem.edges, route).all(path => not breaks_lead(path, route, costs))
  }

  for index, edge in problem.edges {
    expect range_of(edge).0 <= costs[index] <= range_of(edge).1
    if costs[index] == edge.cost { continue }
    expect costs[index] % step == 0
    change =
      adjustment.changes.first_where(listed => listed.edge == index) else panic("it's listed")
    var undone = copy costs
    undone[index] += (edge.cost - costs[index]).clamp(-step, step)
    expect not change.rivals.is_empty() and change.rivals.all(rival => {
      route = problem.routes[rival.route]
      others(problem.edges, route).has(rival.path) and breaks_lead(rival.path, route, undone)
    })
  }
}

// Raises the effort a little at a time until the problem is settled, and returns each new total and
// floor on the way.
fn progress(problem: Problem, step: Int) -> List<(Int, Int)> {
  :adjusted(fractional) = solve(problem.edges, problem.routes) else return []
  var seen = List<(Int, Int)>(), effort = 0
  loop {
    match solve_whole(problem.edges, problem.routes, effort, step) {
      :whole(found) => {
        expect_usable(found.adjustment, problem, step)
        (total, floor) = (small(found.adjustment.total_change.numerator), small(found.floor))
        least = fractional.total_change
        expect small(least.numerator) <= floor * small(least.denominator) and floor <= total
        expect found.is_smallest() == (floor == total)
        if seen.last() is some(last) { expect total <= last.0 and floor >= last.1 }
        seen.push_unique((total, floor))
        if total == floor { return seen }
      }
      :undecided(adjustment) => {
        expect seen.is_empty() and adjustment == fractional
        expect fractional.changes.any(
          change => not (change.new_cost.to_int() is some(cost) and cost % step == 0)
        )
      }
      :needs_fractions(_) => {
        expect seen.is_empty()
        return seen
      }
      :impossible(_) => panic("fractions would do")
    }

    effort += 200 + effort / 4
  }
}

test "more effort never gives a worse answer, and enough gives the best" {
  set_time_limit(120s)
  step = each(1, 5)
  var unsettled = 0, improved = 0
  for seed in 0..250 {
    problem = side_by_side([knot(seed, 14, 20), hub_sample(seed)])
    seen = progress(stretched(problem, seed, step, if seed % 2 == 0 { 0.0 } else { 0.3 }), step)
    if seen.size > 1 { unsettled += 1 }
    if seen.size > 1 and seen[0].0 > seen[seen.size - 1].0 { improved += 1 }
  }

  // Otherwise a change to the samples could leave nothing to compare.
  expect unsettled >= 20 and improved >= 5
}

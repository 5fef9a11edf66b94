// Tests of `solve_whole`, by example and then against the model.

import big { Integer }
import random
import sim
import tasks
import ../routeweights { default_effort, solve, solve_whole }
import ../test/support/problem { Problem }
import ./model { breaks_lead, least_change, others, range_of }
import ./network { Allowed, Edge, Path }
import ./outcome { WholeAdjustment }
import ./samples {
  bypass, hub, hub_sample, knot, rim, road, routes_through, side_by_side, small, strands, street,
  stretched, tiny_sample, wide_bypass, wide_hub,
}

fn whole(
  edges: [Edge],
  routes: [Str],
  lead: Int = 0,
  effort: Int = default_effort,
  step: Int = 1,
) -> WholeAdjustment {
  :whole(found) = solve_whole(edges, routes_through(edges, routes, lead), effort, step)
    else panic("it's possible")
  found
}

fn spokes_of(found: WholeAdjustment) -> List<Int> {
  costs = found.adjustment.costs.to_ints() else panic("they're whole")
  costs[..3].sorted()
}

fn total_and_floor(found: WholeAdjustment) -> (Int, Int) {
  (found.adjustment.total_change.to_int() else panic("it's whole"), small(found.floor))
}

test "halves round a hub become whole, at the least extra change" {
  (lead, spokes, total) = each((0, [1, 2, 2], 2), (2, [2, 3, 3], 5))
  found = whole(hub(), rim, lead)
  expect spokes_of(found) == spokes and total_and_floor(found) == (total, total)
  expect found.is_smallest()
}

test "costs that are whole already take no effort" {
  effort = each(0, 1, default_effort, Int.max_value())
  found = whole(hub(), rim, 1, effort)
  expect spokes_of(found) == [2, 2, 2] and total_and_floor(found) == (3, 3)
  expect whole(bypass(), ["A B"], 0, effort).adjustment.changes.is_empty()
}

test "a conflict is the same with whole costs, at any effort" {
  routes = routes_through(bypass(), ["A B"], 8)
  expect solve(bypass(), routes) is :impossible(conflict)
    and solve_whole(bypass(), routes, each(0, 1, default_effort)) == :impossible(conflict)
}

test "bad input is refused with whole costs too" {
  expect solve_whole(bypass(), routes_through(bypass(), ["A B"], -1)) fails :negative_lead(0)
}

test "routes that have to tie may need fractions" {
  routes = routes_through(hub(), ["A B", "B C", "C A", "A H B", "B H C", "C H A"])
  :needs_fractions(adjustment) = solve_whole(hub(), routes) else panic("no whole costs would do")
  expect adjustment.changes.map(change => "{change.new_cost}") == ["3/2", "3/2", "3/2"]
  expect solve_whole(hub(), routes, 0) == :undecided(adjustment)
}

test "two hubs need a floor that's above the fractional total, though that's whole" {
  edges = hub() + hub("2")
  texts = ["A B", "B C", "C A", "A2 B2", "B2 C2", "C2 A2"]
  routes = routes_through(edges, texts)
  :adjusted(fractional) = solve(edges, routes) else panic("it's possible")
  expect fractional.total_change.to_int() == 3
  expect total_and_floor(whole(edges, texts)) == (4, 4)
  expect solve_whole(edges, routes, 0) == :undecided(fractional)
}

test "whole costs may be as large as an Int holds" {
  top = Int.max_value()
  edges = hub().map(edge => match edge.allowed {
    :locked => Edge { ..edge, cost: top }
    :between(_, _) => Edge { ..edge, allowed: :between(0, top) }
  })

  found = whole(edges, rim, top - 1)
  expect spokes_of(found) == [top - 1, top, top] and found.is_smallest()
  expect found.floor == Integer.from_int(top).mul_int(3).sub_int(4)
}

// Two spokes have to be 3/2 each. The third can be made whole, but that only shifts a half to the
// two rim edges beside it, and from there back to the spoke, all the way across their ranges.
test "a half that can be shifted forever doesn't hide one that can't" {
  wide: Allowed = :between(0, each(20, Int.max_value()))
  var edges = ["C", "A", "B"].map(node => street("H", node, 1, wide))
    + ["A", "B"].map(node => street(node, "C", 2, wide))
  edges.append([
    street("A", "B", 3, :locked),
    road("S", "A", 0, :locked),
    road("S", "B", 0, :locked),
  ])
  var rng = random.new(each(0..20))
  rng.shuffle(edit edges)
  routes = routes_through(edges, ["A B", "A H B", "A C", "A H C", "B C", "B H C", "S A C", "S B C"])
  expect solve_whole(edges, routes, 100_000) is :needs_fractions(_)
}

test "a hub that needs fractions is found among many that don't" {
  at = each(0, 6, 12)
  var edges = List<Edge>(), texts = List<Text>()
  for n in 0..13 {
    edges.append(hub("{n}"))
    for (from, to) in [("A", "B"), ("B", "C"), ("C", "A")] {
      texts.push("{from}{n} {to}{n}")
      if n == at { texts.push("{from}{n} H{n} {to}{n}") }
    }
  }

  routes = texts.map(text => Path.through(edges, text.words().list()))
  expect solve_whole(edges, routes, 1_000_000) is :needs_fractions(_)
}

// Each two spokes of hub H have to cost as much as the same two of hub G, and an edge that costs 1.
// So their costs differ by a half, wherever they are in their ranges, unless one such edge changes.
fn twin_hubs(seed: Int, top_cost: Int, first_offset: Allowed) -> Problem {
  var rng = random.new(seed), edges = List<Edge>(), texts = List<Text>()
  for (name, offset) in [("H", 0), ("G", 1)] {
    for n in 0..3 {
      (from, to) = ("{name}{n}", "{name}{(n + 1) % 3}")
      edges.push(street(name, from, rng.between(1, 9), :between(0, top_cost)))
      edges.push(road("S{n}", from, offset, if from == "G0" { first_offset } else { :locked }))
      edges.push(road(to, "T{n}", 0, :locked))
      texts.push("S{n} {from} {name} {to} T{n}")
    }
  }

  Problem { routes: texts.map(text => Path.through(edges, text.words().list())), edges }
}

test "halves that no one edge is to blame for are ruled out across their ranges" {
  problem = twin_hubs(each(0..5), 20, :locked)
  expect solve_whole(problem.edges, problem.routes) is :needs_fractions(_)
}

test "a descent that could go on across the ranges is left for one that ends" {
  problem = twin_hubs(each(0..50), 65_535, :between(each(0, 1), 3))
  expect solve_whole(problem.edges, problem.routes, 1_000_000) is :whole(found)
    and found.is_smallest()
}

test "a cost rises to the first multiple of the step that meets the lead" {
  (step, lead, cost) = each((5, 1, 15), (10, 1, 20), (1, 1, 11), (5, 6, 20), (5, 30, 40))
  found = whole(wide_bypass(), ["A B"], lead, step: step)
  expect found.adjustment.costs.to_ints() == [20, 10, cost]
  expect total_and_floor(found) == (cost - 10, cost - 10)
  expect found.adjustment.changes[0].rivals.map(rival => "{rival.path}") == ["A > X > B"]
}

test "a step below 1 isn't accepted" {
  step = each(0, -5)
  sim.allow_panics(1)
  expect tasks.isolated(() => whole(wide_bypass(), ["A B"], 1, step: step)) fails tasks.StopReport(
    _
  )
}

test "costs that are in steps already take no effort" {
  found = whole(wide_bypass(), ["A B"], 5, each(0, 1, default_effort), step: 5)
  expect found.adjustment.costs.to_ints() == [20, 10, 15] and total_and_floor(found) == (5, 5)
}

test "a range that ends short of the next multiple is no conflict" {
  (edges, routes) = (wide_bypass(), routes_through(wide_bypass(), ["A B"], 31))
  :needs_fractions(adjustment) = solve_whole(edges, routes, step: 5) else panic("45 is too high")
  expect adjustment.costs.to_ints() == [20, 10, 41]
  expect solve_whole(edges, routes, 0, step: 5) == :undecided(adjustment)
}

test "a conflict is the same with a step, at any effort" {
  (edges, routes) = (wide_bypass(), routes_through(wide_bypass(), ["A B"], 33))
  expect solve_whole(edges, routes) is :impossible(conflict)
    and solve_whole(edges, routes, each(0, 1, default_effort), step: 5) == :impossible(conflict)
}

test "a cost falls by steps, but not out of its range" {
  edges = [
    road("A", "B", 40, :between(1, 99)),
    road("A", "X", 10, :locked),
    road("X", "B", 10, :locked),
  ]
  (step, cost, total) = each((5, 15, 25), (10, 10, 30))
  found = whole(edges, ["A B"], 1, step: step)
  expect found.adjustment.costs.to_ints() == [cost, 10, 10]
  expect total_and_floor(found) == (total, total)
  expect solve_whole(edges, routes_through(edges, ["A B"], 11), step: 10) is :needs_fractions(_)
}

test "a cost may fall to 0, which is a multiple of any step, but only if its range allows it" {
  var edges = [
    road("A", "B", 3, :between(0, 20)),
    road("A", "X", 1, :locked),
    road("X", "B", 1, :locked),
  ]
  found = whole(edges, ["A B"], 1, step: 5)
  expect found.adjustment.costs.to_ints() == [0, 1, 1] and total_and_floor(found) == (3, 3)

  edges[0].allowed = :between(1, 20)
  :needs_fractions(adjustment) =
    solve_whole(edges, routes_through(edges, ["A B"], 1), step: 5) else panic("0 is too low")
  expect adjustment.costs.to_ints() == [1, 1, 1] and adjustment.total_change.to_int() == 2
}

// X to B has to cost at least 2, for a lead of 1.
fn cheap_bypass() -> List<Edge> {
  [road("A", "B", 2, :locked), road("A", "X", 1, :locked), road("X", "B", 1, :between(1, 65_535))]
}

test "a step far above the costs takes some effort, and the outcome gives it either way" {
  (edges, routes) = (cheap_bypass(), routes_through(cheap_bypass(), ["A B"], 1))
  settled = solve_whole(edges, routes, step: 100)
  :whole(found) = settled else panic("it's possible")
  expect found.adjustment.costs.to_ints() == [2, 1, 100] and total_and_floor(found) == (99, 99)

  hurried = solve_whole(edges, routes, 0, step: 100)
  expect hurried is :undecided(adjustment) and adjustment.costs.to_ints() == [2, 1, 2]
  expect settled.step() == 100 and hurried.step() == 100
}

test "a negative effort isn't accepted" {
  effort = each(-1, Int.min_value())
  sim.allow_panics(1)
  expect tasks.isolated(
    () => whole(cheap_bypass(), ["A B"], 1, effort, 100)
  ) fails tasks.StopReport(_)
}

test "a hub's spokes share the change in steps" {
  (lead, step, spokes, total) = each(
    (0, 5, [15, 15, 15], 15),
    (0, 10, [10, 20, 20], 20),
    (1, 5, [15, 20, 20], 25),
    (1, 10, [20, 20, 20], 30),
  )

  found = whole(wide_hub(), rim, lead, step: step)
  expect spokes_of(found) == spokes and total_and_floor(found) == (total, total)
}

test "routes that have to tie may do in fives, and not in tens" {
  texts = rim + ["A H B", "B H C", "C H A"]
  expect spokes_of(whole(wide_hub(), texts, step: 5)) == [15, 15, 15]
  expect solve_whole(wide_hub(), routes_through(wide_hub(), texts), step: 10) is :needs_fractions(_)
}

test "a cost that misses the step stays, unless a rival makes it move" {
  edges = [
    road("A", "B", 21, :locked),
    road("A", "X", 13, :between(11, 14)),
    road("X", "B", 9),
    road("B", "C", 7),
  ]
  (lead, cost) = each((1, 9), (2, 10), (3, 15))
  found = whole(edges, ["A B"], lead, step: 5)
  expect found.adjustment.costs.to_ints() == [21, 13, cost, 7] and found.is_smallest()
}

test "costs that meet every lead aren't rounded, at any effort" {
  edges = [road("A", "B", 7), road("A", "X", 3, :locked), road("X", "B", 6)]
  found = whole(edges, ["A B"], 2, each(0, default_effort), step: each(5, 10))
  expect found.adjustment.changes.is_empty() and total_and_floor(found) == (0, 0)
}

test "a step may be as large as an Int holds" {
  top = Int.max_value()
  edges = [road("A", "B", 0, :locked), road("A", "B", each(0, 7), :between(0, top))]
  step = each(top, top - 1, top / 2 + 1)
  expect solve_whole(edges, [Path { nodes: ["A", "B"], edges: [0], lead: 9 }], step: step)
      is :whole(found)
    and found.adjustment.costs.to_ints() == [0, step]
    and found.is_smallest()

  // The next multiple is past the largest Int.
  expect solve_whole(edges, [Path { nodes: ["A", "B"], edges: [0], lead: top }], step: 10)
    is :needs_fractions(_)
}

// This takes about a third of a second, if it's all needed.
const brief_effort = default_effort / 50

test "a dozen edges that a step of 2 rules out are settled at once" {
  edges = [
    ("A", "B", 4),
    ("B", "C", 18),
    ("C", "D", 20),
    ("D", "E", 6),
    ("E", "F", 4),
    ("F", "G", 6),
    ("G", "A", 18),
    ("B", "F", 0),
    ("B", "G", 6),
    ("C", "A", 3),
    ("C", "A", 15),
    ("D", "E", 19),
  ].map(
    ((from, to, cost)) => street(from, to, cost, if cost == 15 { :locked } else { :between(0, 20) })
  )
  given: List<(Str, List<Size>, Int)> = [
    ("C B", [1], 0),
    ("D C B", [2, 1], 0),
    ("E D C A", [11, 2, 9], 1),
    ("F G A", [5, 6], 1),
    ("F B C", [7, 1], 3),
    ("G A C", [6, 9], 13),
    ("B F E", [7, 4], 0),
    ("A G F", [6, 5], 0),
    ("A C D", [9, 2], 0),
  ]
  routes = given.map(((text, taken, lead)) => Path {
    nodes: text.words().map(node => copy node),
    edges: taken,
    lead,
  })

  expect solve_whole(edges, routes, brief_effort, step: 2) is :needs_fractions(adjustment)
    and adjustment.total_change.to_int() == 59
}

test "a tie that no steps allow is ruled out at once, however wide the ranges are" {
  wide: Allowed = :between(1, each(65_535, Int.max_value()))
  edges = [
    street("A", "X", 12, wide),
    street("X", "B", 12, wide),
    street("A", "Y", 20, wide),
    street("Y", "B", 9, :locked),
  ]
  routes = routes_through(edges, ["A X B", "A Y B"])
  expect solve_whole(edges, routes, brief_effort, step: 10) is :needs_fractions(adjustment)
    and adjustment.total_change.to_int() == 5
}

test "a large change that could be shared in many ways is settled at once" {
  wide: Allowed = :between(1, 16_777_216)
  edges = [street("A", "B", 60_001, wide), street("A", "X", 11, wide), street("X", "B", 11, wide)]
  expect total_and_floor(whole(edges, ["A B"], 3, brief_effort, step: 5)) == (59_983, 59_983)
}

test "a stray is settled even if its tie adds nothing to the total" {
  wide: Allowed = :between(1, 16_777_216)
  edges = [
    ("A", "X", 57_468),
    ("X", "B", 24_381),
    ("A", "B", 29_199),
    ("A", "Y", 4),
    ("Y", "B", 24),
  ].map(((from, to, cost)) => street(from, to, cost, wide))
  expect whole(edges, ["A X B", "A B"], 0, brief_effort, step: 2).is_smallest()
}

test "any few strands are settled at once, whatever their costs and the step" {
  problem = strands(each(0..200), each(3, 4, 6))
  outcome = solve_whole(problem.edges, problem.routes, brief_effort, step: each(2, 5, 10))
  expect outcome is :impossible(_) | :needs_fractions(_)
    or (outcome is :whole(found) and found.is_smallest())
}

test "whole costs are the smallest change that trying them all gives" {
  expect_least(tiny_sample(each(0..400)), 1)
}

test "costs in steps are the smallest change that trying them all gives" {
  set_time_limit(120s)
  (index, step, stray) = (each(0..400), each(2, 5), each(0.0, 0.3, 1.0))
  expect_least(stretched(tiny_sample(index), index, step, stray), step)
}

test "so are costs in steps that are wide for the ranges" {
  expect_least(tiny_sample(each(0..400)), each(2, 3, 5))
}

fn expect_least(problem: Problem, step: Int) {
  least = least_change(problem, 1, step)
  match solve_whole(problem.edges, problem.routes, step: step) {
    :whole(found) => {
      expect found.adjustment.total_change.to_int() == least and found.floor.to_int() == least
      expect_usable(found.adjustment, problem, step)
    }
    :impossible(conflict) =>
      expect least is none and solve(problem.edges, problem.routes) == :impossible(conflict)
    :needs_fractions(adjustment) =>
      expect least is none and solve(problem.edges, problem.routes) == :adjusted(adjustment)
    :undecided(_) => panic("the default effort is enough")
  }
}

test "many of the tiny samples take a search, with either result" {
  (step, stray) = each((1, 0.0), (5, 0.0), (5, 0.3), (5, 1.0))
  var whole = 0, hopeless = 0
  for index in 0..400 {
    problem = stretched(tiny_sample(index), index, step, stray)
    if solve_whole(problem.edges, problem.routes, 0, step) is not :undecided(_) { continue }
    if solve_whole(problem.edges, problem.routes, step: step) is :whole(_) {
      whole += 1
    } else {
      hopeless += 1
    }
  }

  expect min(whole, hopeless) >= 30
}

test "a dozen edges with costs up to 20 are settled at the default effort" {
  problem = knot(each(0..500), 12, 20)
  outcome = solve_whole(problem.edges, problem.routes, step: each(1, 2, 5))
  expect outcome is :needs_fractions(_) or (outcome is :whole(found) and found.is_smallest())
}

// Costs that needn't be the best are still in steps and allowed, meet the leads, and name their
// rivals.
fn expect_usable(adjustment: Adjustment, problem: Problem, step: Int) {
  costs = adjustment.costs.to_ints() else panic("the costs are whole")
  for route in problem.routes {
    expect others(problem.edges, route).all(path => not breaks_lead(path, route, costs))
  }

  for index, edge in problem.edges {
    expect range_of(edge).0 <= costs[index] <= range_of(edge).1
    if costs[index] == edge.cost { continue }
    expect costs[index] % step == 0
    change =
      adjustment.changes.first_where(listed => listed.edge == index) else panic("it's listed")
    var undone = copy costs
    undone[index] += (edge.cost - costs[index]).clamp(-step, step)
    expect not change.rivals.is_empty() and change.rivals.all(rival => {
      route = problem.routes[rival.route]
      others(problem.edges, route).has(rival.path) and breaks_lead(rival.path, route, undone)
    })
  }
}

// Raises the effort a little at a time until the problem is settled, and returns each new total and
// floor on the way.
fn progress(problem: Problem, step: Int) -> List<(Int, Int)> {
  :adjusted(fractional) = solve(problem.edges, problem.routes) else return []
  var seen = List<(Int, Int)>(), effort = 0
  loop {
    match solve_whole(problem.edges, problem.routes, effort, step) {
      :whole(found) => {
        expect_usable(found.adjustment, problem, step)
        (total, floor) = (small(found.adjustment.total_change.numerator), small(found.floor))
        least = fractional.total_change
        expect small(least.numerator) <= floor * small(least.denominator) and floor <= total
        expect found.is_smallest() == (floor == total)
        if seen.last() is some(last) { expect total <= last.0 and floor >= last.1 }
        seen.push_unique((total, floor))
        if total == floor { return seen }
      }
      :undecided(adjustment) => {
        expect seen.is_empty() and adjustment == fractional
        expect fractional.changes.any(
          change => not (change.new_cost.to_int() is some(cost) and cost % step == 0)
        )
      }
      :needs_fractions(_) => {
        expect seen.is_empty()
        return seen
      }
      :impossible(_) => panic("fractions would do")
    }

    effort += 200 + effort / 4
  }
}

test "more effort never gives a worse answer, and enough gives the best" {
  set_time_limit(120s)
  step = each(1, 5)
  var unsettled = 0, improved = 0
  for seed in 0..250 {
    problem = side_by_side([knot(seed, 14, 20), hub_sample(seed)])
    seen = progress(stretched(problem, seed, step, if seed % 2 == 0 { 0.0 } else { 0.3 }), step)
    if seen.size > 1 { unsettled += 1 }
    if seen.size > 1 and seen[0].0 > seen[seen.size - 1].0 { improved += 1 }
  }

  // Otherwise a change to the samples could leave nothing to compare.
  expect unsettled >= 20 and improved >= 5
}

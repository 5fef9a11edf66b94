// Solves a city's grid of streets, and prints how long that took. The routes are the shortest under
// hidden costs, so there's an answer, and it can't be a larger change than those costs are. Then it
// narrows the ranges until there's none, and audits the conflict.
//
// Its arguments are the grid's width, the number of routes, the highest current cost, and how far
// the hidden costs stray.

import graph
import random
import routeweights { Edge, Path, solve }
import ./audit { audit }
import ./support/arguments
import ./support/grids
import ./support/planted { Planted, route_along }
import ./support/problem { Problem }
import ./support/timing { adjust }

const top_cost = 1000

fn main() {
  match arguments.numbers() {
    [width, route_count, highest, spread] => favor(city(width, route_count, highest, spread))
    [] => {
      uneven = city(23, 100, 100, 50)
      favor(uneven)
      for room in [5, 30] { refute(uneven.problem, room) }
      favor(city(16, 100, 1, 9))  // Equal costs, as with hop counts, make ties everywhere.
    }
    else => panic("give four arguments, or none")
  }
}

fn city(width: Size, route_count: Int, highest: Int, spread: Int) -> Planted {
  var rng = random.new(1)
  ends = grids.streets(width)
  var edges = List<Edge>(), hidden = List<u32>()
  for (from, to) in ends {
    cost = rng.between(1, highest)
    is_locked = rng.chance(0.1)
    hidden_cost = if is_locked { cost } else { rng.between(max(1, cost - spread), cost + spread) }
    hidden.push(u32(hidden_cost))
    edges.push(Edge {
      from: "{from}",
      to: "{to}",
      cost,
      allowed: if is_locked { :locked } else { :between(1, top_cost) },
      is_two_way: true,
    })
  }

  streets = graph.Network.undirected(width * width, ends) else panic("the streets are in the grid")
  var routes = List<Path>()
  for _ in 0..route_count {
    (from, to) = (rng.below(width * width), rng.below(width * width))
    found = streets.shortest_path(from, to, hidden) else panic("a grid is connected")
    routes.push(route_along(found))
  }

  Planted { problem: Problem { edges, routes }, ends, hidden }
}

fn favor(planted: Planted) {
  (edges, routes) = (planted.problem.edges, planted.problem.routes)
  solved = adjust("a city", planted.problem)
  adjustment = solved.result
  total = adjustment.total_change
  if total.numerator.compare(total.denominator.mul_int(planted.hidden_change())) > 0 {
    panic("the hidden costs are a smaller change")
  }

  Console.print(
    "{edges.size} edges, {routes.size} routes: {adjustment.changes.size} changes, "
      + "{total} in all, in {solved.time}"
  )
}

// Lets no cost move further than `room`.
fn refute(problem: Problem, room: Int) {
  edges = problem.edges.map(edge => match edge.allowed {
    :locked => copy edge
    :between(_, _) => Edge { ..edge, allowed: :between(max(0, edge.cost - room), edge.cost + room) }
  })

  outcome = solve(edges, problem.routes)
  audit(outcome, edges, problem.routes)
  :impossible(conflict) = outcome else panic("the ranges are too narrow")
  Console.print("Within {room}: {conflict.reasons.size} rivals, {conflict.limits.size} limits")
}

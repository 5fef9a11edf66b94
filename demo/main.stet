// A program that uses the package. An operator wants traffic from Oslo to Paris to go through
// Hamburg, and then tries a wish that can't be met along with that one.

import routeweights { Edge, Path, report, solve }

fn link(from: Str, to: Str, cost: Int, lowest: Int, highest: Int) -> Edge {
  Edge { from, to, cost, allowed: :between(lowest, highest), is_two_way: true }
}

fn main() {
  edges = [
    link("Oslo", "Hamburg", 7, 6, 20),
    Edge { from: "Hamburg", to: "Paris", cost: 8, allowed: :locked, is_two_way: true },
    link("Oslo", "London", 6, 1, 8),
    link("London", "Paris", 3, 1, 6),
    link("Hamburg", "London", 7, 1, 20),
  ]

  var routes: List<Path> = [Path.through(edges, ["Oslo", "Hamburg", "Paris"])]
  outcome = solve(edges, routes)
  Console.print(report(outcome, edges, routes))
  if outcome is :adjusted(adjustment) {
    match adjustment.costs.to_ints() {
      some(costs) => Console.print("The new costs are {costs}.")
      none => Console.print("Some of the new costs are fractions.")
    }
  }

  Console.print("")
  routes.push(Path.through(edges, ["Oslo", "London", "Paris", "Hamburg"]))
  Console.print(report(solve(edges, routes), edges, routes))
}

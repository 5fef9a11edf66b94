// Solves networks of awkward shapes, where time could grow much faster than size, and gives each a
// limit on CPU time. The limit is over ten times what any of them needs.

import random
import routeweights { Edge, Path, solve }
import tasks
import ./audit { audit }

data Problem { edges: List<Edge>, routes: List<Path> }

fn main() {
  solve_in_time("a bypass of 40 bundles", bypassed_bundles(40))
}

fn solve_in_time(name: Str, problem: Problem) {
  (edges, routes) = (problem.edges, problem.routes)
  started = Clock.monotonic()
  limits = tasks.Limits { cpu: :total(10s) }
  outcome = tasks.isolated(
    limits: limits,
    () => solve(edges, routes),
  ) catch tasks.StopReport(stop) {
    panic("{name} is solved in time: {stop}")
  }

  Console.print(
    "{name}: {edges.size} edges, {routes.size} routes, in {Clock.monotonic() - started}"
  )
  audit(outcome, edges, routes)
  if outcome is not :adjusted(_) { panic("{name} has an answer") }
}

fn link(from: Str, to: Str, cost: Int) -> Edge {
  Edge { from, to, cost, allowed: :between(0, 1_000_000) }
}

// The route is one dear, locked edge. It bypasses a chain with four links from each node to the
// next.
fn bypassed_bundles(length: Size) -> Problem {
  var rng = random.new(1)
  var edges: List<Edge> = [Edge { from: "0", to: "{length}", cost: 100 * length, allowed: :locked }]
  for node in 0..length {
    for _ in 0..4 { edges.push(link("{node}", "{node + 1}", rng.between(1, 20))) }
  }

  Problem { edges, routes: [Path { nodes: ["0", "{length}"], edges: [0] }] }
}

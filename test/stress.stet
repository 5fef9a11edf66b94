// Solves many awkward problems that are too large for the tests' model: full of ties, or with costs
// near the largest Int, and with routes that wander at random. `solve` checks each of its answers,
// so what this adds is that it always ends, that its checks never reject what it found, and that an
// outside audit agrees with the rivals and limits.
//
// Its argument is the number of problems of each kind.

import random
import routeweights { Edge, Path, solve, solve_whole }
import ./audit { audit, audit_whole }
import ./support/arguments

fn main() {
  count = match arguments.numbers() {
    [] => 300
    [number] => number
    else => panic("give one argument, or none")
  }

  huge = Int.max_value() - 1
  for (top_cost, top_lead) in [
    (1, 0),
    (3, 0),
    (1000, 0),
    (huge, 0),
    (1, 1),
    (3, 9),
    (huge, huge / 9),
  ] {
    var whole = 0, fractional = 0, impossible = 0
    for seed in 0..count {
      var rng = random.new(seed)
      edges = random_edges(edit rng, top_cost)
      var routes = List.filled_by(rng.between(1, 20), _ => wander(edit rng, edges))
      for edit route in routes { route.lead = rng.between(0, top_lead) }
      outcome = solve(edges, routes)
      audit(outcome, edges, routes)
      audit_whole(solve_whole(edges, routes, 1_000_000), outcome, edges, routes, 1)
      step = rng.between(2, max(2, top_cost / 3))
      audit_whole(solve_whole(edges, routes, 100_000, step), outcome, edges, routes, step)
      match outcome {
        :adjusted(adjustment) if adjustment.costs.to_ints() is none => fractional += 1
        :adjusted(_) => whole += 1
        :impossible(_) => impossible += 1
      }
    }

    Console.print(
      "costs to {top_cost}, leads to {top_lead}: {whole} whole, "
        + "{fractional} fractional, {impossible} impossible"
    )

    // Otherwise a change to the generator could leave one kind of answer untried.
    if count >= 300 and min(whole, min(fractional, impossible)) < 10 {
      panic("each kind of answer comes up often")
    }
  }
}

fn random_edges(edit rng: random.Rng, top_cost: Int) -> List<Edge> {
  node_count = rng.between(5, 40)
  lowest = rng.below(2)
  List.filled_by(3 * node_count, _ => Edge {
    from: "{rng.below(node_count)}",
    to: "{rng.below(node_count)}",
    cost: rng.between(lowest, top_cost),
    allowed: if rng.chance(0.05) { :locked } else { :between(lowest, Int.max_value()) },
    is_two_way: rng.chance(0.5),
  })
}

fn wander(edit rng: random.Rng, edges: [Edge]) -> Path {
  var nodes: List<Text> = [edges[rng.below(edges.size)].from], taken = List<Size>()
  for _ in 0..rng.between(1, 6) {
    here = copy nodes[taken.size]
    var exits = List<(Size, Text)>()
    for index, edge in edges {
      if edge.from == here { exits.push((index, edge.to)) }
      if edge.is_two_way and edge.to == here { exits.push((index, edge.from)) }
    }

    (exit_edge, next) = rng.choice(exits.filter(exit => not nodes.has(exit.1))) else break
    taken.push(exit_edge)
    nodes.push(next)
  }

  Path { nodes, edges: taken }
}

// Reads an outcome as a wary operator would, with plain arithmetic and none of the package's own
// checks. It panics, naming the rule, if the outcome breaks one. The scripts and tests share it.

import big { Integer }
import routeweights {
  Adjustment, Conflict, Costs, Edge, Fraction, Obstacle, Outcome, Path, Rival, WholeOutcome,
}

pub fn audit(outcome: Outcome, edges: [Edge], routes: [Path]) {
  match outcome {
    :adjusted(adjustment) => audit_changes(adjustment, edges, routes, 1)
    :impossible(conflict) => audit_conflict(conflict, edges, routes)
  }
}

// The fractional outcome is what `solve` gave for the same edges and routes.
pub fn audit_whole(
  outcome: WholeOutcome,
  fractional: Outcome,
  edges: [Edge],
  routes: [Path],
  step: Int,
) {
  match outcome {
    :whole(found) => {
      audit_changes(found.adjustment, edges, routes, step)
      insist(is_in_steps(found.adjustment, edges, step), "each new cost is a multiple of the step")
      :adjusted(best) = fractional else panic("where whole costs would do, so would fractions")
      (least, total) = (best.total_change, found.adjustment.total_change.numerator)
      insist(
        least.numerator.compare(found.floor.mul(least.denominator)) <= 0
          and found.floor.compare(total) <= 0,
        "the floor is between the fractional total and the whole one",
      )

      insist(
        not is_in_steps(best, edges, step) or found.adjustment == best,
        "the best costs are kept if they're in steps",
      )
    }
    :impossible(conflict) => insist(fractional == :impossible(conflict), "a conflict is the same")
    :needs_fractions(adjustment) | :undecided(adjustment) => insist(
      fractional == :adjusted(adjustment) and not is_in_steps(adjustment, edges, step),
      "the costs that come in place of whole ones are the best, and miss the step",
    )
  }
}

fn is_in_steps(adjustment: Adjustment, edges: [Edge], step: Int) -> Bool {
  adjustment.costs.to_ints() is some(costs)
    and every index, cost in costs { cost == edges[index].cost or cost % step == 0 }
}

fn audit_changes(adjustment: Adjustment, edges: [Edge], routes: [Path], step: Int) {
  insist(is_reduced(adjustment.total_change), "the total is in lowest terms")
  var costs = copy adjustment.costs
  for change in adjustment.changes {
    insist(is_reduced(change.new_cost), "a new cost is in lowest terms")
    insist(not change.rivals.is_empty(), "a change names a rival")
    audit_rivals(change.rivals, edges, routes)
    insist(
      change.rivals.all(
        rival => shortfall(rival, routes, costs).to_int() is some(gap) and -step < gap <= 0
      ),
      "a rival is just the lead behind, or less than a step more",
    )

    new_cost = copy costs.numerators[change.edge]
    old_cost = adjustment.costs.denominator.mul_int(edges[change.edge].cost)
    for undone in [new_cost.add_int(step * old_cost.sub(new_cost).sign()), old_cost] {
      costs.numerators[change.edge] = undone
      insist(
        change.rivals.all(rival => shortfall(rival, routes, costs).sign() > 0),
        "a rival wins if its change is undone, in part or in full",
      )
    }

    costs.numerators[change.edge] = new_cost
  }
}

// Gives each edge the cost that suits the routes best, and sees that they still lose.
fn audit_conflict(conflict: Conflict, edges: [Edge], routes: [Path]) {
  audit_rivals(conflict.reasons.map(reason => reason.rival), edges, routes)
  var excesses = List.filled(edges.size, Integer.from_int(0)), gap = Integer.from_int(0)
  for reason in conflict.reasons {
    insist(reason.weight.sign() > 0, "a rival counts")
    gap = gap.add(reason.weight.mul_int(routes[reason.rival.route].lead))
    for edge in routes[reason.rival.route].edges {
      excesses[edge] = excesses[edge].add(reason.weight)
    }

    for edge in reason.rival.path.edges { excesses[edge] = excesses[edge].sub(reason.weight) }
  }

  var needed = List<(Size, Obstacle)>()
  for index, edge in edges {
    excess = excesses[index]
    (best_cost, obstacle) = match edge.allowed {
      :locked => (edge.cost, Obstacle.locked)
      :between(_, highest) if excess.negative => (highest, Obstacle.cannot_rise)
      :between(lowest, _) => (lowest, Obstacle.cannot_fall)
    }

    gap = gap.add(excess.mul_int(best_cost))
    if excess.negative or excess.mul_int(best_cost).sign() > 0 { needed.push((index, obstacle)) }
  }

  insist(gap.sign() > 0, "the routes fall short of their leads")
  insist(
    conflict.limits.map(limit => (limit.edge, limit.obstacle)) == needed,
    "the limits are those that hold the routes back",
  )
}

fn audit_rivals(rivals: [Rival], edges: [Edge], routes: [Path]) {
  for at, rival in rivals {
    insist(not rivals[..at].has(rival), "a rival is named once")
    path = rival.path
    for i, index in path.edges {
      (edge, from, to) = (edges[index], path.nodes[i], path.nodes[i + 1])
      insist(
        (edge.from, edge.to) == (from, to)
          or (edge.is_two_way and (edge.to, edge.from) == (from, to)),
        "a rival runs along the edges",
      )
    }

    insist(takes_one_detour(path, routes[rival.route]), "a rival takes one detour from its route")
  }
}

// The path leaves the route once, and touches it next where it rejoins it, further on.
fn takes_one_detour(path: Path, route: Path) -> Bool {
  (before, after) =
    (shared(path.edges, route.edges), shared(path.edges.reversed(), route.edges.reversed()))
  path.nodes.first() == route.nodes.first()
    and path.nodes.last() == route.nodes.last()
    and Set.of(path.nodes).size == path.nodes.size
    and before + after < min(path.edges.size, route.edges.size)
    and path.nodes[before + 1..path.edges.size - after].all(node => not route.nodes.has(node))
}

// How many edges the two lists begin with in common.
fn shared(a: [Size], b: [Size]) -> Size {
  var count = 0
  while count < a.size and b.get(count) == a[count] { count += 1 }
  count
}

fn shortfall(rival: Rival, routes: [Path], costs: Costs) -> Integer {
  var sum = costs.denominator.mul_int(routes[rival.route].lead)
  for edge in routes[rival.route].edges { sum = sum.add(costs.numerators[edge]) }
  for edge in rival.path.edges { sum = sum.sub(costs.numerators[edge]) }
  sum
}

fn is_reduced(fraction: Fraction) -> Bool {
  fraction.numerator.magnitude.gcd(fraction.denominator.magnitude).to_u64() == 1
}

fn insist(holds: Bool, rule: Str) {
  if not holds { panic("{rule}") }
}

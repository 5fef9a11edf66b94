// The terms that the package's claims are stated in. None of this is ever run, and none of it calls
// the code that it judges.
//
// Amounts here are whole numbers: the true amounts, times the denominator of the costs.

import ./costs { Costs }
import ./fraction { Fraction }
import ./network { Edge, InputError, Path }
import ./outcome { Adjustment, Change, Conflict, Limit }
import ./reasons { Reason }
import ./rivals { Rival }

pub spec fn price(costs: Costs, edge: Int) -> Int {
  if 0 <= edge < costs.numerators.size { costs.numerators[edge].value() } else { 0 }
}

pub spec fn length(costs: Costs, taken: [Size]) -> Int { taken.sum(edge => price(costs, edge)) }

// A walk follows the network's edges, and may visit a node any number of times.
pub spec fn is_walk(path: Path, edges: [Edge]) -> Bool {
  every i, index in path.edges {
    index < edges.size and joins(edges[index], path.nodes[i], path.nodes[i + 1])
  }
}

pub spec fn joins(edge: Edge, from: Str, to: Str) -> Bool {
  (edge.from == from and edge.to == to) or (edge.is_two_way and edge.from == to and edge.to == from)
}

pub spec fn has_one_edge(edges: [Edge], from: Str, to: Str) -> Bool {
  edges.count(edge => joins(edge, from, to)) == 1
}

pub spec fn competes(other: Path, route: Path, edges: [Edge]) -> Bool {
  is_walk(other, edges)
    and other.nodes[0] == route.nodes[0]
    and other.nodes[other.edges.size] == route.nodes[route.edges.size]
}

pub spec fn is_shortest(route: Path, edges: [Edge], costs: Costs) -> Bool {
  every other: Path {
    if competes(other, route, edges) { length(costs, route.edges) <= length(costs, other.edges) }
  }
}

// A route's lead is over the other paths between its ends that don't visit a node twice.
pub spec fn is_alternative(other: Path, route: Path, edges: [Edge]) -> Bool {
  competes(other, route, edges) and other.edges != route.edges and not revisits_a_node(other)
}

pub spec fn has_its_lead(route: Path, edges: [Edge], costs: Costs) -> Bool {
  every other: Path {
    if is_alternative(other, route, edges) {
      length(costs, route.edges) + route.lead * costs.denominator.value()
        <= length(costs, other.edges)
    }
  }
}

// The edges are the same ones, but each has swapped its ends.
pub spec fn is_turned_network(back: [Edge], edges: [Edge]) -> Bool {
  back.size == edges.size and every index, edge in edges {
    back[index].from == edge.to
      and back[index].to == edge.from
      and back[index].is_two_way == edge.is_two_way
      and back[index].cost == edge.cost
      and back[index].allowed == edge.allowed
  }
}

pub spec fn is_turned_path(back: Path, path: Path) -> Bool {
  back.nodes == path.nodes.reversed()
    and back.edges == path.edges.reversed()
    and back.lead == path.lead
}

pub spec fn permits(edge: Edge, amount: Int, denominator: Int) -> Bool {
  match edge.allowed {
    :locked => amount == edge.cost * denominator
    :between(lowest, highest) => lowest * denominator <= amount <= highest * denominator
  }
}

pub spec fn may_be_negative(edge: Edge) -> Bool {
  match edge.allowed {
    :locked => edge.cost < 0
    :between(lowest, _) => lowest < 0
  }
}

pub spec fn revisits_a_node(path: Path) -> Bool { not path.nodes.all_distinct(node => node) }

pub spec fn is_valid_input(edges: [Edge], routes: [Path]) -> Bool {
  (every edge in edges { not may_be_negative(edge) and permits(edge, edge.cost, 1) })
    and every route in routes {
      is_walk(route, edges) and not revisits_a_node(route) and route.lead >= 0
    }
}

// The edge or route that the error names exists, and has the fault that it names.
pub spec fn is_to_blame(error: InputError, edges: [Edge], routes: [Path]) -> Bool {
  match error {
    :negative_range(at) => at < edges.size and may_be_negative(edges[at])
    :cost_out_of_range(at) => at < edges.size and not permits(edges[at], edges[at].cost, 1)
    :broken_route(at) => at < routes.size and not is_walk(routes[at], edges)
    :looping_route(at) => at < routes.size and revisits_a_node(routes[at])
    :negative_lead(at) => at < routes.size and routes[at].lead < 0
  }
}

pub spec fn is_allowed(costs: Costs, edges: [Edge]) -> Bool {
  costs.numerators.size == edges.size and every index, edge in edges {
    permits(edge, price(costs, index), costs.denominator.value())
  }
}

// The costs keep to the locks and ranges, and give every route its lead.
pub spec fn favors(costs: Costs, edges: [Edge], routes: [Path]) -> Bool {
  is_allowed(costs, edges) and every route in routes { has_its_lead(route, edges, costs) }
}

pub spec fn movement(costs: Costs, edges: [Edge], index: Int) -> Int {
  if not 0 <= index < edges.size { return 0 }
  difference = price(costs, index) - edges[index].cost * costs.denominator.value()
  max(difference, -difference)
}

pub spec fn total_change(costs: Costs, edges: [Edge]) -> Int {
  range_list(0, edges.size).sum(index => movement(costs, edges, index))
}

// No costs that favor the routes are a smaller change than these, whatever their denominator.
pub spec fn is_least_change(costs: Costs, edges: [Edge], routes: [Path]) -> Bool {
  every other: Costs {
    if favors(other, edges, routes) {
      total_change(costs, edges) * other.denominator.value()
        <= total_change(other, edges) * costs.denominator.value()
    }
  }
}

pub spec fn is_whole(costs: Costs) -> Bool { costs.denominator.value() == 1 }

pub spec fn is_rung(cost: Int, edge: Edge, step: Int) -> Bool {
  cost == edge.cost or (step > 0 and cost % step == 0)
}

// The costs are whole, and each one that has moved is a multiple of the step.
pub spec fn is_in_steps(costs: Costs, edges: [Edge], step: Int) -> Bool {
  is_whole(costs) and every index, edge in edges { is_rung(price(costs, index), edge, step) }
}

// No costs in steps that favor the routes are a smaller total change than this.
pub spec fn is_floor(amount: Int, edges: [Edge], routes: [Path], step: Int) -> Bool {
  every costs: Costs {
    if is_in_steps(costs, edges, step) and favors(costs, edges, routes) {
      amount <= total_change(costs, edges)
    }
  }
}

pub spec fn is_real(rival: Rival, edges: [Edge], routes: [Path]) -> Bool {
  rival.route < routes.size and is_alternative(rival.path, routes[rival.route], edges)
}

pub spec fn lead_over(rival: Rival, routes: [Path]) -> Int {
  if rival.route < routes.size { routes[rival.route].lead } else { 0 }
}

// How far a route is from having its lead over a rival. The rival wins if this is positive.
pub spec fn shortfall(rival: Rival, routes: [Path], costs: Costs) -> Int {
  if rival.route >= routes.size { return 0 }
  length(costs, routes[rival.route].edges)
    - length(costs, rival.path.edges)
    + lead_over(rival, routes) * costs.denominator.value()
}

pub spec fn times_taken(taken: [Size], edge: Int) -> Int { taken.count(other => other == edge) }

// How many more times a route takes an edge than its rival does.
pub spec fn excess(rival: Rival, routes: [Path], edge: Int) -> Int {
  if rival.route >= routes.size { return 0 }
  times_taken(routes[rival.route].edges, edge) - times_taken(rival.path.edges, edge)
}

pub spec fn holds_off(costs: Costs, reasons: [Reason], routes: [Path]) -> Bool {
  every reason in reasons { shortfall(reason.rival, routes, costs) <= 0 }
}

// These are real rivals, and under any allowed costs, one of them wins.
pub spec fn is_conflict(reasons: [Reason], edges: [Edge], routes: [Path]) -> Bool {
  (every reason in reasons { is_real(reason.rival, edges, routes) }) and every costs: Costs {
    not (is_allowed(costs, edges) and holds_off(costs, reasons, routes))
  }
}

pub spec fn stands_for(fraction: Fraction, amount: Int, costs: Costs) -> Bool {
  fraction.numerator.value() * costs.denominator.value() == amount * fraction.denominator.value()
}

pub spec fn describes(change: Change, costs: Costs, edges: [Edge]) -> Bool {
  change.edge < edges.size
    and movement(costs, edges, change.edge) > 0
    and change.old_cost == edges[change.edge].cost
    and stands_for(change.new_cost, price(costs, change.edge), costs)
}

// The edges are in order, and none is listed twice.
pub spec fn is_rising(edges: [Size]) -> Bool {
  every j in 0..edges.size {
    every i in 0..j { edges[i] < edges[j] }
  }
}

// The total and the list of changes agree with the costs, so a caller may apply either.
pub spec fn is_consistent(adjustment: Adjustment, edges: [Edge]) -> Bool {
  costs = adjustment.costs
  stands_for(adjustment.total_change, total_change(costs, edges), costs)
    and is_rising(adjustment.changes.map(change => change.edge))
    and (every change in adjustment.changes { describes(change, costs, edges) })
    and every index in 0..edges.size {
      movement(costs, edges, index) == 0
        or any change in adjustment.changes { change.edge == index }
    }
}

// How far an edge's cost rises from one set of costs to the other, times both their denominators.
pub spec fn rise(from: Costs, to: Costs, edge: Int) -> Int {
  price(to, edge) * from.denominator.value() - price(from, edge) * to.denominator.value()
}

pub spec fn differ_only_at(a: Costs, b: Costs, edge: Int) -> Bool {
  every other: Size { other == edge or rise(a, b, other) == 0 }
}

// The other costs take back all of this edge's change, or more of it than step - 1, and are
// otherwise the same. So a whole step counts, and with a step of 1, any part does.
pub spec fn undoes(other: Costs, costs: Costs, edges: [Edge], edge: Int, step: Int) -> Bool {
  if not 0 <= edge < edges.size { return false }
  (parts, other_parts) = (costs.denominator.value(), other.denominator.value())
  has_risen = price(costs, edge) > edges[edge].cost * parts
  back = if has_risen { -rise(costs, other, edge) } else { rise(costs, other, edge) }
  differ_only_at(costs, other, edge)
    and (back > (step - 1) * parts * other_parts
      or back >= movement(costs, edges, edge) * other_parts)
}

// The route has its lead over the rival with no more than step - 1 to spare, and would lose it if
// this edge's change were undone.
pub spec fn forces(
  rival: Rival,
  edge: Int,
  costs: Costs,
  edges: [Edge],
  routes: [Path],
  step: Int,
) -> Bool {
  is_real(rival, edges, routes)
    and 0 <= -shortfall(rival, routes, costs) <= (step - 1) * costs.denominator.value()
    and every other: Costs {
      if undoes(other, costs, edges, edge, step) { shortfall(rival, routes, other) > 0 }
    }
}

pub spec fn is_explained(adjustment: Adjustment, edges: [Edge], routes: [Path], step: Int) -> Bool {
  every change in adjustment.changes {
    change.rivals.size > 0 and every rival in change.rivals {
      forces(rival, change.edge, adjustment.costs, edges, routes, step)
    }
  }
}

// How far the routes are from their leads over their rivals, counting each reason by its weight.
pub spec fn weighted_shortfall(reasons: [Reason], routes: [Path], costs: Costs) -> Int {
  reasons.sum(reason => reason.weight.value() * shortfall(reason.rival, routes, costs))
}

pub spec fn weighted_leads(reasons: [Reason], routes: [Path]) -> Int {
  reasons.sum(reason => reason.weight.value() * lead_over(reason.rival, routes))
}

// How many more times the routes take an edge than their rivals do, counting each reason by its
// weight. The routes need the edge's cost to fall if that's positive, and to rise if it's negative.
pub spec fn net_excess(reasons: [Reason], routes: [Path], edge: Int) -> Int {
  reasons.sum(reason => reason.weight.value() * excess(reason.rival, routes, edge))
}

pub spec fn lowest_cost(edge: Edge) -> Int {
  if edge.allowed is :between(lowest, _) { lowest } else { edge.cost }
}

pub spec fn highest_cost(edge: Edge) -> Int {
  if edge.allowed is :between(_, highest) { highest } else { edge.cost }
}

// The routes would gain if this edge's cost could go past its limit, without going below 0.
pub spec fn is_in_the_way(edge: Edge, pressure: Int) -> Bool {
  pressure < 0 or (pressure > 0 and lowest_cost(edge) > 0)
}

// The limit is on an edge that's in the way, and names the lock or the end that holds it back.
pub spec fn is_apt(limit: Limit, reasons: [Reason], edges: [Edge], routes: [Path]) -> Bool {
  if limit.edge >= edges.size { return false }
  edge = edges[limit.edge]
  pressure = net_excess(reasons, routes, limit.edge)
  is_in_the_way(edge, pressure) and match limit.obstacle {
    :locked => edge.allowed is :locked
    :cannot_fall => edge.allowed is not :locked and pressure > 0
    :cannot_rise => edge.allowed is not :locked and pressure < 0
  }
}

// The limits are those of the edges that are in the way, and no others, in order.
pub spec fn lists_its_limits(conflict: Conflict, edges: [Edge], routes: [Path]) -> Bool {
  (every limit in conflict.limits { is_apt(limit, conflict.reasons, edges, routes) })
    and is_rising(conflict.limits.map(limit => limit.edge))
    and every index, edge in edges {
      not is_in_the_way(edge, net_excess(conflict.reasons, routes, index))
        or any limit in conflict.limits { limit.edge == index }
    }
}

pub spec fn obeys(costs: Costs, limit: Limit, edges: [Edge]) -> Bool {
  if limit.edge >= edges.size { return false }
  (amount, denominator) = (price(costs, limit.edge), costs.denominator.value())
  match limit.obstacle {
    :locked => amount == edges[limit.edge].cost * denominator
    :cannot_fall => amount >= lowest_cost(edges[limit.edge]) * denominator
    :cannot_rise => amount <= highest_cost(edges[limit.edge]) * denominator
  }
}

// No cost is negative, and these limits hold. Any other lock or range may be broken.
pub spec fn obeys_all(costs: Costs, limits: [Limit], edges: [Edge]) -> Bool {
  (every index in 0..edges.size { price(costs, index) >= 0 })
    and every limit in limits { obeys(costs, limit, edges) }
}

// Every rival counts, and the listed limits alone keep the routes short of their leads in all.
pub spec fn is_decisive(conflict: Conflict, edges: [Edge], routes: [Path]) -> Bool {
  (every reason in conflict.reasons { reason.weight.value() > 0 }) and every costs: Costs {
    if obeys_all(costs, conflict.limits, edges) {
      weighted_shortfall(conflict.reasons, routes, costs) > 0
    }
  }
}

// All that's promised of any adjustment, whether or not it's the smallest.
pub spec fn is_sound_adjustment(
  adjustment: Adjustment,
  edges: [Edge],
  routes: [Path],
  step: Int,
) -> Bool {
  favors(adjustment.costs, edges, routes)
    and (every route in routes { is_shortest(route, edges, adjustment.costs) })
    and is_consistent(adjustment, edges)
    and is_explained(adjustment, edges, routes, step)
}

pub spec fn is_best_adjustment(adjustment: Adjustment, edges: [Edge], routes: [Path]) -> Bool {
  is_sound_adjustment(adjustment, edges, routes, 1)
    and is_least_change(adjustment.costs, edges, routes)
}

pub spec fn is_sound_conflict(conflict: Conflict, edges: [Edge], routes: [Path]) -> Bool {
  is_conflict(conflict.reasons, edges, routes)
    and lists_its_limits(conflict, edges, routes)
    and is_decisive(conflict, edges, routes)
    and every other: Costs { not favors(other, edges, routes) }
}

// Some costs that favor the routes, with fractions if need be, change no more than this.
pub spec fn is_within_reach(amount: Int, edges: [Edge], routes: [Path]) -> Bool {
  any costs: Costs {
    favors(costs, edges, routes)
      and total_change(costs, edges) <= amount * costs.denominator.value()
  }
}

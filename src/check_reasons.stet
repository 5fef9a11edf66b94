// Checks that a change is the smallest, or that none would do, from the reasons that the solver
// gave. This is proved, and doesn't trust the solver.
//
// Both checks rest on one bound. Under costs that hold off every rival, the total lead plus the
// sum of load × cost isn't positive. So scale × their total change is at least the total lead plus
// the sum, over the edges, of the term scale × change + load × cost, and each edge's term has a
// least value within its range.

import big { Integer }
import ./costs { Costs }
import ./network { Edge, Path }
import ./outcome { Conflict }
import ./reasons { Reason, loaded_price, loaded_sum, loads, total_lead }
import ./rivals { Rival }
import ./rules {
  favors, holds_off, is_allowed, is_conflict, is_least_change, is_real, is_walk, movement, permits,
  price, total_change, weighted_shortfall, highest_cost, lowest_cost, net_excess, is_decisive,
  lists_its_limits, obeys_all,
}

pub fn confirms_least_change(
  costs: Costs,
  reasons: [Reason],
  scale: Integer,
  edges: [Edge],
  routes: [Path],
) -> Bool {
  claim if result { is_least_change(costs, edges, routes) }

  if scale.sign() <= 0 or not are_sound(reasons, edges, routes) { return false }
  bound = lower_bound(reasons, scale, edges, routes)
  if costs.scaled_change(edges).mul(scale).compare(bound.mul(costs.denominator)) > 0 {
    return false
  }

  prove every other: Costs {
    if favors(other, edges, routes) {
      total_change(costs, edges) * other.denominator.value()
        <= total_change(other, edges) * costs.denominator.value()
    }
  }

  true
}

// With a scale of 0, the bound says that 0 is at least some number. If that's positive, there are
// no such costs.
pub fn confirms_conflict(reasons: [Reason], edges: [Edge], routes: [Path]) -> Bool {
  claim if result { is_conflict(reasons, edges, routes) }
  claim if result {
    every conflict: Conflict {
      if identical(conflict.reasons, reasons) and lists_its_limits(conflict, edges, routes) {
        is_decisive(conflict, edges, routes)
      }
    }
  }

  are_sound(reasons, edges, routes)
    and lower_bound(reasons, Integer.from_int(0), edges, routes).sign() > 0
}

pub fn are_sound(reasons: [Reason], edges: [Edge], routes: [Path]) -> Bool {
  claim if result {
    every reason in reasons {
      reason.weight.value() > 0 and is_real(reason.rival, edges, routes)
    }
  }

  reasons.all(reason => reason.weight.sign() > 0 and is_rival(reason.rival, edges, routes))
}

pub fn is_rival(rival: Rival, edges: [Edge], routes: [Path]) -> Bool {
  claim if result { is_real(rival, edges, routes) }

  route = routes.get(rival.route) else return false
  rival.path.runs_along(edges)
    and rival.path.start() == route.start()
    and rival.path.end() == route.end()
    and rival.path.edges != route.edges
    and not rival.path.has_loop()
}

// Returns a number that scale × the total change can't be less than, if the rivals are held off.
// The least is higher by as much as the routes then have to spare.
pub fn lower_bound(reasons: [Reason], scale: Integer, edges: [Edge], routes: [Path]) -> Integer {
  proved require every reason in reasons { reason.weight.value() >= 0 }
  claim every costs: Costs {
    if is_allowed(costs, edges) {
      result.value() * costs.denominator.value() - weighted_shortfall(reasons, routes, costs)
        <= scale.value() * total_change(costs, edges)
    }
  }

  claim every costs: Costs {
    if is_allowed(costs, edges) and holds_off(costs, reasons, routes) {
      result.value() * costs.denominator.value() <= scale.value() * total_change(costs, edges)
    }
  }

  claim every costs: Costs {
    if scale.value() == 0 and is_held_back(costs, reasons, edges, routes) {
      result.value() * costs.denominator.value() <= weighted_shortfall(reasons, routes, costs)
    }
  }

  totals = loads(reasons, routes, edges.size)
  var bound = Integer.from_int(0)
  for index, edge in edges {
    invariant every costs: Costs {
      if is_allowed(costs, edges) {
        bound.value() * costs.denominator.value()
          <= scale.value() * range_list(0, index).sum(at => movement(costs, edges, at))
            + range_list(0, index).sum(at => loaded_price(totals, costs, at))
      }
    }

    invariant every costs: Costs {
      if scale.value() == 0 and is_held_back(costs, reasons, edges, routes) {
        bound.value() * costs.denominator.value()
          <= range_list(0, index).sum(at => loaded_price(totals, costs, at))
      }
    }

    prove every costs: Costs {
      if scale.value() == 0 and is_held_back(costs, reasons, edges, routes) {
        least(edge, totals[index].value(), scale.value()) * costs.denominator.value()
          <= loaded_price(totals, costs, index)
      }
    } by {
      one_end_is_enough(edge, totals[index].value(), price(costs, index), costs.denominator.value())
    }

    prove every costs: Costs {
      if is_allowed(costs, edges) {
        least(edge, totals[index].value(), scale.value()) * costs.denominator.value()
          <= scale.value() * movement(costs, edges, index) + loaded_price(totals, costs, index)
      }
    } by {
      least_is_least(
        edge,
        totals[index].value(),
        scale.value(),
        price(costs, index),
        costs.denominator.value(),
      )
    }

    bound = bound.add(least_term(edge, totals[index], scale))
  }

  prove every costs: Costs {
    if holds_off(costs, reasons, routes) { weighted_shortfall(reasons, routes, costs) <= 0 }
  }

  bound.add(total_lead(reasons, routes))
}

// Returns the least that scale × the edge's change + load × its cost can be. That's found at its
// current cost, or at one end of its range.
fn least_term(edge: Edge, load: Integer, scale: Integer) -> Integer {
  claim result.value() == least(edge, load.value(), scale.value())

  cost = Integer.from_int(edge.cost)
  risen = scale.add(load).mul(Integer.from_int(edge.highest()).sub(cost))
  fallen = scale.sub(load).mul(cost.sub_int(edge.lowest()))
  load.mul(cost).add(smaller(Integer.from_int(0), smaller(risen, fallen)))
}

fn smaller(a: Integer, b: Integer) -> Integer {
  if a.compare(b) <= 0 { a } else { b }
}

spec fn least(edge: Edge, load: Int, scale: Int) -> Int {
  load * edge.cost + min(
    0,
    min(
      (scale + load) * (edge.highest() - edge.cost),
      (scale - load) * (edge.cost - edge.lowest()),
    ),
  )
}

proof fn least_is_least(edge: Edge, load: Int, scale: Int, amount: Int, denominator: Int) {
  require denominator > 0, permits(edge, amount, denominator)
  claim least(edge, load, scale) * denominator
    <= scale * max(amount - edge.cost * denominator, edge.cost * denominator - amount)
      + load * amount

  bottom = least(edge, load, scale) - load * edge.cost
  rise = amount - edge.cost * denominator
  if rise >= 0 {
    least_is_at_an_end(bottom, scale + load, rise, edge.highest() - edge.cost, denominator)
  } else {
    least_is_at_an_end(bottom, scale - load, -rise, edge.cost - edge.lowest(), denominator)
  }
}

// A line that's at least `bottom` at both 0 and `room` is at least that between them.
proof fn least_is_at_an_end(bottom: Int, slope: Int, distance: Int, room: Int, denominator: Int) {
  require denominator > 0, 0 <= distance <= room * denominator, bottom <= 0, bottom <= slope * room
  claim bottom * denominator <= slope * distance
}

// The amount is within the end of the edge's range that the load presses it toward.
spec fn stops_short(edge: Edge, load: Int, amount: Int, denominator: Int) -> Bool {
  (load <= 0 or amount >= lowest_cost(edge) * denominator)
    and (load >= 0 or amount <= highest_cost(edge) * denominator)
}

spec fn is_held_back(costs: Costs, reasons: [Reason], edges: [Edge], routes: [Path]) -> Bool {
  every index, edge in edges {
    stops_short(
      edge,
      net_excess(reasons, routes, index),
      price(costs, index),
      costs.denominator.value(),
    )
  }
}

proof fn one_end_is_enough(edge: Edge, load: Int, amount: Int, denominator: Int) {
  require denominator > 0, stops_short(edge, load, amount, denominator)
  claim least(edge, load, 0) * denominator <= load * amount

  end = if load > 0 { lowest_cost(edge) } else { highest_cost(edge) }
  prove least(edge, load, 0) <= load * end
}

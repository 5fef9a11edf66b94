// The comparisons between routes and rivals that an answer rests on.

import big { Integer }
import ./costs { Costs }
import ./network { Path }
import ./rivals { Rival }
import ./rules { length, net_excess, price, times_taken, weighted_leads, weighted_shortfall }

// The demand that a route have its lead over this rival, and how many times it's counted when such
// demands are added up.
pub data Reason { rival: Rival, weight: Integer }

// Adds up the leads that are demanded, counting each by its weight.
pub fn total_lead(reasons: [Reason], routes: [Path]) -> Integer {
  claim result.value() == weighted_leads(reasons, routes)

  var total = Integer.from_int(0)
  for reason in reasons {
    total = total.add(reason.weight.mul_int(routes[reason.rival.route].lead))
  }

  total
}

// Adds up the demands into one: the total lead, plus the sum of each edge's load times its cost,
// can't be more than 0. So a positive load pushes a cost down, and a negative one pushes it up.
pub fn loads(reasons: [Reason], routes: [Path], edge_count: Size) -> List<Integer> {
  claim result.size == edge_count
  claim every edge, load in result { load.value() == net_excess(reasons, routes, edge) }
  claim every costs: Costs {
    loaded_sum(result, costs) + weighted_leads(reasons, routes) * costs.denominator.value()
      == weighted_shortfall(reasons, routes, costs)
  }

  var totals = List.filled(edge_count, Integer.from_int(0))
  for at, reason in reasons {
    invariant every edge, load in totals { load.value() == net_excess(reasons[..at], routes, edge) }
    invariant every costs: Costs {
      loaded_sum(totals, costs) + weighted_leads(reasons[..at], routes) * costs.denominator.value()
        == weighted_shortfall(reasons[..at], routes, costs)
    }

    add_along(edit totals, routes[reason.rival.route].edges, reason.weight)
    add_along(edit totals, reason.rival.path.edges, reason.weight.neg())
  }

  totals
}

fn add_along(edit totals: List<Integer>, taken: [Size], amount: Integer) {
  claim totals.size == old totals.size
  claim every edge, total in totals {
    total.value() == (old totals)[edge].value() + amount.value() * times_taken(taken, edge)
  }

  claim every costs: Costs {
    loaded_sum(totals, costs)
      == loaded_sum(old totals, costs) + amount.value() * length(costs, taken)
  }

  for at, edge in taken {
    invariant every index, total in totals {
      total.value()
        == (old totals)[index].value() + amount.value() * times_taken(taken[..at], index)
    }

    spec before = totals
    totals[edge] = totals[edge].add(amount)
    prove every costs: Costs {
      loaded_sum(totals, costs) == loaded_sum(before, costs) + amount.value() * price(costs, edge)
    } by {
      sum_differs_at(
        range_list(0, totals.size),
        edge,
        index => loaded_price(totals, costs, index),
        index => loaded_price(before, costs, index),
      )
    }
  }
}

pub spec fn loaded_price(totals: [Integer], costs: Costs, edge: Int) -> Int {
  if 0 <= edge < totals.size { totals[edge].value() * price(costs, edge) } else { 0 }
}

pub spec fn loaded_sum(totals: [Integer], costs: Costs) -> Int {
  range_list(0, totals.size).sum(edge => loaded_price(totals, costs, edge))
}

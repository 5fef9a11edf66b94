// The comparisons between routes and rivals that an answer rests on.

import big { Integer }
import ./network { Path }
import ./rivals { Rival }

// The demand that a route cost no more than this rival, and how many times it's counted when such
// demands are added up.
pub data Reason { rival: Rival, weight: Integer }

// Adds up the demands into one: the sum of each edge's load times its cost can't be more than 0. So
// a positive load pushes a cost down, and a negative one pushes it up.
pub fn loads(reasons: [Reason], routes: [Path], edge_count: Size) -> List<Integer> {
  var totals = List.filled(edge_count, Integer.from_int(0))
  for reason in reasons {
    add_along(edit totals, routes[reason.rival.route].edges, reason.weight)
    add_along(edit totals, reason.rival.path.edges, reason.weight.neg())
  }

  totals
}

fn add_along(edit totals: List<Integer>, steps: [Size], amount: Integer) {
  for edge in steps { totals[edge] = totals[edge].add(amount) }
}
